{
  "contract": {
    "price": 2000000,
    "holdback": 200000,
    "pricing": { "per_point": 10000 },
    "products": {
      "door": { "quantity": 1, "guaranteed": { "load": 50, "weld": 60 } }
    }
  },
  "changes": {
    "CO-1": { "status": "approved", "effective": "2027-02-01", "added": { "door": { "weld": 12 } } }
  },
  "tests": [
    { "date": "2027-03-01", "measured": { "door": { "load": 50, "weld": 80 } } }
  ]
}
