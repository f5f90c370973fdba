{
  "contract": {
    "price": 2000000,
    "holdback": 200000,
    "pricing": { "per_point": 10000, "tolerance": 1 },
    "products": {
      "door": { "quantity": 3, "guaranteed": { "load": 30, "weld": 50, "inspect": 40 } },
      "hood": { "quantity": 1, "guaranteed": { "load": 45, "weld": 70, "inspect": 90 } }
    }
  },
  "changes": {
    "CO-1 thicker door skin": {
      "status": "approved",
      "effective": "2027-02-01",
      "added": { "door": { "weld": 10 } }
    },
    "CO-2 second hood scan": {
      "status": "rejected",
      "effective": "2027-02-15",
      "added": { "hood": { "inspect": 6 } }
    }
  },
  "tests": [
    {
      "date": "2027-03-01",
      "measured": {
        "door": { "load": 36.5, "weld": 70, "inspect": 40 },
        "hood": { "load": 45, "weld": 69, "inspect": 90 }
      }
    },
    {
      "date": "2027-04-12",
      "measured": {
        "door": { "load": 30, "weld": 60, "inspect": 40 },
        "hood": { "load": 45, "weld": 69, "inspect": 90 }
      }
    }
  ]
}
