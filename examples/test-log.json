{
  "contract": {
    "price": 2000000,
    "holdback": 200000,
    "pricing": { "per_point": 10000 },
    "min_cycles": 2,
    "products": {
      "door": { "quantity": 1, "guaranteed": { "load": 50, "weld": 60 } }
    }
  },
  "tests": [
    {
      "date": "2027-03-01",
      "measured": {
        "door": { "load": [62, { "seconds": 70, "customer_stop": 4 }], "weld": [74, 76] }
      }
    },
    {
      "date": "2027-03-02",
      "partial": true,
      "measured": {
        "door": { "weld": [59, 61, { "seconds": 360, "customer_stop": 300 }] }
      }
    }
  ]
}
