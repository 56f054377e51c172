{
  "products": [
    { "sku": "TEA", "price": 4.50, "bulk": [{ "at_least": 5, "price": 4.00 }] },
    { "sku": "MUG", "price": 9.00 },
    { "sku": "POT", "price": 24.00 },
    { "sku": "HONEY", "price": 6.25 },
    { "sku": "SPOON", "price": 2.00 }
  ],
  "bundles": [
    { "name": "tea-party", "priority": 20, "goods": { "POT": 1, "TEA": 2 }, "price": 27.00 },
    { "name": "cuppa", "priority": 10, "goods": { "MUG": 1, "TEA": 1 }, "price": 12.00 }
  ],
  "coupons": [
    { "code": "TENOFF", "priority": 2, "off": { "percent": 10 } },
    { "code": "FIVER", "priority": 1, "off": { "amount": 5.00 }, "min_spend": 27.00 }
  ],
  "gifts": [
    { "sku": "SPOON", "purchase": { "HONEY": 2 } }
  ]
}
