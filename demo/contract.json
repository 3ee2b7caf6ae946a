{
  "category": "software",
  "department": "Sales",
  "requester": "Rae",
  "costs": {
    "one_off": 2500,
    "first_term": 18000,
    "renewals": {"price": 20000, "times": 2, "increase_percent": 5}
  },
  "approvals": [
    {"signer": "Rae", "day": "2026-12-28"},
    {"signer": "Lee", "day": "2026-12-30"},
    {"signer": "Sam", "day": "2027-01-05"}
  ]
}
