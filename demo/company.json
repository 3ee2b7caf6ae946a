{
  "departments": ["Board", "Finance", "Legal", "Sales"],
  "categories": ["goods", "software"],
  "people": {
    "Dora": {"posts": [{"from": "2020-01-01", "department": "Board", "roles": ["director"]}]},
    "Fay": {"posts": [{"from": "2022-03-01", "department": "Finance", "roles": ["manager"], "reports_to": "Dora"}]},
    "Lee": {"posts": [
      {"from": "2023-06-01", "until": "2026-12-31", "department": "Legal", "reports_to": "Dora"},
      {"from": "2027-01-01", "department": "Legal", "roles": ["counsel"], "reports_to": "Dora"}
    ]},
    "Sam": {
      "posts": [{"from": "2021-09-01", "department": "Sales", "roles": ["manager"], "reports_to": "Dora"}],
      "stands_in_for": [{"person": "Fay", "from": "2027-01-04", "until": "2027-01-15"}]
    },
    "Ivan": {
      "posts": [{"from": "2024-02-01", "department": "Finance", "reports_to": "Fay"}],
      "stands_in_for": [{"person": "Fay", "from": "2027-01-04", "until": "2027-01-15", "up_to": 75000}]
    },
    "Rae": {"posts": [{"from": "2025-05-01", "department": "Sales", "roles": ["manager"], "reports_to": "Sam"}]}
  },
  "rules": [
    {
      "name": "Small purchases",
      "up_to": 25000,
      "any_of": [{"all_of": [{"role": "manager", "from": "above_requester"}]}]
    },
    {
      "name": "Large purchases",
      "over": 25000,
      "any_of": [
        {"all_of": [{"role": "director"}]},
        {"all_of": [{"role": "manager", "count": 2}], "separate_departments": true}
      ]
    },
    {
      "name": "Legal review",
      "categories": ["software"],
      "is_extra": true,
      "any_of": [{"all_of": [{"role": "counsel", "from": {"department": "Legal"}}]}]
    }
  ]
}
