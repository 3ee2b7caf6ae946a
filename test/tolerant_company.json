{
  "departments": ["Board", "Finance", "Legal", "Sales"],
  "categories": ["goods", "software"],
  "people": {
    "Dora": {"posts": [{"from": "2020-01-01", "department": "Board", "roles": ["director", "manager"]}]},
    "Fay": {"posts": [{"from": "2020-01-01", "department": "Finance", "roles": ["manager"], "reports_to": "Dora"}]},
    "Lee": {"posts": [{"from": "2020-01-01", "department": "Legal", "roles": ["counsel"], "reports_to": "Dora"}]},
    "Sam": {"posts": [{"from": "2020-01-01", "department": "Sales", "roles": ["manager"], "reports_to": "Dora"}]},
    "Ivan": {
      "posts": [{"from": "2020-01-01", "department": "Finance", "roles": [], "reports_to": "Fay"}],
      "stands_in_for": [{"person": "Fay", "from": "2027-01-04", "until": "2027-01-15", "up_to": 64000}]
    },
    "Rae": {"posts": [{"from": "2020-01-01", "department": "Sales", "roles": [], "reports_to": "Sam"}]}
  },
  "rules": [
    {
      "name": "Small purchases",
      "up_to": 25000,
      "tolerance_percent": 10,
      "any_of": [{"all_of": [{"role": "manager", "from": "requesters_manager"}]}]
    },
    {
      "name": "Large purchases",
      "over": 25000,
      "tolerance_percent": 10,
      "any_of": [{"all_of": [{"role": "director"}]}, {"all_of": [{"role": "manager", "count": 2}], "separate_departments": true}]
    },
    {
      "name": "Legal review",
      "categories": ["software"],
      "is_extra": true,
      "any_of": [{"all_of": [{"role": "counsel"}]}]
    }
  ]
}
