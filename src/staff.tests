import ./samples { january, person, post, stand_in }

fn staff_of(people: [(Name, Person)]) -> Staff { Staff.new(Map.of_pairs(people)) }

test "a post includes its first and last days" {
  staff = staff_of([person("ann", [post("legal", from: 20), post("sales", from: 5, until: 10)])])
  expect staff.post_on("ann", january(each(5, 10)))?.department == "sales"
  expect staff.post_on("ann", january(each(20, 31)))?.department == "legal"
  expect staff.post_on("ann", january(each(4, 11, 19))) is none
}

test "the reporting line is the one on the day" {
  staff = staff_of([
    person("ann", [post("sales", [], "bob", until: 10), post("sales", [], "dee", from: 11)]),
    person("bob", [post("sales", [], "cy", until: 5)]),
    person("cy", [post("board")]),
    person("dee", [post("board")]),
  ])

  expect staff.is_above("bob", "ann", january(5)) and staff.is_above("cy", "ann", january(5))
  expect not staff.is_above(each("ann", "dee"), "ann", january(5))
  expect not staff.is_above("cy", "ann", january(6))
  expect staff.is_above("dee", "ann", january(11)) and not staff.is_above("bob", "ann", january(11))
}

test "two people may swap places in the line, but not report to each other at once" {
  ann = person("ann", [post("sales", [], "bob", until: 10)])
  _ = staff_of([ann, person("bob", [post("sales", [], "ann", from: 11)])])
  expect staff_of([ann, person("bob", [post("sales", [], "ann", from: 10)])]) fails :reporting_loop(
    "bob",
    _,
  )

  expect staff_of([person("ann", [post("sales", [], "ann")])]) fails :reporting_loop("ann", _)
}

test "records that don't agree are refused" {
  expect staff_of([person("ann", []), person("Ann", [])]) fails :repeated_person("Ann")
  expect staff_of([
    person("ann", [post("sales", from: 10), post("legal", until: 10)]),
  ]) fails :overlapping_posts("ann", _)

  expect staff_of([person("ann", [post("sales", [], "bob")])]) fails :unknown_manager("ann", "bob")
  expect staff_of([person("ann", [], [stand_in("bob")])]) fails :unknown_absentee("ann", "bob")
  expect staff_of([person("ann", [], [stand_in("ann")])]) fails :stands_in_for_self("ann")
}
