import random { Rng }
import ./samples { january, period, person, post, stand_in }

fn staff_of(people: [(Name, Person)]) -> Staff { Staff.new(Map.of_pairs(people)) }

test "a post includes its first and last days" {
  staff = staff_of([person("ann", [post("legal", from: 20), post("sales", from: 5, until: 10)])])
  expect staff.post_on("ann", january(each(5, 10)))?.department == "sales"
  expect staff.post_on("ann", january(each(20, 31)))?.department == "legal"
  expect staff.post_on("ann", january(each(4, 11, 19))) is none
}

test "someone is away from the first to the last day of each period, and not for having a stand-in" {
  away: List<Period> = [period(20, 20), period(7, 10), period(5, 8)]
  staff = staff_of([
    ("ann", Person { posts: [post("sales")], away }),
    person("bob", [post("sales")], [stand_in("ann"), stand_in("cy")]),
    person("cy", [post("sales")]),
  ])

  expect staff.away_on(january(each(5, 7, 9, 10, 20))).keys() == ["ann"]
  expect staff.away_on(january(each(4, 11, 19, 21))).is_empty()
}

test "the reporting line is the one on the day" {
  staff = staff_of([
    person("ann", [post("sales", [], "bob", until: 10), post("sales", [], "dee", from: 11)]),
    person("bob", [post("sales", [], "cy", until: 5)]),
    person("cy", [post("board")]),
    person("dee", [post("board")]),
  ])

  expect staff.is_above("bob", "ann", january(5)) and staff.is_above("cy", "ann", january(5))
  expect not staff.is_above(each("ann", "dee"), "ann", january(5))
  expect not staff.is_above("cy", "ann", january(6))
  expect staff.is_above("dee", "ann", january(11)) and not staff.is_above("bob", "ann", january(11))
}

test "two people may swap places in the line, but not report to each other at once" {
  ann = person("ann", [post("sales", [], "bob", until: 10)])
  _ = staff_of([ann, person("bob", [post("sales", [], "ann", from: 11)])])
  expect staff_of([ann, person("bob", [post("sales", [], "ann", from: 10)])]) fails :reporting_loop(
    "bob",
    _,
  )

  expect staff_of([person("ann", [post("sales", [], "ann")])]) fails :reporting_loop("ann", _)
}

test "records that don't agree are refused" {
  expect staff_of([person("ann", []), person("Ann", [])]) fails :repeated_person("Ann")
  expect staff_of([
    person("ann", [post("sales", from: 10), post("legal", until: 10)]),
  ]) fails :overlapping_posts("ann", _)

  expect staff_of([person("ann", [post("sales", [], "bob")])]) fails :unknown_manager("ann", "bob")
  expect staff_of([person("ann", [], [stand_in("bob")])]) fails :unknown_absentee("ann", "bob")
  expect staff_of([person("ann", [], [stand_in("ann")])]) fails :stands_in_for_self("ann")
}

const team: List<Name> = ["ann", "bob", "cy", "dee"]

fn random_post(edit rng: Rng, name: Name) -> Post {
  from = 1 + rng.below(6)
  until: Int? = if rng.below(3) == 0 { none } else { from + rng.below(3) }
  manager = team[rng.below(team.size)]
  post("sales", [], if manager == name { none } else { manager }, from, until)
}

// The posts on a day, each as its holder and their manager.
fn links_on(people: [(Name, Person)], day: Date) -> List<(Name, Name?)> {
  people.flat_map(((name, record)) => {
    record.posts
      .filter(held => held.from <= day and day <= (held.until else day))
      .map(held => (name, held.reports_to))
  })
}

// Takes people away from the top down. Anyone who's left is in a loop, or below one.
fn has_loop(take links: List<(Name, Name?)>) -> Bool {
  for _ in team {
    links = links.filter(link => links.any(above => above.0 == link.1))
  }

  not links.is_empty()
}

// A loop that got through would make `is_above` run forever.
test "records are refused just when some day has a loop, or someone with two posts" {
  var rng = random.new(1), overlaps = 0, loops = 0, accepted = 0
  for _ in 0..5000 {
    people = team.map(
      name => person(name, List.filled_by(1 + rng.below(2), _ => random_post(edit rng, name)))
    )
    days = List.filled_by(9, day => links_on(people, january(1 + day)))
    if days.any(links => Set.of(links.map(link => link.0)).size < links.size) {
      expect staff_of(people) fails :overlapping_posts(_, _)
      overlaps += 1
    } else if days.any(links => has_loop(links)) {
      expect staff_of(people) fails :reporting_loop(_, _)
      loops += 1
    } else {
      expect staff_of(people) succeeds
      accepted += 1
    }
  }

  expect overlaps > 300 and loops > 300 and accepted > 300
}
