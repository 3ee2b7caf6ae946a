// Who holds which post on which days, who they report to, who they stand in for, and when they're
// away.
part lemmas/staff

import json { Json }
import time { Date }
import ./names { Name }
import ./pricing { Money }

pub data Person is Json {
  posts: List<Post>,
  stands_in_for: List<StandIn> = [],
  away: List<Period> = [],  // in any order, and they may overlap
}

// A promotion, a transfer or a new manager ends one post and starts another.
pub data Post is Json {
  from: Date,
  until: Date? = none,  // the last day
  department: Name,
  roles: List<Name> = [],
  reports_to: Name? = none,
} where from <= (until else from), "ends before it starts"

pub data StandIn is Json {
  person: Name,
  from: Date,
  until: Date,           // the last day
  up_to: Money? = none,  // the most that a contract signed this way may be worth
} where from <= until, "ends before it starts"

// It includes both days.
pub data Period is Json { from: Date, until: Date } where from <= until, "ends before it starts"

pub type Problem =
  | repeated_person(Name)
  | overlapping_posts(person: Name, day: Date)
  | unknown_manager(person: Name, manager: Name)
  | unknown_absentee(person: Name, absentee: Name)
  | stands_in_for_self(Name)
  | reporting_loop(person: Name, day: Date)

Problem is Shown {
  fn text(self) -> Text {
    match self {
      :repeated_person(person) => "{person} is listed twice"
      :overlapping_posts(person, day) => "{person} has two posts on {day}"
      :unknown_manager(person, manager) => "{person} reports to {manager}, who isn't listed"
      :unknown_absentee(person, absentee) => "{person} stands in for {absentee}, who isn't listed"
      :stands_in_for_self(person) => "{person} is their own stand-in"
      :reporting_loop(person, day) => "the reporting line above {person} is a loop on {day}"
    }
  }
}

// People whose records have been checked against each other.
pub type Staff { pub readonly people: Map<Name, Person> }
  // Nobody has two posts on one day.
  claim every _, person in @people { has_one_post_at_a_time(person) }

pub fn Staff.new(take people: Map<Name, Person>) -> Staff fails Problem {
  claim if succeeds { identical(result.people, old people) }

  if names.find_repeated(people.keys()) is some(name) { fail :repeated_person(name) }

  for name, person in people { check_record(people, name, person) }
  staff = Staff { people }

  // A loop appears on the day that the last of its posts starts.
  for name, person in staff.people {
    for post in person.posts {
      if staff.has_loop_above(name, post.from) { fail :reporting_loop(name, post.from) }
    }
  }

  staff
}

fn check_record(people: Map<Name, Person>, name: Name, person: Person) fails Problem {
  claim if succeeds { has_one_post_at_a_time(person) }

  for post in person.posts {
    if person.posts.count(other => other.includes(post.from)) > 1 {
      fail :overlapping_posts(name, post.from)
    }

    if post.reports_to is some(manager) and not people.has(manager) {
      fail :unknown_manager(name, manager)
    }
  }

  for stand_in in person.stands_in_for {
    if stand_in.person == name { fail :stands_in_for_self(name) }
    if not people.has(stand_in.person) { fail :unknown_absentee(name, stand_in.person) }
  }
}

fn Staff.has_loop_above(self, name: Name, day: Date) -> Bool {
  var current: Str = name
  for _ in 0..@people.size { current = @manager_on(current, day) else return false }
  true
}

fn Post.includes(self, day: Date) -> Bool { @from <= day <= (@until else day) }

// Returns none for someone who has left, or hasn't started yet.
pub fn Staff.post_on(self, name: Str, day: Date) -> read Post? {
  claim if result is some(post) { posts_of(self, name).has(post) and is_held_on(post, day) }
  claim every post in posts_of(self, name) {
    if is_held_on(post, day) { result == post }
  }

  person = try @people.get(name)
  person.posts.first_where(post => post.includes(day))
}

pub fn Staff.manager_on(self, name: Str, day: Date) -> Str? {
  claim if result is some(manager) { reports_to(self, name, manager, day) }
  claim every manager: Text {
    if reports_to(self, name, manager, day) { result == manager }
  }

  post = try @post_on(name, day)
  try post.reports_to
}

// Follows the reporting line upward, as far as the first person in it who has no post that day.
pub fn Staff.is_above(self, senior: Str, junior: Str, day: Date) -> Bool {
  claim result == is_in_line(self, senior, junior, day)

  var current = junior
  spec var climbed = 0
  while @manager_on(current, day) is some(manager) {
    // `current` is that many levels up, and `senior` wasn't at any level on the way.
    invariant climbed >= 0 and is_above_by(self, current, junior, day, climbed)
    invariant every levels in 1..=climbed { not is_above_by(self, senior, junior, day, levels) }

    proof next_in_line(self, current, junior, day, climbed, senior)
    spec climbed += 1
    if manager == senior { return true }
    current = manager
  }

  prove every levels: Levels {
    if levels.count > climbed { not is_above_by(self, senior, junior, day, levels.count) }
  } by {
    line_ends(self, current, junior, day, climbed, levels.count)
  }

  false
}

pub fn Staff.away_on(self, day: Date) -> Set<Name> {
  claim every name: Name { result.has(name) == is_away(self, name, day) }

  var away = Set<Name>()
  for name, person in @people {
    if person.away.any(period => period.from <= day <= period.until) { away.add(name) }
  }

  away
}

pub spec fn is_away(staff: Staff, name: Str, day: Date) -> Bool {
  person = staff.people.get(name) else return false
  any period in person.away { period.from <= day and day <= period.until }
}

// They have the same people, with the same posts and stand-ins.
pub spec fn differ_only_in_away(a: Staff, b: Staff) -> Bool {
  every name: Text {
    match (a.people.get(name), b.people.get(name)) {
      (some(one), some(other)) => one == Person { ..other, away: one.away }
      (none, none) => true
      else => false
    }
  }
}

pub spec fn posts_of(staff: Staff, name: Str) -> [Post] {
  person = staff.people.get(name) else return []
  person.posts
}

pub spec fn is_held_on(post: Post, day: Date) -> Bool {
  post.from <= day and (post.until is not some(last) or day <= last)
}

// If two posts share a day, then one is held on the day that the other starts.
spec fn has_one_post_at_a_time(person: Person) -> Bool {
  every post in person.posts {
    every other in person.posts {
      if is_held_on(other, post.from) { other == post }
    }
  }
}

pub spec fn reports_to(staff: Staff, junior: Str, manager: Str, day: Date) -> Bool {
  any post in posts_of(staff, junior) { is_held_on(post, day) and post.reports_to == manager }
}

// Some chain of managers leads from `junior` up to `senior`, and each link of it holds on that day.
pub spec fn is_in_line(staff: Staff, senior: Str, junior: Str, day: Date) -> Bool {
  opaque
  any levels: Levels {
    levels.count >= 1 and is_above_by(staff, senior, junior, day, levels.count)
  }
}

// A number with no upper limit.
spec data Levels { count: Int }

spec fn is_above_by(staff: Staff, senior: Str, junior: Str, day: Date, levels: Int) -> Bool {
  if levels <= 0 { return senior == junior }
  any below: Text {
    is_above_by(staff, below, junior, day, levels - 1) and reports_to(staff, below, senior, day)
  }
}
