// Who holds which post on which days, who they report to, and who they stand in for.
import json { Json }
import time { Date }
import ./names { Name }
import ./pricing { Money }

pub data Person is Json { posts: List<Post>, stands_in_for: List<StandIn> = [] }

// A promotion, a transfer or a new manager ends one post and starts another.
pub data Post is Json {
  from: Date,
  until: Date? = none,  // the last day
  department: Name,
  roles: List<Name> = [],
  reports_to: Name? = none,
} where from <= (until else from), "ends before it starts"

pub data StandIn is Json {
  person: Name,
  from: Date,
  until: Date,           // the last day
  up_to: Money? = none,  // the most that a contract signed this way may be worth
} where from <= until, "ends before it starts"

pub type Problem =
  | repeated_person(Name)
  | overlapping_posts(person: Name, day: Date)
  | unknown_manager(person: Name, manager: Name)
  | unknown_absentee(person: Name, absentee: Name)
  | stands_in_for_self(Name)
  | reporting_loop(person: Name, day: Date)

Problem is Shown {
  fn text(self) -> Text {
    match self {
      :repeated_person(person) => "{person} is listed twice"
      :overlapping_posts(person, day) => "{person} has two posts on {day}"
      :unknown_manager(person, manager) => "{person} reports to {manager}, who isn't listed"
      :unknown_absentee(person, absentee) => "{person} stands in for {absentee}, who isn't listed"
      :stands_in_for_self(person) => "{person} is their own stand-in"
      :reporting_loop(person, day) => "the reporting line above {person} is a loop on {day}"
    }
  }
}

// People whose records have been checked against each other.
pub type Staff { pub readonly people: Map<Name, Person> }

pub fn Staff.new(take people: Map<Name, Person>) -> Staff fails Problem {
  if names.find_repeated(people.keys()) is some(name) { fail :repeated_person(name) }

  staff = Staff { people }
  for name, person in staff.people { staff.check_record(name, person) }

  // A loop appears on the day that the last of its posts starts.
  for name, person in staff.people {
    for post in person.posts {
      if staff.has_loop_above(name, post.from) { fail :reporting_loop(name, post.from) }
    }
  }

  staff
}

fn Staff.check_record(self, name: Name, person: Person) fails Problem {
  for post in person.posts {
    if person.posts.count(other => other.includes(post.from)) > 1 {
      fail :overlapping_posts(name, post.from)
    }

    if post.reports_to is some(manager) and not @people.has(manager) {
      fail :unknown_manager(name, manager)
    }
  }

  for stand_in in person.stands_in_for {
    if stand_in.person == name { fail :stands_in_for_self(name) }
    if not @people.has(stand_in.person) { fail :unknown_absentee(name, stand_in.person) }
  }
}

fn Staff.has_loop_above(self, name: Name, day: Date) -> Bool {
  var current: Str = name
  for _ in 0..@people.size { current = @manager_on(current, day) else return false }
  true
}

fn Post.includes(self, day: Date) -> Bool { @from <= day <= (@until else day) }

// Returns none for someone who has left, or hasn't started yet.
pub fn Staff.post_on(self, name: Str, day: Date) -> read Post? {
  person = try @people.get(name)
  person.posts.first_where(post => post.includes(day))
}

pub fn Staff.manager_on(self, name: Str, day: Date) -> Str? {
  post = try @post_on(name, day)
  try post.reports_to
}

// Follows the reporting line upward, as far as the first person in it who has no post that day.
pub fn Staff.is_above(self, senior: Str, junior: Str, day: Date) -> Bool {
  var current = junior
  while @manager_on(current, day) is some(manager) {
    if manager == senior { return true }
    current = manager
  }

  false
}
