import random
import sim
import ./names { Name }
import ./policy { Headcount, Place }
import ./samples { signature }

fn way_of(counts: [Headcount], separate_departments: Bool = false) -> Way {
  Way { all_of: counts.map(count => Place { role: "any", count }), separate_departments }
}

test "someone who suits two places goes where they're needed" {
  candidates = [
    signature(0, "ann", "ann"),
    signature(1, "ann", "ann"),
    signature(0, "bob", "bob"),
    signature(1, "bob", "ann"),
  ]

  chosen = fit(way_of([1, 1]), candidates) else []
  expect chosen.sorted_by(item => item.place) == [candidates[2], candidates[1]]
}

test "nobody fills two places, by their own hand, as a stand-in or through one" {
  (first, second) = each(
    (signature(0, "ann", "ann"), signature(1, "ann", "ann")),
    (signature(0, "ann", "bob"), signature(1, "ann", "cy")),
    (signature(0, "ann", "cy"), signature(1, "bob", "cy")),
    (signature(0, "ann", "ann"), signature(1, "bob", "ann")),
    (signature(0, "ann", "bob"), signature(1, "bob", "cy")),
    (signature(0, "bob", "cy"), signature(1, "ann", "bob")),
  )

  expect fit(way_of([1, 1]), [first, second]) is none
}

test "departments have to differ only if the way says so" {
  in_sales = [signature(0, "ann", "ann"), signature(0, "bob", "bob")]
  expect fit(way_of([2]), in_sales) is not none
  expect fit(way_of([2], true), in_sales) is none
  expect fit(way_of([2], true), in_sales + [signature(0, "cy", "cy", "legal")]) is not none
}

test "a place for more people than exist is just unfilled" {
  expect fit(way_of([Int.max_value(), Int.max_value()]), [signature(0, "ann", "ann")]) is none
}

// Each signs for themselves, and they're spread evenly over the departments.
fn crowd(place: Size, size: Size, departments: Headcount) -> List<Signature> {
  List.filled_by(size, i => signature(place, "p{place}-{i}", "p{place}-{i}", "d{i % departments}"))
}

test "a crowd from too few departments is ruled out without trying its combinations" {
  expect fit(way_of([9], true), crowd(0, 500, 8)) is none
  expect fit(way_of([9], true), crowd(0, 500, 9)) is not none

  // Two more departments don't help, when one stand-in is the only signer for both.
  borrowed = [signature(0, "ann", "bob", "legal"), signature(0, "ann", "cy", "finance")]
  expect fit(way_of([10], true), crowd(0, 500, 8) + borrowed) is none
}

test "a large quorum that's one signer short is ruled out too" {
  board = crowd(0, 40, 1)
  expect fit(way_of([41]), board + [signature(0, "p0-0", "ann")]) is none
}

test "a crowd is passed over when another place needs its department" {
  outsider = signature(0, "ann", "ann", "legal")
  chosen = fit(way_of([1, 1], true), crowd(0, 2000, 1) + crowd(1, 3000, 1) + [outsider]) else []
  expect chosen.has(outsider)
}

fn random_signature(place_count: Size) -> Signature {
  signer = Sim.below(6)
  holder = if Sim.below(3) == 0 { Sim.below(6) } else { signer }
  signature(Sim.below(place_count), "p{signer}", "p{holder}", "d{Sim.below(4)}")
}

fn fills_exactly(way: Way, chosen: [Signature]) -> Bool {
  var people = List<Text>(), places = List<Int>(), wanted = List<Int>()
  for item in chosen {
    places.push(item.place)
    people.push(item.signer)
    if item.holder != item.signer { people.push(item.holder) }
  }

  for index, place in way.all_of { wanted.grow_by(place.count, index) }
  department_count = Set.of(chosen.map(item => item.department)).size
  places.sorted() == wanted
    and Set.of(people).size == people.size
    and (department_count == chosen.size or not way.separate_departments)
}

fn has_fit_among(way: Way, candidates: [Signature]) -> Bool {
  var subsets: List<List<Signature>> = [[]]
  for candidate in candidates { subsets += subsets.map(subset => subset + [candidate]) }
  subsets.any(subset => fills_exactly(way, subset))
}

test "a fit is found whenever some subset of the candidates is one" (separate_departments: Bool) {
  way = way_of(List.filled_by(1 + Sim.below(3), _ => 1 + Sim.below(2)), separate_departments)
  candidates = List.filled_by(Sim.below(11), _ => random_signature(way.all_of.size))

  match fit(way, candidates) {
    some(chosen) => expect fills_exactly(way, chosen)
    none => expect not has_fit_among(way, candidates)
  }
}

// The crowd can fill its own places in a billion ways, so a search that tries them never ends.
test "a crowd from other departments neither changes nor delays the answer for a few people" {
  many = List.filled_by(90, i => signature(0, "extra {i}", "extra {i}", "region {i / 10}"))
  var rng = random.new(1), fits = 0
  for _ in 0..1000 {
    var counts: List<Headcount> = List.filled_by(1 + rng.below(2), _ => 1 + rng.below(2))
    few = List.filled_by(2 + rng.below(6), _ => {
      holder = rng.below(6)
      signature(rng.below(counts.size), "p{rng.below(6)}", "p{holder}", "d{holder % 4}")
    })

    is_possible = has_fit_among(way_of(counts, true), few)
    fits += Int(is_possible)

    counts[0] += 9
    at = rng.below(many.size + 1)
    match fit(way_of(counts, true), many[..at] + few + many[at..]) {
      some(chosen) => expect fills_exactly(way_of(counts, true), chosen)
      none => expect not is_possible
    }
  }

  expect 200 < fits < 800
}

// Otherwise the search would still be right, but would try every combination.
test "each shortage that the flow reports passes the check" (separate_departments: Bool) {
  needed: List<Int> = List.filled_by(1 + Sim.below(3), _ => Sim.below(4))
  candidates = List.filled_by(Sim.below(16), _ => random_signature(needed.size))
  if routing.outlook(needed, candidates, separate_departments) is :short(shortage) {
    expect shortage.is_real(needed, candidates, separate_departments)
  }
}

// A stand-in for someone who has signed adds nobody, so the most that can be filled is known.
test "many chains of stand-ins fill no more places than their links, and soon say so" {
  var rng = random.new(each(0..20))
  separate_departments = rng.below(2) == 0
  var counts: List<Headcount> = [1, 1, 1], candidates = List<Signature>()
  for place in 0..3 {
    candidates.push(signature(place, "own {place}", "own {place}", "{place}"))
  }

  for chain in 0..30 {
    candidates.push(signature(rng.below(3), "p{chain}-0", "away {chain}", "away {chain}"))
    for link in 0..1 + rng.below(3) {
      place = rng.below(3)
      holder = "p{chain}-{link}"
      counts[place] += 1
      candidates.push(signature(place, "p{chain}-{link + 1}", holder, holder))
      candidates.push(signature(place, holder, holder, holder))
    }
  }

  counts[rng.below(3)] += 1
  expect fit(way_of(counts, separate_departments), candidates) is none
}

// Finding each signature afresh takes hundreds of times as long.
test "large quorums of any shape are filled in one go" {
  var rng = random.new(1)
  for _ in 0..10 {
    counts: List<Headcount> = List.filled_by(1 + rng.below(3), _ => 100 + rng.below(100))
    way = way_of(counts, separate_departments: rng.below(2) == 0)
    candidates = List.filled_by(2 * counts.sum(), i => {
      signer = if rng.below(5) == 0 { "deputy {i}" } else { "p{i}" }
      signature(rng.below(counts.size), signer, "p{i}", "d{i / 4 * 3 + i % 3}")
    })

    expect fit(way, candidates) is some(chosen) and fills_exactly(way, chosen)
  }
}

// Some signers share the work of some departments' officers, and fill as many places as the fewer
// of the two. Every department also has a crowd, who suit only the crowd's own place.
test "officers are counted exactly, and soon, whoever else is in their departments" {
  var rng = random.new(each(0..60))
  place_count = 2 + rng.below(2)
  crowds_place = rng.below(place_count)
  var candidates = List<Signature>(), departments: List<Name> = ["spare 0", "spare 1", "spare 2"]
  var most = 0
  for team in 0..6 + rng.below(6) {
    covered: List<Name> = List.filled_by(1 + rng.below(5), n => "d{team}-{n}")
    signer_count = 1 + rng.below(4)
    departments.extend(covered)
    most += min(signer_count, covered.size)
    for n in 0..signer_count {
      own_department = rng.below(covered.size)
      signer: Name = match rng.below(3) {
        0 => "deputy {team}-{n}"
        1 => "member {n} of {departments[rng.below(departments.size)]}"
        else => "officer {team}-{n}"
      }

      // Nobody is in two teams.
      is_taken = candidates.any(other => other.signer == signer)
      name: Name = if is_taken { "deputy {team}-{n}" } else { signer }
      for place in 0..place_count {
        if place == crowds_place { continue }
        if name.starts_with("officer") {
          candidates.push(signature(place, name, name, covered[own_department]))
        }

        for department in covered {
          candidates.push(signature(place, name, "head of {department}", department))
        }
      }
    }
  }

  for department in departments {
    for n in 0..8 {
      name: Name = "member {n} of {department}"
      candidates.push(signature(crowds_place, name, name, department))
    }
  }

  if rng.below(2) == 0 { rng.shuffle(edit candidates) }
  var counts: List<Headcount> = List.filled(place_count, 1)
  counts[crowds_place] += rng.below(3)
  officers_place = (crowds_place + 1) % place_count
  counts[officers_place] += most - (place_count - 1)
  way = way_of(counts, true)
  expect fit(way, candidates) is some(chosen) and fills_exactly(way, chosen)

  counts[officers_place] += 1
  expect fit(way_of(counts, true), candidates) is none
}
