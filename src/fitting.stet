// Fits signatures to the places of a joint approval, so that nobody fills two.
//
// Giving each place to the first person who suits it isn't enough, since that person may be the
// only one who suits another. So this searches, and goes back on a choice that leads nowhere.
part lemmas/fitting

import ./authority { Signature }
import ./policy { Way }
import ./routing

// Returns signatures that fill every place, if any choice of them can. It favors earlier ones.
pub fn fit(way: Way, candidates: [Signature]) -> List<Signature>? {
  claim if result is some(chosen) {
    is_fit(way, chosen) and every signature in chosen { candidates.has(signature) }
  }

  claim if result is none {
    every chosen: List<Signature> {
      not (is_fit(way, chosen) and every signature in chosen { candidates.has(signature) })
    }
  }

  fill(way.all_of.map(place => place.count), copy candidates, way.separate_departments)
}

// Every place has as many signatures as it needs, and no two of them clash.
pub spec fn is_fit(way: Way, chosen: [Signature]) -> Bool {
  (every index, place in way.all_of { count_for(index, chosen) == place.count })
    and are_all_apart(chosen, way.separate_departments)
}

pub spec fn count_for(place: Int, chosen: [Signature]) -> Int {
  chosen.count(signature => signature.place == place)
}

pub spec fn are_all_apart(chosen: [Signature], separate_departments: Bool) -> Bool {
  every j in 0..chosen.size {
    every i in 0..j { are_apart(chosen[i], chosen[j], separate_departments) }
  }
}

spec fn are_apart(a: Signature, b: Signature, separate_departments: Bool) -> Bool {
  a.signer != b.signer
    and a.holder != b.holder
    and a.signer != b.holder
    and a.holder != b.signer
    and (a.department != b.department or not separate_departments)
}

pub spec fn can_fill(needed: [Int], candidates: [Signature], separate_departments: Bool) -> Bool {
  opaque
  any chosen: List<Signature> { fills(needed, candidates, separate_departments, chosen) }
}

pub spec fn fills(
  needed: [Int],
  candidates: [Signature],
  separate_departments: Bool,
  chosen: [Signature],
) -> Bool {
  (every place, count in needed { count_for(place, chosen) == count })
    and are_all_apart(chosen, separate_departments)
    and every signature in chosen { candidates.has(signature) }
}

// `needed` says how many more people each place needs.
fn fill(
  needed: [Int],
  take candidates: List<Signature>,
  separate_departments: Bool,
) -> List<Signature>? {
  claim if result is some(chosen) {
    (every place, count in needed { count_for(place, chosen) == count })
      and are_all_apart(chosen, separate_departments)
      and every signature in chosen { (old candidates).has(signature) }
  }

  claim if result is none { not can_fill(needed, old candidates, separate_departments) }

  if needed.all(count => count == 0) { return [] }

  while next_choice(needed, candidates, separate_departments) is some(index) {
    // Dropping the candidates that led nowhere hasn't lost a fit.
    invariant if can_fill(needed, old candidates, separate_departments) {
      can_fill(needed, candidates, separate_departments)
    }

    spec before = candidates

    // If no fit has this signature, the later passes needn't try it again in another order.
    choice = candidates.remove(index)
    var still_needed = copy needed
    still_needed[choice.place] -= 1
    rest = candidates.filter(other => not clash(choice, other, separate_departments))
    spec tried = rest
    if fill(still_needed, rest, separate_departments) is some(others) { return others + [choice] }
    proof dead_end_is_spare(needed, before, separate_departments, index, still_needed, tried)
  }

  none
}

// Returns the index of a promising candidate for the place with the fewest to spare, so that a dead
// end shows early. Returns none if the places can't all be filled.
fn next_choice(needed: [Int], candidates: [Signature], separate_departments: Bool) -> Size? {
  proved require needed.any(count => count != 0)
  claim if result is none { not can_fill(needed, candidates, separate_departments) }

  // A fault in the flow can only slow the search down.
  is_promising = match routing.outlook(needed, candidates, separate_departments) {
    :promising(flags) => flags
    :short(shortage) if shortage.is_real(needed, candidates, separate_departments) => return none
    :short(_) => List.filled(candidates.size, false)
  }

  var spare = needed.map(count => -count)
  for candidate in candidates { spare[candidate.place] += 1 }

  var tightest: Int? = none
  for place, count in needed {
    invariant if tightest is some(open) { 0 <= open < place and needed[open] > 0 }
    invariant if tightest is none {
      every earlier in 0..place { needed[earlier] <= 0 }
    }

    if count > 0 and spare[place] <= spare[tightest else place] { tightest = place }
  }

  for index, candidate in candidates {
    if candidate.place == tightest and is_promising[index] { return index }
  }

  candidates.find_where(candidate => candidate.place == tightest)
}

fn clash(a: Signature, b: Signature, separate_departments: Bool) -> Bool {
  a.involves(b.signer)
    or a.involves(b.holder)
    or (separate_departments and a.department == b.department)
}
