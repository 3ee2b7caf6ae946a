// Fits signatures to the places of a joint approval, so that nobody fills two.
//
// Giving each place to the first person who suits it isn't enough, since that person may be the
// only one who suits another. So this searches, and goes back on a choice that leads nowhere.
part lemmas/fitting

import ./authority { Signature }
import ./policy { Way }
import ./routing

// Returns signatures that fill every place, if any choice of them can. It favors earlier ones.
pub fn fit(way: Way, candidates: [Signature]) -> List<Signature>? {
  claim if result is some(chosen) {
    is_fit(way, chosen) and every signature in chosen { candidates.has(signature) }
  }

  claim if result is none {
    every chosen: List<Signature> {
      not (is_fit(way, chosen) and every signature in chosen { candidates.has(signature) })
    }
  }

  fill(way.all_of.map(place => place.count), copy candidates, way.separate_departments)
}

// Every place has as many signatures as it needs, and no two of them clash.
pub spec fn is_fit(way: Way, chosen: [Signature]) -> Bool {
  (every index, place in way.all_of { count_for(index, chosen) == place.count })
    and are_all_apart(chosen, way.separate_departments)
}

pub spec fn count_for(place: Int, chosen: [Signature]) -> Int {
  chosen.count(signature => signature.place == place)
}

pub spec fn are_all_apart(chosen: [Signature], separate_departments: Bool) -> Bool {
  every j in 0..chosen.size {
    every i in 0..j { are_apart(chosen[i], chosen[j], separate_departments) }
  }
}

spec fn are_apart(a: Signature, b: Signature, separate_departments: Bool) -> Bool {
  a.signer != b.signer
    and a.holder != b.holder
    and a.signer != b.holder
    and a.holder != b.signer
    and (a.department != b.department or not separate_departments)
}

pub spec fn can_fill(needed: [Int], candidates: [Signature], separate_departments: Bool) -> Bool {
  opaque
  any chosen: List<Signature> { fills(needed, candidates, separate_departments, chosen) }
}

pub spec fn fills(
  needed: [Int],
  candidates: [Signature],
  separate_departments: Bool,
  chosen: [Signature],
) -> Bool {
  (every place, count in needed { count_for(place, chosen) == count })
    and are_all_apart(chosen, separate_departments)
    and every signature in chosen { candidates.has(signature) }
}

// `needed` says how many more people each place needs.
fn fill(
  needed: [Int],
  take candidates: List<Signature>,
  separate_departments: Bool,
) -> List<Signature>? {
  claim if result is some(chosen) {
    (every place, count in needed { count_for(place, chosen) == count })
      and are_all_apart(chosen, separate_departments)
      and every signature in chosen { (old candidates).has(signature) }
  }

  claim if result is none { not can_fill(needed, old candidates, separate_departments) }

  if needed.all(count => count == 0) { return [] }

  loop {
    // Dropping the candidates that led nowhere hasn't lost a fit.
    invariant if can_fill(needed, old candidates, separate_departments) {
      can_fill(needed, candidates, separate_departments)
    }

    picks = try promising(needed, candidates, separate_departments)
    chosen = picks.map(pick => candidates[pick])
    clashing = find_clash(chosen, separate_departments)
    if clashing is none and has_counts(needed, chosen) { return chosen }

    // A clash is settled first. It may be a dead end, which would otherwise be met again for each
    // way of filling the other places.
    index = picks[clashing else 0]
    spec before = candidates

    // If no fit has this signature, the later passes needn't try it again in another order.
    choice = candidates.remove(index)
    var still_needed = copy needed
    still_needed[choice.place] -= 1
    rest = candidates.filter(other => not clash(choice, other, separate_departments))
    spec tried = rest
    if fill(still_needed, rest, separate_departments) is some(others) { return others + [choice] }
    proof dead_end_is_spare(needed, before, separate_departments, index, still_needed, tried)
  }
}

// Returns the indexes of one or more promising candidates, or none if the places can't all be
// filled.
fn promising(needed: [Int], candidates: [Signature], separate_departments: Bool) -> List<Size>? {
  proved require needed.any(count => count != 0)
  claim if result is none { not can_fill(needed, candidates, separate_departments) }

  // A fault in the flow could cost time, or change which fit is found, but can't make the answer
  // wrong.
  match routing.outlook(needed, candidates, separate_departments) {
    :promising(picks) => picks
    :short(shortage) if shortage.is_real(needed, candidates, separate_departments) => none
    :short(_) => {
      open = try needed.find_where(count => count > 0)
      [try candidates.find_where(candidate => candidate.place == open)]
    }
  }
}

fn has_counts(needed: [Int], chosen: [Signature]) -> Bool {
  claim result == every place, count in needed { count_for(place, chosen) == count }

  for place, count in needed {
    if chosen.count(signature => signature.place == place) != count { return false }
  }

  true
}

// Returns the index of a signature that clashes with an earlier one.
fn find_clash(signatures: [Signature], separate_departments: Bool) -> Size? {
  claim if result is none { are_all_apart(signatures, separate_departments) }

  for index, signature in signatures {
    if signatures[..index].any(earlier => clash(earlier, signature, separate_departments)) {
      return index
    }
  }

  none
}

fn clash(a: Signature, b: Signature, separate_departments: Bool) -> Bool {
  a.involves(b.signer)
    or a.involves(b.holder)
    or (separate_departments and a.department == b.department)
}
