// Evidence that the places of a joint approval can't all be filled.
//
// The flow that finds it isn't proved, so the search only gives up once this check has agreed.
part lemmas/shortage

import ./authority { Signature }
import ./fitting { are_all_apart, can_fill, count_for, fills }

// Something that only one signature of a fit can use.
pub type Bottleneck = person(Text) | department(Text)

// Every candidate for these places uses one of the bottlenecks, and there are too few to go around.
pub data Shortage { places: Set<Int>, bottlenecks: Set<Bottleneck> }

pub fn Shortage.is_real(
  self,
  needed: [Int],
  candidates: [Signature],
  separate_departments: Bool,
) -> Bool {
  claim if result { not can_fill(needed, candidates, separate_departments) }

  if not @needs_too_many(needed) { return false }
  if not candidates.all(
    candidate => not @places.has(candidate.place) or @holds_up(candidate, separate_departments)
  ) {
    return false
  }

  prove every chosen: List<Signature> {
    not fills(needed, candidates, separate_departments, chosen)
  } by {
    if fills(needed, candidates, separate_departments, chosen) {
      enough_signatures(@places, needed, chosen, needed.size)
      one_for_each_bottleneck(self, chosen, separate_departments)
    }
  }

  true
}

fn Shortage.needs_too_many(self, needed: [Int]) -> Bool {
  claim result == (demand(@places, needed, needed.size) > @bottlenecks.size)

  var total: i128 = 0
  for place, count in needed {
    if @places.has(place) { total += count }
  }

  total > @bottlenecks.size
}

fn Shortage.holds_up(self, signature: Signature, separate_departments: Bool) -> Bool {
  claim result == is_held_up(self, signature, separate_departments)

  @bottlenecks.has(:person(signature.signer))
    or @bottlenecks.has(:person(signature.holder))
    or (separate_departments and @bottlenecks.has(:department(signature.department)))
}

// How many people are needed for those of `places` that come before `end`.
spec fn demand(places: Set<Int>, needed: [Int], end: Int) -> Int {
  if end <= 0 or end > needed.size { return 0 }
  demand(places, needed, end - 1) + if places.has(end - 1) { needed[end - 1] } else { 0 }
}

spec fn is_held_up(shortage: Shortage, signature: Signature, separate_departments: Bool) -> Bool {
  used = bottleneck_of(shortage, signature)
  shortage.bottlenecks.has(used) and (separate_departments or used is :person(_))
}

spec fn bottleneck_of(shortage: Shortage, signature: Signature) -> Bottleneck {
  if shortage.bottlenecks.has(:person(signature.signer)) { return :person(signature.signer) }
  if shortage.bottlenecks.has(:person(signature.holder)) { return :person(signature.holder) }
  :department(signature.department)
}
