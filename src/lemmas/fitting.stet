// Why going back on a choice loses no fit.
part of fitting

// If the other places can't be filled once a candidate is chosen, no fit needs that candidate.
proof fn dead_end_is_spare(
  needed: [Int],
  candidates: [Signature],
  separate: Bool,
  index: Size,
  still_needed: [Int],
  rest: [Signature],
) {
  require index < candidates.size
  require is_left_after(candidates[index], needed, candidates, separate, still_needed, rest)
  require not can_fill(still_needed, rest, separate)
  claim if can_fill(needed, candidates, separate) {
    can_fill(needed, candidates.without(index), separate)
  }

  prove every chosen: List<Signature> {
    if fills(needed, candidates, separate, chosen) {
      fills(needed, candidates.without(index), separate, chosen)
    }
  } by {
    if chosen.find(candidates[index]) is some(at) {
      others_fill_the_rest(needed, candidates, separate, chosen, at, still_needed, rest)
    }
  }
}

proof fn others_fill_the_rest(
  needed: [Int],
  candidates: [Signature],
  separate: Bool,
  chosen: List<Signature>,
  at: Size,
  still_needed: [Int],
  rest: [Signature],
) {
  require at < chosen.size <= 1 << 48, fills(needed, candidates, separate, chosen)
  require is_left_after(chosen[at], needed, candidates, separate, still_needed, rest)
  claim can_fill(still_needed, rest, separate)

  others = chosen.without(at)
  prove every place, count in still_needed { count_for(place, others) == count }
  prove are_all_apart(others, separate)
  prove every other in others {
    candidates.has(other) and are_apart(chosen[at], other, separate)
  }

  prove fills(still_needed, rest, separate, others)
}

spec fn is_left_after(
  choice: Signature,
  needed: [Int],
  candidates: [Signature],
  separate: Bool,
  still_needed: [Int],
  rest: [Signature],
) -> Bool {
  still_needed.size == needed.size
    and (every place, count in needed { still_needed[place] == count - Int(place == choice.place) })
    and every other in candidates {
      if are_apart(choice, other, separate) { rest.has(other) }
    }
}
