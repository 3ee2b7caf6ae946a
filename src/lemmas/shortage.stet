// The two halves of the count that shows a shortage to leave no fit.
part of shortage

proof fn enough_signatures(places: Set<Int>, needed: [Int], chosen: [Signature], end: Size) {
  require end <= needed.size
  require every place, count in needed { count_for(place, chosen) == count }
  claim demand(places, needed, end)
    == chosen.count(signature => signature.place < end and places.has(signature.place))
  decreases end

  if end > 0 { enough_signatures(places, needed, chosen, end - 1) }
}

proof fn one_for_each_bottleneck(
  shortage: Shortage,
  chosen: [Signature],
  separate_departments: Bool,
) {
  require are_all_apart(chosen, separate_departments)
  require every signature in chosen {
    is_held_up(shortage, signature, separate_departments)
      or not shortage.places.has(signature.place)
  }

  claim chosen.count(signature => shortage.places.has(signature.place)) <= shortage.bottlenecks.size

  inside = chosen.filter(signature => shortage.places.has(signature.place))
  prove are_all_apart(inside, separate_departments)
  pigeonhole(inside, signature => bottleneck_of(shortage, signature), shortage.bottlenecks.keys())
}
