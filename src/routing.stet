// Steers the search for a fit, which would otherwise try every combination before it gave up.
//
// A flow sends one unit for each person who's needed, from a place through a candidate's *gates*:
// its holder, its signer and, if those have to differ, its department. Each gate lets one unit
// through. Every fit is such a flow, so if too little gets through, there's no fit.
//
// The reverse isn't true, for two reasons. A flow may use one person both as a signer and as
// someone else's holder. And a unit may enter a gate as one candidate and leave it as another, so
// that a place borrows people who only suit a different one. Either gives picks that may clash.
//
// No one flow avoids both, so `outlook` takes up to four steps, cheapest first. The comment on each
// says which tables need it, and routing.tests has a small example of each.
import graph { Network }
import ./authority { Signature }
import ./shortage { Bottleneck, Shortage }

// The indexes of candidates that would fill the places if none of them clashed, or else why the
// places can't all be filled.
pub type Outlook = promising(List<Size>) | short(Shortage)

type Gate = department | holder | signer

// The orders in which a unit can pass the gates. A place can't borrow at the first gate, so each
// order sees shortages that the others miss.
const by_department: List<Gate> = [:department, :holder, :signer]
const by_signer: List<Gate> = [:signer, :holder, :department]
const by_holder: List<Gate> = [:holder, :signer]

// The most places that are tried apart from the rest. It only affects speed, since a part can only
// show sooner that there's no fit.
const max_part_size = 3

// Stops at the first step that finds a fit or a shortage. If none does, it returns the picks of the
// first flow, and leaves their clash to the search.
pub fn outlook(needed: [Int], candidates: [Signature], separate_departments: Bool) -> Outlook {
  signers = signers_by_place(needed.size, candidates)
  if too_few_signers(needed, signers) is some(shortage) { return :short(shortage) }

  substitutes = substitutes_in_person(candidates, separate_departments)
  first = first_flow(needed, candidates, substitutes, separate_departments)
  if first.is_final(candidates, separate_departments) { return first }

  essential = indexes_of(candidates).filter(index => substitutes[index] is none)
  if other_flows(needed, candidates, essential, separate_departments) is some(next) { return next }

  if not separate_departments { return first }
  :short(shortage_in_a_part(needed, candidates, essential, signers) else return first)
}

fn signers_by_place(place_count: Size, candidates: [Signature]) -> List<Set<Str>> {
  var signers = List.filled(place_count, Set<Str>())
  for candidate in candidates { signers[candidate.place].add(candidate.signer) }
  signers
}

fn indexes_of(candidates: [Signature]) -> List<Size> {
  List.filled_by(candidates.size, index => index)
}

// Step 1 counts the signers of each place, and of all together. It's for large votes, where most of
// the fits that are tried are a signer short, and a flow over all the proxies is much slower. It
// also keeps a count that's too large for an edge from reaching a flow.
fn too_few_signers(needed: [Int], signers: [Set<Str>]) -> Shortage? {
  for place, count in needed {
    if count > signers[place].size { return shortage_of([place], signers[place]) }
  }

  // One place that has enough for all settles it.
  total = needed.sum()
  if signers.any(names => names.size >= total) { return none }
  var everyone = Set<Str>()
  for names in signers { everyone.add_all(names) }
  if everyone.size >= total { return none }
  shortage_of(List.filled_by(needed.size, place => place), everyone)
}

fn shortage_of(places: [Int], signers: Set<Str>) -> Shortage {
  bottlenecks = Set.of(signers.map(signer => Bottleneck.person(signer)))
  Shortage { places: Set.of(places), bottlenecks }
}

// Step 2 is all that most tables need. Earlier candidates are favored, so a stand-in's signature is
// only left out if its substitute comes before it.
fn first_flow(
  needed: [Int],
  candidates: [Signature],
  substitutes: [Size?],
  separate_departments: Bool,
) -> Outlook {
  favored =
    indexes_of(candidates).filter(index => substitutes[index] is not some(other) or other > index)
  flow(needed, candidates, favored, if separate_departments { by_department } else { by_holder })
}

// Step 3 uses only the `essential` candidates, which have no substitute. It's for proxies and
// chains of stand-ins, where the first flow uses someone both in person and through their stand-in.
//
// Where departments have to differ, it's also for duty rotas, in which a few directors cover for
// the rest. There the first flow leads a director's place to a department and on to its manager.
// `by_signer` avoids that unless those on duty are managers too, and `by_holder` does even then.
//
// Returns the first outlook that's final, if any is.
fn other_flows(
  needed: [Int],
  candidates: [Signature],
  essential: [Size],
  separate_departments: Bool,
) -> Outlook? {
  orders = if separate_departments {
    [by_signer, by_department, by_holder][..]
  } else {
    [by_holder][..]
  }

  for gates in orders {
    next = flow(needed, candidates, essential, gates)
    if next.is_final(candidates, separate_departments) { return next }
  }

  none
}

// Step 4 tries some places without the rest, whose people they then can't borrow. It's for rotas
// that get past every order: some on duty cover too many departments, others cover the same one,
// and they or their colleagues suit another place too.
fn shortage_in_a_part(
  needed: [Int],
  candidates: [Signature],
  essential: [Size],
  signers: [Set<Str>],
) -> Shortage? {
  for places in parts_of(needed, signers.map(names => names.size)) {
    part = List.filled_by(needed.size, place => if places.has(place) { needed[place] } else { 0 })
    indexes = essential.filter(index => places.has(candidates[index].place))
    if flow(part, candidates, indexes, by_department) is :short(shortage) { return shortage }
  }

  none
}

// Returns the sets of open places that are likeliest to be short, though never all of them: each
// that needs several people, and then the two with the fewest signers, the three and so on.
fn parts_of(needed: [Int], signer_counts: [Size]) -> List<List<Int>> {
  open = List
    .filled_by(needed.size, place => place)
    .filter(place => needed[place] > 0)
    .sorted_by(place => signer_counts[place])
  if open.size < 2 { return [] }

  var parts: List<List<Int>> = open.filter(place => needed[place] > 1).map(place => [place])
  for size in 2..min(open.size, max_part_size + 1) { parts.push(copy open[..size]) }
  parts
}

// Whether it's a shortage, or has no picks that clash. `find_clash` in fitting.stet is the proved
// test that decides. It compares every pair, and doing that here too would make a large vote up to
// twice as slow, so this uses sets.
fn Outlook.is_final(self, candidates: [Signature], separate_departments: Bool) -> Bool {
  :promising(picks) = self else return true
  var people = Set<Str>(), departments = Set<Str>()
  for index in picks {
    Signature { signer, holder, department, .. } = candidates[index]
    if not people.add(signer) or (holder != signer and not people.add(holder)) { return false }
    if separate_departments and not departments.add(department) { return false }
  }

  true
}

// A stand-in's signature takes up two people, and is needless if either could fill the same place
// in person. For each that is, this returns the index of the first candidate that would do instead.
// Without them, a flow seldom uses someone both as a signer and as someone else's holder.
fn substitutes_in_person(candidates: [Signature], separate_departments: Bool) -> List<Size?> {
  var own = Map<(Size, Str, Str?), Size>()
  for index, item in candidates {
    if item.signer != item.holder { continue }
    _ = own.get_or_insert(seat_of(item, item.signer, separate_departments), index)
  }

  candidates.map(item => {
    if item.signer == item.holder { return none }
    people: [Str; 2] = [item.signer, item.holder]
    people.filter_map(name => own.get(seat_of(item, name, separate_departments))).min()
  })
}

// What someone would take up by filling a signature's place in person.
fn seat_of(signature: Signature, person: Str, separate_departments: Bool) -> (Size, Str, Str?) {
  (signature.place, person, if separate_departments { signature.department } else { none })
}

// A gate is two nodes, with one edge between them that limits it to one unit. The last gate's
// second node is the sink.
type Node = source | sink | place(Int) | into(Gate, Str) | out_of(Gate, Str)

type Builder {
  nodes: Map<Node, Size> = Map(),
  edges: Map<(Int, Int), Size> = Map(),
  capacities: List<u32> = [],
  costs: List<u32> = [],
  routes: List<Size> = [],  // for each candidate in turn, the edge that leads it to each gate
}

// Only the candidates at these indexes are used, and earlier ones are favored.
fn flow(needed: [Int], candidates: [Signature], indexes: [Size], gates: [Gate]) -> Outlook {
  var builder = Builder {}
  source = builder.node(:source)
  sink = builder.node(:sink)
  for place, count in needed {
    _ = builder.edge(source, builder.node(:place(place)), capacity: u32(count))
  }

  for index in indexes {
    builder.add_route(candidates[index], u32(index), gates, sink)
  }

  network = Network.from_edges(builder.nodes.size, builder.edges.keys())
    else panic("every edge joins two of the builder's nodes")
  sent = network.min_cost_flow(source, sink, builder.capacities, builder.costs, needed.sum())
  if sent.total < needed.sum() { return :short(builder.shortage(sent.is_source_side)) }
  :promising(pick(indexes, builder.routes, gates.size, sent.edge_flows))
}

// Returns a candidate for each unit of flow. If a unit starts on one route and ends on another,
// this takes the earliest that starts as it does.
fn pick(indexes: [Size], routes: [Size], gate_count: Size, edge_flows: [u32]) -> List<Size> {
  var picks = Map<Size, Size>()
  for must_be_whole in [true, false] {
    for at, index in indexes {
      route = routes[at * gate_count..(at + 1) * gate_count]
      if edge_flows[route[0]] == 0 { continue }
      if must_be_whole and route.any(edge => edge_flows[edge] == 0) { continue }
      _ = picks.get_or_insert(route[0], index)
    }
  }

  picks.values()
}

// The places that could take more flow are short, and the full edges that lead on from them are
// why.
fn Builder.shortage(self, is_source_side: [Bool]) -> Shortage {
  nodes = @nodes.keys()
  var places = Set<Int>(), bottlenecks = Set<Bottleneck>()
  for (start, end), _ in @edges {
    if nodes[end] is :place(place) and is_source_side[end] { places.add(place) }
    if is_source_side[start] and not is_source_side[end] {
      bottlenecks.add(nodes[end].bottleneck() else nodes[start].bottleneck() else continue)
    }
  }

  Shortage { places, bottlenecks }
}

fn Node.bottleneck(self) -> Bottleneck? {
  match self {
    :source | :sink | :place(_) => none
    :into(gate, name) | :out_of(gate, name) => if gate is :department {
      :department(name)
    } else {
      :person(name)
    }
  }
}

// Adds the edges from a candidate's place to the sink.
fn Builder.add_route(edit self, candidate: Signature, cost: u32, gates: [Gate], sink: Size) {
  from candidate

  var last = @node(:place(candidate.place))
  for at, gate in gates {
    name: Str = match gate {
      :department => candidate.department
      :holder => candidate.holder
      :signer => candidate.signer
    }

    into = @node(:into(gate, name))
    @routes.push(@edge(last, into, cost))
    last = if at == gates.size - 1 { sink } else { @node(:out_of(gate, name)) }
    _ = @edge(into, last)
  }
}

// Returns the edge's number, and adds the edge if it's new.
fn Builder.edge(edit self, start: Size, end: Size, cost: u32 = 0, capacity: u32 = 1) -> Size {
  ends = (start, end)
  if @edges.get(ends) is some(number) { return number }
  @edges[ends] = @costs.size
  @costs.push(cost)
  @capacities.push(capacity)
  @costs.size - 1
}

fn Builder.node(edit self, node: Node) -> Size {
  from node

  @nodes.get_or_insert(node, @nodes.size)
}
