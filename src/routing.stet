// Steers the search for a fit, which would otherwise try every combination before it gave up.
//
// It sends one unit of flow for each person who's needed, from a place, through a department if
// those have to differ, and then through a holder to a signer. Each of those carries one unit at
// most. Every fit is such a flow, so if too little gets through, there's no fit. The reverse isn't
// quite true: a flow may use one person both as a signer and as someone else's holder.
import graph { Network }
import ./authority { Signature }
import ./shortage { Bottleneck, Shortage }

// The indexes of candidates that would fill the places if none of them clashed, or else why the
// places can't all be filled.
pub type Outlook = promising(List<Size>) | short(Shortage)

// The numbers of the edges that choose a candidate. The first two are one edge, unless departments
// have to differ.
data Route { from_place: Size, to_holder: Size, to_signer: Size }

// A department or a holder is two nodes, with one edge between them that limits it to one unit.
type Node =
  | source
  | sink
  | place(Int)
  | into_department(Str)
  | out_of_department(Str)
  | into_holder(Str)
  | out_of_holder(Str)
  | signer(Str)

type Builder {
  nodes: Map<Node, Size> = Map(),
  edges: Map<(Int, Int), Size> = Map(),
  capacities: List<u32> = [],
  costs: List<u32> = [],
}

// The flow goes the way of earlier candidates where it can.
pub fn outlook(needed: [Int], candidates: [Signature], separate_departments: Bool) -> Outlook {
  if needed.find_where(count => count > candidates.size) is some(place) {
    signers = Set.of(candidates.map(candidate => Bottleneck.person(candidate.signer)))
    return :short(Shortage { places: Set.of([Int(place)]), bottlenecks: signers })
  }

  var builder = Builder {}
  source = builder.node(:source)
  sink = builder.node(:sink)
  for place, count in needed {
    _ = builder.edge(:source, :place(place), capacity: u32(count))
  }

  var routes = List<Route>()
  for index, candidate in candidates {
    routes.push(builder.add_route(candidate, u32(index), separate_departments))
  }

  network = Network.from_edges(builder.nodes.size, builder.edges.keys())
    else panic("every edge joins two of the builder's nodes")
  flow = network.min_cost_flow(source, sink, builder.capacities, builder.costs, needed.sum())
  if flow.total < needed.sum() { return :short(builder.shortage(flow.is_source_side)) }
  :promising(pick(routes, flow.edge_flows))
}

// Returns a route for each unit of flow. A unit may start on one route and end on another, and then
// this takes the earliest that starts as it does.
fn pick(routes: [Route], edge_flows: [u32]) -> List<Size> {
  var picks = Map<Size, Size>()
  for index, route in routes {
    if [route.from_place, route.to_holder, route.to_signer].all(edge => edge_flows[edge] > 0) {
      _ = picks.get_or_insert(route.from_place, index)
    }
  }

  for index, route in routes {
    if edge_flows[route.from_place] > 0 { _ = picks.get_or_insert(route.from_place, index) }
  }

  picks.values()
}

// The places that could take more flow are short, and the full edges that lead on from them are
// why.
fn Builder.shortage(self, is_source_side: [Bool]) -> Shortage {
  nodes = @nodes.keys()
  var places = Set<Int>(), bottlenecks = Set<Bottleneck>()
  for (start, end), _ in @edges {
    if nodes[end] is :place(place) and is_source_side[end] { places.add(place) }
    if is_source_side[start] and not is_source_side[end] {
      bottlenecks.add(nodes[end].bottleneck() else nodes[start].bottleneck() else continue)
    }
  }

  Shortage { places, bottlenecks }
}

fn Node.bottleneck(self) -> Bottleneck? {
  match self {
    :source | :sink | :place(_) => none
    :into_department(name) | :out_of_department(name) => :department(name)
    :into_holder(name) | :out_of_holder(name) | :signer(name) => :person(name)
  }
}

// Adds the edges from a candidate's place to the sink.
fn Builder.add_route(
  edit self,
  candidate: Signature,
  cost: u32,
  separate_departments: Bool,
) -> Route {
  from candidate

  Signature { place, signer, holder, department, .. } = candidate
  _ = @edge(:into_holder(holder), :out_of_holder(holder))
  to_signer = @edge(:out_of_holder(holder), :signer(signer), cost)
  _ = @edge(:signer(signer), :sink)
  if not separate_departments {
    to_holder = @edge(:place(place), :into_holder(holder), cost)
    return Route { from_place: to_holder, to_holder, to_signer }
  }

  _ = @edge(:into_department(department), :out_of_department(department))
  Route {
    from_place: @edge(:place(place), :into_department(department), cost),
    to_holder: @edge(:out_of_department(department), :into_holder(holder), cost),
    to_signer,
  }
}

// Returns the edge's number, and adds the edge if it's new.
fn Builder.edge(edit self, start: Node, end: Node, cost: u32 = 0, capacity: u32 = 1) -> Size {
  from start, end

  ends = (@node(start), @node(end))
  if @edges.get(ends) is some(number) { return number }
  @edges[ends] = @costs.size
  @costs.push(cost)
  @capacities.push(capacity)
  @costs.size - 1
}

fn Builder.node(edit self, node: Node) -> Size {
  from node

  @nodes.get_or_insert(node, @nodes.size)
}
