// Steers the search for a fit, which would otherwise try every combination before it gave up.
//
// It sends one unit of flow for each person who's needed, from a place, through a department if
// those have to differ, and then through a holder to a signer. Each of those carries one unit at
// most. Every fit is such a flow, so if too little gets through, there's no fit. The reverse isn't
// quite true: a flow may use one person both as a signer and as someone else's holder.
import graph { Network }
import ./authority { Signature }

// A department or a holder is two nodes, with one edge between them that limits it to one unit.
type Node =
  | source
  | sink
  | place(Int)
  | into_department(Str)
  | out_of_department(Str)
  | into_holder(Str)
  | out_of_holder(Str)
  | signer(Str)

type Builder {
  nodes: Map<Node, Size> = Map(),
  edges: Map<(Int, Int), Size> = Map(),
  capacities: List<u32> = [],
  costs: List<u32> = [],
}

// Returns whether the flow goes each candidate's way, or none if the places can't all be filled.
// It goes the way of earlier candidates where it can.
pub fn promising(
  needed: [Int],
  candidates: [Signature],
  separate_departments: Bool,
) -> List<Bool>? {
  if needed.any(count => count > candidates.size) { return none }

  var builder = Builder {}
  source = builder.node(:source)
  sink = builder.node(:sink)
  for place, count in needed {
    _ = builder.edge(:source, :place(place), capacity: u32(count))
  }

  var first_edges = List<Size>()
  for index, candidate in candidates {
    first_edges.push(builder.add_route(candidate, u32(index), separate_departments))
  }

  network = Network.from_edges(builder.nodes.size, builder.edges.keys())
    else panic("every edge joins two of the builder's nodes")
  flow = network.min_cost_flow(source, sink, builder.capacities, builder.costs, needed.sum())
  if flow.total < needed.sum() { return none }
  first_edges.map(edge => flow.edge_flows[edge] > 0)
}

// Adds the edges from a candidate's place to the sink, and returns the first of them.
fn Builder.add_route(
  edit self,
  candidate: Signature,
  cost: u32,
  separate_departments: Bool,
) -> Size {
  from candidate

  Signature { place, signer, holder, department, .. } = candidate
  _ = @edge(:into_holder(holder), :out_of_holder(holder))
  _ = @edge(:out_of_holder(holder), :signer(signer))
  _ = @edge(:signer(signer), :sink)
  if not separate_departments { return @edge(:place(place), :into_holder(holder), cost) }

  _ = @edge(:into_department(department), :out_of_department(department))
  _ = @edge(:out_of_department(department), :into_holder(holder))
  @edge(:place(place), :into_department(department), cost)
}

// Returns the edge's number, and adds the edge if it's new.
fn Builder.edge(edit self, start: Node, end: Node, cost: u32 = 0, capacity: u32 = 1) -> Size {
  from start, end

  ends = (@node(start), @node(end))
  if @edges.get(ends) is some(number) { return number }
  @edges[ends] = @costs.size
  @costs.push(cost)
  @capacities.push(capacity)
  @costs.size - 1
}

fn Builder.node(edit self, node: Node) -> Size {
  from node

  @nodes.get_or_insert(node, @nodes.size)
}
