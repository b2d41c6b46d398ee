// Finds growing cycles in the graph of how parameters are passed to parameters.

import graph { Graph }

// The parameter `from` is part of an argument for `to`. It's wrapped if that argument is deeper.
pub data Flow { from: Int, to: Int, wraps: Bool }

// Returns a cycle whose first flow wraps, as positions in `flows`, or none if no cycle has a flow
// that wraps. Parameters are numbered from 0 up to `count`.
pub fn growing_cycle(count: Size, flows: [Flow]) -> List<Int>? {
  links = Graph.from_edges(count, flows.map(flow => (flow.from, flow.to)))
    else panic("flows join known parameters")
  components = links.strongly_connected_components().labels
  first = try flows.find_where(flow => flow.wraps and components[flow.from] == components[flow.to])
  [first] + shortest_route(links, flows, flows[first].to, flows[first].from)
}

fn shortest_route(links: Graph, flows: [Flow], start: Int, goal: Int) -> List<Int> {
  if start == goal { return [] }
  path = links.shortest_path(start, node => node == goal) else panic("they're in one component")
  var positions = Map<(Int, Int), Int>()
  for position, flow in reverse flows { positions[(flow.from, flow.to)] = position }
  List.filled_by(path.size - 1, at => positions[(path[at], path[at + 1])])
}
