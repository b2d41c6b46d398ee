// Finds growing cycles in the graph of how parameters are passed to parameters.

import graph { Graph }

// The parameter `from` is part of an argument for `to`. It's wrapped if that argument is deeper.
pub data Flow { from: Int, to: Int, wraps: Bool }

// Returns a cycle whose first flow wraps, as positions in `flows`, or none if no cycle has a flow
// that wraps. Parameters are numbered from 0 up to `count`.
pub fn growing_cycle(count: Size, flows: [Flow]) -> List<Int>? {
  require flows.all(flow => 0 <= flow.from < count and 0 <= flow.to < count)

  claim if result is none {
    every cycle: List<Int> { not is_growing_cycle(flows, cycle) }
  }

  tested claim if result is some(cycle) { is_growing_cycle(flows, cycle) }

  links = Graph.from_edges(count, flows.map(flow => (flow.from, flow.to)))
    else panic("there are at most 2^30 parameters and flows")

  // A component's number serves as its level. The library doesn't prove its order, so it's checked.
  levels = links.strongly_connected_components().labels
  if not never_climbs(flows, levels) { panic("components are numbered after those they reach") }
  first = flows.find_where(flow => flow.wraps and levels[flow.from] == levels[flow.to]) else {
    prove every cycle: List<Int> { not is_growing_cycle(flows, cycle) } by {
      if is_growing_cycle(flows, cycle) { route_descends(flows, levels, cycle, cycle.size - 1) }
    }

    return none
  }

  [first] + shortest_route(links, flows, flows[first].to, flows[first].from)
}

fn never_climbs(flows: [Flow], levels: [u32]) -> Bool {
  flows.all(flow => {
    0 <= flow.from < levels.size
      and 0 <= flow.to < levels.size
      and levels[flow.to] <= levels[flow.from]
  })
}

fn shortest_route(links: Graph, flows: [Flow], start: Int, goal: Int) -> List<Int> {
  if start == goal { return [] }
  path = links.shortest_path(start, node => node == goal) else panic("they're in one component")
  var positions = Map<(Int, Int), Int>()
  for position, flow in reverse flows { positions[(flow.from, flow.to)] = position }
  List.filled_by(path.size - 1, at => positions[(path[at], path[at + 1])])
}

// Each flow of a route starts where the one before it ends.
spec fn is_route(flows: [Flow], route: [Int]) -> Bool {
  (every position in route { 0 <= position < flows.size })
    and every at in 1..route.size { flows[route[at - 1]].to == flows[route[at]].from }
}

// A cycle can start anywhere, so one that wraps at all can be written to start with a wrap.
spec fn is_growing_cycle(flows: [Flow], cycle: [Int]) -> Bool {
  cycle.size > 0
    and is_route(flows, cycle)
    and flows[cycle[0]].wraps
    and flows[cycle[cycle.size - 1]].to == flows[cycle[0]].from
}

// A route never gets back above the level that its first flow leads to.
proof fn route_descends(flows: [Flow], levels: [u32], route: [Int], at: Int) {
  require never_climbs(flows, levels), is_route(flows, route), 0 <= at < route.size

  claim levels[flows[route[at]].to] <= levels[flows[route[0]].to]

  if at > 0 { route_descends(flows, levels, route, at - 1) }
}
