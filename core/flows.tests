type Parameter = Int where 0 <= it < 5

// This gives the tested claim graphs of every shape.
test "a cycle that's reported wraps, and joins up" (links: List<(Parameter, Parameter, Bool)>) {
  flows = links.map(((from, to, wraps)) => Flow { from, to, wraps })
  cycle = growing_cycle(5, flows) else return
  expect flows[cycle[0]].wraps
  for at, position in cycle {
    expect flows[position].to == flows[cycle[(at + 1) % cycle.size]].from
  }
}
