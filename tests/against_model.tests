// Compares recursion and expansion with the model's, on random definitions.

import random
import ../schemas { GrowthStep, Schema, expand, parse }
import ./generators/samples
import ./models/model { Model }
import ./support/naming { clashes, with_uses }
import ./support/results { fault_kind, is_valid, problem_in }

test "recursion is refused exactly when following it never ends" {
  set_time_limit(120s)
  var counts = Map<Text, Int>()
  for seed in 0..3000 {
    var rng = random.new(seed)
    sample = samples.new(edit rng)
    plain = Model { all: sample.definitions }
    expected = if plain.grows() {
      "grows"
    } else if plain.is_circular() {
      "circular"
    } else {
      "fine"
    }

    expect (seed, fault_kind(plain.all)) == (seed, expected)
    counts.increment(expected)
  }

  expect counts.size == 3 and counts.all((_, count) => count >= 200)
}

// Returns whether the step's parameter is really passed to the next one's, in the way that it says.
fn is_real(plain: Model, step: GrowthStep, next: GrowthStep) -> Bool {
  definition = plain.definition(step.definition)
  parameter = model.unknown(step.parameter)
  model.uses_in(plain.normal(definition.body, model.unknowns_of(definition)), true).any(use => {
    :named(name, arguments) = use else panic("it's a use")
    name == next.definition
      and model.members_of(plain.bindings(name, arguments)[next.parameter]).any(member => {
        model.uses_in(member, true).has(parameter) and step.wraps == (member != parameter)
      })
  })
}

test "each step of a reported cycle is in the definitions, and leads to the next" {
  set_time_limit(120s)
  var long_cycles = 0
  for seed in 0..5000 {
    var rng = random.new(seed)
    plain = Model { all: samples.new(edit rng).definitions }
    problem = problem_in(plain.all) else continue
    :endless_growth(steps) = problem.fault else continue
    expect steps[0].wraps and problem.place == :definition(steps[0].definition)
    for at, step in steps {
      next = steps[(at + 1) % steps.size]
      expect (seed, is_real(plain, step, next)) == (seed, true)
      expect step.application.starts_with("{next.definition}<")
    }

    if steps.size > 1 { long_cycles += 1 }
  }

  expect long_cycles >= 200
}

test "the output has one stable definition for each use that the model reaches" {
  set_time_limit(120s)
  var compared = 0
  for seed in 0..3000 {
    var rng = random.new(seed)
    sample = samples.new(edit rng)
    plain = Model { all: sample.definitions }
    if not is_valid(plain.all) { continue }
    roots = List.filled_by(2, _ => sample.use(edit rng))
    if not clashes(plain, roots).is_empty() { continue }
    expansion = expand(plain.all, roots)

    // Each use is named by expanding it alone, from the definitions in another order.
    var uses = Map<Text, Schema>()
    for use in plain.reached(plain.normal(:union(roots)), false) else panic("it was accepted") {
      alone = expand(plain.all.reversed(), [use])
      [:reference(name)] = alone.roots else panic("a use becomes a reference")
      expect not uses.has(name)
      expect expansion.definitions.get(name) == alone.definitions[name]
      uses[name] = use
    }

    expect expansion.definitions.keys() == uses.keys().sorted()
    for name, instance in expansion.definitions {
      expect plain.normal(with_uses(instance.body, uses)) == plain.body(uses[name])
    }

    for at, root in roots {
      expect with_uses(expansion.roots[at], uses) == plain.normal(root)
    }

    // The output is valid input, and expanding it again changes nothing.
    again = expand(parse(expansion.text()), uses.keys().map(name => :named(name, [])))
    expect again.text() == expansion.text()
    compared += uses.size
  }

  expect compared >= 4000
}
