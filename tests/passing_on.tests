// Tests that a definition which passes its parameters on is refused only if it has to be.

import random { Rng }
import ../schemas { Definition, Field, Parameter, Problem, Schema, expand }
import ./generators/samples { Sample }
import ./models/model { Model }
import ./support/naming { clashes }
import ./support/results { fault_kind, is_valid }

test "definitions with requirements, and their roots, are accepted exactly when the model's are" {
  set_time_limit(120s)
  var counts = Map<Text, Int>()
  for seed in 0..5000 {
    var rng = random.new(seed)
    sample = samples.new(edit rng, has_requirements: true)
    plain = Model { all: sample.definitions }
    expected = plain.verdict()
    expect (seed, fault_kind(plain.all)) == (seed, expected)
    counts.increment(expected)
    if expected != "fine" { continue }

    root = sample.use(edit rng)
    if not clashes(plain, [root]).is_empty() { continue }
    if plain.has_only_valid_uses(plain.normal(root)) {
      expect expand(plain.all, [root]) succeeds
      counts.increment("a valid root")
    } else {
      expect expand(plain.all, [root]) fails Problem { fault: :unmet_requirement(_), .. }
      counts.increment("an invalid root")
    }
  }

  expect counts.size == 7 and counts.all((_, count) => count >= 100)
}

// Returns a schema that often has all the values of this one. Two schemas that are drawn apart
// seldom fit, and then only by something trivial.
fn widened(edit rng: Rng, sample: Sample, schema: Schema, mentioned: [Text]) -> Schema {
  match (rng.below(8), schema) {
    (0, _) if rng.below(3) == 0 => model.anything
    (0, _) => sample.schema(edit rng, mentioned, 1)
    (1, _) =>
      :union([widened(edit rng, sample, schema, mentioned), sample.schema(edit rng, mentioned, 1)])
    (_, :list(item)) => :list(widened(edit rng, sample, item, mentioned))
    (_, :map(value)) => :map(widened(edit rng, sample, value, mentioned))
    (_, :record(fields)) => :record(fields.map(field => Field {
      ..field,
      schema: widened(edit rng, sample, field.schema, mentioned),
    }))
    (_, :union(members)) =>
      :union(members.map(member => widened(edit rng, sample, member, mentioned)))
    else => schema
  }
}

const names: List<Text> = ["X", "Y"]

// Returns `type Pass<X: …, Y: …> = Needs<X, Y, argument>`, and Needs, which has the requirement.
fn passing(bounds: [Schema?], argument: Schema, requirement: Schema) -> List<Definition> {
  needs = Definition {
    name: "Needs",
    parameters: names.map(name => Parameter { name }) + [Parameter { name: "Given", requirement }],
    body: :primitive(:null),
  }

  pass = Definition {
    name: "Pass",
    parameters: List.filled_by(2, at => Parameter { name: names[at], requirement: bounds[at] }),
    body: :named("Needs", names.map(name => :named(name, [])) + [argument]),
  }

  [needs, pass]
}

fn some_bounds(edit rng: Rng, sample: Sample, mentioned: [Text]) -> List<Schema?> {
  List.filled_by(2, _ => if rng.below(4) == 0 {
    none
  } else {
    sample.schema(edit rng, mentioned, 1)
  })
}

// Puts each parameter's requirement in its place.
fn widest(plain: Model, argument: Schema, bounds: [Schema?]) -> Schema {
  plain.normal(argument, Map.of_pairs(List.filled_by(2, at => {
    (names[at], bounds[at] else :primitive(:any))
  })))
}

// This doesn't use the model's rules. It asks the package about a use without parameters, which
// meaning.tests checks against values.
test "a parameter can be passed on exactly when the widest argument that it allows can" {
  set_time_limit(120s)
  var accepted = 0, refused = 0
  for seed in 0..5000 {
    var rng = random.new(seed)
    sample = samples.new(edit rng)
    plain = Model { all: sample.definitions }
    argument = sample.schema(edit rng, names)
    bounds = some_bounds(edit rng, sample, [])
    worst = widest(plain, argument, bounds)
    has_parameter = worst != widest(plain, argument, [:literal(:integer(7)), :literal(:integer(7))])
    if not has_parameter or not is_valid(plain.all) { continue }

    requirement = widened(edit rng, sample, worst, [])
    expected = fault_kind(plain.all + passing(bounds, worst, requirement))
    expect (seed, fault_kind(plain.all + passing(bounds, argument, requirement)))
      == (seed, expected)
    if expected == "fine" { accepted += 1 } else { refused += 1 }
  }

  expect accepted >= 500 and refused >= 200
}

test "requirements that mention parameters are met exactly when the model's rules say so" {
  set_time_limit(120s)
  var counts = Map<Text, Int>()
  for seed in 0..5000 {
    var rng = random.new(seed)
    sample = samples.new(edit rng)
    if not is_valid(sample.definitions) { continue }
    argument = sample.schema(edit rng, names)
    bounds = some_bounds(edit rng, sample, names)
    start = if rng.below(3) == 0 {
      argument
    } else {
      widest(Model { all: sample.definitions }, argument, bounds)
    }

    requirement = widened(edit rng, sample, start, names)
    plain = Model { all: sample.definitions + passing(bounds, argument, requirement) }
    expected = plain.verdict()
    expect (seed, fault_kind(plain.all)) == (seed, expected)
    counts.increment(expected)
  }

  expect counts.size == 3 and counts.all((_, count) => count >= 200)
}

test "stating a definition's own requirements is always enough to use it" {
  set_time_limit(120s)
  var checked = 0
  for seed in 0..10_000 {
    var rng = random.new(seed)
    all = samples.new(edit rng, has_requirements: true).definitions
    if not is_valid(all) { continue }
    for definition in all {
      if definition.parameters.any(parameter => parameter.name == definition.name) { continue }
      arguments: List<Schema> = definition.parameters.map(parameter => :named(parameter.name, []))
      alias = Definition { ..definition, name: "Alias", body: :named(definition.name, arguments) }
      expect (seed, fault_kind(all + [alias])) == (seed, "fine")
      checked += definition.parameters.count(parameter => parameter.requirement is not none)
    }
  }

  expect checked >= 500
}
