// Tests what's accepted inside a definition by trying its arguments, with records that the model
// builds by hand.

import random { Rng }
import ../schemas { Definition, Entry, Field, Parameter, Schema, check }
import ./models/model { Model }

const kinds: List<Schema> = [
  :literal(:integer(1)),
  :literal(:integer(2)),
  :primitive(:integer),
  :primitive(:any),
]

fn record(edit rng: Rng, parameters: [Text], depth: Int = 1) -> Schema {
  var entries = List<Entry>(), unused: List<Text> = ["a", "b"]
  rng.shuffle(edit unused)
  for at in 0..rng.below(4) {
    choice = rng.below(8)
    if choice < 4 and rng.choice(parameters) is some(name) {
      source: Schema = if choice == 0 and depth > 0 {
        record(edit rng, parameters, depth - 1)
      } else {
        :named(name, [])
      }

      entries.push(if rng.below(4) == 0 { :optional_spread(source) } else { :spread(source) })
    } else if choice == 4 and at > 0 and not parameters.is_empty() {
      entries.push(:removal(if rng.below(2) == 0 { "a" } else { "b" }))
    } else if unused.pop() is some(name) {
      schema = kinds[rng.below(kinds.size)]
      entries.push(:field(Field { name, schema, is_optional: rng.below(3) == 0 }))
    }
  }

  :built(entries)
}

// Returns a record with each way of having one field, or of lacking it, that still fits it.
fn variants(plain: Model, bound: Schema, name: Str) -> List<Schema> {
  :record(fields) = bound else panic("a bound is a record")
  others = fields.filter(field => field.name != name)
  var all: List<Schema> = [:record(others)]
  for schema in kinds {
    for is_optional in [false, true] {
      all.push(:record(others + [Field { name, schema, is_optional }]))
    }
  }

  all.filter(each => plain.fits(each, bound))
}

// What `type Use<T: first, U: second> = Needs<T, U, argument>` is made of.
data Trial { first: Schema, second: Schema, argument: Schema, requirement: Schema }

// Fields don't affect each other, so it's enough to vary one at a time. No trial mentions c.
fn Trial.holds_for_every_argument(self) -> Bool {
  plain = Model { all: [] }
  for name in ["a", "b", "c"] {
    for t in variants(plain, plain.normal(@first), name) {
      for u in variants(plain, plain.normal(@second, Map.of_pairs([(Text("T"), t)])), name) {
        bindings = Map.of_pairs([(Text("T"), t), (Text("U"), u)])
        actual = plain.normal(@argument, bindings)
        if not plain.fits(actual, plain.normal(@requirement, bindings)) { return false }
      }
    }
  }

  true
}

fn Trial.definitions(self) -> List<Definition> {
  parameters: List<Parameter> = [
    Parameter { name: "T", requirement: @first },
    Parameter { name: "U", requirement: @second },
  ]

  given = Parameter { name: "Given", requirement: @requirement }
  [
    Definition { name: "Needs", parameters: parameters + [given], body: :primitive(:null) },
    Definition {
      name: "Use",
      parameters,
      body: :named("Needs", [:named("T", []), :named("U", []), @argument]),
    },
  ]
}

// A bare parameter is drawn now and then, since it's compared in another way.
fn record_or_parameter(edit rng: Rng, parameters: [Text]) -> Schema {
  if rng.below(6) == 0 and rng.choice(parameters) is some(name) { return :named(name, []) }
  record(edit rng, parameters)
}

// Returns a trial and whether it's accepted, or none if it removes a field that may not be there.
fn tried(seed: Int, in_requirement: [Text]) -> (Trial, Bool)? {
  var rng = random.new(seed)
  trial = Trial {
    first: record(edit rng, []),
    second: record_or_parameter(edit rng, if seed % 2 == 0 { ["T"] } else { [] }),
    argument: record_or_parameter(edit rng, ["T", "U"]),
    requirement: record_or_parameter(edit rng, in_requirement),
  }

  check(trial.definitions()) catch problem {
    if problem.fault is :nothing_to_remove(_) { return none }
    expect problem.fault is :unmet_requirement(_) and problem.place == :definition("Use")
    return (trial, false)
  }

  (trial, true)
}

test "a plain requirement is met inside a definition exactly when every argument would meet it" {
  set_time_limit(120s)
  var accepted = 0, refused = 0
  for seed in 0..3000 {
    (trial, is_accepted) = tried(seed, []) else continue
    expect (seed, is_accepted) == (seed, trial.holds_for_every_argument())
    if trial.requirement == :built([]) { continue }
    if is_accepted { accepted += 1 } else { refused += 1 }
  }

  expect accepted >= 100 and refused >= 500
}

// NOTES.md says which such requirements are refused though every argument would meet them.
test "a requirement that spreads parameters is met only if every argument would meet it" {
  set_time_limit(120s)
  var accepted = 0
  for seed in 0..15_000 {
    (trial, is_accepted) = tried(seed, ["T", "U"]) else continue
    if not is_accepted { continue }
    expect (seed, trial.holds_for_every_argument()) == (seed, true)
    if "{trial.requirement}".has('T') and trial.argument != trial.requirement { accepted += 1 }
  }

  expect accepted >= 400
}
