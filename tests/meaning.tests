// Tests requirements by what they mean: every value of an argument is a value of its requirement.

import random { Rng }
import ../schemas { Definition, Parameter, Problem, Schema, expand }
import ./generators/samples
import ./models/model { Model }
import ./models/values { accepts, value_of }
import ./support/naming { clashes }
import ./support/results { is_valid }

fn has_counterexample(edit rng: Rng, plain: Model, argument: Schema, requirement: Schema) -> Bool {
  for _ in 0..200 {
    value = value_of(edit rng, plain, argument, 6) else continue
    if not accepts(plain, requirement, value) { return true }
  }

  false
}

test "an argument is accepted when the model's rules say so, and then its values all fit" {
  set_time_limit(120s)
  var accepted = 0, disproved = 0
  for seed in 0..10_000 {
    var rng = random.new(seed)
    sample = samples.new(edit rng)
    plain = Model { all: sample.definitions }
    if not is_valid(plain.all) { continue }
    argument = sample.schema(edit rng)
    requirement = sample.schema(edit rng)
    needs = Definition {
      name: "Needs",
      parameters: [Parameter { name: "Given", requirement }],
      body: :primitive(:null),
    }

    use = Definition { name: "Use", body: :named("Needs", [argument]) }
    (actual, expected) = (plain.normal(argument), plain.normal(requirement))
    is_accepted = is_valid(plain.all + [needs, use])
    expect (seed, is_accepted) == (seed, plain.fits(actual, expected))
    if is_accepted {
      expect not has_counterexample(edit rng, plain, actual, expected)
      accepted += 1
    } else if has_counterexample(edit rng, plain, actual, expected) {
      disproved += 1
    }
  }

  expect accepted >= 500 and disproved >= 500
}

test "if the definitions and a root are accepted, so is every argument that they lead to" {
  set_time_limit(120s)
  var checked = 0
  for seed in 0..25_000 {
    var rng = random.new(seed)
    sample = samples.new(edit rng, has_requirements: true)
    plain = Model { all: sample.definitions }
    if not is_valid(plain.all) { continue }
    for _ in 0..5 {
      root = sample.use(edit rng)
      _ = expand(plain.all, [root]) catch problem {
        if problem.fault is :name_clash(clash) and clashes(plain, [root]).has(clash.name) {
          continue
        }

        expect problem is Problem { place: :root(0), fault: :unmet_requirement(_) }
        continue
      }

      for use in plain.reached(plain.normal(root), true) else panic("it was accepted") {
        :named(name, arguments) = use else panic("it's a use")
        for position, parameter in plain.definition(name).parameters {
          written = parameter.requirement else continue
          requirement = plain.normal(written, plain.bindings(name, arguments))
          expect not has_counterexample(edit rng, plain, arguments[position], requirement)
          checked += 1
        }
      }
    }
  }

  expect checked >= 500
}
