// Tests requirements by what they mean: every value of an argument is a value of its requirement.

import random { Rng }
import ../schemas { Definition, Field, Literal, Parameter, Problem, Schema, expand }
import ./helpers { clashes, is_valid }
import ./model { Model, anything }
import ./samples

type Value = null | fraction | scalar(Literal) | list(List<Value>) | object(List<(Text, Value)>)

fn accepts(plain: Model, schema: Schema, value: Value) -> Bool {
  match (schema, value) {
    (:named(_, _), _) => accepts(plain, plain.body(schema), value)
    (:union(members), _) => members.any(member => accepts(plain, member, value))
    (:primitive(:any), _) | (:primitive(:null), :null) | (:primitive(:number), :fraction) => true
    (:primitive(:integer | :number), :scalar(:integer(_))) => true
    (:primitive(:string), :scalar(:string(_))) | (:primitive(:boolean), :scalar(:boolean(_))) =>
      true
    (:literal(literal), :scalar(scalar)) => literal == scalar
    (:list(item), :list(items)) => items.all(each => accepts(plain, item, each))
    (:map(item), :object(entries)) => entries.all(entry => accepts(plain, item, entry.1))
    (:record(fields), :object(entries)) => fields.all(field => {
      entry = entries.first_where(each => each.0 == field.name) else return field.is_optional
      accepts(plain, field.schema, entry.1)
    })
    else => false
  }
}

// Returns a random value of the schema, or none if it gets too deep.
fn value_of(edit rng: Rng, plain: Model, schema: Schema, room: Int) -> Value? {
  if room == 0 { return none }
  match schema {
    :named(_, _) => value_of(edit rng, plain, plain.body(schema), room)
    :union(members) => value_of(edit rng, plain, members[rng.below(members.size)], room)
    :primitive(:any) => value_of(edit rng, plain, anything, room)
    :primitive(:null) => :null
    :primitive(:boolean) => :scalar(:boolean(rng.below(2) == 0))
    :primitive(:number) if rng.below(2) == 0 => :fraction
    :primitive(:integer | :number) => :scalar(:integer(rng.below(4) - 1))
    :primitive(:string) => :scalar(:string(samples.strings[rng.below(samples.strings.size)]))
    :literal(literal) => :scalar(literal)
    :list(item) =>
      :list(if value_of(edit rng, plain, item, room - 1) is some(one) { [one] } else { [] })
    :map(item) => object_of(edit rng, plain, [], item, room - 1)
    :record(fields) => object_of(edit rng, plain, fields, :primitive(:any), room - 1)
  }
}

fn object_of(edit rng: Rng, plain: Model, fields: [Field], others: Schema, room: Int) -> Value? {
  var entries = List<(Text, Value)>()
  for name in samples.field_names {
    field = fields.first_where(each => each.name == name)
      else Field { name, schema: others, is_optional: true }
    odds = if fields.has(field) { 2 } else { 4 }
    if field.is_optional and (room == 0 or rng.below(odds) > 0) { continue }
    entries.push((name, try value_of(edit rng, plain, field.schema, room)))
  }

  :object(entries)
}

fn has_counterexample(edit rng: Rng, plain: Model, argument: Schema, requirement: Schema) -> Bool {
  for _ in 0..200 {
    value = value_of(edit rng, plain, argument, 6) else continue
    if not accepts(plain, requirement, value) { return true }
  }

  false
}

test "an argument is accepted when the model's rules say so, and then its values all fit" {
  set_time_limit(120s)
  var accepted = 0, disproved = 0
  for seed in 0..10_000 {
    var rng = random.new(seed)
    sample = samples.new(edit rng)
    plain = Model { all: sample.definitions }
    if not is_valid(plain.all) { continue }
    argument = sample.schema(edit rng)
    requirement = sample.schema(edit rng)
    needs = Definition {
      name: "Needs",
      parameters: [Parameter { name: "Given", requirement }],
      body: :primitive(:null),
    }

    use = Definition { name: "Use", body: :named("Needs", [argument]) }
    (actual, expected) = (plain.normal(argument), plain.normal(requirement))
    is_accepted = is_valid(plain.all + [needs, use])
    expect (seed, is_accepted) == (seed, plain.fits(actual, expected))
    if is_accepted {
      expect not has_counterexample(edit rng, plain, actual, expected)
      accepted += 1
    } else if has_counterexample(edit rng, plain, actual, expected) {
      disproved += 1
    }
  }

  expect accepted >= 500 and disproved >= 500
}

test "if the definitions and a root are accepted, so is every argument that they lead to" {
  set_time_limit(120s)
  var checked = 0
  for seed in 0..25_000 {
    var rng = random.new(seed)
    sample = samples.new(edit rng, has_requirements: true)
    plain = Model { all: sample.definitions }
    if not is_valid(plain.all) { continue }
    for _ in 0..5 {
      root = sample.use(edit rng)
      _ = expand(plain.all, [root]) catch problem {
        if problem.fault is :name_clash(clash) and clashes(plain, [root]).has(clash.name) {
          continue
        }

        expect problem is Problem { place: :root(0), fault: :unmet_requirement(_) }
        continue
      }

      for use in plain.reached(plain.normal(root), true) else panic("it was accepted") {
        :named(name, arguments) = use else panic("it's a use")
        for position, parameter in plain.definition(name).parameters {
          written = parameter.requirement else continue
          requirement = plain.normal(written, plain.bindings(name, arguments))
          expect not has_counterexample(edit rng, plain, arguments[position], requirement)
          checked += 1
        }
      }
    }
  }

  expect checked >= 500
}
