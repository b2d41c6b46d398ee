// Tests that a name stands for one application, whatever else is defined or asked for.

import random { Rng }
import ../schemas { Definition, Field, Parameter, Schema, expand }
import ./generators/samples
import ./models/model { Model }
import ./support/naming { clashes, name_of }
import ./support/results { is_valid }

const holder = Definition {
  name: "Hold",
  parameters: [Parameter { name: "Held" }],
  body: :primitive(:null),
}

fn held(schema: Schema) -> Schema { :named("Hold", [schema]) }

// Writes the same schema another way, by reordering its fields and regrouping its members.
fn reworded(edit rng: Rng, schema: Schema) -> Schema {
  match schema {
    :primitive(_) | :literal(_) => if rng.below(4) == 0 { :union([schema, schema]) } else { schema }
    :list(item) => :list(reworded(edit rng, item))
    :map(value) => :map(reworded(edit rng, value))
    :record(fields) => :record(fields.reversed()
      .map(field => Field { ..field, schema: reworded(edit rng, field.schema) }))
    :built(_) => panic("a sample has only plain records")
    :union(members) => {
      var again = members.map(member => reworded(edit rng, member))
      rng.shuffle(edit again)
      :union([:union(again[1..]), again[0], again[1]])
    }
    :named(name, arguments) => :named(name, arguments.map(each => reworded(edit rng, each)))
  }
}

// Returns a name without its hash, if it has one.
fn words_in(name: Str) -> Str {
  (words, last) = name.cut_last('_')
  if last is some(hash) and hash.size == 16 { words } else { name }
}

test "two applications have the same name exactly when they're equal" {
  set_time_limit(120s)
  var shared = 0, confusable = 0
  for seed in 0..300 {
    var rng = random.new(seed)
    sample = samples.new(edit rng)
    if not is_valid(sample.definitions) { continue }
    var plain = Model { all: sample.definitions + [holder] }, arguments = List<Schema>()
    for _ in 0..40 {
      argument = sample.schema(edit rng)
      arguments.append([argument, reworded(edit rng, argument), plain.normal(argument)])

      // A definition and a string pose as the argument, by taking its words.
      words = Text(words_in(name_of(plain.all, held(argument))).trim_prefix("Hold_of_"))
      arguments.push(:literal(:string(words.trim_prefix("literal_"))))
      impostor = Definition { name: words, body: :primitive(:null) }
      if is_valid(plain.all + [impostor]) {
        plain.all.push(impostor)
        arguments.push(:named(words, []))
      }
    }

    // Hold ignores its argument, so these are all the definitions that there are.
    expansion = expand(plain.all, arguments.map(held))
    var names = Map<Schema, Text>()
    for at, root in expansion.roots {
      :reference(name) = root else panic("a use becomes a reference")
      expect (seed, name) == (seed, names.get_or_insert(plain.normal(arguments[at]), name))
    }

    expect expansion.definitions.keys() == names.values().sorted()
    shared += arguments.size - names.size
    confusable += names.size - Set.of(names.values().map(name => Text(words_in(name)))).size
  }

  expect shared >= 10_000 and confusable >= 5000
}

test "an expansion is refused exactly when a written name is also an application's" {
  set_time_limit(120s)
  var refused = 0, accepted = 0
  for seed in 0..1000 {
    var rng = random.new(seed)
    sample = samples.new(edit rng)
    if not is_valid(sample.definitions) { continue }
    root = sample.use(edit rng)
    taken = name_of(sample.definitions, if rng.below(2) == 0 { root } else { sample.use(edit rng) })
    plain = Model { all: sample.definitions + [Definition { name: taken, body: :primitive(:any) }] }
    if not is_valid(plain.all) { continue }

    var roots: List<Schema> = [root, :named(taken, [])]
    rng.shuffle(edit roots)
    expected = clashes(plain, roots)
    _ = expand(plain.all, roots) catch problem {
      expect problem.fault is :name_clash(clash) and expected.has(clash.name)
      refused += 1
      continue
    }

    expect expected.is_empty()
    accepted += 1
  }

  expect refused >= 100 and accepted >= 50
}

test "other definitions and roots change nothing about an application" {
  set_time_limit(120s)
  var compared = 0
  for seed in 0..5000 {
    var rng = random.new(seed)
    sample = samples.new(edit rng)
    other = samples.new(edit rng)
    var all = sample.definitions + other.definitions
    if not is_valid(all) { continue }
    root = sample.use(edit rng)
    roots: List<Schema> = [other.use(edit rng), sample.use(edit rng), root]
    if not clashes(Model { all }, roots).is_empty() { continue }

    rng.shuffle(edit all)
    alone = expand(sample.definitions, [root])
    together = expand(all, roots)
    expect together.roots.last() == alone.roots[0]
    for name, instance in alone.definitions { expect together.definitions.get(name) == instance }
    compared += alone.definitions.size
  }

  expect compared >= 200
}
