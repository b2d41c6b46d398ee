// Compares random built records with the model's, which writes each one out by hand.

import random
import ../schemas { Field, Schema, expand, parse }
import ./generators/built_samples
import ./models/model { Model }
import ./models/naming_model { possible_names }
import ./support/naming { with_uses }
import ./support/results { fault_kind, is_valid }

// The model sorts an argument's members by their text, which for records isn't the package's order.
// So the members of a union that it may have sorted can be in any order.
fn is_same(ours: Schema, by_hand: Schema) -> Bool {
  match (ours, by_hand) {
    (:list(a), :list(b)) | (:map(a), :map(b)) => is_same(a, b)
    (:record(a), :record(b)) => a.size == b.size and List.filled_by(a.size, at => at).all(at => {
      Field { ..a[at], schema: b[at].schema } == b[at] and is_same(a[at].schema, b[at].schema)
    })
    (:union(a), :union(b)) if a.size == b.size => {
      if model.union_of(b) == by_hand {
        return b.all(theirs => a.any(each => is_same(each, theirs)))
      }

      List.filled_by(a.size, at => is_same(a[at], b[at])).all(it_is => it_is)
    }
    else => ours == by_hand
  }
}

test "an accepted built record can be built by hand, meets its requirements and is the same" {
  set_time_limit(120s)
  var compared = 0
  for seed in 0..12_000 {
    var rng = random.new(seed)
    plain = Model { all: built_samples.new(edit rng, has_parameters: seed % 4 > 0) }
    if not is_valid(plain.all) { continue }
    root = built_samples.root(edit rng, plain.all)
    expansion = expand(plain.all, [root]) catch problem {
      expect (seed, problem.place) == (seed, :root(0))
      continue
    }

    expect (seed, can_be_built(plain, root)) == (seed, true)
    printed = plain.all.reversed().map(each => "{each}").join(" ")
    expect expand(parse(printed), [root]) == expansion

    // The model names each use with its arguments written out, and without any built record.
    var uses = Map<Text, Schema>()
    for use in plain.reached(plain.normal(root), false) else panic("it was accepted") {
      [:reference(name)] = expand(plain.all, [use]).roots else panic("a use becomes a reference")
      expect (seed, possible_names(plain, use).has(name)) == (seed, true)
      uses[name] = use
    }

    expect expansion.definitions.keys() == uses.keys().sorted()
    expect (seed, is_same(with_uses(expansion.roots[0], uses), plain.written_out(root)))
      == (seed, true)
    for name, instance in expansion.definitions {
      :named(template, arguments) = uses[name] else panic("it's a use")
      by_hand =
        plain.written_out(plain.definition(template).body, plain.bindings(template, arguments))
      expect (seed, is_same(with_uses(instance.body, uses), by_hand)) == (seed, true)
    }

    compared += uses.size
  }

  expect compared >= 3000
}

// Returns the uses that are written in a schema, even those that are only spread or are removed.
fn written_uses(schema: Schema) -> List<Schema> {
  match schema {
    :primitive(_) | :literal(_) => []
    :list(inner) | :map(inner) => written_uses(inner)
    :record(fields) => fields.flat_map(field => written_uses(field.schema))
    :built(entries) => entries.flat_map(entry => match entry {
      :field(field) => written_uses(field.schema)
      :spread(source) | :optional_spread(source) => written_uses(source)
      :removal(_) => List<Schema>()
    })
    :union(members) => members.flat_map(written_uses)
    :named(_, arguments) => [schema] + arguments.flat_map(written_uses)
  }
}

// Returns whether the model can build a schema and all that it leads to, with every requirement
// met.
fn can_be_built(plain: Model, schema: Schema) -> Bool {
  {
    whole = plain.normal(:union([schema] + written_uses(schema)))
    uses = plain.reached(whole, true) else return false
    plain.has_only_valid_uses(:union(uses))
  } catch _ {
    false
  }
}

test "definitions without parameters are refused exactly when the model can't build them" {
  set_time_limit(120s)
  var counts = Map<Text, Int>()
  for seed in 0..3000 {
    var rng = random.new(seed)
    plain = Model { all: built_samples.new(edit rng, has_parameters: false) }
    kind = fault_kind(plain.all)

    // The model's comparisons wouldn't end.
    if kind == "circular" { continue }
    is_fine = plain.all[..3].all(definition => can_be_built(plain, definition.body))
    expect (seed, kind == "fine") == (seed, is_fine)
    counts.increment(kind)
  }

  expect counts.keys().sorted() == ["a cycle", "fine", "not a record", "nothing to remove", "unmet"]
  expect counts.all((_, count) => count >= 100)
}
