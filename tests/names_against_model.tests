// Compares names with the model's, and looks for applications that would share their words.

import random
import ../schemas { Definition, Parameter, Schema, expand, parse }
import ./generators/samples
import ./models/model { Model }
import ./models/naming_model { possible_names, shortened, words_of }
import ./support/naming { name_of }
import ./support/results { is_valid }

fn without_default(parameter: Parameter) -> Parameter { Parameter { ..parameter, default: none } }

test "a name is the model's, however its defaults are written" {
  set_time_limit(120s)
  var shorter = 0, in_full = 0
  for seed in 0..4000 {
    var rng = random.new(seed)
    sample = samples.new(edit rng)
    plain = Model { all: sample.definitions }
    if not is_valid(plain.all) { continue }
    no_defaults = plain.all.map(each => {
      Definition { ..each, parameters: each.parameters.map(without_default) }
    })

    for _ in 0..5 {
      written = sample.use(edit rng)
      use = plain.normal(written)
      short = shortened(plain, use)
      name = name_of(plain.all, written)
      expect (seed, possible_names(plain, use).has(name)) == (seed, true)
      expect name_of(plain.all, use) == name and name_of(plain.all, short) == name
      if words_of(short) == words_of(use) {
        expect name == name_of(no_defaults, use)
        in_full += 1
      } else {
        shorter += 1
      }
    }
  }

  expect shorter >= 1000 and in_full >= 1000
}

// Returns every schema of up to `most` parts that's made from the leaves, lists and definitions,
// and doesn't write out what a name would leave out.
fn every_schema(plain: Model, leaves: [Text], most: Int) -> List<Schema> {
  // These are indexed by how many parts they have in all.
  var found: List<List<Schema>> = [[], leaves.map(schemas.parse_schema)]
  var argument_lists: List<List<List<Schema>>> = [[[]]]
  for size in 1..most {
    var lists = List<List<Schema>>()
    for last_size in 1..=size {
      for start in argument_lists[size - last_size].filter(list => list.size < 3) {
        lists.append(found[last_size].map(last => start + [last]))
      }
    }

    var next: List<Schema> = found[size].map(item => :list(item))
    for definition in plain.all {
      fewest = definition.parameters.count(parameter => parameter.default is none)
      for arguments in lists.filter(list => fewest <= list.size <= definition.parameters.size) {
        use: Schema = :named(definition.name, arguments)
        if shortened(plain, plain.normal(use)) == use { next.push(use) }
      }
    }

    argument_lists.push(lists)
    found.push(next)
  }

  found.flat_map(of_one_size => of_one_size)
}

// Applications with the same words have as many parts, so none of a group is missed.
test "of all the applications that have some words, exactly one has them without a hash" {
  set_time_limit(120s)
  (source, leaves, most) = each(
    ("type P<T, C = 1> = 1 type Q<A, B> = 1", "1 2", 7),
    ("type P<T, C = T, D = list<C>> = 1 type Q<A, B, C = P<A>> = 1", "1 2", 6),
    ("type P<A = 1, B = A | 2, C = 2> = 1", "1 P 1|2", 6),
  )

  plain = Model { all: parse(source) }
  uses = every_schema(plain, leaves.words().map(leaf => Text(leaf)), most)
    .filter(schema => schema is :named(_, _))
  expansion = expand(plain.all, uses)
  expect expansion.definitions.size == uses.size

  var groups = Map<Text, List<Text>>()
  for at, use in uses {
    name = "{expansion.roots[at]}"
    expect possible_names(plain, plain.normal(use)).has(name)
    groups.get_or_insert(words_of(use), []).push(name)
  }

  for words, names in groups { expect (words, names.has(words)) == (words, true) }
  expect groups.count((_, names) => names.size > 1) >= 100
}
