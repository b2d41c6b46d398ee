// Makes small random definitions that build records from each other.

import random { Rng }
import ../../schemas { Definition, Entry, Field, Parameter, Schema, parse, parse_schema }

// Every sample can use these.
const tools = `
  type Add<T: {}> = { ...T, b: 2 }
  type Drop<T: { a: any }> = { ...T, -a }
  type Patch<T: {}> = { c: 1, ...?T }
  type Inner<T: {}> = { c: { ...T }, a: 1 }
  type Outer<T: {}> = { b: list<Add<T>> }
  type Box<T> = { b: T, a: 2 | 1 }
  type Same<T> = T
  type Needs<T: { a: integer }> = { c: T }
  `

const names: List<Text> = ["A", "B", "C"]
const leaves: List<Text> = ["1", "2", "2 | 1", "any", "map<1>", `{}`, `{ b: 1, a: 1 }`]
const requirements: List<Text> = [`{}`, `{}`, `{ a: any }`, `{ a: integer }`, `{ a?: 1 }`, "any"]
const dependent: List<Text> = [`T`, `{ ...T }`, `Patch<T>`, `Add<T>`]

fn one_of(edit rng: Rng, texts: [Text]) -> Schema { parse_schema(texts[rng.below(texts.size)]) }

// What a schema may mention. It seldom uses the definitions before `first`, or most samples would
// have a cycle.
data Words { all: List<Definition>, first: Int = 0, parameters: List<Text> = [] }

// The first three definitions are random.
pub fn new(edit rng: Rng, has_parameters: Bool) -> List<Definition> {
  var all = names.map(name => Definition {
    name,
    parameters: some_parameters(edit rng, if has_parameters { rng.below(3) } else { 0 }),
    body: :primitive(:null),
  })

  all.append(parse(tools))
  for at in 0..names.size {
    words = Words { all, first: at + 1, parameters: all[at].parameters.map(each => each.name) }
    all[at].body = source(edit rng, words, 2)
  }

  all
}

fn some_parameters(edit rng: Rng, count: Int) -> List<Parameter> {
  var parameters: List<Parameter> = [
    Parameter { name: "T", requirement: one_of(edit rng, requirements) },
    Parameter {
      name: "U",
      requirement: one_of(edit rng, requirements + dependent),
      default: if rng.below(3) == 0 { one_of(edit rng, dependent) } else { none },
    },
  ]

  parameters.truncate(count)
  parameters
}

pub fn root(edit rng: Rng, all: [Definition]) -> Schema {
  words = Words { all }
  if rng.below(4) == 0 { built(edit rng, words, 1) } else { use(edit rng, words, rng.below(3), 1) }
}

// Returns a schema that's likely to lead to a record.
fn source(edit rng: Rng, words: Words, depth: Int) -> Schema {
  if depth < 2 and rng.below(2) == 0 and rng.choice(words.parameters) is some(name) {
    return :named(name, [])
  }

  if depth < 0 {
    return one_of(edit rng, if rng.below(20) == 0 { leaves } else { leaves[5..] })
  }

  if rng.below(2) == 0 { return built(edit rng, words, depth - 1) }
  first = if rng.below(4) == 0 { 0 } else { words.first }
  index = if first < names.size and rng.below(2) == 0 {
    first + rng.below(names.size - first)
  } else {
    names.size + rng.below(words.all.size - names.size)
  }

  use(edit rng, words, index, depth - 1)
}

fn use(edit rng: Rng, words: Words, index: Int, depth: Int) -> Schema {
  parameters = words.all[index].parameters
  count = parameters.size - rng.below(1 + parameters.count(each => each.default is not none))
  :named(words.all[index].name, List.filled_by(count, _ => source(edit rng, words, depth)))
}

fn built(edit rng: Rng, words: Words, depth: Int) -> Schema {
  var entries = List<Entry>(), unused: List<Text> = ["a", "b", "c"]
  rng.shuffle(edit unused)
  for at in 0..1 + rng.below(3) {
    entries.push(match rng.below(8) {
      0 | 1 | 2 => :spread(source(edit rng, words, depth))
      3 => :optional_spread(source(edit rng, words, depth))
      4 if at > 0 => :removal(if rng.below(2) == 0 { "a" } else { unused[0] })
      else => :field(Field {
        name: unused[at],
        schema: value(edit rng, Words { ..words, first: 0 }, depth),
        is_optional: rng.below(4) == 0,
      })
    })
  }

  :built(entries)
}

fn value(edit rng: Rng, words: Words, depth: Int) -> Schema {
  match rng.below(6) {
    0 => :list(source(edit rng, words, depth))
    1 => :union([source(edit rng, words, depth - 1), source(edit rng, words, depth - 1)])
    2 => source(edit rng, words, depth)
    else => one_of(edit rng, leaves)
  }
}
