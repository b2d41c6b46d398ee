// Makes small random definitions. There are few names, so recursion and coincidences are common.

import random { Rng }
import ../schemas { Definition, Field, Parameter, Schema }

// What a schema may mention. It can leave out the defaults of only the first `settled` definitions,
// which keeps defaults from needing each other.
pub data Vocabulary { definitions: List<Definition>, parameters: List<Text>, settled: Int }

const parameter_names: List<Text> = ["T", "U"]

const leaves: List<Schema> = [
  :primitive(:any),
  :primitive(:null),
  :primitive(:boolean),
  :primitive(:integer),
  :primitive(:number),
  :primitive(:string),
  :literal(:boolean(true)),
  :literal(:boolean(false)),
  :literal(:integer(1)),
  :literal(:string("a")),
  :record([]),
]

pub fn definitions(edit rng: Rng, has_requirements: Bool) -> List<Definition> {
  // The signatures come first, so that each definition can use the others.
  var all = List.filled_by(3, index => signature(edit rng, "D{index}"))
  for index in 0..all.size {
    names = all[index].parameters.map(parameter => parameter.name)
    words = Vocabulary { definitions: all, parameters: names, settled: all.size }
    all[index].body = schema(edit rng, words, 3)
    for position, edit parameter in all[index].parameters {
      if has_requirements and rng.below(2) == 0 {
        parameter.requirement = schema(edit rng, words, 1)
      }

      if parameter.default is not none {
        earlier = Vocabulary { ..words, parameters: names[..position], settled: index }
        parameter.default = schema(edit rng, earlier, 1)
      }
    }
  }

  all
}

fn signature(edit rng: Rng, name: Str) -> Definition {
  var parameters = parameter_names[..rng.below(3)].map(each => Parameter { name: each })
  if not parameters.is_empty() and rng.below(3) == 0 {
    parameters[parameters.size - 1].default = :primitive(:null)
  }

  Definition { name, parameters, body: :primitive(:null) }
}

// Returns a schema without parameters, which uses one of the definitions if `is_use` is set.
pub fn root(edit rng: Rng, all: [Definition], is_use: Bool) -> Schema {
  words = Vocabulary { definitions: all, parameters: [], settled: all.size }
  if is_use { use(edit rng, words, 2) } else { schema(edit rng, words, 2) }
}

fn schema(edit rng: Rng, words: Vocabulary, depth: Int) -> Schema {
  if depth <= 0 { return leaf(edit rng, words) }
  match rng.below(9) {
    0 => :list(schema(edit rng, words, depth - 1))
    1 => :map(schema(edit rng, words, depth - 1))
    2 | 3 => :record(each_field(edit rng, words, depth - 1))
    4 => :union(List.filled_by(2 + rng.below(2), _ => schema(edit rng, words, depth - 1)))
    5..=7 => use(edit rng, words, depth - 1)
    else => leaf(edit rng, words)
  }
}

fn each_field(edit rng: Rng, words: Vocabulary, depth: Int) -> List<Field> {
  var names: List<Text> = ["a", "b"]
  rng.shuffle(edit names)
  names[..1 + rng.below(2)].map(name => {
    Field { name, schema: schema(edit rng, words, depth), is_optional: rng.below(3) == 0 }
  })
}

fn use(edit rng: Rng, words: Vocabulary, depth: Int) -> Schema {
  index = rng.below(words.definitions.size)
  parameters = words.definitions[index].parameters
  omits = index < words.settled and rng.below(2) == 0
  count = parameters.count(parameter => not omits or parameter.default is none)
  :named("D{index}", List.filled_by(count, _ => schema(edit rng, words, depth - rng.below(2))))
}

fn leaf(edit rng: Rng, words: Vocabulary) -> Schema {
  if rng.below(3) > 0 and rng.choice(words.parameters) is some(name) { return :named(name, []) }
  leaves[rng.below(leaves.size)]
}
