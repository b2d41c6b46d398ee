// Makes small random definitions. A sample has few names, so recursion and coincidences are common.

import random { Rng }
import ../../schemas { Definition, Field, Parameter, Schema }

// These are chosen to be mistaken for each other, for other kinds of schema, for the words that
// join a generated name, or for JSON Schema's keywords.
const definition_names: List<Text> = [
  "A", "B", "T", "A_", "_", "of", "literal_a", "minus_1", "record",
]

pub const strings: List<Text> = [
  "a", "A", "", "1", "true", "null", "a_b", "a-b", "aéb", "a\"b", "a_or_null", "a_and_null",
]

pub const field_names: List<Text> = ["a", "b", "a_b", "a,b", "a?", "", "$ref", "type", "required"]

const plain_leaves: List<Schema> = [
  :primitive(:any),
  :primitive(:null),
  :primitive(:boolean),
  :primitive(:integer),
  :primitive(:number),
  :primitive(:string),
  :literal(:boolean(true)),
  :literal(:boolean(false)),
  :literal(:integer(1)),
  :literal(:integer(-1)),
  :record([]),
]

// Some definitions, and the words that schemas are made from to go with them.
pub data Sample { definitions: List<Definition>, leaves: List<Schema>, fields: List<Text> }

// What a schema may mention. It can't use a definition that's `hidden` by a parameter. It can leave
// out the defaults of only the first `settled` definitions, which keeps defaults from needing each
// other.
data Vocabulary { sample: Sample, parameters: List<Text>, hidden: List<Text>, settled: Int }

pub fn new(edit rng: Rng, has_requirements: Bool = false) -> Sample {
  // The signatures come first, so that each definition can use the others.
  names = three_names(edit rng)
  var sample = Sample {
    definitions: names.map(name => signature(edit rng, name, names)),
    leaves: plain_leaves + some_of(edit rng, strings, 2).map(text => :literal(:string(text))),
    fields: some_of(edit rng, field_names, 2),
  }

  for index in 0..names.size {
    words = sample.vocabulary(sample.definitions[index].parameters.map(each => each.name))
    sample.definitions[index].body = schema(edit rng, words, 3)
    for position, edit parameter in sample.definitions[index].parameters {
      if has_requirements and rng.below(2) == 0 {
        parameter.requirement = schema(edit rng, words, 1)
      }

      if parameter.default is not none {
        earlier = Vocabulary { ..words, parameters: words.parameters[..position], settled: index }
        parameter.default = schema(edit rng, earlier, 1)
      }
    }
  }

  sample
}

// The last often reads like a schema that's made from the other two.
fn three_names(edit rng: Rng) -> List<Text> {
  [a, b, c] = some_of(edit rng, definition_names, 3) else panic("there are enough names")
  last: List<Text> = [c, c, "{a}_of_{b}", "{a}_of_null", "{a}_or_{b}", "{a}_and_{b}", "list_of_{a}"]
  [a, b, last[rng.below(last.size)]]
}

fn some_of(edit rng: Rng, words: [Text], count: Int) -> List<Text> {
  var shuffled = copy words
  rng.shuffle(edit shuffled)
  shuffled.truncate(count)
  shuffled
}

// A parameter often has the name of one of the definitions.
fn signature(edit rng: Rng, name: Str, definitions: [Text]) -> Definition {
  var choices: List<Text> = ["T", "U"]
  choices.push_unique(definitions[rng.below(definitions.size)])
  var parameters = some_of(edit rng, choices, rng.below(3)).map(each => Parameter { name: each })
  for edit parameter in reverse parameters {
    if rng.below(3) > 0 { break }
    parameter.default = :primitive(:null)
  }

  Definition { name, parameters, body: :primitive(:null) }
}

fn Sample.vocabulary(self, parameters: [Text]) -> Vocabulary {
  Vocabulary { sample: self, parameters, hidden: parameters, settled: @definitions.size }
}

// Returns any schema, to be written in a definition that has these parameters.
pub fn Sample.schema(self, edit rng: Rng, parameters: [Text] = [], depth: Int = 2) -> Schema {
  schema(edit rng, @vocabulary(parameters), depth)
}

// Returns a use of one of the definitions, without parameters.
pub fn Sample.use(self, edit rng: Rng) -> Schema { use(edit rng, @vocabulary([]), 2) }

fn schema(edit rng: Rng, words: Vocabulary, depth: Int) -> Schema {
  if depth <= 0 { return leaf(edit rng, words) }
  match rng.below(9) {
    0 => :list(schema(edit rng, words, depth - 1))
    1 => :map(schema(edit rng, words, depth - 1))
    2 | 3 => :record(each_field(edit rng, words, depth - 1))
    4 => :union(List.filled_by(2 + rng.below(2), _ => schema(edit rng, words, depth - 1)))
    5..=7 => use(edit rng, words, depth - 1)
    else => leaf(edit rng, words)
  }
}

fn each_field(edit rng: Rng, words: Vocabulary, depth: Int) -> List<Field> {
  some_of(edit rng, words.sample.fields, 1 + rng.below(2)).map(name => {
    Field { name, schema: schema(edit rng, words, depth), is_optional: rng.below(3) == 0 }
  })
}

fn use(edit rng: Rng, words: Vocabulary, depth: Int) -> Schema {
  all = words.sample.definitions
  var index = rng.below(all.size)
  while words.hidden.has(all[index].name) { index = rng.below(all.size) }
  parameters = all[index].parameters
  omitted = if index < words.settled {
    parameters.count(each => each.default is not none)
  } else {
    0
  }

  count = parameters.size - rng.below(omitted + 1)
  :named(all[index].name, List.filled_by(count, _ => schema(edit rng, words, depth - rng.below(2))))
}

fn leaf(edit rng: Rng, words: Vocabulary) -> Schema {
  if rng.below(3) > 0 and rng.choice(words.parameters) is some(name) { return :named(name, []) }
  words.sample.leaves[rng.below(words.sample.leaves.size)]
}
