// Writing an expansion as JSON Schema.

import json { Tree }
import random
import ../schemas { expand, expand_text, to_json_definitions, to_json_schema }
import ./generators/samples
import ./models/model { Model }
import ./models/validator { validates }
import ./models/values { Value, accepts, damaged, value_of }
import ./support/naming { clashes }
import ./support/results { is_valid }

test "each kind of schema is written as JSON Schema" {
  (body, expected) = each(
    (`any`, `{}`),
    (`integer`, `{"type":"integer"}`),
    (`"a\"b"`, `{"const":"a\"b"}`),
    (`list<null>`, `{"type":"array","items":{"type":"null"}}`),
    (`map<A>`, `{"type":"object","additionalProperties":{"$ref":"#/x/A"}}`),
    (`{}`, `{"type":"object","properties":{}}`),
    (`{ b: any, a?: any }`, `{"type":"object","properties":{"b":{},"a":{}},"required":["b"]}`),
    (`"low" | -1 | true`, `{"enum":["low",-1,true]}`),
    (`1 | string`, `{"anyOf":[{"const":1},{"type":"string"}]}`),
  )

  expansion = expand_text("type A = {body}", ["A"])
  expect to_json_definitions(expansion, "#/x/").json() == "\{\"A\":{expected}}"
}

test "a JSON Schema document has the roots and the definitions" {
  start = `{"$schema":"https://json-schema.org/draft/2020-12/schema",`
  expect to_json_schema(expand_text("type Same<T> = T", ["Same<1>", "null"])).json()
    == start
      + `"anyOf":[{"$ref":"#/$defs/Same_of_1"},{"type":"null"}],"$defs":{"Same_of_1":{"const":1}}}`
  expect to_json_schema(expand_text("", [])).json() == start + `"$defs":{}}`
}

fn read_back(text: Str) -> Tree { Tree.read_json(text) else panic("it's JSON") }

fn text_of(value: Value) -> Text {
  match value {
    :null => "null"
    :fraction => "0.5"
    :scalar(literal) => "{literal}"
    :list(items) => "[{items.map(text_of).join(",")}]"
    :object(entries) => {
      "\{{entries.map(((name, member)) => "{json.quote(name)}:{text_of(member)}").join(",")}}"
    }
  }
}

test "the JSON Schema accepts just the values that the written schemas do" {
  set_time_limit(120s)
  var accepted = 0, refused = 0
  for seed in 0..2000 {
    var rng = random.new(seed)
    sample = samples.new(edit rng)
    plain = Model { all: sample.definitions }
    roots = List.filled_by(1 + rng.below(2), at => {
      if at == 0 { sample.use(edit rng) } else { sample.schema(edit rng) }
    })

    if not is_valid(plain.all) or not clashes(plain, roots).is_empty() { continue }
    expansion = expand(plain.all, roots)
    document = read_back(to_json_schema(expansion).json())

    // The first root is also tried in a document of the caller's own.
    [:reference(name), ..] = expansion.roots else panic("a use becomes a reference")
    components = to_json_definitions(expansion, "#/components/schemas/").json()
    own = read_back(`{"components":{"schemas":` + components + "}}")
    own_root = read_back(`{"$ref":"#/components/schemas/` + name + `"}`)

    (first, any_root) = (plain.normal(roots[0]), plain.normal(:union(roots)))
    for attempt in 0..30 {
      var value = value_of(edit rng, plain, any_root, 5) else :null
      for _ in 0..attempt % 3 { value = damaged(edit rng, value) }
      tree = read_back(text_of(value))
      expected = accepts(plain, any_root, value)
      expect (seed, validates(document, document, tree)) == (seed, expected)
      expect (seed, validates(own, own_root, tree)) == (seed, accepts(plain, first, value))
      if expected { accepted += 1 } else { refused += 1 }
    }
  }

  expect accepted >= 5000 and refused >= 5000
}
