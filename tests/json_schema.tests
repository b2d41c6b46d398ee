import ../schemas { expand_text, to_json_definitions, to_json_schema }

test "each kind of schema is written as JSON Schema" {
  (body, expected) = each(
    (`any`, `{}`),
    (`integer`, `{"type":"integer"}`),
    (`"a\"b"`, `{"const":"a\"b"}`),
    (`list<null>`, `{"type":"array","items":{"type":"null"}}`),
    (`map<A>`, `{"type":"object","additionalProperties":{"$ref":"#/x/A"}}`),
    (`{}`, `{"type":"object","properties":{}}`),
    (`{ b: any, a?: any }`, `{"type":"object","properties":{"b":{},"a":{}},"required":["b"]}`),
    (`"low" | -1 | true`, `{"enum":["low",-1,true]}`),
    (`1 | string`, `{"anyOf":[{"const":1},{"type":"string"}]}`),
  )

  expansion = expand_text("type A = {body}", ["A"])
  expect to_json_definitions(expansion, "#/x/").json() == "\{\"A\":{expected}}"
}

test "a document has the roots and the definitions" {
  start = `{"$schema":"https://json-schema.org/draft/2020-12/schema",`
  expect to_json_schema(expand_text("type Same<T> = T", ["Same<1>", "null"])).json()
    == start
      + `"anyOf":[{"$ref":"#/$defs/Same_of_1"},{"type":"null"}],"$defs":{"Same_of_1":{"const":1}}}`
  expect to_json_schema(expand_text("", [])).json() == start + `"$defs":{}}`
}
