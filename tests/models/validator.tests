// A plain JSON Schema validator, written from draft 2020-12. It knows nothing of the package, and
// panics on a keyword that it doesn't know, where a real one would ignore it.

import json { Tree }

// `schema` is a part of `document`, in which references are looked up.
pub fn validates(document: Tree, schema: Tree, value: Tree) -> Bool {
  members(schema).all(((keyword, operand)) => match keyword {
    "$schema" | "$defs" => true
    "$ref" => validates(document, follow(document, text_in(operand)), value)
    "anyOf" => items(operand).any(choice => validates(document, choice, value))
    "const" => operand == value
    "enum" => items(operand).has(value)
    "type" => has_type(value, text_in(operand))
    "items" => value is not :list(_) or items(value).all(item => validates(document, operand, item))
    "required" => {
      value is not :object(_) or items(operand).all(name => value.get(text_in(name)) is not none)
    }
    "properties" => members(operand).all(((name, property)) => {
      validates(document, property, value.get(name) else return true)
    })
    "additionalProperties" => value is not :object(_) or members(value).all(((name, member)) => {
      schema.get("properties")?.get(name) is not none or validates(document, operand, member)
    })
    else => panic("{keyword} is a keyword that the validator knows")
  })
}

fn follow(document: Tree, reference: Str) -> Tree {
  var target = copy document
  for name in (reference.strip_prefix("#/") else panic("references are local")).split('/') {
    target = target.get(name) else panic("{reference} leads somewhere")
  }

  target
}

fn has_type(value: Tree, name: Str) -> Bool {
  match name {
    "null" => value is :null
    "boolean" => value is :bool(_)
    "integer" => value.as_float() is some(number) and number == number.floor()
    "number" => value is :number(_)
    "string" => value is :text(_)
    "array" => value is :list(_)
    "object" => value is :object(_)
    else => panic("{name} is a type")
  }
}

fn text_in(tree: Tree) -> Str { tree.as_text() else panic("it's a string") }

fn items(tree: Tree) -> [Tree] {
  :list(found) = tree else panic("it's an array")
  found
}

fn members(tree: Tree) -> List<(Text, Tree)> {
  :object(fields) = tree else panic("it's an object")
  List.filled_by(fields.names.size, at => (fields.names[at], fields.values[at]))
}
