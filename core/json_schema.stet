// Writes concrete schemas as JSON Schema, draft 2020-12.

import json { Tree }
import ./concrete { Concrete, ConcreteField, Expansion }
import ./syntax { Literal }

const dialect = "https://json-schema.org/draft/2020-12/schema"
const local_prefix = "#/$defs/"

pub fn document(expansion: Expansion) -> Tree {
  var tree = json.from_members([("$schema", json.from_text(dialect))])
  if not expansion.roots.is_empty() { _ = tree.put("anyOf", trees(expansion.roots, local_prefix)) }
  _ = tree.put("$defs", definitions(expansion, local_prefix))
  tree
}

pub fn definitions(expansion: Expansion, prefix: Str) -> Tree {
  json.from_members(expansion.definitions.map((name, instance) => {
    (name[..], tree_of(instance.body, prefix))
  }))
}

fn tree_of(schema: Concrete, prefix: Str) -> Tree {
  json.from_members(match schema {
    :primitive(:any) => []
    :primitive(primitive) => [of_type(primitive.name)]
    :literal(literal) => [("const", value_of(literal))]
    :list(item) => [of_type("array"), ("items", tree_of(item, prefix))]
    :map(value) => [of_type("object"), ("additionalProperties", tree_of(value, prefix))]
    :record(fields) => record_members(fields, prefix)
    :union(members) => [union_member(members, prefix)]
    :reference(name) => [("$ref", json.from_text("{prefix}{name}"))]
  })
}

fn of_type(name: Str) -> (Str, Tree) { ("type", json.from_text(name)) }

fn trees(schemas: [Concrete], prefix: Str) -> Tree {
  :list(schemas.map(schema => tree_of(schema, prefix)))
}

fn record_members(fields: [ConcreteField], prefix: Str) -> List<(Str, Tree)> {
  properties = fields.map(field => (field.name[..], tree_of(field.schema, prefix)))
  required =
    fields.filter_map(field => if field.is_optional { none } else { json.from_text(field.name) })
  var members: List<(Str, Tree)> = [
    of_type("object"),
    ("properties", json.from_members(properties)),
  ]
  if not required.is_empty() { members.push(("required", :list(required))) }
  members
}

// Code generators make better types from an enum than from a union of constants.
fn union_member(members: [Concrete], prefix: Str) -> (Str, Tree) {
  values =
    members.filter_map(member => if member is :literal(literal) { value_of(literal) } else { none })
  if values.size == members.size {
    ("enum", :list(values))
  } else {
    ("anyOf", trees(members, prefix))
  }
}

fn value_of(literal: Literal) -> Tree {
  match literal {
    :boolean(value) => :bool(value)
    :integer(value) => json.from_int(value)
    :string(value) => json.from_text(value)
  }
}
