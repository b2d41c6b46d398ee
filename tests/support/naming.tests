// Relates the package's names to the model's uses. Unlike a model, this calls the package.

import ../../schemas { Concrete, Definition, Field, Parameter, Schema }
import ../models/model { Model }
import ../models/naming_model { shortened }

// Returns the name that a use gets when it's the only definition in the output.
pub fn name_of(all: [Definition], use: Schema) -> Text {
  bare = all.map(definition => Definition {
    name: definition.name,
    parameters: definition.parameters.map(each => Parameter { ..each, requirement: none }),
    body: :primitive(:null),
  })

  [:reference(name)] = schemas.expand(bare, [use]).roots else panic("a use becomes a reference")
  name
}

// Returns the names that the roots need both for an application and for a definition that keeps its
// own, since it has no arguments but its defaults. NOTES.md has such an expansion refused.
pub fn clashes(plain: Model, roots: [Schema]) -> List<Text> {
  uses = plain.reached(plain.normal(:union(roots)), false) else panic("the recursion ends")
  short_uses = uses.map(use => shortened(plain, use))
  uses
    .filter(use => shortened(plain, use) is not :named(_, []))
    .map(use => name_of(plain.all, use))
    .filter(name => short_uses.has(:named(name, [])))
}

// Puts back the use that each name stands for.
pub fn with_uses(schema: Concrete, uses: Map<Text, Schema>) -> Schema {
  match schema {
    :primitive(primitive) => :primitive(primitive)
    :literal(literal) => :literal(literal)
    :list(item) => :list(with_uses(item, uses))
    :map(value) => :map(with_uses(value, uses))
    :record(fields) => :record(fields.map(field => Field {
      name: field.name,
      schema: with_uses(field.schema, uses),
      is_optional: field.is_optional,
    }))
    :union(members) => :union(members.map(member => with_uses(member, uses)))
    :reference(name) => uses[name]
  }
}
