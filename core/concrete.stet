// The result of an expansion. Its types have no way to hold a parameter or an argument.

import ./syntax { Field, Literal, Primitive, Schema }

pub type Concrete =
  | primitive(Primitive)
  | literal(Literal)
  | list(Concrete)
  | map(Concrete)
  | record(List<ConcreteField>)
  | union(List<Concrete>)
  // The name of one of the expansion's definitions.
  | reference(Text)

pub data ConcreteField { name: Text, schema: Concrete, is_optional: Bool }

// `template` names the definition that this was made from. `application` shows it with its
// arguments, for people to read, and is cut short if it's very large.
pub data Instance { template: Text, application: Text, body: Concrete }

// The roots are in the order that they were given, and the definitions in order of their names.
pub data Expansion { roots: List<Concrete>, definitions: Map<Text, Instance> }

pub Concrete is Shown {
  fn text(self) -> Text { @as_written().text() }
}

// Prints the definitions in the notation, one on each line.
pub Expansion is Shown {
  fn text(self) -> Text {
    @definitions.map((name, instance) => "type {name} = {instance.body}").join("\n")
  }
}

fn Concrete.as_written(self) -> Schema {
  match self {
    :primitive(primitive) => :primitive(primitive)
    :literal(literal) => :literal(literal)
    :list(item) => :list(item.as_written())
    :map(value) => :map(value.as_written())
    :record(fields) => :record(fields.map(field => Field {
      name: field.name,
      schema: field.schema.as_written(),
      is_optional: field.is_optional,
    }))
    :union(members) => :union(members.map(member => member.as_written()))
    :reference(name) => :named(name, [])
  }
}

// Returns whether the schema has a reference to this name anywhere in it.
pub spec fn Concrete.refers_to(self, name: Text) -> Bool {
  match self {
    :primitive(_) | :literal(_) => false
    :list(inner) | :map(inner) => inner.refers_to(name)
    :record(fields) => any field in fields { field.schema.refers_to(name) }
    :union(members) => any member in members { member.refers_to(name) }
    :reference(target) => target == name
  }
}

// Returns whether someone who needs the roots could keep just these names: they include whatever a
// root refers to, and whatever their own definitions do.
pub spec fn Expansion.can_do_with(self, kept: [Text]) -> Bool {
  (every root in @roots { root.refers_only_to(kept) }) and every name, instance in @definitions {
    if kept.has(name) { instance.body.refers_only_to(kept) }
  }
}

pub spec fn Concrete.refers_only_to(self, names: [Text]) -> Bool {
  every name: Text {
    if @refers_to(name) { names.has(name) }
  }
}

// Each reference, in a root or in a definition, names a definition.
pub spec fn Expansion.defines_every_reference(self) -> Bool { @can_do_with(@definitions.keys()) }

// Each definition is reached from a root, so none of them could be left out.
pub spec fn Expansion.needs_every_definition(self) -> Bool {
  every kept: List<Text> {
    if @can_do_with(kept) {
      every name, _ in @definitions { kept.has(name) }
    }
  }
}
