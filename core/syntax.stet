// Definitions as their author wrote them. They print in the notation that the parser reads.

import json

// Schemas are walked by recursion, so their depth is limited to what the stack safely holds.
pub const max_nesting = 1000

pub type Primitive = any | null | boolean | integer | number | string
pub type Literal = boolean(Bool) | integer(Int) | string(Text)

pub type Schema =
  | primitive(Primitive)
  | literal(Literal)
  | list(Schema)
  // An object with any keys, whose values all have this schema.
  | map(Schema)
  // An object with these fields. It may have others too.
  | record(List<Field>)
  | union(List<Schema>)
  // A parameter, or else a definition and its arguments.
  | named(Text, List<Schema>)

pub data Field { name: Text, schema: Schema, is_optional: Bool = false }

// Every value of an argument has to be a value of its parameter's requirement.
pub data Parameter { name: Text, requirement: Schema? = none, default: Schema? = none }

pub data Definition { name: Text, parameters: List<Parameter> = [], body: Schema }

pub const name_bytes = ascii_set_where(c => c is 'a'..='z' | 'A'..='Z' | '0'..='9' | '_')

pub fn is_identifier(text: Str) -> Bool {
  first = text.get(0) else return false
  not first.is_digit() and text.bytes.all(byte => name_bytes.has(byte))
}

// Returns a field's name as the notation spells it.
pub fn field_label(name: Str, is_optional: Bool) -> Text {
  label: Text = if is_identifier(name) { name } else { json.quote(name) }
  if is_optional { "{label}?" } else { label }
}

pub Literal is Shown {
  fn text(self) -> Text {
    match self {
      :boolean(value) => "{value}"
      :integer(value) => "{value}"
      :string(value) => json.quote(value)
    }
  }
}

pub Schema is Shown {
  fn text(self) -> Text {
    match self {
      :primitive(primitive) => primitive.name
      :literal(literal) => literal.text()
      :list(item) => "list<{item}>"
      :map(value) => "map<{value}>"
      :record(fields) if fields.is_empty() => `{}`
      :record(fields) => "\{ {fields.map(field => field.text()).join(", ")} }"
      :union(members) => members.map(member => member.text()).join(" | ")
      :named(name, arguments) => with_brackets(name, arguments.map(argument => argument.text()))
    }
  }
}

pub Field is Shown {
  fn text(self) -> Text { "{field_label(@name, @is_optional)}: {@schema}" }
}

pub Parameter is Shown {
  fn text(self) -> Text {
    var text = copy @name
    if @requirement is some(requirement) { text.add(": {requirement}") }
    if @default is some(default) { text.add(" = {default}") }
    text
  }
}

pub Definition is Shown {
  fn text(self) -> Text {
    "type {with_brackets(@name, @parameters.map(parameter => parameter.text()))} = {@body}"
  }
}

fn with_brackets(name: Str, items: [Text]) -> Text {
  if items.is_empty() { name } else { "{name}<{items.join(", ")}>" }
}
