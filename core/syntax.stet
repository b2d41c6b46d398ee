// Definitions as their author wrote them. They print in the notation that the parser reads.

import json

// Schemas are walked by recursion, so their depth is limited to what the stack safely holds.
pub const max_nesting = 1000

pub type Primitive = any | null | boolean | integer | number | string
pub type Literal = boolean(Bool) | integer(Int) | string(Text)

pub type Schema =
  | primitive(Primitive)
  | literal(Literal)
  | list(Schema)
  // An object with any keys, whose values all have this schema.
  | map(Schema)
  // An object with these fields. It may have others too.
  | record(List<Field>)
  // The record that these entries leave, when they're applied from left to right.
  | built(List<Entry>)
  | union(List<Schema>)
  // A parameter, or else a definition and its arguments.
  | named(Text, List<Schema>)

pub data Field { name: Text, schema: Schema, is_optional: Bool = false }

// A field whose name is already there replaces the earlier one, and takes its place.
pub type Entry =
  | field(Field)
  // `...S` copies the fields of S, which has to lead to a record.
  | spread(Schema)
  // `...?S` also makes each of them optional.
  | optional_spread(Schema)
  // `-name` removes a field, which has to be there.
  | removal(Text)

// Every value of an argument has to be a value of its parameter's requirement.
pub data Parameter { name: Text, requirement: Schema? = none, default: Schema? = none }

pub data Definition { name: Text, parameters: List<Parameter> = [], body: Schema }

pub const name_bytes = ascii_set_where(c => c is 'a'..='z' | 'A'..='Z' | '0'..='9' | '_')

pub fn is_identifier(text: Str) -> Bool {
  first = text.get(0) else return false
  not first.is_digit() and text.bytes.all(byte => name_bytes.has(byte))
}

// Returns a field's name as the notation spells it.
pub fn field_label(name: Str, is_optional: Bool) -> Text {
  label: Text = if is_identifier(name) { name } else { json.quote(name) }
  if is_optional { "{label}?" } else { label }
}

pub Literal is Shown {
  fn text(self) -> Text {
    match self {
      :boolean(value) => "{value}"
      :integer(value) => "{value}"
      :string(value) => json.quote(value)
    }
  }
}

pub Schema is Shown {
  fn text(self) -> Text {
    var text = ""
    @write(edit text)
    text
  }
}

// The parts share one text. If each had its own, every level would copy all those inside it.
fn Schema.write(self, edit out: Text) {
  match self {
    :primitive(primitive) => out.add(primitive.name)
    :literal(literal) => out.add(literal.text())
    :list(item) => {
      out.add("list<")
      item.write(edit out)
      out.add(">")
    }
    :map(value) => {
      out.add("map<")
      value.write(edit out)
      out.add(">")
    }
    :record([]) | :built([]) => out.add(`{}`)
    :record(fields) => {
      for at, field in fields {
        out.add(if at == 0 { `{ ` } else { ", " })
        field.write(edit out)
      }

      out.add(" }")
    }
    :built(entries) => {
      for at, entry in entries {
        out.add(if at == 0 { `{ ` } else { ", " })
        entry.write(edit out)
      }

      out.add(" }")
    }
    :union(members) => write_joined(members, " | ", edit out)
    :named(name, []) => out.add(name)
    :named(name, arguments) => {
      out.add("{name}<")
      write_joined(arguments, ", ", edit out)
      out.add(">")
    }
  }
}

fn write_joined(schemas: [Schema], separator: Str, edit out: Text) {
  for at, schema in schemas {
    if at > 0 { out.add(separator) }
    schema.write(edit out)
  }
}

pub Field is Shown {
  fn text(self) -> Text {
    var text = ""
    @write(edit text)
    text
  }
}

fn Field.write(self, edit out: Text) {
  out.add("{field_label(@name, @is_optional)}: ")
  @schema.write(edit out)
}

pub Entry is Shown {
  fn text(self) -> Text {
    var text = ""
    @write(edit text)
    text
  }
}

fn Entry.write(self, edit out: Text) {
  match self {
    :field(field) => field.write(edit out)
    :spread(source) => {
      out.add("...")
      source.write(edit out)
    }
    :optional_spread(source) => {
      out.add("...?")
      source.write(edit out)
    }
    :removal(name) => out.add("-{field_label(name, false)}")
  }
}

pub Parameter is Shown {
  fn text(self) -> Text {
    var text = copy @name
    if @requirement is some(requirement) { text.add(": {requirement}") }
    if @default is some(default) { text.add(" = {default}") }
    text
  }
}

pub Definition is Shown {
  fn text(self) -> Text {
    if @parameters.is_empty() { return "type {@name} = {@body}" }
    "type {@name}<{@parameters.map(parameter => parameter.text()).join(", ")}> = {@body}"
  }
}
