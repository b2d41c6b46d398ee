// Definitions as their author wrote them. They print in the notation that the parser reads.

import json

// Schemas are walked by recursion, so their depth is limited to what Wasm's stack holds, with about
// an eighth of it to spare. Only resolving and rendering may recurse at the same time, so whatever
// else they call has to loop. test/deep.stet tries the worst cases.
pub const max_nesting = 500

pub type Primitive = any | null | boolean | integer | number | string
pub type Literal = boolean(Bool) | integer(Int) | string(Text)

pub type Schema =
  | primitive(Primitive)
  | literal(Literal)
  | list(Schema)
  // An object with any keys, whose values all have this schema.
  | map(Schema)
  // An object with these fields. It may have others too.
  | record(List<Field>)
  // The record that these entries leave, when they're applied from left to right.
  | built(List<Entry>)
  | union(List<Schema>)
  // A parameter, or else a definition and its arguments.
  | named(Text, List<Schema>)

pub data Field { name: Text, schema: Schema, is_optional: Bool = false }

// A field whose name is already there replaces the earlier one, and takes its place.
pub type Entry =
  | field(Field)
  // `...S` copies the fields of S, which has to lead to a record.
  | spread(Schema)
  // `...?S` also makes each of them optional.
  | optional_spread(Schema)
  // `-name` removes a field, which has to be there.
  | removal(Text)

// Every value of an argument has to be a value of its parameter's requirement.
pub data Parameter { name: Text, requirement: Schema? = none, default: Schema? = none }

pub data Definition { name: Text, parameters: List<Parameter> = [], body: Schema }

pub const name_bytes = ascii_set_where(c => c is 'a'..='z' | 'A'..='Z' | '0'..='9' | '_')

pub fn is_identifier(text: Str) -> Bool {
  first = text.get(0) else return false
  not first.is_digit() and text.bytes.all(byte => name_bytes.has(byte))
}

// Returns a field's name as the notation spells it.
pub fn field_label(name: Str, is_optional: Bool) -> Text {
  label: Text = if is_identifier(name) { name } else { json.quote(name) }
  if is_optional { "{label}?" } else { label }
}

pub Literal is Shown {
  fn text(self) -> Text {
    match self {
      :boolean(value) => "{value}"
      :integer(value) => "{value}"
      :string(value) => json.quote(value)
    }
  }
}

pub Schema is Shown {
  fn text(self) -> Text { written(:schema(self)) }
}

pub Field is Shown {
  fn text(self) -> Text { written(:field(self)) }
}

pub Entry is Shown {
  fn text(self) -> Text { written(:entry(self)) }
}

type Piece = text(Str) | schema(read Schema) | field(read Field) | entry(read Entry)

// A schema that the caller has built can have any depth, so this doesn't recurse. Each piece writes
// its start, and leaves the rest of itself in `pending`, last first.
fn written(take whole: Piece) -> Text {
  var out = "", pending: List<Piece> = [whole]
  while pending.pop() is some(piece) {
    match piece {
      :text(text) => out.add(text)
      :schema(schema) => schema.start(edit out, edit pending)
      :field(field) => {
        out.add("{field_label(field.name, field.is_optional)}: ")
        pending.push(:schema(field.schema))
      }
      :entry(:field(field)) => pending.push(:field(field))
      :entry(:spread(source)) => pending.extend([:schema(source), :text("...")])
      :entry(:optional_spread(source)) => pending.extend([:schema(source), :text("...?")])
      :entry(:removal(name)) => out.add("-{field_label(name, false)}")
    }
  }

  out
}

fn Schema.start(self, edit out: Text, edit pending: List<Piece>) {
  from self

  match self {
    :primitive(primitive) => out.add(primitive.name)
    :literal(literal) => out.add(literal.text())
    :list(item) => pending.extend([:text(">"), :schema(item), :text("list<")])
    :map(value) => pending.extend([:text(">"), :schema(value), :text("map<")])
    :record([]) | :built([]) => out.add(`{}`)
    :record(fields) => {
      out.add(`{ `)
      push_joined(fields.map(field => :field(field)), ", ", " }", edit pending)
    }
    :built(entries) => {
      out.add(`{ `)
      push_joined(entries.map(entry => :entry(entry)), ", ", " }", edit pending)
    }
    :union(members) => push_joined(members.map(member => :schema(member)), " | ", "", edit pending)
    :named(name, []) => out.add(name)
    :named(name, arguments) => {
      out.add("{name}<")
      push_joined(arguments.map(argument => :schema(argument)), ", ", ">", edit pending)
    }
  }
}

fn push_joined(take items: List<Piece>, separator: Str, end: Str, edit pending: List<Piece>) {
  from separator, end

  pending.push(:text(end))
  while items.pop() is some(item) {
    pending.push(item)
    if not items.is_empty() { pending.push(:text(separator)) }
  }
}

pub Parameter is Shown {
  fn text(self) -> Text {
    var text = copy @name
    if @requirement is some(requirement) { text.add(": {requirement}") }
    if @default is some(default) { text.add(" = {default}") }
    text
  }
}

pub Definition is Shown {
  fn text(self) -> Text {
    if @parameters.is_empty() { return "type {@name} = {@body}" }
    "type {@name}<{@parameters.map(parameter => parameter.text()).join(", ")}> = {@body}"
  }
}
