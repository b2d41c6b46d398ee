// Reads the notation. Whether its names make sense is checked later.

import json
import scan { ParseError, Scanner }
import ./syntax { Definition, Entry, Field, Parameter, Primitive, Schema, max_nesting, name_bytes }

pub fn parse_definitions(text: Str) -> List<Definition> fails ParseError {
  read_text(text, (edit input) => {
    var definitions = List<Definition>()
    while input.skip_to_token() is not none { definitions.push(read_definition(edit input)) }
    definitions
  })
}

pub fn parse_schema(text: Str) -> Schema fails ParseError {
  read_text(text, (edit input) => {
    schema = read_schema(edit input)
    input.expect_end()
    schema
  })
}

const byte_order_mark = "\u{feff}"

// Runs a reader on a text, and places its error in the text as it was given. A byte order mark at
// the start counts in the error's offset, but not in its column.
fn read_text<T: Owned>(text: Str, reader: fn(edit Scanner) -> T fails ParseError) -> T
    fails ParseError {
  unmarked = text.trim_prefix(byte_order_mark)

  // A Scanner ends a comment only at a line feed. This moves no offset, and changes no string,
  // since a string can hold neither character unescaped.
  with_line_feeds = unmarked.replace("\r", "\n")
  var input = scan.new(with_line_feeds, scan.Comments { line: "//" })
  reader(edit input) catch error {
    offset = text.size - unmarked.size + error.offset
    position = scan.position(unmarked, error.offset)
    fail ParseError { ..error, offset, line: position.line, column: position.column }
  }
}

fn read_definition(edit input: Scanner) -> Definition {
  if not input.eat_keyword("type", name_bytes) { fail input.error(`expected "type"`) }
  name = read_name(edit input, "a name")
  var parameters = List<Parameter>()
  if input.eat_token("<") {
    parameters.push(read_parameter(edit input))
    while has_another(edit input, ">") { parameters.push(read_parameter(edit input)) }
  }

  input.expect_token("=")
  Definition { name, parameters, body: read_schema(edit input) }
}

fn read_parameter(edit input: Scanner) -> Parameter {
  var parameter = Parameter { name: read_name(edit input, "a parameter") }
  if input.eat_token(":") { parameter.requirement = read_schema(edit input) }
  if input.eat_token("=") { parameter.default = read_schema(edit input) }
  parameter
}

fn read_schema(edit input: Scanner) -> Schema {
  read_union(edit input) catch TooDeep(_) {
    fail input.error("nested more than {max_nesting} levels deep")
  }
}

fn read_union(edit input: Scanner) -> Schema {
  max_depth max_nesting

  _ = input.eat_token("|")
  first = read_member(edit input)
  if not input.eat_token("|") { return first }
  var members: List<Schema> = [first, read_member(edit input)]
  while input.eat_token("|") { members.push(read_member(edit input)) }
  :union(members)
}

fn read_member(edit input: Scanner) -> Schema {
  if input.eat_token(`{`) { return read_record(edit input) }
  next = input.skip_to_token()
  if next is some('"') { return :literal(:string(read_string(edit input))) }
  if next is some('-' | '0'..='9') { return :literal(:integer(read_integer(edit input))) }

  name = read_name(edit input, "a schema")
  if Primitive.from_name(name) is some(primitive) { return :primitive(primitive) }
  match name {
    "true" => :literal(:boolean(true))
    "false" => :literal(:boolean(false))
    "list" => :list(read_only_argument(edit input))
    "map" => :map(read_only_argument(edit input))
    else => :named(name, read_arguments(edit input))
  }
}

fn read_only_argument(edit input: Scanner) -> Schema {
  input.expect_token("<")
  argument = read_union(edit input)
  input.expect_token(">")
  argument
}

fn read_arguments(edit input: Scanner) -> List<Schema> {
  if not input.eat_token("<") { return [] }
  var arguments: List<Schema> = [read_union(edit input)]
  while has_another(edit input, ">") { arguments.push(read_union(edit input)) }
  arguments
}

// A record that has only fields is a plain one.
fn read_record(edit input: Scanner) -> Schema {
  if input.eat_token("}") { return :record([]) }
  var entries: List<Entry> = [read_entry(edit input)]
  while has_another(edit input, "}") { entries.push(read_entry(edit input)) }
  if entries.any(entry => entry is not :field(_)) { return :built(entries) }

  var fields = List<Field>()
  for entry in take entries {
    if take entry is :field(field) { fields.push(field) }
  }

  :record(fields)
}

fn read_entry(edit input: Scanner) -> Entry {
  if input.eat_token("...") {
    if input.eat_token("?") { return :optional_spread(read_union(edit input)) }
    return :spread(read_union(edit input))
  }

  if input.eat_token("-") { return :removal(read_field_name(edit input)) }
  name = read_field_name(edit input)
  is_optional = input.eat_token("?")
  input.expect_token(":")
  :field(Field { name, is_optional, schema: read_union(edit input) })
}

fn read_field_name(edit input: Scanner) -> Text {
  is_quoted = input.skip_to_token() is some('"')
  if is_quoted { read_string(edit input) } else { read_name(edit input, "a field") }
}

// Reads what follows an item of a list. The last item may have a comma too.
fn has_another(edit input: Scanner, closer: Str) -> Bool {
  has_comma = input.eat_token(",")
  if input.eat_token(closer) { return false }
  if not has_comma { fail input.error("expected \",\" or \"{closer}\"") }
  true
}

fn read_name(edit input: Scanner, expected: Str) -> Text {
  _ = input.skip_to_token()
  start = input.offset()
  name = input.eat_while(name_bytes)
  if not syntax.is_identifier(name) { fail input.error_at(start, "expected {expected}") }
  name
}

fn read_integer(edit input: Scanner) -> Int {
  start = input.offset()
  _ = input.eat("-")
  input.skip_while(name_bytes)
  input.text_since(start).to_int() else fail input.error_at(start, "expected a 64-bit integer")
}

const string_stops = ascii_set("\"\\")

// Reads a string, which is written as in JSON.
fn read_string(edit input: Scanner) -> Text {
  start = input.offset()
  _ = input.eat("\"")
  _ = input.eat_until_one_of(string_stops)
  while input.eat("\\") {
    _ = input.next()
    _ = input.eat_until_one_of(string_stops)
  }

  _ = input.eat("\"")
  quoted = input.text_since(start)

  // Each half would be read as U+FFFD, which makes different strings equal.
  if json.has_lone_surrogate(quoted) {
    fail input.error_at(start, "a string can't have half of a surrogate pair")
  }

  json.unquote(quoted) else fail input.error_at(start, "expected a JSON string")
}
