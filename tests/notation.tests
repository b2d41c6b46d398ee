// Parsing and printing the notation.

import ../schemas { Definition, Entry, Field, Parameter, ParseError, Schema, parse, parse_schema }
import ./support/pieces { nested, nesting_limit, too_deep }

fn error_in(text: Str) -> Text {
  _ = parse(text) catch e { return "{e.line}:{e.column} {e.message}" }
  "accepted"
}

test "a definition is read into its parts" {
  id = Field { name: "id", schema: :primitive(:string) }
  page = Definition {
    name: "Page",
    parameters: [
      Parameter { name: "T", requirement: :record([id]) },
      Parameter { name: "C", default: :primitive(:integer) },
    ],
    body: :record([
      Field { name: "items", schema: :list(:named("T", [])) },
      Field { name: "next", schema: :named("C", []), is_optional: true },
    ]),
  }

  expect parse(`type Page<T: { id: string }, C = integer> = { items: list<T>, next?: C }`) == [page]
}

test "a definition prints as it was written" {
  text = each(
    `type A = any | null | boolean | integer | number | string`,
    `type A = true | false | -9223372036854775808 | "a \"b\" \\ é\n"`,
    `type A<T: {} = map<T>, U = B<T, list<T | null>>> = U`,
    `type A<T: { ...B }> = { -a, ...T, b?: { ...?B<{ ...{} }> }, -"any name", ...A | B }`,
    `type type = { type: type, "content-type"?: string, "": null }`,
  )

  expect parse(text).map(definition => "{definition}") == [text]
}

test "comments, a leading bar and trailing commas are allowed" {
  expect parse("// One.\ntype A<T,> =\n  | \{ a: T, } // Two.\n  | B<T,>\ntype C = null")
    == parse(`type A<T> = { a: T } | B<T> type C = null`)
  expect parse(" // Nothing.").is_empty()
}

expect error_in("A = string") == `1:1 expected "type"`
expect error_in("type 1A = string") == "1:6 expected a name"
expect error_in("type A<> = string") == "1:8 expected a parameter"
expect error_in("type A =\n") == "2:1 expected a schema"
expect error_in(`type A = { a: B c: D }`) == `1:17 expected "," or "}"`
expect error_in(`type A = "open`) == "1:10 expected a JSON string"
expect error_in(`type A = "\q"`) == "1:10 expected a JSON string"
expect error_in("type A = 9223372036854775808") == "1:10 expected a 64-bit integer"
expect parse_schema("Page<User> extra") fails ParseError { column: 12, .. }

// The column is that of the first level that's too deep, after `type A = ` and all the others.
test "nesting is limited to what the stack holds" {
  expect error_in("type A = {nested("list<_>", "null", nesting_limit - 1)}") == "accepted"
  expect error_in("type A = {"list<".repeat(100_000)}") == "1:{10 + 5 * nesting_limit} {too_deep}"
}

test "any string can be a field's name or a literal" (name: Text, is_optional: Bool) {
  schema: Schema = :record([Field { name, schema: :literal(:string(name)), is_optional }])
  expect parse_schema("{schema}") == schema
}

test "damaged text is refused, or prints as something that reads back" (at: u8, junk: Text) {
  text = `type A<T: { id: string } = B, U = 1> = { "a"?: list<T | "x">, b: map<A<U>> }`
  cut = Int(at) % text.size
  definitions = parse(text[..cut] + junk + text[cut + 1..]) catch _ { return }
  expect parse(definitions.map(definition => "{definition}").join("\n")) == definitions
}

test "half of a surrogate pair is refused, and isn't read as some other character" {
  half = each(`"\ud83d"`, `"\ude00"`, `"a\uD83Db"`, `"\ude00\ud83d"`)
  expect error_in("type A = {half}") == "1:10 a string can't have half of a surrogate pair"
  expect error_in("type A = \{ {half}: 1 }") == "1:12 a string can't have half of a surrogate pair"
}

test "a string that only resembles half of a surrogate pair is read as it's written" {
  (written, value) = each((`"\ud83d\ude00"`, "😀"), (`"\\ud83d"`, `\ud83d`), (`"\ufffd"`, "�"))
  expect parse_schema(written) == :literal(:string(value))
}

test "a record's entries are read into values, which print in the notation" {
  entries: List<Entry> = [
    :spread(:named("A", [])),
    :optional_spread(:record([])),
    :field(Field { name: "id", schema: :primitive(:string) }),
    :removal("a-b"),
  ]

  expect parse_schema(`{...A,... ? {}, id: string, - "a-b",}`) == :built(entries)
  expect entries.map(entry => "{entry}") == ["...A", `...?{}`, "id: string", `-"a-b"`]
  expect Schema.built([]).text() == `{}`
}

test "any field can be removed" (name: Text) {
  schema: Schema = :built([:removal(name)])
  expect parse_schema("{schema}") == schema
}

expect error_in(`type A = { ... }`) == "1:16 expected a schema"
expect error_in(`type A = { ..B }`) == "1:12 expected a field"
expect error_in(`type A = { -1 }`) == "1:13 expected a field"
expect error_in(`type A = { -a: 1 }`) == `1:14 expected "," or "}"`
expect error_in(`type A = list<...B>`) == "1:15 expected a schema"
expect error_in("type A = {`{...`.repeat(100_000)}") == "1:{10 + 4 * nesting_limit} {too_deep}"
