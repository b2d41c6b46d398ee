// Reading the texts that a user wrote, and saying where a typo is.

import random { Rng }
import ../schemas { ParseError, RootParseError, expand_text, parse, parse_schema }
import ./generators/samples
import ./support/results { output }

const api = "type Page<T> = \{ items: list<T> }\ntype User = \{ id: string }"

const byte_order_mark = "\u{feff}"

test "a typo in a root says which root it's in, and where in that root" {
  expect output(api, ["User", "Page<User"])
    == `in root 2: expected "," or ">", on line 1, column 10`
  expect output(api, ["User", ""]) == "in root 2: expected a schema, on line 1, column 1"
}

test "a typo in a root has the root's index, the message and the place as values" {
  expect expand_text(api, ["User", "Page<User"]) fails RootParseError {
    index: 1,
    error: ParseError { message: `expected "," or ">"`, offset: 9, line: 1, column: 10 },
  }
}

test "a typo in a schema that's parsed by itself isn't said to be in a root" {
  message = parse_schema("Page<User").text() catch e { "{e}" }
  expect message == `expected "," or ">", on line 1, column 10`
}

test "a typo in the definitions comes first, then the first in a root, and then any problem" {
  expect expand_text("type A = ]", ["Page<"]) fails ParseError { offset: 9, .. }
  expect output("type A = ]", ["Page<"]) == "expected a schema, on line 1, column 10"
  expect output(api, ["Page<\n  User]", "Page<"])
    == `in root 1: expected "," or ">", on line 2, column 7`
  expect output("type A = Missing", ["A", "A>"])
    == "in root 2: expected the end, on line 1, column 2"
}

test "a carriage return ends a comment, in the definitions and in a root" {
  user = "type User = \{ id: string, // the key\r email: string,\n age: integer }"
  expect output(user, ["User"]) == `type User = { id: string, email: string, age: integer }`
  expect output("type A = string // or nothing\r| null\rtype B = list<A>\r", ["B"])
    == "type A = string | null\ntype B = list<A>"
  expect expand_text(api, ["User // or nothing\r| null"]).roots.map(root => "{root}")
    == ["User | null"]
}

test "lines are counted by line feeds alone" {
  expect output("type A = string // note\r\ntype B = ]", ["A"])
    == "expected a schema, on line 2, column 10"
  expect output("type A = string // note\rtype B = ]", ["A"])
    == "expected a schema, on line 1, column 34"
}

test "a string can't run past the end of its line" {
  line_end = each("\n", "\r", "\r\n")
  expect output("type A = \"a{line_end}b\"", ["A"])
    == "expected a JSON string, on line 1, column 10"
}

test "a byte order mark at the start of a text is skipped, and isn't a column" {
  expect output("{byte_order_mark}type A = string", ["{byte_order_mark}A"]) == "type A = string"
  expect output("{byte_order_mark}type A = ]", ["A"]) == "expected a schema, on line 1, column 10"
  expect parse(byte_order_mark).is_empty()
}

test "a byte order mark after the start of a text is refused, except in a string or a comment" {
  expect output("type A = string\n{byte_order_mark}type B = A", ["A"])
    == `expected "type", on line 2, column 1`
  expect output(" {byte_order_mark}type A = null", ["A"]) == `expected "type", on line 1, column 2`
  expect parse(byte_order_mark.repeat(2)) fails ParseError { offset: 3, line: 1, column: 1, .. }
  expect output("type A = null // {byte_order_mark}", ["A"]) == "type A = null"

  in_string = "type A = \"{byte_order_mark}\" | \"\""
  expect output(in_string, ["A"]) == in_string
}

// Returns random definitions, and then some roots, as they print.
fn random_texts(edit rng: Rng) -> List<Text> {
  sample = samples.new(edit rng)
  var texts: List<Text> = [sample.definitions.map(definition => "{definition}").join(" ")]
  for _ in 0..rng.below(5) { texts.push(sample.schema(edit rng).text()) }
  texts
}

const line_ends: List<Text> = ["\n", "\r", "\r\n"]
const comments: List<Text> = ["", "//", `// | null`, ` // é "a ] \`, "//{byte_order_mark}"]

// Returns a run of blanks and line ends, some of which have comments.
fn gap(edit rng: Rng, count: Int) -> Text {
  List
    .filled_by(count, _ => match rng.below(4) {
      0 => Text(" ")
      1 => Text("\t")
      else => comments[rng.below(comments.size)] + line_ends[rng.below(line_ends.size)]
    })
    .join("")
}

// Puts random gaps around the words of a printed text, and perhaps a byte order mark before it. No
// sample has a space or a < in a string.
fn laid_out(edit rng: Rng, printed: Str) -> List<Text> {
  var pieces: List<Text> = [byte_order_mark.repeat(rng.below(2)) + gap(edit rng, rng.below(2))]
  for word in printed.replace("<", " < ").words() {
    pieces.push(word + gap(edit rng, 1 + rng.below(2)))
  }

  pieces
}

test "a text means the same however it's laid out, and whichever editor saved it" (seed: u64) {
  var rng = random.new(seed)
  for at, printed in random_texts(edit rng) {
    text = laid_out(edit rng, printed).join("") + comments[rng.below(comments.size)]
    if at == 0 {
      expect parse(text) == parse(printed)
    } else {
      expect parse_schema(text) == parse_schema(printed)
    }
  }
}

// Returns the line and the column of whatever follows this text.
fn place_after(text: Str) -> Text {
  var line = 1, column = 1
  for at, char in text.char_list() {
    if char == '\n' {
      line += 1
      column = 1
    } else if at > 0 or char != '\u{feff}' {
      column += 1
    }
  }

  "on line {line}, column {column}"
}

fn error_in(text: Str, is_root: Bool) -> ParseError {
  if is_root {
    _ = parse_schema(text) catch error { return error }
  } else {
    _ = parse(text) catch error { return error }
  }

  panic("a typo is refused")
}

test "a failure leads to the first text that has a typo, and to the typo" (seed: u64) {
  var rng = random.new(seed), texts = List<Text>(), failures = List<Text>()
  for at, printed in random_texts(edit rng) {
    var pieces = laid_out(edit rng, printed)
    if rng.below(3) == 0 {
      typo = 1 + rng.below(pieces.size)
      pieces.insert(typo, "]")
      before = pieces[..typo].join("")
      error = error_in(pieces.join(""), is_root: at > 0)
      expect error.offset == before.size

      which: Text = if at == 0 { "" } else { "in root {at}: " }
      failures.push("{which}{error.message}, {place_after(before)}")
    }

    texts.push(pieces.join(""))
  }

  if failures.first() is some(first) {
    expect output(texts[0], texts[1..].map(root => root[..])) == first
  }
}
