// Prints what deep inputs give, so that test/deep.sh can compare one build with another.

import codec
import schemas
import sha256
import ./pieces { nesting_limit, repeated }

const too_deep = "nested more than {nesting_limit} levels deep"

fn digest(text: Str) -> Text { codec.hex(sha256.sha256(text)) }

fn outcome(source: Str, roots: [Str]) -> Text {
  expansion = schemas.expand_text(source, roots) catch problem { return "{problem}" }
  text = expansion.text()
  "{text.first_bytes(60)} {digest(text)} {digest(schemas.to_json_schema(expansion).json())}"
}

fn run(title: Str, source: Str, roots: [Str], expected: Str = "") {
  actual = outcome(source, roots)
  Console.print("{title}: {actual}")
  if not actual.contains(expected) { panic("{title}: {actual}") }
}

fn nested(open: Str, schema: Str, close: Str, depth: Int) -> Text {
  open.repeat(depth) + schema + close.repeat(depth)
}

fn records() {
  for (depth, expected) in [(700, ""), (nesting_limit - 10, "type A = "), (5000, too_deep)] {
    run("{depth} records", "type A = {nested(`{a:`, "1", "}", depth)}", ["A"], expected)
  }
}

fn spreads() {
  for (count, expected) in [(200, `type C200 = {} `), (700, ""), (5000, too_deep)] {
    source = `type C0 = {} ` + repeated(`type CNEXT = { ...CHERE }`, count)
    run("{count} spreads", source, ["C{count}"], expected)
  }

  source = `type C0<T: {}> = T ` + repeated(`type CNEXT<T: {}> = { ...CHERE<T> }`, 200)
  run("200 spreads of a parameter", source, [`C200<{ a: 1 }> `], `= { a: 1 }`)
}

fn main() {
  records()
  spreads()
}
