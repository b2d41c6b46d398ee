// Reading the texts that a user wrote, and saying where a typo is.

import ../schemas { ParseError, expand_text, parse_schema }

const api = "type Page<T> = \{ items: list<T> }\ntype User = \{ id: string }"

// Returns the expansion's definitions, or else the failure, as they print.
fn output(source: Str, roots: [Str]) -> Text {
  expand_text(source, roots).text() catch e { "{e}" }
}

test "a typo in a root says which root it's in, and where in that root" {
  expect output(api, ["User", "Page<User"])
    == `in root 2: expected "," or ">", on line 1, column 10`
  expect output(api, ["User", ""]) == "in root 2: expected a schema, on line 1, column 1"
}

test "a schema that's parsed by itself isn't called a root" {
  message = parse_schema("Page<User").text() catch e { "{e}" }
  expect message == `expected "," or ">", on line 1, column 10`
}

test "a typo in the definitions comes first, then the first in a root, and then any problem" {
  expect expand_text("type A = ]", ["Page<"]) fails ParseError { offset: 9, .. }
  expect output("type A = ]", ["Page<"]) == "expected a schema, on line 1, column 10"
  expect output(api, ["Page<\n  User]", "Page<"])
    == `in root 1: expected "," or ">", on line 2, column 7`
  expect output("type A = Missing", ["A", "A>"])
    == "in root 2: expected the end, on line 1, column 2"
}
