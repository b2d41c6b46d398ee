import ../tests/support/pieces { nested }
import ./parser

const source = `type User = null type Pair<A, B = list<A>> = A type Wrap<T, P = Pair<T | null>> = P`

// Resolves the schemas together, and returns each one's term and description.
fn resolved(written: [Str]) -> List<(Term, Text)> {
  definitions = parser.parse_definitions(source)
  var resolver = Resolver(Catalog(definitions))
  written.map(text => {
    term = resolver.resolve(parser.parse_schema(text), Scope {})
    (term, resolver.describe(term))
  })
}

test "equal schemas are one term" {
  (first, second) = each(
    (`Pair<User>`, `Pair<User, list<User>>`),
    (`{ a: null, b?: 1 }`, `{ b?: 1, a: null }`),
    (`User | null | User`, `null | User`),
    (`User | User`, `User`),
    (`Wrap<null | 1>`, `Wrap<1 | null, Pair<1 | null, list<1 | null>>>`),
  )

  results = resolved([first, second])
  expect results[0] == results[1]
}

test "different schemas are different terms" {
  results = resolved([
    `User`,
    `null`,
    `"null"`,
    `1`,
    `"1"`,
    `list<User>`,
    `map<User>`,
    `{ a: 1 }`,
    `{ a?: 1 }`,
    `Pair<1, 2>`,
    `Pair<2, 1>`,
    `1 | 2`,
  ])

  expect Set.of(results.map(result => result.0)).size == results.size
}

test "a union's order doesn't depend on what was seen first" {
  results = resolved([each("null", "list<2>", "list<1>"), "null | list<2> | User | list<1>"])
  expect results[1].1 == "User | list<1> | list<2> | null"
}

test "a union's members that differ only inside have one order, however they're written" {
  (first, second) = each(
    (`list<1 | 2>`, `list<1 | 2 | 3>`),
    (`list<1 | 2 | 3>`, `list<1 | 3>`),
    (`{ a: 1, b: 1 }`, `{ a: 1, b: 2 }`),
    (`{ "a?": 1 }`, `{ a?: 1 }`),
    (`"1"`, `1`),
    (`Pair<1, map<1>>`, `Pair<1, map<2>>`),
  )

  written = each("{first} | {second}", "{second} | {first}", "{second} | {first} | {second}")
  expect resolved([written])[0].1 == "{first} | {second}"
}

test "a large term is described in part" {
  expect resolved([nested("list<_>", "null", 99)])[0].1 == nested("list<_>", "…", 60)
}
