import ../tests/support/pieces { nested, nesting_limit }
import ./catalog { Catalog }
import ./parser

const with_defaults = `
  type User = { id: string }
  type Token = string
  type Feed<T, Cursor = string, Size = integer> = null
  type Echo<A = 1, B = list<A>> = null
  type Change<T: {}, Body = { ...?T }> = null
  type Maybe<T, U = T | null> = null
  type Inner<T, U = list<list<T>>> = null
  type Outer<T, U = Inner<T>> = null
  `

// Returns how many arguments each of the applications needs.
fn needed(written: [Text]) -> List<Int> {
  definitions = parser.parse_definitions(with_defaults)
  var resolver = Resolver(Catalog(definitions))
  generics = Generics(edit resolver)
  written.map(text => {
    use = resolver.build(resolver.resolve(parser.parse_schema(text), Scope {}))
    needed_arguments(edit resolver, generics, use)
  })
}

test "arguments aren't needed from the last back, while they equal their defaults" {
  (written, count) = each(
    (`User`, 0),
    (`Feed<User>`, 1),
    (`Feed<string, string, integer>`, 1),
    (`Feed<User, Token>`, 2),
    (`Feed<User, string, 10>`, 3),
    (`Echo<1, list<1>>`, 0),
    (`Echo<2, list<2>>`, 1),
    (`Echo<2, list<1>>`, 2),
    (`Change<User, { id?: string }>`, 1),
    (`Change<User, { ...?{ ...User } }>`, 1),
    (`Change<User, { id: string }>`, 2),
    (`Maybe<1 | 2, null | 2 | 1>`, 1),
    (`Maybe<null, null>`, 1),
    (`Maybe<1, null>`, 2),
    (`Outer<1, Inner<1, list<list<1>>>>`, 1),
    (`Outer<1, Inner<1, 1>>`, 2),
  )

  expect needed([written]) == [count]
}

test "a default that's too deep for one use isn't equal there, and is filled in for the next" {
  deep = nested("list<_>", "1", nesting_limit - 2)
  expect needed(["Outer<{deep}, Inner<1>>", "Outer<2>"]) == [2, 1]
}
