import ./catalog { Catalog }
import ./parser
import ./resolver { Scope }

const source = `
  type Page<T, C = string> = null type Result<T, E = null> = null type Pair<A, B> = null
  type Echo<A, B = A> = null
  `

// Takes words such as "Page<1> 2", where the arguments only show that a word has an "of".
fn owner_of(written: Str) -> Text? {
  definitions = parser.parse_definitions(source)
  var resolver = Resolver(Catalog(definitions))
  generics = Generics(edit resolver)
  words = written.words().map(word => Word {
    term: resolver.resolve(parser.parse_schema(word), Scope {}),
    has_of: word.has('<'),
  })

  resolver.describe(try owner(edit resolver, generics, words))
}

test "in a name's words, an argument goes to the innermost application that can take it" {
  (words, expected) = each(
    ("Page<0> 1", "Page<1, string>"),
    ("Result<0> Page<0> 1 2", "Result<Page<1, 2>, null>"),
    ("Result<0> list<0> map<0> Page<0> 1 2", "Result<list<map<Page<1, 2>>>, null>"),
    ("Result<0> Page<0> 1 2 3", "Result<Page<1, 2>, 3>"),
    ("Result<0> list<0> 1 2", "Result<list<1>, 2>"),
  )

  expect owner_of(words) == expected
}

test "in a name's words, an application can't take an argument that an outer one has to have" {
  expect owner_of("Pair<0,0> Page<0> 1 2") == "Pair<Page<1, string>, 2>"
  expect owner_of("Pair<0,0> Page<0> 1 Page<0> 2 3") == "Pair<Page<1, Page<2, string>>, 3>"
}

test "in a name's words, an application can't end with an argument that it would leave out" {
  expect owner_of("Result<0> Page<0> 1 string") == "Result<Page<1, string>, string>"
  expect owner_of("Result<0> Echo<0> 1 1") == "Result<Echo<1, 1>, 1>"
  expect owner_of("Result<0> Echo<0> 1 2") == "Result<Echo<1, 2>, null>"
}

test "words that no application has belong to none" {
  expect owner_of(each("", "Page<0>", "Pair<0,0> 1", "Page<0> 1 string", "Page<0> 1 2 3")) is none
}
