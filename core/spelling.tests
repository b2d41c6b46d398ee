import ../tests/support/pieces { nested }
import ./catalog { Catalog }
import ./parser
import ./resolver { Resolver, Scope }

const source = `
  type A = null type B = null type user_list = null type A_or_B = null type literal_a = null
  type minus_1 = null type Box<T> = T type Pair<T, U = string> = T type Box_of_Box<T> = T
  `

fn name_of(written: Str) -> Text {
  definitions = parser.parse_definitions(source)
  var resolver = Resolver(Catalog(definitions))
  var speller = Speller(Frozen.of(Generics(edit resolver)))
  term = resolver.resolve(parser.parse_schema(written), Scope {})
  speller.name(edit resolver, term)
}

test "a name reads as its application does" {
  (written, name) = each(
    (`A_or_B`, "A_or_B"),
    (`Box<user_list>`, "Box_of_user_list"),
    (`Pair<Box<A>>`, "Pair_of_Box_of_A"),
    (`Pair<list<A>, map<integer>>`, "Pair_of_list_of_A_and_map_of_integer"),
    (`Box<null | A>`, "Box_of_A_or_null"),
    (`Pair<"created", 2 | true>`, "Pair_of_literal_created_and_2_or_true"),
  )

  expect name_of(written) == name
}

// These hashes were worked out apart from the package. If one changes, so do users' names.
test "a name ends with a hash if its words leave something out" {
  expect name_of(`Box<{ name?: string, id: A }>`) == "Box_of_record_id_name_82f5afb5d0900bcd"
  expect name_of(`Box<{ "a?": A }>`) == "Box_of_record_a__00f6b9dae882514c"
  expect name_of(`Box<"é-x">`) == "Box_of_literal___x_f2153285589cb30d"
  expect name_of(nested("Box<_>", "A", 12)) == "{"Box_of_".repeat(11)}Box_add19cb3cffcad9d"
}

test "applications that have the same words get different names" {
  (first, second) = each(
    (`Box<A | B>`, `Box<A_or_B>`),
    (`Box<Box<A>>`, `Box_of_Box<A>`),
    (`Box<"a">`, `Box<literal_a>`),
    (`Box<-1>`, `Box<minus_1>`),
    (`Box<"a-b">`, `Box<"a_b">`),
    (`Box<list<A | null>>`, `Box<list<A> | null>`),
    (`Pair<"a_and_literal_b", "c">`, `Pair<"a", "b_and_literal_c">`),
    (`Box<{ a: A }>`, `Box<{ a?: A }>`),
    (`Box<{ a: A }>`, `Box<{ a: B }>`),
  )

  expect name_of(first) != name_of(second)
}
