// Recursion through built records.

import ../schemas { Problem, parse }
import ./support/pieces { chain }
import ./support/resources { resources }
import ./support/results { output, problem_in, verdict }

test "a spread that leads back to its own definition is refused with the cycle" {
  (source, cycle) = each(
    (`type A = { ...B } type B = { ...A }`, "A -> B -> A"),
    (`type A = Stored<A>`, "A -> A"),
    (`type A = { up?: { ...A, -up } }`, "A -> A"),
    (`type A = { p: Page<{ ...A, id: string }> }`, "A -> A"),
    (`type A = { a: { ...?A }, -a }`, "A -> A"),
    (`type Start = { ...A } type A = B type B = { b: list<{ ...Patch<A> }> }`, "A -> B -> A"),
    (`type A<T> = { a: { ...A<null> } }`, "A -> A"),
    (`type A = Inner<A> type Inner<T: {}> = { inner: { ...T } }`, "A -> A"),
    (
      `type A = { a: Hold } type Hold<T = { ...A }> = null`,
      "A -> A, through a spread in the default of Hold.T",
    ),
  )

  expect output(resources + source) == "in A: spreads need each other forever: {cycle}"
}

expect problem_in(parse(`type A = { ...B } type B = { ...A }`))
  == Problem { place: :definition("A"), fault: :spread_cycle(["A", "B"]) }

test "recursion through a field that names a definition or an application is accepted" {
  expect output(resources + `type Node = { kids: list<Stored<Node>> }`, ["Node"]) == `
    type Node = { kids: list<Stored_of_Node> }
    type Stored_of_Node = { kids: list<Stored_of_Node>, id: string, created: string }
    `
  (source, expected) = each(
    (`type A = { ...B } type B = { a?: A }`, `type A = { a?: A }`),
    (`type A = { ...Box<A> } type Box<T> = { item?: T }`, `type A = { item?: A }`),
    (`type A = { ...Patch<Patch<B>> } type B = { ...Patch<{ b: 1 }> }`, `type A = { b?: 1 }`),
    (`type A = { ...B<{ a: 1 }> } type B<T: { ...A }> = { a: 1 }`, `type A = { a: 1 }`),
  )

  expect output(resources + source, ["A"]) == expected
}

test "a circle of aliases, or growth, is reported the same beside spreads as without them" {
  source = each(`type A = B type B = A | null`, `type A<T> = A<list<T>>`)
  expect output("{resources} type First = \{ ...Stored<User> } {source}") == verdict(source)
  expect output(resources + `type B = { ...A } type A = A`) == verdict("type A = A")
}

test "an argument grows by the record that it builds" {
  box = `type Box<T> = { item: T, size: 1 }`
  expect verdict(box + ` type A<T> = list<A<{ ...Box<T>, -size }>>`)
    == `in A: recursion grows forever: A wraps T in A<{ item: T }>`
  expect verdict(box + ` type A<T> = list<A<{ ...Box<T>, -item }>>`) == "accepted"
}

test "growth is found through a spread, and in a field that's removed" {
  expect verdict(`type A<T> = { ...B<list<T>> } type B<U> = { next: A<U> }`)
    == "in A: recursion grows forever: A wraps T in B<list<T>>; B passes U in A<U>"
  expect verdict(`type A<T> = { next: A<list<T>>, -next }`)
    == "in A: recursion grows forever: A wraps T in A<list<T>>"
}

test "growth is refused in a field that's replaced" {
  expect verdict(`type A<T> = { next: A<list<T>>, ...{ next: null } }`)
    == "in A: recursion grows forever: A wraps T in A<list<T>>"
}

test "a parameter that's spread in an argument counts as wrapped, and so as growth" {
  argument = each(`{ ...T, x: string }`, `{ ...T }`, `{ x: string, ...?T }`, `{ ...T, -id }`)
  expect verdict("type G<T: \{ id: 1 }> = \{ next: G<{argument}> }")
    == "in G: recursion grows forever: G wraps T in G<{argument}>"
}

expect output(resources + `type G<T: {}> = { next: G<{ ...T, x: string }> }`)
  == `in G: recursion grows forever: G wraps T in G<{ ...T, x: string }>`

test "a message shows what's left of a record that spreads parameters" {
  (argument, shown) = each(
    (`{ ...Stored<New<T>> }`, `{ ...T, created: string, id: string }`),
    (`{ ...T, id: 1, ...U }`, `{ ...T, id: 1, ...U }`),
    (`{ id: 1, ...U, ...?New<T> }`, `{ id: 1, ...U, ...?{ ...T, -id } }`),
    (`{ ...T, ...U, ...Patch<T> }`, `{ ...U, ...?T }`),
    (`{ ...T, ...New<T> }`, `{ ...T, ...{ ...T, -id } }`),
  )

  expect output("{resources} type G<T: \{ id: string }, U: \{}> = list<G<{argument}, \{}>>")
    == "in G: recursion grows forever: G wraps T in G<{shown}, \{}>"
}

test "a parameter that's spread twice in each link of a chain is built quickly" {
  link = `type DNEXT<T: {}> = { ...DHERE<T>, fNEXT: 1, ...DHERE<T> }`
  source = chain(`type D0<T: {}> = { ...T }`, link, 99)
  expect verdict(source) == "accepted"
}
