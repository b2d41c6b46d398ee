// The rules that can be seen in one definition: its names, parameters and counts of arguments.

import ../schemas { Definition, Problem, Schema, check }
import ./support/pieces { nesting_limit }
import ./support/results { verdict }

expect verdict("") == "accepted"
expect verdict("type A = B<null> type B<T, U = T> = U") == "accepted"

expect verdict("type A = null type A = string") == "in A: another definition has the same name"
expect verdict("type A<T, T> = T") == "in A: two parameters are named T"
expect verdict(`type A = { a: null, "a"?: null }`) == "in A: two fields are named a"
expect verdict(`type A = { a: 1, ...{}, -a, a: 2 }`) == "in A: two fields are named a"

test "a built-in word can't be a name" {
  word = each("any", "string", "true", "list", "map")
  reason = "\"{word}\" is built in or isn't an identifier, so it can't be a name"
  expect verdict("type {word} = null") == "in {word}: {reason}"
  expect verdict("type A<{word}> = null") == "in A: {reason}"
}

test "an unknown name is found wherever it is" {
  source = each(
    `type A = list<map<{ a: null | X }>>`,
    `type A<T> = list<A<X>>`,
    `type A<T: X> = T`,
    `type A<T = X> = T`,
    `type B<X> = X type A = X`,
    `type A = { ...X }`,
    `type A = { ...?{ a: X, -a } }`,
  )

  expect verdict(source) == "in A: X isn't defined"
}

test "a use has to have the right number of arguments" {
  expect verdict("type A = B type B<T> = T") == "in A: B takes 1 argument, but is given 0"
  expect verdict("type A = B<1, 2, 3> type B<T, U = T> = T")
    == "in A: B takes 1 to 2 arguments, but is given 3"
  expect verdict("type A<T> = T<null>") == "in A: T takes 0 arguments, but is given 1"
}

test "a parameter hides a definition of the same name" {
  expect verdict("type B<T> = T type A<B> = B") == "accepted"
}

test "defaults come last, and use only earlier parameters" {
  expect verdict("type A<T = null, U> = T")
    == "in A: U needs a default, since the parameter before it has one"
  expect verdict(each("type A<T = U, U = null> = T", "type A<T, U = list<U>> = T"))
    == "in A: a default can use only earlier parameters, and U isn't one"
}

test "definitions that a program builds are checked for what the notation can't say" {
  expect check([Definition { name: "A", body: :union([]) }]) fails Problem {
    fault: :empty_union,
    ..,
  }

  expect check([Definition { name: "a/b", body: :primitive(:null) }]) fails Problem {
    fault: :invalid_name("a/b"),
    ..,
  }

  var body: Schema = :primitive(:null)
  for _ in 1..nesting_limit { body = :list(body) }
  check([Definition { name: "A", body }])
  expect check([Definition { name: "A", body: :list(body) }]) fails Problem { fault: :too_deep, .. }
}
