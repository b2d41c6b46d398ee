// Defaults that use other defaults.

import ./support/pieces { chain, nesting_limit, too_deep }
import ./support/results { verdict }

test "a default may use its own definition, if it gives the argument" {
  expect verdict("type Node<T = Node<null>> = list<T>") == "accepted"
  expect verdict("type A<T = B<B>> = T type B<U = null> = list<A<U>>") == "accepted"
}

test "a default that needs itself is refused, even if nothing uses it" {
  expect verdict("type A<T = list<A>> = T") == "in A: defaults need each other forever: A.T -> A.T"
  expect verdict("type C = A type A<T = B<null>> = T type B<U, V = A> = V")
    == "in C: defaults need each other forever: A.T -> B.V -> A.T"
}

test "defaults that double in each link of a chain are resolved quickly" {
  source = chain("type D0<T = null> = T", `type DNEXT<T = { a: DHERE, b: DHERE }> = T`, 99)
  expect verdict(source) == "accepted"
}

test "defaults that nest too deeply are refused" {
  source = chain("type D0<T = null> = T", "type DNEXT<T = DHERE> = T", 1099)
  expect verdict(source) == "in D{nesting_limit}: a schema is {too_deep}"
}
