// Definitions and requirements that are only themselves.

import ./support/results { verdict }

const circular = "recursion has to pass through a list, a map or a record"

test "a definition can't be only itself" {
  source = each(
    `type A = A`,
    `type A = null | A`,
    `type A<T> = T | A<T | null>`,
    `type Same<T> = T type A = Same<Same<A>>`,
    `type Second<T, U> = U | list<T> type A = Second<null, A>`,
  )

  expect verdict(source) == "in A: {circular}: A -> A"
}

test "a circle of aliases is reported with just the definitions that are in it" {
  expect verdict(`type Start = A type A = B | null type B = A`) == "in A: {circular}: A -> B -> A"
}

test "recursion through a list, a map or a record is accepted" {
  source = each(
    `type Json = null | boolean | number | string | list<Json> | map<Json>`,
    `type Maybe<T> = T | null type Chain = Maybe<Maybe<{ next: Chain }>>`,
    `type Second<T, U> = U | list<T> type A = Second<A, null>`,
    `type Id<T> = string type A = Id<A>`,
    `type A<T: { next?: T }, U: T, V: list<V> | U> = T`,
  )

  expect verdict(source) == "accepted"
}

test "a parameter can't be its own requirement" {
  expect verdict(each(`type A<T: T> = T`, `type Maybe<U> = U | null type A<T: Maybe<T>> = T`))
    == "in A: a parameter is its own requirement: T -> T"
  expect verdict(`type A<T: U, U: T | null> = T`)
    == "in A: a parameter is its own requirement: T -> U -> T"
}
