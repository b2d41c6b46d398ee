// Which arguments meet which requirements, and what's said of those that don't.

import ../schemas { expand_text }
import ./support/results { output, verdict }

const shared = `
  type Id = string
  type User = { id: Id, name: string }
  type Maybe<T> = T | null
  type Chain<T> = { item: T, next?: Chain<T> }
  type Even = { item: 0, next?: Odd }
  type Odd = { item: 1, next?: Even }
  type Page<T: { id: string }> = list<T>
  `

fn check_fit(argument: Str, requirement: Str) -> Text {
  verdict("{shared} type Needs<T: {requirement}> = T type Use = Needs<{argument}>")
}

test "an argument meets a requirement that has all of its values" {
  (argument, requirement) = each(
    (`User`, `{ id: string }`),
    (`User`, `any`),
    (`User`, `map<any>`),
    (`User`, `Maybe<{ name?: Id, other?: any }>`),
    (`1 | 2`, `integer`),
    (`list<integer>`, `list<number>`),
    (`boolean`, `Maybe<true> | false`),
    (`Maybe<"a">`, `string | null | 3`),
    (`map<1>`, `{ count?: integer }`),
    (`Even`, `Chain<integer>`),
  )

  expect check_fit(argument, requirement) == "accepted"
}

test "an unmet requirement says where the argument differs" {
  (argument, requirement, reason) = each(
    (`{ name: string }`, `{ id: string }`, `T.id is missing`),
    (`{ id?: string }`, `{ id: string }`, `T.id is optional`),
    (`map<string>`, `{ id: string }`, `T.id is missing`),
    (`list<User>`, `list<{ id: integer }>`, `T[].id may be string, which doesn't fit integer`),
    (`Maybe<User>`, `{}`, `T may be null, which doesn't fit {}`),
    (`number`, `integer | null`, `T may be number, which doesn't fit integer | null`),
    (`"a"`, `"b"`, `T may be "a", which doesn't fit "b"`),
    (`Even`, `Chain<0>`, `T.next.item may be 1, which doesn't fit 0`),
    // A record may have fields that it doesn't list.
    (`User`, `map<string>`, `T.* may be any, which doesn't fit string`),
    (`User`, `{ age?: integer }`, `T.age may be any, which doesn't fit integer`),
  )

  expect check_fit(argument, requirement)
    == "in Use: Needs<{argument}> requires T: {requirement}, but {reason}"
}

test "everything meets a requirement that lists every kind of value" {
  json = `type Json = null | boolean | number | string | list<Json> | map<Json> type N<T: Json> = T`
  expect verdict("{shared} {json} type Use<U> = N<User> | N<any> | N<U>") == "accepted"
  expect check_fit(`any`, `null | boolean | integer | string | list<any> | {}`) != "accepted"
}

test "a definition has to pass on a requirement" {
  expect verdict("{shared} type Feed<U: User> = Page<U>") == "accepted"
  expect verdict("{shared} type Feed<U: User, V: U> = Page<V | \{ id: \"x\" }>") == "accepted"
  expect verdict("{shared} type Feed<U> = Page<U>")
    == `in Feed: Page<U> requires T: { id: string }, but T may be U, which doesn't fit { id: string }`
}

test "a requirement can mention any parameter, including its own" {
  source = `type Keyed<T: { id: K, next?: T }, K> = T type Row = { id: 7, next?: Row }`
  expect verdict("{source} type Use = Keyed<Row, integer>") == "accepted"
  expect verdict("{source} type Use = Keyed<Row, string>").ends_with("7, which doesn't fit string")
  expect verdict(
    `type Or<T, U: T | null> = U type Use<V: 1 | 2, W: V | null> = Or<V, W> | Or<V, V>`
  ) == "accepted"
}

test "a requirement can apply its own definition" {
  source =
    `type Linked<T: Linked<T>> = { next?: T } type Good = { next?: Good } type Bad = { next: 1 }`
  expect verdict("{source} type Use = Linked<Good>") == "accepted"
  expect verdict("{source} type Use = Linked<Bad>")
    .ends_with("T.next may be 1, which doesn't fit \{ next: 1 }")
}

test "uses are checked in requirements, in defaults and in unused arguments" {
  source = each(
    `type Use<U: Page<null>> = U`,
    `type Use<U = Page<null>> = U`,
    `type Tag<U> = string type Use = Tag<Page<null>>`,
  )

  expect verdict("{shared} {source}").starts_with("in Use: Page<null> requires T")
}

test "a default has to meet its requirement" {
  expect verdict(`type A<T: { next?: T } = Link> = T type Link = { next?: Link }`) == "accepted"
  expect verdict(`type Use = A type A<T: string = 1> = T`)
    == "in A: A<1> requires T: string, but T may be 1, which doesn't fit string"
}

test "what was assumed while checking one member of a union isn't kept if it's refuted" {
  source = `
    type A = { b: B, tag: 1 }
    type B = { a: A }
    type WantA = { b: WantB, tag: 2 }
    type WantB = { a: WantA }
    type Lax<T: WantA | { tag: 1 }> = T
    type Strict<T: WantB> = T
    type First = Lax<A>
    type Second = Strict<B>
    `

  expect verdict(source)
    == "in Second: Strict<B> requires T: WantB, but T.a.tag may be 1, which doesn't fit 2"
}

test "a schema that has no finite value meets a requirement by its shape" {
  endless = `type A = { next: A } `
  expect output(endless + `type N<T: { next: {} }> = T`, ["N<A>"]) == `
    type A = { next: A }
    type N_of_A = A
    `
  expect output(endless + `type N<T: { next: string }> = T`, ["N<A>"])
    == `in root 1: N<A> requires T: { next: string }, but T.next may be { next: A }, which doesn't fit string`
}

test "a record has to fit one member of a union by itself" {
  source = `type N<T: { a: 1 } | { a: 2 }> = null`
  expect expand_text(source, [`N<{ a: 1 } | { a: 2 }>`]) succeeds
  expect output(source, [`N<{ a: 1 | 2 }>`])
    == `in root 1: N<{ a: 1 | 2 }> requires T: { a: 1 } | { a: 2 }, but T may be { a: 1 | 2 }, which doesn't fit { a: 1 } | { a: 2 }`
}
