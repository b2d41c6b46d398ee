// Records that can't be built.

import ../schemas { NotARecord, Problem, parse }
import ./support/resources { resources }
import ./support/results { output, problem_in }

const aliases = `type Same<T> = T type Counts = map<integer> type Outer<T: {}> = list<Stored<T>> `

test "only a record can be spread" {
  source = each(`map<string>`, `Secret | User`, `list<User>`, `any`, `"a"`)
  reason = "{source} can't be spread, since it isn't a record"
  expect output("{resources} type A = list<\{ a: \{ ...{source} }, -a }>") == "in A: {reason}"
  expect output(resources, ["User", "\{ ...?{source} }"]) == "in root 2: {reason}"
}

test "a name that's spread is followed through its aliases" {
  expect output(resources + aliases + `type A = { ...Same<Counts> }`)
    == "in A: Same<Counts> can't be spread, since it may be map<integer>, which isn't a record"
  expect problem_in(parse(`type A = { ...B } type B = 1`)) == Problem {
    place: :definition("A"),
    fault: :not_a_record(NotARecord { schema: "B", leads_to: "1" }),
  }
}

test "a parameter can be spread only if its requirement could be" {
  (parameters, end) = each(
    (`T`, `any`),
    (`T: Counts`, `map<integer>`),
    (`T: Secret | User`, `Secret | User`),
    (`T: U, U`, `any`),
  )
  expect output("{resources} {aliases} type Y<{parameters}> = \{ ...T }")
    == "in Y: T can't be spread, since it may be {end}, which isn't a record"
}

test "a spread parameter's requirement may be a record through aliases, parameters and spreads" {
  parameters = each(`T: Same<User>`, `T: U, U: {}`, `T: { ...U }, U: {}`, `T: { next?: Patch<T> }`)
  expect output("{resources} {aliases} type Y<{parameters}> = \{ ...Same<T> }") == ""
}

test "a requirement can't spread its own parameter" {
  (parameters, cycle) = each(
    (`T: { ...T, id: string }`, "T -> T"),
    (`T: Patch<T>`, "T -> T"),
    (`T: A<T>`, "T -> T"),
    (`T: U, U: { ...T }`, "T -> U -> T"),
  )
  expect output("{resources} type A<{parameters}> = \{ ...T }")
    == "in A: a parameter is its own requirement: {cycle}"
}

test "an argument that can't be spread is refused where it's written, however it's passed on" {
  passer = each(
    `type P<T: {}> = Outer<T>`,
    `type P<T: {}> = { a: Patch<Same<T>>, -a }`,
    `type P<T: {}> = { ...Same<T> }`,
    `type P<T: {}, U: null | { ...T } = null> = null`,
    `type P<T: {}, U = Stored<T>> = null`,
    `type P<T: {}, U: {} = T> = { next?: P<U, T>, patch: Patch<U> }`,
  )
  source = "type Early = list<X> {aliases} {passer}"
  argument = each(`map<string>`, `Secret | User`)
  reason = "{argument} can't be spread, since it isn't a record"
  expect output("{resources} {source} type X = P<{argument}>") == "in X: {reason}"
  expect output("{resources} {source} type X = P<User>", ["P<{argument}>"]) == "in root 1: {reason}"
}

test "a default passes a parameter on to a spread, even where the argument is given" {
  expect output(resources + `type F<T: {}, U: {} = T> = { ...U }`, ["F<map<string>, User>"])
    == "in root 1: map<string> can't be spread, since it isn't a record"
}

test "a map or a union can't be passed on to a spread, but a record can" {
  expect output(resources + aliases + `type X = Outer<map<string>>`)
    == "in X: map<string> can't be spread, since it isn't a record"
  expect output(resources + aliases + `type X = Outer<User | Secret>`)
    == "in X: Secret | User can't be spread, since it isn't a record"
  expect output(resources + aliases + `type X = Outer<User>`) == ""
  expect output(resources + aliases + `type X<T: map<any>> = Outer<T>`)
    == "in X: T can't be spread, since it may be map<any>, which isn't a record"
}

test "a parameter that's only a field or a requirement of what's spread needn't be a record" {
  source = `type A<T: {}, U: T> = { ...U, ...{ t: T } } type X = A<map<any>, User>`
  expect output(resources + source) == ""
}

test "a definition that relies on a record which can't be built isn't blamed for it" {
  early = each(`Page<Bad>`, `{ ...Bad }`, `Stored<Bad>`)
  bad = each(`Copy<User | { id: "a" }>`, `{ ...User | { id: "a" } }`, `Copy<1>`)
  source = "type Early = {early} type Bad = {bad} type Copy<T: \{}> = \{ ...T }"
  expect output(resources + source).starts_with("in Bad: ")
}

test "a default that can't be spread is refused in its own definition" {
  parameters = each(`U: {} = map<1>`, `T: {} = map<1>, U: {} = T`)
  expect output("{resources} type Early = A type A<{parameters}> = \{ ...U }")
    == "in A: map<1> can't be spread, since it isn't a record"
}

test "an argument that can't be spread is refused for its requirement, if it fails that too" {
  reason = `Stored<1> requires T: {}, but T may be 1, which doesn't fit {}`
  expect output(resources + `type A = { ...Stored<1> }`) == "in A: {reason}"
  expect output(resources + `type A<T: {} = 1> = { ...T }`)
    == "in A: {reason.replace("Stored", "A")}"
}

fn not_there(place: Str, field: Str) -> Text {
  "in {place}: the field {field} can't be removed, since it isn't there"
}

test "a field that isn't there can't be removed" {
  expect output(resources + `type Z = { ...User, -secrte }`) == not_there("Z", "secrte")
  expect output(resources, [`Page<{ id: "a", -"a b" }>`]) == not_there("root 1", `"a b"`)
  expect problem_in(parse(`type A = { -a }`))
    == Problem { place: :definition("A"), fault: :nothing_to_remove("a") }

  record = each(
    `{ -id, ...User }`,
    `{ ...User, -id, -id }`,
    `{ ...New<User>, -id }`,
    `{ id: 1, ...{ -id } }`,
    `{ a: list<{ -id }>, -a }`,
  )
  expect output("{resources} type Early = Page<\{ ...A }> type A = {record}")
    == not_there("A", "id")
}

test "a parameter's field can be removed only if its requirement lists it without a ?" {
  source = each(
    `type W<T: {}> = { ...T, -id }`,
    `type W<T: { id?: string }> = { ...T, -id }`,
    `type W<T: Patch<User>> = { ...T, -id }`,
    `type W<T: Patch<U>, U: User> = { ...T, -id }`,
    `type W<T: { id: 1, ...U }, U: {}> = { ...T, -id }`,
    `type W<T: User> = { ...New<T>, -id }`,
    `type W<T: {}, U = { ...T, -id }> = null`,
  )
  expect output(resources + source) == not_there("W", "id")
}

test "a field can be removed if it's there for every argument" {
  source = each(
    `type W = { ...User, -age }`,
    `type W<T: User> = { ...?T, -id }`,
    `type W<T: U, U: User> = { ...Patch<T>, -id }`,
    `type W<T: {}> = { id?: 1, ...T, -id }`,
    `type W<T: User, U: {}> = { ...T, ...U, -id }`,
    `type W<T: User> = { ...T, ...New<T>, -id }`,
    `type W<T: {}> = { ...Stored<T>, -id }`,
  )
  expect output(resources + source) == ""
}

test "an argument that lacks a field which is removed from it doesn't meet its requirement" {
  (source, use) = each(
    (`type A = { ...New<Secret> }`, "New<Secret>"),
    (
      `type A = F<Secret> type F<T: { id: string }, U = { ...T, -id }> = U`,
      "F<Secret, \{ hash: string }>",
    ),
  )
  expect output(resources + source)
    == "in A: {use} requires T: \{ id: string }, but T.id is missing"
}
