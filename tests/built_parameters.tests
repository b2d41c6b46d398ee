// Inside a definition, a record that spreads a parameter has to meet a requirement whatever the
// argument is.

import ./support/resources { resources }
import ./support/results { output }

test "a spread parameter may replace an earlier field" {
  expect output(resources + `type Good<T: {}> = Page<{ ...T, id: string }>`) == ""
  expect output(resources + `type Bad<T: {}> = Page<{ id: string, ...T }>`)
    == `in Bad: Page<{ id: string, ...T }> requires T: { id: string }, but T.id is optional`
  expect output(resources + `type Bad<T: { id: "a" | "b" }> = Page<{ id: string, ...T }>`) == ""
}

fn passed_on(parameters: Str, argument: Str, requirement: Str) -> Text {
  output(
    resources
      + "type Needs<{parameters}, Given: {requirement}> = null"
      + " type Use<{parameters}> = Needs<T, U, {argument}>"
  )
}

test "a record that spreads a parameter meets a requirement if it would with every argument" {
  (parameters, argument, requirement) = each(
    (`T: {}, U`, `Stored<T>`, `{ id: string }`),
    (`T: User, U`, `{ id: 1, ...New<T> }`, `{ id: 1, name: string }`),
    (`T: { id?: string }, U`, `{ id: 1, ...T }`, `{ id?: string }`),
    (`T: User, U`, `Patch<T>`, `{ id?: string } | null`),
    (`T: { id: U }, U`, `{ ...T, a: 1 }`, `{ id: U }`),
    (`T: User, U: T`, `{ id: 1, ...U }`, `{ id: string }`),
    (`T: {}, U`, `{ ...T }`, `map<any>`),
    // The requirement spreads parameters too.
    (`T: {}, U`, `{ ...T, id: "a", created: "b" }`, `Stored<T>`),
    (`T: {}, U`, `T`, `Patch<T>`),
    (`T: {}, U`, `T`, `Patch<T> | null`),
    (`T: User, U`, `{ ...T, id: 1 }`, `New<T>`),
    (`T: User, U`, `T`, `{ id: 1, ...T }`),
    (`T: {}, U: T`, `{ ...U, a: 1 }`, `{ ...T, a: integer }`),
    (`T: {}, U: Stored<T>`, `U`, `{ ...?T, id: string, created: any }`),
    (`T: {}, U: {}`, `{ a: 1, ...T, ...U }`, `{ a?: integer, ...?T, ...U }`),
    (`T: {}, U: { ...T } | { ...T, ...?T }`, `U`, `Patch<T>`),
    // The requirement is a parameter.
    (`T: {}, U`, `{ a: 1, ...T }`, `T`),
    (`T: {}, U: T`, `{ ...U }`, `T | null`),
  )

  expect passed_on(parameters, argument, requirement) == ""
}

test "a record that spreads a parameter fails a requirement that some argument would break" {
  (parameters, argument, requirement) = each(
    (`T: User, U`, `Patch<T>`, `{ id: string }`),
    (`T: User, U`, `{ ...T, -id }`, `{ id?: string }`),
    (`T: User, U: {}`, `{ ...T, ...U }`, `{ id: string }`),
    (`T: { id?: string }, U`, `{ id: string, ...T }`, `{ id: string }`),
    (`T: {}, U`, `{ ...T }`, `map<string>`),
    (`T: User, U`, `User`, `{ ...T }`),
    (`T: {}, U`, `{}`, `Patch<T>`),
    (`T: {}, U`, `Patch<T>`, `{ ...T }`),
    (`T: {}, U`, `{ ...T, a: 1 }`, `T`),
    (`T: User, U`, `{ ...T, id: string }`, `{ ...T }`),
    (`T: {}, U: {}`, `{ ...T, ...U }`, `{ ...U, ...T }`),
    (`T: {}, U: Stored<T>`, `U`, `{ ...T }`),
    (`T: {}, U: T`, `T`, `{ ...U }`),
    (`T: {}, U`, `{ a: 1, ...T }`, `{ a: 2, ...T }`),
  )

  expect passed_on(parameters, argument, requirement).starts_with("in Use: Needs<T, U, ")
}

test "fields from two records that each fit a parameter may not fit it together" {
  source = `
    type Narrow<T, U: T> = null
    type Mix<T: {}, A: T, B: T> = Narrow<T, { ...A, ...{ ...B, a: 1, -a } }>
    `
  expect output(resources + source).starts_with("in Mix: Narrow<")
}
