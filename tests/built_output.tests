// What a built record looks like in the output.

import ../schemas { Problem, expand_text, to_json_schema }
import ./support/pieces { chain, nested, nesting_limit }
import ./support/resources { resources }
import ./support/results { output }

test "entries apply from left to right, and a field takes the place of the one it replaces" {
  expect output(resources + `type Public = { ...User, url: string, -secret, age: integer }`, [
    "Public",
  ]) == `type Public = { name: string, id: string, age: integer, url: string }`
  expect output(resources + `type R = { a: 1, b: 2, -a, ...{ a: 3 } }`, ["R"])
    == `type R = { b: 2, a: 3 }`
}

test "a definition's fields are copied in its order, and a written argument's are sorted" {
  expect output(resources, ["Patch<New<User>>"]) == `
    type Patch_of_New_of_User = { name?: string, secret?: Secret, age?: integer }
    type Secret = { hash: string }
    `
  expect expand_text(resources, [`Stored<{ z: null, id: 1 }>`]).definitions
      .map((_, instance) => "{instance.body}")
    == [`{ id: string, z: null, created: string }`]
}

test "the three forms of a resource come out as README.md shows" {
  source = `
    type Stored<T: {}> = { ...T, id: string, created: string }
    type New<T: { id: string }> = { ...T, -id }
    type Patch<T: {}> = { ...?T }
    type User = { name: string, id: string, age?: integer }
    `
  expect expand_text(source, ["Stored<User>", "New<User>", "Patch<New<User>>"]).text() == `
    type New_of_User = { name: string, age?: integer }
    type Patch_of_New_of_User = { name?: string, age?: integer }
    type Stored_of_User = { name: string, id: string, age?: integer, created: string }
    `
}

test "a built record comes out as it would if it were written by hand" {
  shared = `
    type Deep = { z: { y: 2 | 1, x: 1 }, a?: Secret } type Alias = Same<Deep> type Same<T> = T
    type Pair<T, U = { y: T, x: T }> = { second: U, first: T }
    type Twice = { z: 1, a: 1 } | { a: 1, z: 1 }
    `
  (built, by_hand) = each(
    (`{ ...Alias }`, `{ z: { y: 2 | 1, x: 1 }, a?: Secret }`),
    (`{ ...?Deep }`, `{ z?: { y: 2 | 1, x: 1 }, a?: Secret }`),
    (`{ a: Page<User>, ...Deep, -z }`, `{ a?: Secret }`),
    (`{ ...Pair<2 | 1> }`, `{ second: { x: 1 | 2, y: 1 | 2 }, first: 1 | 2 }`),
    (`{ ...Same<{ ...Deep }> }`, `{ a?: Secret, z: { x: 1, y: 1 | 2 } }`),
    (`{ ...Twice, ...Secret | Secret }`, `{ z: 1, a: 1, hash: string }`),
    (`{ a: 1, ...{ a: 2, b: 2, -a } }`, `{ a: 1, b: 2 }`),
    (`list<{ ...Secret } | { hash: string }>`, `list<{ hash: string }>`),
    (`{ ...Secret, -"hash" }`, `{}`),
  )

  actual = expand_text("{resources} {shared} type A = {built}", ["A", built])
  expected = expand_text("{resources} {shared} type A = {by_hand}", ["A", by_hand])
  expect actual == expected
  expect to_json_schema(actual).json() == to_json_schema(expected).json()
}

test "an application that's only spread or removed takes no name" {
  source = `type Page_of_User = 1 type A = { ...Page<User>, -items, a: Page<User>, -a }`
  expect output(resources + source, ["A", "Page_of_User"]) == "type A = \{}\ntype Page_of_User = 1"
}

// Each link of a chain in these tests defines CNEXT from CHERE.
const first = `type C0 = { f0: null }`

test "a chain of 200 spreads is built, whichever end is defined first" {
  link = each(`{ ...CHERE, fNEXT: null }`, `Same<{ ...Same<Copy<CHERE>> }>`, `Copy<CHERE>`)
  source = `type Same<T> = T type Copy<T: {}> = { ...T } `
    + chain(first, "type CNEXT = {link}", 200, each(false, true))
  count = if link.contains("NEXT") { 201 } else { 1 }
  expect output("{resources} {source} type A = \{ ...C200 }", ["A"])
    == "type A = \{ {List.filled_by(count, n => "f{n}: null").join(", ")} }"
}

test "a chain of 200 spreads that each add a field gives them all in order, within 200,000 steps" {
  source = chain(first, `type CNEXT = { ...CHERE, fNEXT: null }`, 200, each(false, true))
  expect expand_text(source, ["C200"], 200_000).text()
    == "type C200 = \{ {List.filled_by(201, n => "f{n}: null").join(", ")} }"
}

test "whether a chain of spreads is too deep depends on neither its order nor the roots" {
  (link, longest) = each(
    (`{ ...CHERE }`, nesting_limit),
    (`{ ...Patch<CHERE> }`, nesting_limit / 2),
    (`{ a: { ...CHERE } }`, nesting_limit - 2),
    (`{ ...CHERE, a: list<Page<{ ...CHERE, id: "x" }>>, -a }`, nesting_limit / 2),
  )
  is_reversed = each(false, true)
  at_limit = chain(first, "type CNEXT = {link}", longest, is_reversed)
  too_long = chain(first, "type CNEXT = {link}", longest + 1, is_reversed)
  expect expand_text(resources + at_limit, ["C{longest}"]) succeeds
  expect expand_text(resources + too_long, []) fails Problem { fault: :too_deep, .. }
}

test "aliases between spreads don't count as nesting" {
  aliases = chain(first, "type CNEXT = CHERE", 5000, each(false, true))
  expect output(resources + aliases, [`{ ...C5000 }`]) == ""
}

test "a definition that's spread twice in each link of a chain is laid out once" {
  source = chain(first, `type CNEXT = { ...CHERE, ...?CHERE }`, 100)
  expect output(resources + source, ["C100"]) == `type C100 = { f0?: null }`
}

test "a deep argument can be spread deep in a body, just as it can be named there" {
  depth = nesting_limit - 3
  deep = nested(`{ a: _ }`, "1", depth)
  source = "type Deep = {deep} type W<T: \{}> = {nested(`{ a: _ }`, `{ ...T }`, depth)}"
  expansion = expand_text(source, ["W<Deep>"])
  expect expansion.text() == "type W_of_Deep = {nested(`{ a: _ }`, deep, depth)}"
  expect to_json_schema(expansion).json().count("properties") == 2 * depth
}
