// A built record as an argument or as a requirement.

import ../schemas { expand_text }
import ./support/resources { resources }
import ./support/results { output }

test "a built argument equals the same record written out, and gets its name" {
  expect output(resources, [
    `Page<{ ...Secret, id: string }>`,
    `Page<{ id: string, hash: string }>`,
  ])
    == `type Page_of_record_hash_id_d72450be4b91b64f = { items: list<{ hash: string, id: string }> }`
}

test "a built record anywhere in an argument equals the same record written out" {
  (built, by_hand) = each(
    (`list<{ ...?Secret }>`, `list<{ hash?: string }>`),
    (`{ a: map<{ ...New<User>, -secret, -name }> }`, `{ a: map<{ age?: integer }> }`),
    (`{ ...Secret } | { hash: string }`, `{ hash: string }`),
    (`{ ...Secret } | { ...{ a: 1 } } | null`, `null | { a: 1 } | { hash: string }`),
    (`Hold<{ a?: 1, ...{ a: 2 } }>`, `Hold<{ a: 2 }>`),
    (`{ ...?{ a: { b: 1 } } }`, `{ a?: { b: 1 } }`),
  )

  source = "{resources} type Hold<T, U = \{ x: T, y: T, -y }> = U"
  expect expand_text(source, ["Hold<{built}>"])
    == expand_text(source, ["Hold<{by_hand}, \{ x: {by_hand} }>"])
}

test "a record that spreads a definition isn't the same argument as that definition" {
  [copied, named] = expand_text(resources, [`Page<{ ...User }>`, "Page<User>"]).roots
    else panic("there are two roots")
  expect copied != named
}

test "a built record meets a requirement by the fields that it ends up with" {
  expect expand_text(resources, ["Page<Stored<Secret>>"]) succeeds
  expect output(resources, ["Page<Patch<User>>"])
    == `in root 1: Page<Patch<User>> requires T: { id: string }, but T.id is optional`
  expect output(resources, ["Page<New<User>>"])
    == `in root 1: Page<New<User>> requires T: { id: string }, but T.id is missing`
  expect output(resources, [`Page<{ ...Secret, id: 1 }>`])
    == output(resources, [`Page<{ hash: string, id: 1 }>`])
}

test "a built record can be a requirement" {
  source = `type Like<T: {}, U: { ...T, id: string }> = null type N<T: { ...User, -secret }> = 1`
  expect output(resources + source, ["Like<Secret, Stored<Secret>>"]).starts_with("type Like_of_")
  expect output(resources + source, ["Like<Secret, User>"])
    == `in root 1: Like<Secret, User> requires U: { hash: string, id: string }, but U.hash is missing`
  expect output(resources + source, ["N<User>"]) == "type N_of_User = 1"
  expect output(resources + source, ["N<New<User>>"]).ends_with("but T.id is missing")
}

test "a use is checked even if it's only spread, or its field is removed or replaced" {
  record =
    each(`{ ...Page<Secret> }`, `{ a: Page<Secret>, -a }`, `{ a: Page<Secret>, ...{ a: 1 } }`)
  expect output("{resources} type Early = \{ ...A } type A = {record}")
    == `in A: Page<Secret> requires T: { id: string }, but T.id is missing`
}
