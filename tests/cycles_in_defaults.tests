// Tests that a cycle of spreads names the defaults that its spreads are written in.

import ../schemas { expand_text }
import ./helpers { verdict }

const shared = `
  type Change<T: {}, Body = { ...?T }> = { before: T, patch: Body }
  type Audit<T: {}, Entry = Change<T>> = list<Entry>
  `

const cycle = "in User: spreads need each other forever: User -> User"

fn with_history(history: Str) -> Text {
  verdict("{shared} type User = \{ id: string, history: {history} }")
}

test "a cycle names the default that has its spread" {
  expect with_history(each("list<Change<User>>", "Audit<User>"))
    == "{cycle}, through a spread in the default of Change.Body"
}

test "a default that isn't filled in isn't named" {
  expect with_history(`list<Change<User, { ...?User }>>`) == cycle
  expect with_history("list<Change<User, null>>") == "accepted"
}

test "two records can each hold a trimmed copy of the other, if the copies have names" {
  expect verdict(`
    type User = { id: string, team: { ...Team, -members } }
    type Team = { id: string, members: list<{ ...User, -team }> }
    `)
    == "in User: spreads need each other forever: User -> Team -> User"

  source = `
    type Brief = { ...Team, -members }
    type Member = { ...User, -team }
    type User = { id: string, team: Brief }
    type Team = { id: string, members: list<Member> }
    `
  expect expand_text(source, ["User"]).text() == `
    type Brief = { id: string }
    type User = { id: string, team: Brief }
    `
}
