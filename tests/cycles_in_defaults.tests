// Tests that a cycle of spreads names the defaults that its spreads are written in.

import ../schemas { CycleInDefaults, DefaultOf, Problem, expand_text, parse }
import ./support/results { problem_in, verdict }

const shared = `
  type Change<T: {}, Body = { ...?T }> = { before: T, patch: Body }
  type Audit<T: {}, Entry = Change<T>> = list<Entry>
  `

const cycle = "in User: spreads need each other forever: User -> User"

fn with_history(history: Str) -> Text {
  verdict("{shared} type User = \{ id: string, history: {history} }")
}

test "a cycle names the default that has its spread" {
  expect with_history(each("list<Change<User>>", "Audit<User>"))
    == "{cycle}, through a spread in the default of Change.Body"
}

test "a cycle of spreads has each default that it passes through as a value" {
  source = `type A = { a: Change<B> } type B = { b: Hold } type Hold<T = { ...A }> = null`
  expect problem_in(parse("{shared} {source}")) == Problem {
    place: :definition("A"),
    fault: :spread_cycle_in_defaults(CycleInDefaults {
      definitions: ["A", "B"],
      defaults: [
        DefaultOf { definition: "Change", parameter: "Body" },
        DefaultOf { definition: "Hold", parameter: "T" },
      ],
    }),
  }
}

test "a cycle of spreads doesn't name a default that isn't filled in" {
  expect with_history(`list<Change<User, { ...?User }>>`) == cycle
  expect with_history("list<Change<User, null>>") == "accepted"
}

test "two records can each hold a trimmed copy of the other, if the copies have names" {
  expect verdict(`
    type User = { id: string, team: { ...Team, -members } }
    type Team = { id: string, members: list<{ ...User, -team }> }
    `)
    == "in User: spreads need each other forever: User -> Team -> User"

  source = `
    type Brief = { ...Team, -members }
    type Member = { ...User, -team }
    type User = { id: string, team: Brief }
    type Team = { id: string, members: list<Member> }
    `
  expect expand_text(source, ["User"]).text() == `
    type Brief = { id: string }
    type User = { id: string, team: Brief }
    `
}

const tools = `
  type Same<T> = T
  type Copy<T: {}> = { ...T }
  type Listed<T, U = list<T>> = null
  type Own<T: {}, Kept = Change<T, { ...?T }>> = null
  type Far<T: {}, U = Same<T>, Last = list<{ a: 1, ...U }>> = null
  type Undo<T: {}, Back = { ...T }> = null
  type Log<T: {}> = { last: Undo<T>, other: Far<{}> }
  type Logs<T: {}> = Same<Log<T>>
  type Second<Unused: {}, T: {}> = { a: Undo<Unused>, ...T }
  `

// Each of these spreads X. With it is the default that the spread is written in, if any.
const spreads: List<(Text, Text)> = [
  (`{ ...X }`, ""),
  (`Change<X, { ...?X }>`, ""),
  (`Listed<{ ...X }>`, ""),
  (`Change<{ ...X }>`, ""),
  ("list<Change<X>>", "Change.Body"),
  ("Audit<X>", "Change.Body"),
  ("Own<X>", "Own.Kept"),
  ("Far<X>", "Far.Last"),
]

// Spreading any of these needs X, by way of that default, if any.
const ways: List<(Text, Text)> = [
  ("X", ""),
  ("Copy<X>", ""),
  (`Second<{}, X>`, ""),
  ("Log<X>", "Undo.Back"),
  ("Same<Logs<X>>", "Undo.Back"),
]

// Returns a definition that needs the next, and the defaults through which it does. It also uses
// each default in a way that's no part of the cycle.
fn link(name: Str, next: Str) -> (Text, List<Text>) {
  (spread, first) = each(spreads)
  (way, second) = each(ways)
  others = "b: Change<Apart>, c: Own<Apart>, d: Far<Apart>, e: Log<{next}>"
  body = "\{ a: {spread.replace("X", way.replace("X", next))}, {others} }"
  ("type {name} = {body}", [first, second].filter(default => not default.is_empty()))
}

test "a cycle names just the defaults that its spreads are in, however they're reached" {
  set_time_limit(120s)
  (first, in_first) = link("A", "B")
  (second, in_second) = link("B", "A")
  message = verdict("{first} {second} {shared} {tools} type Apart = \{}")
  (start, rest) = message.cut(',')
  named = (rest else "").words().filter(word => word.has('.')).map(word => Text(word))
  expect start == "in A: spreads need each other forever: A -> B -> A"
  expect named.sorted() == Set.of(in_first + in_second).keys().sorted()
  expect named.is_empty() == (rest is none)
}

test "a cycle names a default even if a body's own spread leads the same way" {
  source = `
    type Change<T: {}, Body = { ...?T }> = { before: T, patch: Body }
    type A = { a: Change<B>, ...B }
    type B = { b: Hold }
    type Hold<T = { ...A }> = null
    `
  expect verdict(source)
    == "in A: spreads need each other forever: A -> B -> A, through a spread in the default of"
      + " Change.Body and a spread in the default of Hold.T"
}
