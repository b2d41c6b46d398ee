// Tests that a requirement stays cheap to check when it's a large union.

import ../schemas { Problem, expand_text }
import ./support/pieces { repeated }

test "a parameter can be passed on when its requirement is a long list of codes" {
  source = """
    type Language = {repeated(`| "codeHERE"`, 1000)}
    type Label<L: Language> = \{ language: L, text: string }
    type Labels<L: Language> = list<Label<L>>
    """

  expect expand_text(source, [`Labels<"code1">`], 1_000_000).definitions.size == 2
}

test "each of many events can be put in an envelope that takes any of them" {
  source = """
    {repeated(`type EHERE = { kind: HERE, id: string }`, 1000)}
    type Event = {repeated("| EHERE", 1000)}
    type Envelope<E: Event> = \{ event: E }
    type Root = {repeated("| Envelope<EHERE>", 1000)}
    """

  expect expand_text(source, ["Root"], 1_000_000).definitions.size == 2001
}

test "a long list of the wrong codes is refused as an unmet requirement, within a million steps" {
  source = """
    type Language = {repeated(`| "languageHERE"`, 1000)}
    type Region = {repeated(`| "regionHERE"`, 1000)}
    type Label<L: Language> = L
    """

  expect expand_text(source, ["Label<Region>"], 1_000_000) fails Problem {
    fault: :unmet_requirement(_),
    ..,
  }
}

// Comparing each member with each other one would take five times this many steps.
const size = 500
const max_steps = 100 * size

// Returns definitions in which `All` has the members, and `Low` has half of them.
fn with_members(member: Str, all: Str) -> Text {
  low = repeated("| {member}", size / 2)
  high = repeated("| {member.replace("HERE", "1000HERE")}", size / 2)
  named = `type CodeHERE = "HERE" type RecordHERE = { kind: HERE }`
  """
    {repeated(named, size / 2)} {repeated(named.replace("HERE", "1000HERE"), size / 2)}
    type Maybe<T> = T | null
    type Tagged<T> = \{ kind: T }
    type Low = {low}
    type High = {high}
    type Flat = {low} {high}
    type All = {all}
    type Needs<T: All> = null
    """
}

const members: List<Text> = [
  `HERE`,
  `"HERE"`,
  `{ kind: HERE }`,
  `CodeHERE`,
  `RecordHERE`,
  `Tagged<HERE>`,
]

const groupings: List<Text> = ["Flat", "Flat | null", "Low | High", "Maybe<Low | Maybe<High>>"]

test "a union's own members meet it in steps that grow only with its size" {
  set_time_limit(120s)
  member = each(members)
  use = each(
    repeated("type UseHERE = Needs<{member}>", size / 2),
    "type Use = Needs<{repeated("| {member}", size / 2)}>",
    "type Use = Needs<Low>",
    "type Use = Needs<Flat>",
    "type Use<T: All> = Needs<T>",
    "type Use<T: Low> = Needs<T>",
    "type Use<T: Low, U: T> = Needs<U | High>",
  )

  expect expand_text("{with_members(member, each(groupings))} {use}", [], max_steps) succeeds
}

test "a union of codes refuses codes that it lacks in steps that grow only with its size" {
  set_time_limit(120s)
  source = with_members(each(`HERE`, `"HERE"`, `CodeHERE`), each(groupings))
  others = "type Other = {repeated(`| "otherHERE"`, size)}"
  use = each("type Use = Needs<Other>", "type Use<T: Other> = Needs<T>")
  expect expand_text("{source} {others} {use}", [], max_steps) fails Problem {
    place: :definition("Use"),
    fault: :unmet_requirement(_),
  }
}
