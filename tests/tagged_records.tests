// Tests that records with tags are compared in steps that grow only with the input's size.

import ../schemas { Problem, expand_text }
import ./support/pieces { repeated }

fn events(count: Int) -> Text {
  shared = repeated("sHERE: string,", 30)
  statuses = repeated(`| "sEVENT_HERE"`, 10).replace("EVENT", "HERE")
  """
    type Stored<T: \{}> = \{ ...T, id: string, created: string }
    type Env<T: Event> = \{ event: T }
    type Event = {repeated("| EHERE", count)}
    {repeated("type EHERE = \{ {shared} kind: \"eHERE\", status: {statuses} }", count)}
    """
}

test "the stored form of each of 300 events meets their union within a million steps" {
  roots = List.filled_by(300, n => "Env<Stored<E{n}>>")
  expect expand_text(events(300), roots.map(root => root[..]), 1_000_000).definitions.size == 600
}

test "a record with an event's tag still has to fit the rest of it" {
  expect expand_text(events(300), [`Env<{ ...E7, kind: "e8", status: "s8_0" }>`]) succeeds
  expect expand_text(events(300), [`Env<{ ...E7, kind: "e8" }>`]) fails Problem {
    place: :root(0),
    fault: :unmet_requirement(_),
  }
}

test "a tag that's shared, optional or wider than one value rules no member of a union out" {
  source = `
    type A = { kind: "a", n: integer }
    type B = { kind: "a", s: string }
    type C = { kind?: "c", x: null }
    type D = { kind: string, y: null }
    type Env<T: A | B | C | D> = list<T>
    `
  accepted = each(
    `{ kind: "a", s: "x" }`,
    `{ kind: "a", y: null }`,
    `{ kind: "c", x: null }`,
    `{ kind: "a" | "z", y: null }`,
  )

  refused = each(`{ kind: "a", x: null }`, `{ s: string }`, `{ x: null }`)
  expect expand_text(source, ["Env<{accepted}>"]) succeeds
  expect expand_text(source, ["Env<{refused}>"]) fails Problem {
    place: :root(0),
    fault: :unmet_requirement(_),
  }
}

// Comparing each record with each other one would take several times this many steps.
const size = 300
const max_steps = 200 * size

// Each of these has a tag that tells it from the others.
const records: List<Text> = [
  `{ kind: HERE }`,
  `{ kind: "HERE", id: string }`,
  `{ a: true, kind: HERE, version: 1 }`,
  `{ code: "HERE", kind: HERE }`,
  `{ kind: KindHERE }`,
  `{ kind: Same<KindHERE> }`,
  `{ ...{ id: string }, kind: HERE }`,
  `Same<Tagged<HERE>>`,
]

fn with_records(record: Str) -> Text {
  """
    type Same<T> = T
    type Tagged<T> = \{ kind: T }
    {repeated("type KindHERE = HERE type RHERE = {record}", size)}
    """
}

test "a union of tagged records is met in steps that grow only with its size" {
  set_time_limit(120s)
  half = size / 2
  groups =
    "type Low = {repeated("| RHERE", half)} type High = {repeated("| RHERE", half, first: half)}"
  all = each(repeated("| RHERE", size), "Same<Low> | High | null | string | list<1> | map<1>")
  use = each(
    repeated(`type UseHERE = Needs<{ ...RHERE, more: 1 }>`, size),
    "type Use = Needs<{repeated(`| { ...RHERE, more: 1 }`, size)}>",
    repeated(`type UseHERE<T: { ...RHERE, more: 1 }> = Needs<T>`, size),
    repeated(`type UseHERE<T: {}> = Needs<{ ...T, ...RHERE }>`, size),
    repeated(`type UseHERE<T: RHERE> = Needs<{ ...T, more: 1 }>`, size),
  )

  source = "{with_records(each(records))} {groups} type Needs<T: {all}> = null {use}"
  expect expand_text(source, [], max_steps) succeeds
}

test "a union of tagged records that use a parameter is met in steps that grow only with its size" {
  (member, argument) = each(
    (`{ kind: HERE, body: P }`, `{ kind: HERE, body: P, more: 1 }`),
    (`{ ...P, kind: HERE }`, `{ more: 1, ...P, kind: HERE }`),
  )

  source = """
    type Needs<P: \{}, T: {repeated("| {member}", size)}> = null
    type Use<P: \{}> = {repeated("| Needs<P, {argument}>", size)}
    """

  expect expand_text(source, [], max_steps) succeeds
}

test "a union refuses records whose tags it lacks in steps that grow only with their number" {
  others = repeated(`| { kind: HERE, id: string }`, size, first: size)
  use = "type Needs<T: {repeated("| RHERE", size)}> = null type Use = Needs<{others}>"
  expect expand_text("{with_records(each(records))} {use}", [], max_steps) fails Problem {
    place: :definition("Use"),
    fault: :unmet_requirement(_),
  }
}

// Returns one version of an API, in which each record names two others. The links are `first` and
// `first + 1`, modulo the count.
fn api(prefix: Str, count: Int, record: Str, first: fn(Int) -> Int) -> Text {
  definitions = List.filled_by(count, n => {
    "type {prefix}{n} = {record}"
      .replace("HERE", "{n}")
      .replace("ONE", "{prefix}{first(n) % count}")
      .replace("TWO", "{prefix}{(first(n) + 1) % count}")
  })

  definitions.join(" ")
}

fn compatibility(source: Str, limit: Int) -> Text {
  compatible = "type Compatible<New: Old, Old> = New"
  expansion = expand_text("{source} {compatible}", ["Compatible<B0, A0>"], limit) catch failure {
    if failure is Problem(problem) and problem.fault is :unmet_requirement(_) { return "unmet" }
    return "{failure}"
  }

  "{expansion.definitions.size} definitions"
}

test "2,000 tagged records are compared with their counterparts within a million steps" {
  record = each(`{ kind: HERE, next: ONE | TWO }`, `{ kind: HERE, next: list<ONE> | list<TWO> }`)
  source = "{api("A", 2000, record, n => 2 * n)} {api("B", 2000, record, n => 2 * n)}"
  expect compatibility(source, 1_000_000) == "2001 definitions"
  changed = source.replace(`type B7 = { kind: 7`, `type B7 = { kind: 9`)
  expect compatibility(changed, 1_000_000) == "unmet"
}

test "comparing two versions of a tagged API takes steps that grow only with their size" {
  set_time_limit(120s)
  links = each(
    "next: ONE | TWO",
    "next?: ONE | TWO | null",
    `next: ONE | TWO | { other: 1 }`,
    "next: map<ONE> | map<TWO>",
    `next: { to: ONE } | { to: TWO }`,
    "left: ONE, right: TWO",
  )

  tag = each("kind: HERE", `type: "HERE"`, "kind: Same<HERE>", `...{ kind: HERE }`)
  record = "\{ {tag}, {links} }"
  (factor, expected) = each((2, "definitions"), (7, "unmet"))
  old_api = api("A", size + 1, record, n => 2 * n)
  new_api = api("B", size + 1, record, n => factor * n)
  expect compatibility("type Same<T> = T {old_api} {new_api}", max_steps).ends_with(expected)
}
