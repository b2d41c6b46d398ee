// Tests that records with tags are compared in steps that grow only with the input's size.

import ../schemas { Problem, expand_text }

fn numbered(count: Int, piece: fn(Int) -> Text) -> Text { List.filled_by(count, piece).join(" ") }

fn events(count: Int) -> Text {
  shared = numbered(30, n => "s{n}: string,")
  """
    type Stored<T: \{}> = \{ ...T, id: string, created: string }
    type Env<T: Event> = \{ event: T }
    type Event = {numbered(count, n => "| E{n}")}
    {numbered(count, n => "type E{n} = \{ {shared} kind: \"e{n}\", status: {statuses(n)} }")}
    """
}

fn statuses(event: Int) -> Text { numbered(10, n => "| \"s{event}_{n}\"") }

test "the stored form of each of 300 events meets their union within a million steps" {
  roots = List.filled_by(300, n => "Env<Stored<E{n}>>")
  expect expand_text(events(300), roots.map(root => root[..]), 1_000_000).definitions.size == 600
}

test "a record with an event's tag still has to fit the rest of it" {
  expect expand_text(events(300), [`Env<{ ...E7, kind: "e8", status: "s8_0" }>`]) succeeds
  expect expand_text(events(300), [`Env<{ ...E7, kind: "e8" }>`]) fails Problem {
    place: :root(0),
    fault: :unmet_requirement(_),
  }
}

test "a field that's shared, optional or wider than one value rules no record out" {
  source = `
    type A = { kind: "a", n: integer }
    type B = { kind: "a", s: string }
    type C = { kind?: "c", x: null }
    type D = { kind: string, y: null }
    type Env<T: A | B | C | D> = list<T>
    `
  accepted = each(
    `{ kind: "a", s: "x" }`,
    `{ kind: "a", y: null }`,
    `{ kind: "c", x: null }`,
    `{ kind: "a" | "z", y: null }`,
  )

  refused = each(`{ kind: "a", x: null }`, `{ s: string }`, `{ x: null }`)
  expect expand_text(source, ["Env<{accepted}>"]) succeeds
  expect expand_text(source, ["Env<{refused}>"]) fails Problem {
    place: :root(0),
    fault: :unmet_requirement(_),
  }
}
