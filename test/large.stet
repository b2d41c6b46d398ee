// Runs long and wide inputs, which would show a recursion that follows names, or quadratic work.

import json
import schemas
import ../tests/support/pieces { repeated }

const count = 50_000

fn outcome(source: Str, roots: [Str]) -> Text {
  expansion = schemas.expand_text(source.replace("LAST", "{count}"), roots) catch problem {
    return "{problem}"
  }

  _ = json.parse(schemas.to_json_schema(expansion).json()) catch _ { panic("it isn't JSON") }
  "{expansion.definitions.size} definitions"
}

fn run(title: Str, source: Str, expected_start: Str, roots: [Str] = ["Root"]) {
  start = Clock.monotonic()
  actual = outcome(source, roots)
  Log.line("{title}: {Clock.monotonic() - start}")
  if not actual.starts_with(expected_start) { panic("{title}: {actual.first_bytes(200)}") }
}

fn main() {
  models = repeated(`type MHERE = { id: string, rest: Page<MNEXT> }`, count)
  page = `type Page<T: { id: string }, C = string> = { items: list<T>, next?: C }`
  run("pages", models + page + `type Root = M0 type MLAST = { id: "x" }`, "100002 definitions")

  results = repeated(`type MHERE = { id: string, a: Result<Page<MNEXT>, MNEXT> }`, count)
    + ` type Result<T, E = null> = T | E type Root = M0 type MLAST = { id: "x" }`
  run("names with two readings", results + page, "150002 definitions")

  aliases = repeated("type AHERE<T> = ANEXT<T>", count) + " type Root = A0<1> type ALAST<T> = "
  run("aliases", aliases + "T", "50002 definitions")
  run("a circle", aliases + "A0<T>", "in A0: recursion has to pass")
  run("growth", aliases + "list<A0<map<T>>>", "in A50000: recursion grows forever")

  chains = repeated(`type AHERE = { a: ANEXT } type BHERE = { a: BNEXT }`, count)
    + ` type N<T: B0> = null type Root = N<A0> type BLAST = number type ALAST = `
  run("a deep fit", chains + "integer", "2 definitions")
  run("a deep mismatch", chains + "string", "in Root: N<A0> requires T: B0, but T.a.a.a")

  fields = repeated("fHERE: HERE,", count)
  run("fields", "type N<T: \{{fields}}> = T type Root = N<\{{fields} z: 1}>", "2 definitions")

  members = repeated("| HERE", count)
  run("an enum", "type N<T: {members} | null> = T type Root = N<{members}>", "2 definitions")

  events = repeated(`| { kind: HERE, id: string, more: 1 }`, 1000)
  wanted = repeated(`| { kind: HERE, id: string }`, 1000)
  run("tagged records", "type N<T: {wanted}> = T type Root = N<{events}>", "2 definitions")

  event = `type EHERE = { SHARED kind: "eHERE", status: STATUSES }`
    .replace("SHARED", repeated("sHERE: string,", 30))
    .replace("STATUSES", List.filled_by(10, n => "\"sHERE_{n}\"").join(" | "))
  stored =
    `type Stored<T: {}> = { ...T, id: string, created: string } type Env<T: Event> = { event: T }`
      + " type Event = {repeated("| EHERE", 2000)} {repeated(event, 2000)}"
  envelopes = List.filled_by(2000, n => "Env<Stored<E{n}>>")
  run("stored events", stored, "4000 definitions", envelopes.map(root => root[..]))

  versions = ["A", "B"].flat_map(api => List.filled_by(count, n => {
    "type {api}{n} = \{ kind: {n}, next: {api}{2 * n % count} | {api}{(2 * n + 1) % count} }"
  }))

  compatible = versions.join(" ") + " type Compatible<New: Old, Old> = New"
  run("two versions", compatible, "50001 definitions", ["Compatible<B0, A0>"])

  parameters = repeated("THERE: integer = HERE,", 1000)
  run("parameters", "type N<{parameters}> = T0 type Root = N", "2 definitions")

  uses = repeated(`type UHERE = N<{ id: HERE }, HERE>`, count)
  run("uses", "type N<T: \{ id: K }, K: {members}> = T {uses} type Root = U0", "3 definitions")

  forms = repeated(
    `type MHERE = { id: string, next?: Patch<MNEXT>, new: { ...New<Base>, n: HERE } }`,
    count,
  )
    + ` type New<T: { id: string }> = { ...T, -id } type Patch<T: {}> = { ...?T }`
    + ` type Base = { id: string, name: string } type MLAST = {} type Root = M0`
  run("built records", forms, "50002 definitions")

  removed =
    "type Wide = \{{fields} z: 1} type Root = \{ ...Wide, {repeated("-fHERE,", count)} ...?Wide }"
  run("removals", removed, "1 definitions")

  wide = "type N<T: \{{fields}}> = 1 type Root = A<\{{fields}}> type A<T: \{{fields}}> = "
  run("a wide requirement", wide + `N<{ ...T, z: 1 }>`, "3 definitions")

  passed = repeated(`type AHERE<T: {}> = list<ANEXT<T>>`, count) + ` type ALAST<T: {}> = { ...T }`
  run("a map that's passed on", passed + " type Root = A0<map<1>>", "in Root: map<1> can't be")

  copies = repeated(`type AHERE = ANEXT type BHERE = { ...A0 }`, count) + ` type ALAST = { a: 1 }`
  run("aliases behind spreads", copies + " type Root = B0", "2 definitions")

  spreads = repeated(`type AHERE = { ...ANEXT }`, count) + " type Root = A0 type ALAST = "
  run("a cycle of spreads", spreads + "A0", "in A0: spreads need each other")
  run("a chain of spreads", spreads + `{}`, "in A0: a schema is nested more")

  commented = "\u{feff}" + repeated("type AHERE = HERE // note\r", count)
  roots = List.filled_by(count, n => "\u{feff}// note\rA{n}")
  run("many roots", commented, "50000 definitions", roots.map(root => root[..]))
  run("a typo in the last root", commented, "in root 50001: ", roots.map(root => root[..]) + ["A<"])
}
