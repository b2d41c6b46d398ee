// Runs inputs that multiply one large piece by many uses of it. Work that `max_steps` doesn't count
// shows as an input that's accepted, or as one that takes too long.

import schemas
import unix { Process }
import ../tests/support/pieces { near_limit, nested, nesting_limit, repeated }

const max_steps = 1_000_000
const refused = "the work takes more than max_steps, which is 1000000"

// This is about eight times what the slowest input takes.
const max_cpu_time = 3s

// Each of these takes two levels.
const in_union = "list<null | _>"
const union_depth = nesting_limit / 2 - 10

fn cpu_time() -> Duration {
  :ok(user, kernel, _) = Process.resource_usage() else panic("the process has a usage")
  Duration.from_ms((user + kernel) / 1000)
}

fn outcome(source: Str, root: Str = "Root", limit: Int = max_steps) -> Text {
  expansion = schemas.expand_text(source, [root], limit) catch problem { return "{problem}" }
  _ = expansion.text()
  _ = schemas.to_json_schema(expansion).json()
  "{expansion.definitions.size} definitions"
}

fn in_time(title: Str, work: fn() -> Text, allowed: Duration = max_cpu_time) -> Text {
  start = cpu_time()
  actual = work()
  time = cpu_time() - start
  Log.line("{title}: {time}")
  if time > allowed { panic("{title} took {time}") }
  actual
}

fn run(title: Str, source: Str, expected_end: Str = refused) {
  actual = in_time(title, () => outcome(source))
  if not actual.ends_with(expected_end) { panic("{title}: {actual.first_bytes(200)}") }
}

// Returns a record with a field of this schema for each number, which HERE stands for.
fn record_of(schema: Str, fields: Int = 5000) -> Text {
  "\{ {repeated("fHERE: {schema},", fields)} }"
}

// Returns definitions that put one argument in place of T in a body. Q ignores its arguments.
fn passing(argument: Str, body: Str) -> Text {
  "type Q<T, U = null> = null type W<T> = {body} type Root = W<{argument}>"
}

// Returns definitions that compare a record with many others, of which it fits only the last.
fn against_members(record: Str) -> Text {
  "type N<T: {repeated(`| { aHERE: 1 }`, 400)} | \{}> = null type Root = N<{record}>"
}

fn wide_unions() {
  numbers = repeated("| HERE", 25_000)
  run("a union that's added to", passing(numbers, record_of(`Q<T | "HERE">`)))
  run("a union that's repeated", passing(numbers, "Q<{repeated("| T", 5000)}>"))

  run(
    "unions that differ only at their end",
    "type Q<T> = null type W<T, U> = {record_of("Q<list<T> | list<U>>")}"
      + " type Root = W<{numbers} | null, {numbers} | string>",
  )

  fields = repeated("fHERE: 1,", 50_000)
  run(
    "members that differ only at their end",
    "type Q<T> = null type W<T, U> = {record_of("Q<T | U>", 20_000)}"
      + " type Root = W<\{ {fields} z: 1 }, \{ {fields} z: 2 }>",
  )
}

fn long_texts() {
  long = "x".repeat(200_000)
  quoted = "\"{long}\""
  run("a long string as an argument", passing(quoted, record_of("T")))
  run("a long field in an argument", passing("\{ {long}: 1 }", record_of("T")))
  run("a long name as an argument", passing(long, record_of("T")) + " type {long} = null")
  run("a long string in each description", passing(quoted, record_of("Q<T, HERE>")))
  run(
    "long strings that differ only at their end",
    "type Q<T> = null type W<T, U> = {record_of("Q<T | U>", 20_000)}"
      + " type Root = W<\"{long}1\", \"{long}2\">",
  )

  uses = "type Root = {record_of("N<HERE>")}"
  run("a long field in a body", "type N<T> = \{ {long}: T } {uses}")
  run("a long string in a body", "type N<T> = {quoted} {uses}")

  unexpanded = "type Root = null type Unused = {record_of("N<HERE>")}"
  run("a long string in a default", "type N<T, U = {quoted}> = null {unexpanded}")
  run("a long parameter with a default", "type N<T, {long} = 1> = null {unexpanded}")

  defaults = repeated("THERE: integer = 1,", 500)
  run("a long name with many defaults", "type {long}<{defaults}> = null type Root = null")
  run(
    "a long string in nested unions",
    "type Root = {nested(in_union, "\"{long}{long}\"", union_depth)}",
  )
  run(
    "a long field in nested unions",
    "type Root = {nested(in_union, "\{ {long}{long}: 1 }", union_depth)}",
  )
  run("a long field against each member", against_members("\{ {long}: 1 }"))

  links = repeated("type AHERE<T, U> = ANEXT<T, Long>", 5000)
  run(
    "a long string in each step of a cycle",
    "type Long<T = {quoted}> = T {links} type A5000<T, U> = list<A0<list<T>, 1>>",
  )

  chain = repeated("type CHERE = Link<CNEXT>", 5000) + " type C5000 = 1"
  run(
    "a long field in each step of a mismatch",
    "type Link<T> = \{ {long}: T } {chain} type Endless = Link<Endless>"
      + " type N<T: Endless> = null type Root = N<C0>",
  )
}

fn many_parameters() {
  ones = repeated("1,", 20_000)
  use = "type Root = N<1, {ones}>"
  run(
    "requirements",
    "type N<K, {repeated("THERE: integer,", 20_000)}> = null {use}",
    "2 definitions",
  )
  run(
    "requirements on a parameter",
    "type N<K, {repeated("THERE: K,", 20_000)}> = null {use}",
    "2 definitions",
  )

  run(
    "a wide application as an argument",
    "type N<{repeated("THERE,", 100_000)}> = null type Many<T> = {record_of("T", 1000)} "
      + passing("N<{repeated("1,", 100_000)}>", record_of("Many<T | HERE>", 1000)),
  )

  parameters = repeated("THERE,", 10_000)
  defaults = repeated("UHERE: integer = 1,", 500)
  run("defaults after many parameters", "type N<{parameters} {defaults}> = null type Root = null")

  wide = "type Wide<{repeated("THERE = 1,", 100_000)}> = null type Root = null"
  aliases = repeated("type AHERE = Wide", 100_000)
  run("many defaults behind each alias", "{wide} {aliases}", "1 definitions")

  spread = "type D<T, U = {record_of(`{ a: T, b: HERE }`)}> = null type Root = null"
  all = record_of("THERE", 10_000)
  run("many parameters in each part", "{spread} type N<{parameters}> = D<{all}>")
}

fn repeated_searches() {
  numbers = repeated("| HERE", 25_000)
  spread = "type Q<T, U> = null type D<T, U = {record_of("Q<T, HERE>")}> = null type Root = null"
  run("a union in each search for growth", "{spread} type N<T> = D<T {numbers}>")

  wide = "type Wide<T = {numbers}> = T type Root = null"
  run("a union behind each alias", "{wide} {repeated("type AHERE = Wide", 10_000)}")
  run("a union behind each requirement", "{wide} type N<{repeated("THERE: Wide,", 10_000)}> = null")

  run(
    "many arguments behind each alias",
    "type Either<{repeated("THERE,", 5000)}> = {repeated("| THERE", 5000)} type Root = null"
      + " type Wide<T = Either<{repeated("1,", 5000)}>> = T {repeated("type AHERE = Wide", 5000)}",
  )

  long = "x".repeat(4_000_000)
  later = "{repeated("| AHERE", 100_000)} {repeated("type AHERE = 1", 100_000)}"
  run("a long name in each search", "type Root = null type {long} = {later}", "1 definitions")

  uses = repeated(`type AHERE = N<"HERE", 1>`, 10_000)
  run("a union inside each of many others", "{wide} type N<K, T: K | Wide> = null {uses}")

  lists = repeated("| list<HERE>", 1000)
  wanted = repeated("| list<HERE | null>", 1000)
  run("each member against each member", "type N<T: {wanted}> = null type Root = N<{lists}>")
  run("a record against each member", against_members(record_of("1", 15_000)))
  run("nested unions", "type Root = {nested(in_union, record_of("1", 40_000), union_depth)}")
}

fn copied_fields() {
  doubling = repeated(`type DNEXT = { l: { ...DHERE }, r: { ...DHERE } }`, 60)
  run("copies that double", `type D0 = { a: null } type Root = D60 ` + doubling)

  twice = repeated(`type DNEXT<T: {}> = { ...DHERE<DHERE<T>> }`, 7)
  uses = record_of(`{ ...D7<{ a: HERE }> }`)
  run("spreads that double", `type D0<T: {}> = { ...T } ` + "{twice} type Root = {uses}")
}

fn wide_copies() {
  wide = "type Wide = {record_of("1", 20_000)}"
  long = "type Wide = \{ {"x".repeat(2_000_000)}: 1 }"
  for (kind, source) in [("many fields", wide), ("a long field", long)] {
    run("{kind} in each spread", "{source} type Root = \{ {repeated("...Wide,", 20_000)} }")
    run("{kind} in each record", "{source} type Root = {record_of(`{ ...Wide, z: HERE }`)}")
    run("{kind} in each copy of one record", "{source} type Root = {record_of(`{ ...Wide }`)}")
    run("{kind} in nested spreads", "{source} type Root = {nested(`{..._}`, "Wide", near_limit)}")
    run(
      "{kind} before each removal",
      "{source} type Root = null {repeated(`type AHERE = { ...Wide, z: 1, -z }`, 20_000)}",
    )
    run(
      "{kind} in each instance",
      "{source} type W<T> = \{ ...Wide, z: T } type Root = {record_of("W<HERE>")}",
    )
  }

  parameters = repeated("THERE = 1,", 100_000)
  run(
    "many arguments behind each record",
    "type W<{parameters}> = {record_of(`{ a: 1, -a }`)} type Root = W",
  )
}

fn spread_parameters() {
  parameters = repeated(`THERE: {},`, 5000)
  all = repeated("...THERE,", 5000)
  fields = repeated("fHERE: 1,", 5000)
  unused = "type Root = null type N<K, T: K> = null"
  run("many fields after many parameters", "{unused} type A<{parameters}> = \{ {all} {fields} }")
  run(
    "many removals after many parameters",
    "{unused} type A<{parameters}> = \{ {fields} {all} {repeated("-fHERE,", 5000)} }",
  )
  run(
    "many parameters against many parameters",
    "{unused} type A<{parameters}> = N<\{ {fields} {all} }, \{ z: 1, {fields} {all} }>",
  )

  chain = repeated("THERE: TNEXT,", 20_000) + " T20000: {record_of("1")}"
  run("a chain of requirements behind each spread", "{unused} type A<{chain}> = \{ {all} }")
  run(
    "a chain of requirements behind each field",
    "{unused} type A<{chain}> = N<{record_of("1")}, \{ ...T0 }>",
  )

  long = "x".repeat(200_000)
  run(
    "a long field that's hidden in each copy",
    "{unused} type H<T: \{}> = \{ ...T, {long}: 1, -{long} } "
      + repeated(`type AHERE<T: {}> = { ...H<T> }`, 5000),
  )
  run(
    "a long name for each argument",
    "type Root = null type S<T: \{}> = \{ ...T }"
      + " type {long.repeat(20)} = {record_of(`S<{}>`, 100_000)}",
    "1 definitions",
  )
}

fn defaults_in_names() {
  uses = "type Root = {record_of("N<HERE, list<1>>")}"
  run("a large default that's compared", "type N<T, U = list<{record_of("T")}>> = null {uses}")
  run(
    "a large union that's compared",
    "type Q<T, U> = null type N<T, U = {repeated("| Q<T, HERE>", 5000)} | null> = null {uses}",
  )

  long = "x".repeat(2_000_000)
  run(
    "a long field that's compared",
    "type N<T, U = \{ {long}1: T }> = null type Q<T> = null"
      + " type W<T> = Q<{record_of("N<HERE, T>", 50_000)}> type Root = W<\{ {long}2: 1 }>",
  )

  wide = "type Wide<T, {repeated("THERE = null,", 100_000)}> = null type Q<T, U> = null"
  run("many defaults in each reading", "{wide} type Root = {record_of("Q<Wide<1>, HERE>")}")

  // Each P could take the arguments that Q needs.
  use = "Q<{nested("P<_>", "HERE", 7)}, 1, 1, 1, 1, 1, 1>"
  run(
    "many readings of each name",
    "type P<T, {repeated("THERE = null,", 6)}> = null type Q<{repeated("THERE,", 7)}> = null"
      + " type Root = {record_of(use)}",
  )
}

fn tags() {
  fields = repeated("fHERE: 1,", 20_000)
  wide = "type A = \{ {fields} z: 1 } type B = \{ {fields} z: 2 } type Fits<T: U, U> = null"
  uses = repeated(`type UHERE = Fits<{ z: HERE }, A | B | map<HERE> | map<any>>`, 5000)
  run("many tags in each union", "{wide} {uses} type Root = null")

  arguments = repeated(`type UHERE = Fits<{ z: HERE }, A | B | map<any>>`, 5000)
  run("many tags for each argument", "{wide} {arguments} type Root = null")

  long = "x".repeat(2_000_000)
  run(
    "a long tag for each argument",
    "type N<T: \{ {long}: 1 } | \{ {long}: 2 } | map<any>> = null type Root = "
      + record_of(`N<{ z: HERE }>`),
  )

  // Looking for a tag in this field is no fault either, so it's done again for each union.
  aliases =
    repeated("type CHERE<T> = CNEXT<T>", 30_000) + " type C30000<T> = {nested("list<_>", "T", 20)}"
  run(
    "aliases before a field that's too deep",
    "{aliases} type A = \{ a: C0<{nested("list<_>", "1", near_limit)}>, b: 1 } "
      + "type Fits<T: U, U> = null type Root = null "
      + repeated(`type UHERE = Fits<{ a: HERE, z: 1 }, A | { a: HERE }>`, 15_000),
  )
}

fn defaults_in_cycles() {
  links = repeated(`type AHERE = { ...ANEXT, wide: Wide }`, 5000) + " type A5000 = A0"
  wide = "type Wide<T = \{ ...{record_of("1", 50_000)} }> = null"
  run("a large default in each link of a cycle", "{wide} {links}")

  doubling = repeated(`type DNEXT<T = { a: DHERE, b: DHERE }> = null`, 100)
  run(
    "defaults that double in a cycle",
    `type D0<T = { ...Root }> = null type Root = list<D100> ` + doubling,
    "in the default of D0.T",
  )

  long = "x".repeat(2_000_000)
  defaults = repeated(`THERE = { ...Root },`, 5000)
  run(
    "a long name with many defaults in a cycle",
    "type {long}<{defaults}> = null type Root = list<{long}>",
  )
}

// Naming each use of N tries to fill in its default, which is only too deep at the last alias.
fn aliases_before_a_deep_default(scale: Int) {
  aliases = 35_000 * scale
  source = """
    {repeated("type CHERE<T> = CNEXT<T>", aliases)}
    type C{aliases}<T> = \{ a: {nested("list<_>", "T", 6)} }
    type N<T, U = \{ ...C0<T> }> = null
    type W<T> = {record_of(`N<T, { a: HERE }>`, 20_000 * scale)}
    """

  title = "{aliases} aliases before a deep default"
  root = "W<{nested("list<_>", "1", nesting_limit - 5)}>"
  actual = in_time(title, () => outcome(source, root, scale * max_steps), max_cpu_time * scale)
  if actual != "in W: the work takes more than max_steps, which is {scale * max_steps}" {
    panic("{title}: {actual.first_bytes(200)}")
  }
}

// Each of these makes the short name `Big` stand for something large.
fn large_pieces() -> List<(Text, Text)> {
  long = "x".repeat(2_000_000)
  [
    ("defaults", "type Big<{repeated("THERE = 1,", 100_000)}> = null"),
    ("a union", "type Big<T = {repeated("| HERE", 50_000)}> = T"),
    ("a record", "type Big<T = {record_of("1", 50_000)}> = T"),
    ("a string", "type Big<T = \"{long}\"> = T"),
    ("a name", "type Big<T = {long}> = T type {long} = 1"),
    ("a built record", "type Big<T = \{ ...{record_of(`{ ...{} }`, 50_000)} }> = T"),
    ("aliases", "type Big = C0 {repeated("type CHERE = CNEXT", 30_000)} type C30000 = 1"),
  ]
}

// Each of these completes a definition, and has `Big` in a different place.
const places: List<Text> = [
  "= Big",
  "= list<Big> | HERE",
  "<T = 1> = Q<Big, T>",
  "<T: Big = Big> = Fits<T, Big | null>",
  "= Fits<Big, any | HERE>",
  "= Fits<HERE, Big | number>",
  `= Fits<{ a: Big, b: HERE }, { a: Big }>`,
  `= { ...{ a: Big, b: HERE }, -a }`,
  `<T: {} = {}> = Fits<{ ...T, a: Big }, { ...?T, a: Big | null }>`,
]

// The input has to be valid.
fn expanded_or_stopped(title: Str, source: Str, root: Str = "Root") {
  actual = in_time(title, () => outcome(source, root))
  if not (actual.ends_with(refused) or actual.ends_with(" definitions")) {
    panic("{title}: {actual.first_bytes(200)}")
  }
}

fn each_piece_in_each_place() {
  pieces = large_pieces()
  rest = "type Q<T, U> = null type Fits<T: U, U> = null type Root = {record_of("AHERE", 30_000)}"
  for place in places {
    uses = repeated("type AHERE {place}", 30_000)
    for (kind, piece) in pieces {
      expanded_or_stopped("{kind} in `{place}`", "{piece} {uses} {rest}")
    }
  }
}

// Each of these makes `Big<T>` stand for something large, which gets too deep if T is deep. That
// happens either before the large part is reached, or after it.
fn pieces_that_get_too_deep() -> List<(Text, Text)> {
  long = "x".repeat(2_000_000)
  defaults = repeated("THERE = 1,", 60_000)
  fields = repeated("fHERE: 1,", 30_000)
  end = `{ ...Deeper<T> }`
  [
    ("defaults", "type Big<T, {defaults}> = \{ a: {nested("list<_>", "T", 20)} }"),
    ("defaults after it", "type Big<T, U = {end}, {defaults}> = U"),
    ("defaults before it", "type Big<T, {defaults} U = {end}> = U"),
    ("a union", "type Big<T, U = \{ a: {end} {repeated("| HERE", 10_000)} }> = U"),
    ("a record after it", "type Big<T, U = \{ a: {end}, {fields} }> = U"),
    ("a record before it", "type Big<T> = \{ {fields} z: {end} }"),
    ("a built record", "type Big<T> = \{ ...{end}, {fields} }"),
    ("a field", "type Big<T> = \{ {long}: {end} }"),
    ("a name", "type Big<T> = {long}<T> type {long}<T> = {end}"),
    (
      "aliases",
      "type Big<T> = C0<T> {repeated("type CHERE<T> = CNEXT<T>", 30_000)} type C30000<T> = {end}",
    ),
    (
      "spreads",
      "type Big<T> = C0<T> {repeated(`type CHERE<T> = { ...CNEXT<T> }`, 200)} type C200<T> = {end}",
    ),
  ]
}

// A default that's too deep is no fault, so the work on it may be done again for each use. Each
// pair is a default, and an argument that looks enough like it to be compared.
const compared_defaults: List<(Text, Text)> = [
  (`{ ...Big<T> }`, `{ a: HERE }`),
  (`list<Big<T>>`, `list<HERE>`),
  (`T | { ...?Big<T> }`, `HERE`),
]

fn each_piece_in_each_default() {
  pieces = pieces_that_get_too_deep()
  deeper = "type Deeper<T> = \{ a: {nested("list<_>", "T", 20)} }"
  root = "W<{nested("list<_>", "1", near_limit)}>"
  for (default, given) in compared_defaults {
    uses = "type N<T, U = {default}> = null type W<T> = {record_of("N<T, {given}>", 15_000)}"
    for (kind, piece) in pieces {
      expanded_or_stopped("{kind} in the default `{default}`", "{piece} {deeper} {uses}", root)
    }
  }
}

// What the limit lets through has to be quick to write out too.
fn deep_outputs() {
  long = "\"{"x".repeat(100_000)}\""
  for wrapper in [`{ a: _ }`, "list<_>", "map<_>"] {
    body = nested(wrapper, record_of("T", 500), near_limit)
    run("a large output deep in `{wrapper}`", passing(long, body), "2 definitions")
  }

  for wrapper in [`{ a: _ }`, "list<_>", "map<_>", "1 | Q<_, 1>", `{ ..._ }`] {
    source = "type Root = {nested(wrapper, "x".repeat(20_000_000), near_limit)}"
    printed = in_time("a large definition deep in `{wrapper}`", () => {
      schemas.parse(source)[0].text() catch _ { panic("it's in the notation") }
    })

    if printed != source { panic("a definition prints as it was written") }
  }
}

// The limit would be of no use if it refused these too.
fn ordinary_definitions() {
  models = repeated(`type MHERE = { id: string, role: "a" | "b", rest: Page<MNEXT> }`, 15_000)
  page = `type Page<T: { id: string }, C = string> = { items: list<T>, next?: C }`
  ends = `type Root = M0 type M15000 = { id: "x" }`
  run("ordinary definitions", "{models} {page} {ends}", "30002 definitions")
}

fn main() {
  ordinary_definitions()
  each_piece_in_each_place()
  each_piece_in_each_default()
  wide_unions()
  long_texts()
  many_parameters()
  repeated_searches()
  copied_fields()
  wide_copies()
  spread_parameters()
  defaults_in_names()
  tags()
  defaults_in_cycles()
  for scale in [1, 2] { aliases_before_a_deep_default(scale) }
  deep_outputs()
}
