// Prints what deep inputs give, so that test/other_builds.sh can compare one build with another.

import codec
import schemas { Definition, Expansion, Field, Parameter, Schema }
import sha256
import ../tests/support/pieces { near_limit, nested, nesting_limit, repeated, too_deep }

fn digest(text: Str) -> Text { codec.hex(sha256.sha256(text)) }

fn written_out(expansion: Expansion) -> Text {
  text = expansion.text()
  json = schemas.to_json_schema(expansion).json()
  "expanded {text.first_bytes(60)} {digest("{text} {expansion.roots}")} {digest(json)}"
}

fn report(title: Str, actual: Str, expected: Str) {
  Console.print("{title}: {actual.first_bytes(200)} {digest(actual)}")
  if not actual.contains(expected) { panic("{title}: {actual.first_bytes(200)}") }
}

fn run(title: Str, source: Str, roots: [Str], expected: Str = "") {
  actual = written_out(schemas.expand_text(source, roots)) catch problem { "{problem}" }
  report(title, actual, expected)
}

fn records() {
  for (depth, expected) in [(700, ""), (near_limit, "type A = "), (5000, too_deep)] {
    run("{depth} records", "type A = {nested(`{a:_}`, "1", depth)}", ["A"], expected)
  }
}

fn spreads() {
  for (count, expected) in [(200, `type C200 = {} `), (700, ""), (5000, too_deep)] {
    source = `type C0 = {} ` + repeated(`type CNEXT = { ...CHERE }`, count)
    run("{count} spreads", source, ["C{count}"], expected)
  }

  source = `type C0<T: {}> = T ` + repeated(`type CNEXT<T: {}> = { ...CHERE<T> }`, 200)
  run("200 spreads of a parameter", source, [`C200<{ a: 1 }> `], `= { a: 1 }`)
}

// A way to put a record inside something, which takes this many levels.
data Way { wrapper: Text, levels: Int = 1 }

const ways: List<Way> = [
  Way { wrapper: `{ a: _ }` },
  Way { wrapper: "list<_>" },
  Way { wrapper: "map<_>" },
  Way { wrapper: `{ ..._ }` },
  Way { wrapper: `{ ...{ b: 1 }, -b, a: _ }` },
  Way { wrapper: "null | list<_>", levels: 2 },
  Way { wrapper: "Id<_>" },
  Way { wrapper: `{ ...?Id<_> }`, levels: 2 },
]

fn Way.around(self, record: Str, depth: Int = near_limit) -> Text {
  nested(@wrapper, record, depth / @levels)
}

// ONE and TWO are as deep as each other, and differ only at the bottom.
const places: List<Text> = [
  "= ONE",
  "= ONE | ONE | TWO",
  "= Id<ONE | TWO>",
  "<T = ONE> = T",
  "<T: ONE | TWO = TWO> = T",
  `= { ...{ a: ONE } }`,
]

fn each_way_in_each_place() {
  for (depth, expected) in [(near_limit, "expanded"), (nesting_limit + 2, too_deep)] {
    for way in ways {
      (one, two) = (way.around(`{ z: 1 }`, depth), way.around(`{ z: 2 }`, depth))
      run("{depth} of `{way.wrapper}` in a root", "type Id<T> = T", [one], expected)
      for place in places {
        source = "type Id<T> = T type A {place.replace("ONE", one).replace("TWO", two)}"
        run("{depth} of `{way.wrapper}` in `{place}`", source, ["A"], expected)
      }
    }
  }
}

// Naming `Leaf<T, { d: 1 }>` goes down a chain of spreads, and from there down a chain of defaults.
fn leaf() -> Text {
  """
    type Id<T> = T
    type Leaf<T, U = \{ ...S0<T> }> = null
    {repeated(`type SHERE<T> = { ...SNEXT<T> }`, near_limit)}
    type S{near_limit}<T> = \{ d: D0<T> }
    {repeated("type DHERE<T, U = DNEXT<T>> = null", near_limit)}
    type D{near_limit}<T> = null
    """
}

// Each kind of deep work starts at the bottom of another: a body spreads its argument, which ends
// in a leaf. Each root has its own leaf, so that none of that work has been done before.
fn each_way_inside_each_other() {
  var source = leaf(), arguments = List<Text>(), roots = List<Text>()
  for at, way in ways {
    deep = way.around(`{ leaf: Leaf<T, { d: 1 }> }`)
    source.add(" type Inner{at}<T> = \{ inner: {deep} } type Passed{at}<T> = Holder<{deep}>")
    source.add(" type Leaf{at}<T, U = \{ d: {way.around(`{ z: T }`)} }> = null")
    source.add(" type Filled{at}<T> = {ways[0].around("Leaf{at}<T, \{ d: 1 }>")}")
    arguments.extend(["Inner{at}", "Passed{at}", "Filled{at}"])
  }

  source.add(` type Holder<T> = { held: T } type Copies<T> = { ...S0<list<T>>, ...Inner0<T> }`)
  arguments.push("Copies")

  // Inside an application, the two together would be too deep.
  for at, way in ways.filter(way => not way.wrapper.contains("Id")) {
    source.add(" type Outer{at}<T: \{}> = {way.around(`{ ...T }`)}")
    for argument in arguments { roots.push("Outer{at}<{argument}<{roots.size}>>") }
  }

  run("{roots.size} ways inside each other", source, roots.map(root => root[..]), "expanded")
}

// A union of one adds nothing to an argument's depth, so it could put three deep schemas on top of
// each other.
fn unions_of_one() {
  var held: Schema = :named("T", [])
  for _ in 0..near_limit { held = :union([held]) }
  holder = Definition {
    name: "Holder",
    parameters: [Parameter { name: "T" }],
    body: :record([Field { name: "held", schema: held }]),
  }

  outer = "type Outer<T: \{}> = {ways[0].around(`{ ...T }`)}"
  passed = "type Passed<T> = Holder<{ways[0].around(`{ leaf: Leaf<T, { d: 1 }> }`)}>"
  all = schemas.parse("{leaf()} {outer} {passed}") + [holder]
  root = schemas.parse_schema("Outer<Passed<1>>")
  actual = written_out(schemas.expand(all, [root])) catch problem { "{problem}" }
  report("unions of one", actual, too_deep)
}

// Each of these links a definition to the next, and then says what the last one is.
const chains: List<(Text, Text, Text)> = [
  ("= ANEXT<T>", "= T", "expanded"),
  ("= list<ANEXT<T>>", "= T", "expanded"),
  ("= ANEXT<T> | null", "= A0<T>", "recursion has to pass"),
  ("= ANEXT<T>", "= list<A0<map<T>>>", "recursion grows forever"),
  ("= ANEXT<list<T>>", "= T", too_deep),
  (`= { ...ANEXT<T> }`, `= {}`, too_deep),
  (`= { a: { ...ANEXT<T> } }`, `= {}`, too_deep),
  (`= { ...ANEXT<T> }`, "= A0<T>", "spreads need each other"),
  (`= { a: ANEXT<T> }`, `= { b: Fits<A0<1>, A0<2>>, c: T }`, "doesn't fit 2"),
]

fn long_chains() {
  for (link, end, expected) in chains {
    source =
      "type Fits<T: U, U> = T | U {repeated("type AHERE<T> {link}", 5000)} type A5000<T> {end}"
    run("a chain of `{link}` to `{end}`", source, ["A0<1>"], expected)
  }

  run(
    "a chain of defaults",
    repeated("type AHERE<T = ANEXT> = T", 5000) + " type A5000 = 1",
    [],
    too_deep,
  )
  run(
    "a cycle deep in a default",
    "type Id<T> = T type A = list<B> type B<T = \{ ...{nested("Id<_>", "A", near_limit)} }> = null",
    [],
    "in the default of B.T",
  )

  parameters = repeated("THERE: TNEXT,", 5000)
  run("a chain of requirements", "type A<{parameters} T5000: \{}> = \{ ...T0 }", [], "expanded")
}

// Nothing limits the depth of a schema that the caller builds.
fn built_by_hand() {
  for kind in 0..7 {
    var body: Schema = :record([])
    for _ in 0..20_000 {
      body = match kind {
        0 => :list(body)
        1 => :map(body)
        2 => :record([Field { name: "a", schema: body }])
        3 => :built([:field(Field { name: "a", schema: body })])
        4 => :built([:spread(body)])
        5 => :union([:primitive(:null), body])
        else => :named("A", [body])
      }
    }

    definition = Definition { name: "A", parameters: [Parameter { name: "T" }], body }
    report("a definition of kind {kind}", "{definition}", "type A<T> = ")
    actual = written_out(schemas.expand([definition], [])) catch problem { "{problem}" }
    report("its expansion", actual, too_deep)
  }
}

fn main() {
  records()
  spreads()
  each_way_in_each_place()
  each_way_inside_each_other()
  unions_of_one()
  long_chains()
  built_by_hand()
}
