// The limits on steps and on depth.

import random
import ../schemas {
  Concrete, Definition, Expansion, Problem, Schema, expand, expand_text, parse, to_json_schema,
}
import ./generators/built_samples
import ./generators/samples
import ./support/pieces { chain, nested, nesting_limit, repeated, too_deep }
import ./support/results { problem_in }

test "max_steps stops each kind of exponential work" {
  source = each(
    // The number of definitions doubles.
    chain("type D60<T> = T", `type DHERE<T> = { a: DNEXT<list<T>>, b: DNEXT<map<T>> }`, 60),
    // The size of an argument doubles.
    chain("type D60<T> = T", `type DHERE<T> = DNEXT<{ a: T, b: T }>`, 60),
    // The number of defaults doubles.
    chain(
      "type D60<T> = T",
      `type DHERE<T, U = { a: DNEXT<list<T>>, b: DNEXT<map<T>> }> = null`,
      60,
    ),
    // The number of comparisons doubles.
    chain("type D60<T> = T", `type DHERE<T> = DNEXT<list<T>> | DNEXT<map<T>>`, 60)
      + " type N<T: string> = T type U = N<D0<1>>",
  )

  expect expand_text(source, ["D0<null>"], 20_000) fails Problem {
    fault: :too_many_steps(20_000),
    ..,
  }
}

test "there's no limit on steps unless one is given" {
  source = chain("type D10<T> = T", `type DHERE<T> = { a: DNEXT<list<T>>, b: DNEXT<map<T>> }`, 10)
  expect expand_text(source, ["D0<null>"]).definitions.size == 2047
  expect expand_text(source, ["D0<null>"], 2047) fails Problem { fault: :too_many_steps(_), .. }
}

test "an argument that's exponentially large has a short name" {
  source = chain("type D60<T> = null", `type DHERE<T> = DNEXT<{ a: T, b: T }>`, 60)
  definitions = expand_text(source, ["D0<null>"]).definitions
  expect definitions.size == 61
  expect definitions.all((name, instance) => name.size <= 97 and instance.application.size < 1000)
}

test "an argument can be nested as deeply as a written schema, and no more" {
  depth = nesting_limit - 2
  deep_body = nested(`{ a: _ }`, "T", depth)
  source = chain("type D{depth}<T> = {deep_body}", `type DHERE<T> = DNEXT<{ a: T }>`, depth)
  expansion = expand_text(source, ["D0<null>"])
  expect to_json_schema(expansion).json().count("properties") == 2 * depth
  expect expansion.text().count(`{`) == 2 * depth
  expect expand_text(source, ["D0<list<null>>"]) fails Problem { fault: :too_deep, .. }
}

test "max_steps counts the members of a union that an argument brings in" {
  numbers = repeated("| HERE", 1000)
  fields = repeated(`fHERE: Q<T | "HERE">,`, 100)
  source = "type Q<T> = null type W<T> = \{ {fields} }"
  expect expand_text(source, ["W<0 | 1>"], 20_000) succeeds
  expect expand_text(source, ["Q<{numbers}>"], 20_000) succeeds
  expect expand_text(source, ["W<{numbers}>"], 20_000) fails Problem {
    fault: :too_many_steps(20_000),
    ..,
  }
}

type Outcome = expanded(Expansion) | refused(Problem)

fn outcome(definitions: [Definition], root: Schema, max_steps: Int?) -> Outcome {
  :expanded(expand(definitions, [root], max_steps) catch problem { return :refused(problem) })
}

fn parts(schema: Concrete) -> Int {
  1 + match schema {
    :primitive(_) | :literal(_) | :reference(_) => 0
    :list(inner) | :map(inner) => parts(inner)
    :record(fields) => fields.sum(field => parts(field.schema))
    :union(members) => members.sum(parts)
  }
}

// Returns how many limits ran out, and whether the root was expanded in the end.
fn try_each_limit(seed: Int, definitions: [Definition], root: Schema) -> (Int, Bool) {
  var limit = 0, stopped = 0
  while outcome(definitions, root, limit) is :refused(problem)
      and problem.fault == :too_many_steps(limit) {
    limit += 1 + limit / 200
    stopped += 1
  }

  unlimited = outcome(definitions, root, none)
  expect (seed, outcome(definitions, root, limit)) == (seed, unlimited)
  :expanded(expansion) = unlimited else return (stopped, false)
  expect expansion.definitions.values().sum(instance => parts(instance.body)) <= limit
  (stopped, true)
}

test "with plain records, max_steps either runs out and says so, or changes nothing" {
  set_time_limit(120s)
  var stopped = 0, expanded = 0
  for seed in 0..150 {
    var rng = random.new(seed)
    sample = samples.new(edit rng, has_requirements: seed % 2 == 0)
    root = sample.use(edit rng)
    (stops, has_expanded) = try_each_limit(seed, sample.definitions, root)
    stopped += stops
    if has_expanded { expanded += 1 }
  }

  expect stopped >= 5000 and expanded >= 30
}

test "with built records, max_steps either runs out and says so, or changes nothing" {
  set_time_limit(120s)
  var stopped = 0, expanded = 0
  for seed in 0..40 {
    var rng = random.new(seed)
    definitions = built_samples.new(edit rng, has_parameters: seed % 4 == 0)
    (stops, has_expanded) =
      try_each_limit(seed, definitions, built_samples.root(edit rng, definitions))
    stopped += stops
    if has_expanded { expanded += 1 }
  }

  expect stopped >= 5000 and expanded >= 8
}

test "max_steps stops spreads that double the output in each link of a chain" {
  source = chain(`type D0 = { a: null }`, `type DNEXT = { l: { ...DHERE }, r: { ...DHERE } }`, 60)
  expect expand_text(source, [], 1_000_000) succeeds
  expect expand_text(source, ["D60"], 1_000_000) fails Problem {
    place: :definition("D60"),
    fault: :too_many_steps(1_000_000),
  }
}

// Describing `Many<T>` shows T about 60 times.
const many = "type Many<T, U = \{ {repeated("fHERE: T,", 60)} }> = null"

test "max_steps counts a long string each time that a message shows it" {
  source = "{many} type Needs<T: 1> = null"
  expect expand_text(source, ["Needs<Many<\"{"x".repeat(64_000)}\">>"], 20_000) fails Problem {
    fault: :too_many_steps(20_000),
    ..,
  }
}

// Returns all that the caller is told, other than the bodies of the definitions.
fn descriptions(source: Str, root: Str, max_steps: Int?) -> Text {
  expansion = expand_text(source, [root], max_steps) catch problem { return "{problem}" }
  expansion.definitions.map((_, instance) => instance.application).join("")
}

test "no description is larger than max_steps allows, whatever it's of and whatever is long" {
  long = "x".repeat(6400)
  argument = each("Many<\"{long}\">", "Many<{long}>", "Many<\{ {long}: 1 }>")
  shared = "{many} type {long} = null type Hold<T> = null"
  [taken] = expand_text(shared, ["Hold<{argument}>"]).roots else panic("there's one root")
  (definitions, root) = each(
    ("", "Hold<{argument}>"),
    ("type {taken} = null", "{taken} | Hold<{argument}>"),
    ("type Grows<T> = list<Grows<list<T> | {argument}>>", "null"),
    ("type Needs<T: 1> = null", "Needs<{argument}>"),
    ("type Needs<T: {argument}> = null", "Needs<1>"),
    ("type Needs<T: Deep> = null type Deep = list<{argument}>", "Needs<1>"),
    ("type Needs<T: 1> = null type Deep = list<{argument}>", "Needs<Deep>"),
  )

  source = "{shared} {definitions}"
  expect descriptions(source, root, none).size > 25 * long.size
  for max_steps in 100..20_000 by 500 {
    expect descriptions(source, root, max_steps).size <= 64 * max_steps + long.size
  }
}

test "check counts its work against max_steps" {
  definitions = parse(`type A = { a: list<string> } type B = A`)
  expect problem_in(definitions, 0)?.text()
    == "in A: the work takes more than max_steps, which is 0"
  expect problem_in(definitions, 1000) is none
}

test "a definition in the output can be too deep to parse again" {
  (body, argument) = (nested("list<_>", "T", 300), nested("list<_>", "1", 300))
  text = expand_text("type W<T> = {body}", ["W<{argument}>"]).text()
  expect text.cut('=').1 == " {nested("list<_>", "1", 600)}"
  expect (parse(text)[0].name catch error { error.message }) == too_deep
}
