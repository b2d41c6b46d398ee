// Tests that looking at tags first changes no verdict, on random records that mostly have them.

import random { Rng }
import ../schemas { parse, parse_schema }
import ./helpers { is_valid }
import ./model { Model }

const shared = `type One = 1 type Same<T> = T type Either = One | 2 type Needs<T: U, U> = null`

const tags: List<Text> = ["1", "2", `"1"`, "true", "One", "Same<One>", "Same<2>"]
const others: List<Text> = ["1 | 2", "One | 1", "Either", "integer", "boolean", "any", "null"]

fn one_of(edit rng: Rng, texts: [Text]) -> Text { texts[rng.below(texts.size)] }

fn field(edit rng: Rng, name: Str) -> Text {
  match rng.below(12) {
    0 => ""
    1 => "{name}?: {one_of(edit rng, tags)},"
    2 => "{name}: {one_of(edit rng, others)},"
    else => "{name}: {one_of(edit rng, tags)},"
  }
}

// Each of the spreads is put in or not, before, between or after the fields.
fn record(edit rng: Rng, spreads: [Text] = []) -> Text {
  var entries: List<Text> = [field(edit rng, "a")]
  if rng.below(2) == 0 { entries.push(field(edit rng, "b")) }
  entries.append(spreads.filter(_ => rng.below(3) == 0))
  rng.shuffle(edit entries)
  "\{ {entries.join(" ")} }"
}

test "the model agrees on which records meet a union" {
  set_time_limit(120s)
  plain = Model { all: parse(shared) }
  var accepted = 0, refused = 0
  for seed in 0..4000 {
    var rng = random.new(seed)
    argument = record(edit rng)
    var members = List.filled_by(2 + rng.below(3), _ => record(edit rng))
    members.push(one_of(edit rng, ["null", "null", "map<1>", "map<any>", "list<1>"]))
    union = members.join(" | ")
    fits = plain.fits(plain.normal(parse_schema(argument)), plain.normal(parse_schema(union)))
    expect (seed, is_valid(parse("{shared} type Use = Needs<{argument}, {union}>"))) == (seed, fits)
    if fits { accepted += 1 } else { refused += 1 }
  }

  expect accepted >= 1000 and refused >= 1000
}

test "inside a definition, a record meets a union exactly when it meets one of its members" {
  set_time_limit(120s)
  spreads: List<Text> = ["...P,", "...?Q,"]
  var accepted = 0, refused = 0
  for seed in 0..3000 {
    var rng = random.new(seed)
    use = "{shared} type Use<P: {record(edit rng)}, Q: {record(edit rng, spreads[..1])}>"
    argument = one_of(edit rng, ["P", "Q"] + List.filled(4, record(edit rng, spreads)))
    members = List.filled_by(2 + rng.below(2), _ => record(edit rng, spreads))
    fits = members.any(member => is_valid(parse("{use} = Needs<{argument}, {member}>")))
    is_met = is_valid(parse("{use} = Needs<{argument}, {members.join(" | ")}>"))
    expect (seed, is_met) == (seed, fits)
    if fits { accepted += 1 } else { refused += 1 }
  }

  expect accepted >= 300 and refused >= 1000
}
