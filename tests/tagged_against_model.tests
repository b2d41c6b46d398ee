// Tests that looking at tags first changes no verdict, on random records that mostly have them.

import random
import ../schemas { parse, parse_schema }
import ./generators/tagged_samples { one_of, record, shared }
import ./models/model { Model }
import ./support/results { is_valid }

test "the model agrees on which tagged records meet a union" {
  set_time_limit(120s)
  plain = Model { all: parse(shared) }
  var accepted = 0, refused = 0
  for seed in 0..4000 {
    var rng = random.new(seed)
    argument = record(edit rng)
    var members = List.filled_by(2 + rng.below(3), _ => record(edit rng))
    members.push(one_of(edit rng, ["null", "null", "map<1>", "map<any>", "list<1>"]))
    union = members.join(" | ")
    fits = plain.fits(plain.normal(parse_schema(argument)), plain.normal(parse_schema(union)))
    expect (seed, is_valid(parse("{shared} type Use = Needs<{argument}, {union}>"))) == (seed, fits)
    if fits { accepted += 1 } else { refused += 1 }
  }

  expect accepted >= 1000 and refused >= 1000
}

test "inside a definition, a record meets a union exactly when it meets one of its members" {
  set_time_limit(120s)
  spreads: List<Text> = ["...P,", "...?Q,"]
  var accepted = 0, refused = 0
  for seed in 0..3000 {
    var rng = random.new(seed)
    use = "{shared} type Use<P: {record(edit rng)}, Q: {record(edit rng, spreads[..1])}>"
    argument = one_of(edit rng, ["P", "Q"] + List.filled(4, record(edit rng, spreads)))
    members = List.filled_by(2 + rng.below(2), _ => record(edit rng, spreads))
    fits = members.any(member => is_valid(parse("{use} = Needs<{argument}, {member}>")))
    is_met = is_valid(parse("{use} = Needs<{argument}, {members.join(" | ")}>"))
    expect (seed, is_met) == (seed, fits)
    if fits { accepted += 1 } else { refused += 1 }
  }

  expect accepted >= 300 and refused >= 1000
}
