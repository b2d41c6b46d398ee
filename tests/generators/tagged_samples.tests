// Makes the text of small random records, most of which have tags.

import random { Rng }

// The records use these definitions.
pub const shared = `type One = 1 type Same<T> = T type Either = One | 2 type Needs<T: U, U> = null`

const tags: List<Text> = ["1", "2", `"1"`, "true", "One", "Same<One>", "Same<2>"]
const others: List<Text> = ["1 | 2", "One | 1", "Either", "integer", "boolean", "any", "null"]

pub fn one_of(edit rng: Rng, texts: [Text]) -> Text { texts[rng.below(texts.size)] }

fn field(edit rng: Rng, name: Str) -> Text {
  match rng.below(12) {
    0 => ""
    1 => "{name}?: {one_of(edit rng, tags)},"
    2 => "{name}: {one_of(edit rng, others)},"
    else => "{name}: {one_of(edit rng, tags)},"
  }
}

// Each of the spreads is put in or not, before, between or after the fields.
pub fn record(edit rng: Rng, spreads: [Text] = []) -> Text {
  var entries: List<Text> = [field(edit rng, "a")]
  if rng.below(2) == 0 { entries.push(field(edit rng, "b")) }
  entries.append(spreads.filter(_ => rng.below(3) == 0))
  rng.shuffle(edit entries)
  "\{ {entries.join(" ")} }"
}
