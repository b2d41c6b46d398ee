// A slow, plain account of names, for schemas that the model has made normal.

import codec
import sha256 { Sha256 }
import ../../schemas { Field, Schema }
import ./model { Model }

// Takes the defaults off each application that a name shows, which is any outside a record.
pub fn shortened(plain: Model, schema: Schema) -> Schema {
  match schema {
    :primitive(_) | :literal(_) | :record(_) | :built(_) => schema
    :list(item) => :list(shortened(plain, item))
    :map(value) => :map(shortened(plain, value))
    :union(_) => :union(parts_of(schema).map(member => shortened(plain, member)))
    :named(name, arguments) => {
      var kept = copy arguments
      for parameter in reverse plain.definition(name).parameters {
        default = parameter.default else break
        if plain.normal(default, plain.bindings(name, kept)) != kept[kept.size - 1] { break }
        _ = kept.pop()
      }

      :named(name, kept.map(argument => shortened(plain, argument)))
    }
  }
}

// Returns the names that a use may have. There are two if an application inside it has left
// something out, since another use may then have the same words.
pub fn possible_names(plain: Model, use: Schema) -> List<Text> {
  short = shortened(plain, use)
  if short is :named(name, []) { return [name] }
  words = words_of(short)
  hashed = "{words.first_bytes(80)}_{codec.hex(digest_of(use)[..8])}"
  if words.size > 80 or not is_plain(short) { return [hashed] }
  has_room = parts_of(short).flat_map(part => model.uses_in(part, true)).any(inner => {
    inner is :named(name, given) and 0 < given.size < plain.definition(name).parameters.size
  })

  if has_room { [words, hashed] } else { [words] }
}

pub fn words_of(short: Schema) -> Text {
  match short {
    :literal(:string(text)) => "literal_{as_word(text)}"
    :primitive(_) | :literal(_) | :named(_, []) => "{short}".replace("-", "minus_")
    :record(fields) => "record" + fields.map(field => "_{as_word(field.name)}").join("")
    :union(members) => members.map(words_of).join("_or_")
    else => "{label_of(short)}_of_{parts_of(short).map(words_of).join("_and_")}"
  }
}

fn as_word(text: Str) -> Text {
  text.char_list()
    .map(char => if char is 'a'..='z' | 'A'..='Z' | '0'..='9' { "{char}" } else { "_" })
    .join("")
}

fn is_plain(short: Schema) -> Bool {
  parts_of(short).all(is_plain) and match short {
    :literal(:string(text)) | :named(text, _) => as_word(text) == text
      and not ["_of_", "_and_", "_or_", "_literal_"].any(joint => "_{text}_".contains(joint))
    :literal(:integer(value)) => value >= 0
    :record(_) => false
    :union(members) => members.all(member => parts_of(member).is_empty())
    else => true
  }
}

fn label_of(schema: Schema) -> Text {
  match schema {
    :primitive(_) | :literal(_) => "{schema}"
    :list(_) => "list"
    :map(_) => "map"
    // Each field is printed in a record of its own, to see how its name is written.
    :record(fields) => {
      printed =
        fields.map(field => "{Schema.record([Field { ..field, schema: :primitive(:any) }])}")
      "\{{printed.map(each => each.trim_prefix("\{ ").trim_suffix(": any }")).join(",")}}"
    }
    :built(_) => panic("a normal schema has only plain records")
    :union(_) => "|"
    :named(name, _) => name
  }
}

// A union's members are in order of their labels, and then of their parts.
fn parts_of(schema: Schema) -> List<Schema> {
  match schema {
    :primitive(_) | :literal(_) | :built(_) => []
    :list(inner) | :map(inner) => [inner]
    :record(fields) => fields.map(field => field.schema)
    :union(members) => members.sorted_by(sort_key)
    :named(_, arguments) => arguments
  }
}

fn sort_key(schema: Schema) -> List<Text> {
  [label_of(schema)] + parts_of(schema).flat_map(sort_key) + [""]
}

fn digest_of(schema: Schema) -> [u8; 32] {
  var hash = Sha256()
  hash.add("{label_of(schema).size}:{label_of(schema)}")
  for part in parts_of(schema) { hash.add(digest_of(part)) }
  hash.digest()
}
