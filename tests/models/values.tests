// JSON values, and what it means for one to be a value of a schema.

import random { Rng }
import ../../schemas { Field, Literal, Schema }
import ./model { Model, anything }
import ../generators/samples

pub type Value = null | fraction | scalar(Literal) | list(List<Value>) | object(List<(Text, Value)>)

// Returns whether it's a value of the schema, which has to be normal.
pub fn accepts(plain: Model, schema: Schema, value: Value) -> Bool {
  match (schema, value) {
    (:named(_, _), _) => accepts(plain, plain.body(schema), value)
    (:union(members), _) => members.any(member => accepts(plain, member, value))
    (:primitive(:any), _) | (:primitive(:null), :null) | (:primitive(:number), :fraction) => true
    (:primitive(:integer | :number), :scalar(:integer(_))) => true
    (:primitive(:string), :scalar(:string(_))) | (:primitive(:boolean), :scalar(:boolean(_))) =>
      true
    (:literal(literal), :scalar(scalar)) => literal == scalar
    (:list(item), :list(items)) => items.all(each => accepts(plain, item, each))
    (:map(item), :object(entries)) => entries.all(entry => accepts(plain, item, entry.1))
    (:record(fields), :object(entries)) => fields.all(field => {
      entry = entries.first_where(each => each.0 == field.name) else return field.is_optional
      accepts(plain, field.schema, entry.1)
    })
    else => false
  }
}

// Returns a random value of the schema, or none if it gets too deep.
pub fn value_of(edit rng: Rng, plain: Model, schema: Schema, room: Int) -> Value? {
  if room == 0 { return none }
  match schema {
    :named(_, _) => value_of(edit rng, plain, plain.body(schema), room)
    :union(members) => value_of(edit rng, plain, members[rng.below(members.size)], room)
    :primitive(:any) => value_of(edit rng, plain, anything, room)
    :primitive(:null) => :null
    :primitive(:boolean) => :scalar(:boolean(rng.below(2) == 0))
    :primitive(:number) if rng.below(2) == 0 => :fraction
    :primitive(:integer | :number) => :scalar(:integer(rng.below(4) - 1))
    :primitive(:string) => :scalar(:string(samples.strings[rng.below(samples.strings.size)]))
    :literal(literal) => :scalar(literal)
    :list(item) =>
      :list(if value_of(edit rng, plain, item, room - 1) is some(one) { [one] } else { [] })
    :map(item) => object_of(edit rng, plain, [], item, room - 1)
    :record(fields) => object_of(edit rng, plain, fields, :primitive(:any), room - 1)
    :built(_) => panic("a normal schema has only plain records")
  }
}

fn object_of(edit rng: Rng, plain: Model, fields: [Field], others: Schema, room: Int) -> Value? {
  var entries = List<(Text, Value)>()
  for name in samples.field_names {
    field = fields.first_where(each => each.name == name)
      else Field { name, schema: others, is_optional: true }
    odds = if fields.has(field) { 2 } else { 4 }
    if field.is_optional and (room == 0 or rng.below(odds) > 0) { continue }
    entries.push((name, try value_of(edit rng, plain, field.schema, room)))
  }

  :object(entries)
}

// Makes one small change somewhere in a value, which often takes it just outside its schema.
pub fn damaged(edit rng: Rng, value: Value) -> Value {
  match (rng.below(4), value) {
    (1..=3, :list(items)) => { :list(items + [damaged(edit rng, items.first() else :null)]) }
    (1, :object(entries)) => {
      name = samples.field_names[rng.below(samples.field_names.size)]
      :object(entries.filter(entry => entry.0 != name) + [(name, any_value(edit rng))])
    }
    (2 | 3, :object(entries)) if not entries.is_empty() => {
      var changed = copy entries
      (name, inner) = changed.remove(rng.below(entries.size))
      if rng.below(3) > 0 { changed.push((name, damaged(edit rng, inner))) }
      :object(changed)
    }
    else => any_value(edit rng)
  }
}

fn any_value(edit rng: Rng) -> Value {
  value_of(edit rng, Model { all: [] }, anything, 2) else :null
}
