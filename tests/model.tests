// A slow, plain account of expansion, which shares only its input types with the package. It
// substitutes into trees, compares them as text, and finds endless recursion by running into it.

import ../schemas { Definition, Field, Schema }

// In the samples, nothing finite gets this deep or this large.
const endless_depth = 16
const endless_size = 2000

pub const anything: Schema = :union([
  :primitive(:null),
  :primitive(:boolean),
  :primitive(:number),
  :primitive(:string),
  :list(:primitive(:any)),
  :record([]),
])

pub type Model { pub all: List<Definition> }

pub fn Model.definition(self, name: Str) -> read Definition {
  @all.first_where(definition => definition.name == name) else panic("samples use known names")
}

// Puts the bindings in place of parameters, fills in defaults, and sorts records and unions.
pub fn Model.normal(self, schema: Schema, bindings: Map<Text, Schema> = Map()) -> Schema {
  match schema {
    :primitive(_) | :literal(_) => schema
    :list(item) => :list(@normal(item, bindings))
    :map(value) => :map(@normal(value, bindings))
    :record(fields) => :record(
      fields
        .map(field => Field { ..field, schema: @normal(field.schema, bindings) })
        .sorted_by(field => field.name)
    )
    :union(members) => union_of(members.map(member => @normal(member, bindings)))
    :named(name, given) => {
      if bindings.get(name) is some(argument) { return argument }
      var arguments = Map<Text, Schema>()
      for position, parameter in @definition(name).parameters {
        arguments[parameter.name] = if position < given.size {
          @normal(given[position], bindings)
        } else {
          @normal(parameter.default else panic("samples give enough arguments"), arguments)
        }
      }

      :named(name, arguments.values())
    }
  }
}

pub fn members_of(schema: Schema) -> List<Schema> {
  if schema is :union(members) { members } else { [schema] }
}

pub fn union_of(members: [Schema]) -> Schema {
  var flat = members.flat_map(members_of).sorted_by(member => "{member}")
  flat.dedup()
  if flat.size == 1 { flat[0] } else { :union(flat) }
}

pub fn Model.bindings(self, name: Str, arguments: [Schema]) -> Map<Text, Schema> {
  parameters = @definition(name).parameters
  Map.of_pairs(List.filled_by(arguments.size, at => (parameters[at].name, arguments[at])))
}

pub fn Model.body(self, use: Schema) -> Schema {
  :named(name, arguments) = use else panic("only a use has a body")
  @normal(@definition(name).body, @bindings(name, arguments))
}

pub fn uses_in(schema: Schema, enters_arguments: Bool) -> List<Schema> {
  match schema {
    :primitive(_) | :literal(_) => []
    :list(inner) | :map(inner) => uses_in(inner, enters_arguments)
    :record(fields) => fields.flat_map(field => uses_in(field.schema, enters_arguments))
    :union(members) => members.flat_map(member => uses_in(member, enters_arguments))
    :named(_, arguments) if enters_arguments => {
      [schema] + arguments.flat_map(argument => uses_in(argument, true))
    }
    :named(_, _) => [schema]
  }
}

fn depth_of(schema: Schema) -> Int {
  match schema {
    :primitive(_) | :literal(_) => 1
    :list(inner) | :map(inner) => 1 + depth_of(inner)
    :record(fields) => 1 + (fields.map(field => depth_of(field.schema)).max() else 0)
    :union(parts) | :named(_, parts) => 1 + (parts.map(depth_of).max() else 0)
  }
}

// Returns the uses that a normal schema leads to, or none if they never end.
pub fn Model.reached(self, start: Schema, enters_arguments: Bool) -> List<Schema>? {
  var found = Set<Schema>(), pending = List<(Int, Schema)>(), next = copy start
  loop {
    for use in uses_in(next, enters_arguments) {
      if found.add(use) { pending.push(("{use}".size, use)) }
    }

    // The largest goes first, or there would be too many to try before one got large enough.
    (size, use) = pending.swap_remove(pending.find_max_by(each => each.0) else return found.keys())
    if size > endless_size or depth_of(use) > endless_depth { return none }
    next = @body(use)
  }
}

// Applies each definition to arguments that occur nowhere else.
fn Model.probes(self) -> List<Schema> {
  @all.map(definition => {
    :named(
      definition.name,
      definition.parameters.map(each => :literal(:string("probe {each.name}"))),
    )
  })
}

pub fn Model.grows(self) -> Bool { @probes().any(use => @reached(use, true) is none) }

pub fn Model.is_circular(self) -> Bool { @probes().any(use => @returns_to(use, [])) }

fn Model.returns_to(self, schema: Schema, open: List<Schema>) -> Bool {
  members_of(schema).any(member => {
    member is :named(_, _) and (open.has(member) or @returns_to(@body(member), open + [member]))
  })
}

// The rules for requirements that README.md gives, for normal schemas. A pair that's already being
// compared is taken to fit.
pub fn Model.fits(
  self,
  actual: Schema,
  expected: Schema,
  outer: List<(Schema, Schema)> = [],
) -> Bool {
  if expected == :primitive(:any) or outer.has((actual, expected)) { return true }
  open = outer + [(actual, expected)]
  @choices(actual).all(ours => @choices(expected).any(theirs => match (ours, theirs) {
    (:primitive(:integer) | :literal(:integer(_)), :primitive(:integer | :number)) => true
    (:literal(:string(_)), :primitive(:string)) => true
    (:list(a), :list(b)) => @fits(a, b, open)
    (:record(_) | :map(_), :record(_) | :map(_)) => names_in([ours, theirs]).all(name => {
      a = field_of(ours, name)
      b = field_of(theirs, name)
      (b.is_optional or not a.is_optional) and @fits(a.schema, b.schema, open)
    })
    else => ours == theirs
  }))
}

fn Model.choices(self, schema: Schema) -> List<Schema> {
  members_of(schema).flat_map(member => match member {
    :named(_, _) => @choices(@body(member))
    :primitive(:boolean) => [:literal(:boolean(true)), :literal(:boolean(false))]
    :primitive(:any) => @choices(anything)
    else => [member]
  })
}

// Returns the names of the objects' fields, and one that stands for all the others.
fn names_in(objects: [Schema]) -> List<Text> {
  var names: List<Text> = ["other"]
  for object in objects {
    if object is :record(fields) { names.append(fields.map(field => field.name)) }
  }

  names
}

fn field_of(object: Schema, name: Str) -> Field {
  if object is :record(fields) and fields.first_where(each => each.name == name) is some(field) {
    return field
  }

  Field {
    name,
    is_optional: true,
    schema: if object is :map(value) { value } else { :primitive(:any) },
  }
}
