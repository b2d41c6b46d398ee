// A slow, plain account of expansion, which shares only its input types with the package. It
// substitutes into trees, compares them as text, and finds endless recursion by running into it.

import ../../schemas { Definition, Entry, Field, Schema }

// In the samples, nothing finite gets this deep or this large.
const endless_depth = 16
const endless_size = 2000

pub const anything: Schema = :union([
  :primitive(:null),
  :primitive(:boolean),
  :primitive(:number),
  :primitive(:string),
  :list(:primitive(:any)),
  :record([]),
])

// Inside a definition, its parameter T is the unknown `$T`, and `bounds` has what's required of it.
pub data Model { all: List<Definition>, bounds: Map<Schema, Schema> = Map() }

pub fn Model.definition(self, name: Str) -> read Definition {
  @all.first_where(definition => definition.name == name) else panic("samples use known names")
}

// Puts the bindings in place of parameters, fills in defaults, and sorts records and unions.
pub fn Model.normal(self, schema: Schema, bindings: Map<Text, Schema> = Map()) -> Schema {
  match schema {
    :primitive(_) | :literal(_) => schema
    :list(item) => :list(@normal(item, bindings))
    :map(value) => :map(@normal(value, bindings))
    :record(fields) => :record(
      fields
        .map(field => Field { ..field, schema: @normal(field.schema, bindings) })
        .sorted_by(field => field.name)
    )
    :built(_) => @normal(@written_out(schema, bindings))
    :union(members) => union_of(members.map(member => @normal(member, bindings)))
    :named(name, given) => {
      if bindings.get(name) is some(argument) { return argument }
      @with_defaults(name, given.map(argument => @normal(argument, bindings)))
    }
  }
}

pub type Unbuildable = not_a_record | nothing_to_remove

// Returns a schema as it would be written by hand, in order. The bindings can't have unknowns.
pub fn Model.written_out(self, schema: Schema, bindings: Map<Text, Schema> = Map()) -> Schema {
  match schema {
    :primitive(_) | :literal(_) | :named(_, _) => @normal(schema, bindings)
    :list(item) => :list(@written_out(item, bindings))
    :map(value) => :map(@written_out(value, bindings))
    :record(fields) => :record(@fields_after(fields.map(field => :field(field)), bindings))
    :built(entries) => :record(@fields_after(entries, bindings))
    :union(members) => {
      flat = Set.of(members.flat_map(member => members_of(@written_out(member, bindings)))).keys()
      if flat.size == 1 { flat[0] } else { :union(flat) }
    }
  }
}

fn Model.fields_after(self, entries: [Entry], bindings: Map<Text, Schema>) -> List<Field> {
  var fields = List<Field>()
  for entry in entries {
    added: List<Field> = match entry {
      :field(field) => [Field { ..field, schema: @written_out(field.schema, bindings) }]
      :spread(source) => @copied(@written_out(source, bindings))
      :optional_spread(source) => {
        @copied(@written_out(source, bindings)).map(field => Field { ..field, is_optional: true })
      }
      :removal(name) => {
        at = fields.find_where(each => each.name == name) else fail Unbuildable.nothing_to_remove
        _ = fields.remove(at)
        continue
      }
    }

    for field in added {
      if fields.find_where(each => each.name == field.name) is some(at) {
        fields[at] = field
      } else {
        fields.push(field)
      }
    }
  }

  fields
}

// A cycle of spreads fails with TooDeep.
fn Model.copied(self, source: Schema) -> List<Field> {
  max_depth 2 * endless_depth

  match source {
    :record(fields) => fields
    :named(name, arguments) => {
      @copied(@written_out(@definition(name).body, @bindings(name, arguments)))
    }
    :union(members) if @normal(source) is not :union(_) => @copied(members[0])
    else => fail Unbuildable.not_a_record
  }
}

fn Model.with_defaults(self, name: Str, given: [Schema]) -> Schema {
  var arguments = @bindings(name, given)
  for parameter in @definition(name).parameters[given.size..] {
    default = parameter.default else panic("samples give enough arguments")
    arguments[parameter.name] = @normal(default, arguments)
  }

  :named(name, arguments.values())
}

pub fn members_of(schema: Schema) -> List<Schema> {
  if schema is :union(members) { members } else { [schema] }
}

pub fn union_of(members: [Schema]) -> Schema {
  var flat = members.flat_map(members_of).sorted_by(member => "{member}")
  flat.dedup()
  if flat.size == 1 { flat[0] } else { :union(flat) }
}

pub fn Model.bindings(self, name: Str, arguments: [Schema]) -> Map<Text, Schema> {
  parameters = @definition(name).parameters
  Map.of_pairs(List.filled_by(arguments.size, at => (parameters[at].name, arguments[at])))
}

pub fn Model.body(self, use: Schema) -> Schema {
  :named(name, arguments) = use else panic("only a use has a body")
  @normal(@definition(name).body, @bindings(name, arguments))
}

pub fn uses_in(schema: Schema, enters_arguments: Bool) -> List<Schema> {
  match schema {
    :primitive(_) | :literal(_) => []
    :list(inner) | :map(inner) => uses_in(inner, enters_arguments)
    :record(fields) => fields.flat_map(field => uses_in(field.schema, enters_arguments))
    :built(_) => panic("a normal schema has only plain records")
    :union(members) => members.flat_map(member => uses_in(member, enters_arguments))
    :named(_, arguments) if enters_arguments => {
      [schema] + arguments.flat_map(argument => uses_in(argument, true))
    }
    :named(_, _) => [schema]
  }
}

fn depth_of(schema: Schema) -> Int {
  match schema {
    :primitive(_) | :literal(_) => 1
    :list(inner) | :map(inner) => 1 + depth_of(inner)
    :record(fields) => 1 + (fields.map(field => depth_of(field.schema)).max() else 0)
    :built(_) => panic("a normal schema has only plain records")
    :union(parts) | :named(_, parts) => 1 + (parts.map(depth_of).max() else 0)
  }
}

// Returns the uses that a normal schema leads to, or none if they never end.
pub fn Model.reached(self, start: Schema, enters_arguments: Bool) -> List<Schema>? {
  var found = Set<Schema>(), pending = List<(Int, Schema)>(), next = copy start
  loop {
    for use in uses_in(next, enters_arguments) {
      if found.add(use) { pending.push(("{use}".size, use)) }
    }

    // The largest goes first, or there would be too many to try before one got large enough.
    (size, use) = pending.swap_remove(pending.find_max_by(each => each.0) else return found.keys())
    if size > endless_size or depth_of(use) > endless_depth { return none }
    next = @body(use)
  }
}

// Applies each definition to arguments that occur nowhere else.
fn Model.probes(self) -> List<Schema> {
  @all.map(definition => {
    :named(
      definition.name,
      definition.parameters.map(each => :literal(:string("probe {each.name}"))),
    )
  })
}

pub fn Model.grows(self) -> Bool { @probes().any(use => @reached(use, true) is none) }

pub fn Model.is_circular(self) -> Bool { @probes().any(use => @returns_to(use, [])) }

fn Model.returns_to(self, schema: Schema, open: List<Schema>) -> Bool {
  members_of(schema).any(member => {
    member is :named(_, _) and (open.has(member) or @returns_to(@body(member), open + [member]))
  })
}

// The pairs that have been met in this round are taken to fit, unless they've been refuted.
data Pairs { met: Set<(Schema, Schema)> = Set(), refuted: Set<(Schema, Schema)> = Set() }

// The rules for requirements that README.md gives, for normal schemas. The comparison starts again
// until a round refutes nothing new.
pub fn Model.fits(self, actual: Schema, expected: Schema) -> Bool {
  var pairs = Pairs {}
  loop {
    before = pairs.refuted.size
    if not @may_fit(actual, expected, edit pairs) { return false }
    if pairs.refuted.size == before { return true }
    pairs.met.clear()
  }
}

fn Model.may_fit(self, actual: Schema, expected: Schema, edit pairs: Pairs) -> Bool {
  if pairs.refuted.has((actual, expected)) { return false }
  if expected == :primitive(:any) or not pairs.met.add((actual, expected)) { return true }
  fits = @choices(actual).all(ours => {
    @choices(expected).any(theirs => @choice_may_fit(ours, theirs, edit pairs))
      or (@bounds.get(ours) is some(bound) and @may_fit(bound, expected, edit pairs))
  })

  if not fits { pairs.refuted.add((actual, expected)) }
  fits
}

fn Model.choice_may_fit(self, ours: Schema, theirs: Schema, edit pairs: Pairs) -> Bool {
  match (ours, theirs) {
    (:primitive(:integer) | :literal(:integer(_)), :primitive(:integer | :number)) => true
    (:literal(:string(_)), :primitive(:string)) => true
    (:list(a), :list(b)) => @may_fit(a, b, edit pairs)
    (:record(_) | :map(_), :record(_) | :map(_)) => names_in([ours, theirs]).all(name => {
      a = field_of(ours, name)
      b = field_of(theirs, name)
      (b.is_optional or not a.is_optional) and @may_fit(a.schema, b.schema, edit pairs)
    })
    else => ours == theirs
  }
}

fn Model.choices(self, schema: Schema) -> List<Schema> {
  members_of(schema).flat_map(member => match member {
    :named(_, _) if not @bounds.has(member) => @choices(@body(member))
    :primitive(:boolean) => [:literal(:boolean(true)), :literal(:boolean(false))]
    :primitive(:any) => @choices(anything)
    else => [member]
  })
}

pub fn unknown(parameter: Str) -> Schema { :named("${parameter}", []) }

// Returns the first rule that the definitions break, or "fine".
pub fn Model.verdict(self) -> Text {
  if @grows() { return "grows" }
  if @is_circular() { return "circular" }
  if @all.any(definition => @inside(definition).has_circular_bound()) { return "circular bound" }
  if @all.all(definition => @inside(definition).is_met_in(definition)) { "fine" } else { "unmet" }
}

pub fn unknowns_of(definition: Definition) -> Map<Text, Schema> {
  Map.of(definition.parameters, parameter => (parameter.name, unknown(parameter.name)))
}

fn Model.inside(self, definition: Definition) -> Model {
  bounds = Map.of(definition.parameters, parameter => {
    bound = parameter.requirement else :primitive(:any)
    (unknown(parameter.name), @normal(bound, unknowns_of(definition)))
  })

  Model { all: @all, bounds }
}

// A chain of bounds that's longer than the list of parameters has come back to one of them.
fn Model.has_circular_bound(self) -> Bool {
  var ends = @bounds.keys()
  for _ in 0..@bounds.size {
    ends = ends.flat_map(end => @choices(@bounds[end])).filter(choice => @bounds.has(choice))
  }

  not ends.is_empty()
}

fn Model.is_met_in(self, definition: Definition) -> Bool {
  unknowns = unknowns_of(definition)
  var written: List<Schema> = [definition.body]
  for position, parameter in definition.parameters {
    if parameter.requirement is some(requirement) { written.push(requirement) }
    written.push(parameter.default else continue)
    if not @meets(@with_defaults(definition.name, unknowns.values()[..position]), position) {
      return false
    }
  }

  written.all(schema => @has_only_valid_uses(@normal(schema, unknowns)))
}

pub fn Model.has_only_valid_uses(self, schema: Schema) -> Bool {
  for use in uses_in(schema, true) {
    :named(_, arguments) = use else panic("it's a use")
    for position in 0..arguments.size {
      if not @meets(use, position) { return false }
    }
  }

  true
}

fn Model.meets(self, use: Schema, position: Int) -> Bool {
  :named(name, arguments) = use else panic("it's a use")
  requirement = @definition(name).parameters[position].requirement else return true
  @fits(arguments[position], @normal(requirement, @bindings(name, arguments)))
}

// Returns the names of the objects' fields, and one that stands for all the others.
fn names_in(objects: [Schema]) -> List<Text> {
  var names: List<Text> = ["other"]
  for object in objects {
    if object is :record(fields) { names.append(fields.map(field => field.name)) }
  }

  names
}

fn field_of(object: Schema, name: Str) -> Field {
  if object is :record(fields) and fields.first_where(each => each.name == name) is some(field) {
    return field
  }

  Field {
    name,
    is_optional: true,
    schema: if object is :map(value) { value } else { :primitive(:any) },
  }
}
