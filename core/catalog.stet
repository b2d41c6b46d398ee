// Says what each name refers to, and checks the rules that can be seen in one definition alone.

import ./problems { ArgumentCount, Fault, Problem }
import ./syntax { Definition, Parameter, Primitive, Schema, max_nesting }

// A definition is known by its position in the list, and a parameter by its Slot.
pub type Catalog {
  pub readonly definitions: [Definition],
  positions: Map<Text, Int>,
  signatures: List<Signature>,
}

// The parameter at this position of this definition. It has no name in it, so it's cheap to use as
// a key.
pub data Slot { definition: Int, position: Int }

type Signature { positions: Map<Text, Int>, fewest_arguments: Int }

pub type Meaning = parameter(Int) | definition(Int)

pub fn Catalog.new(definitions: [Definition]) -> Catalog fails Problem {
  var catalog = Catalog { definitions, positions: Map(), signatures: [] }
  for position, definition in definitions {
    problems.in_definition(definition.name, () => {
      check_name(definition.name)
      if catalog.positions.has(definition.name) { fail Fault.duplicate_definition }
      catalog.positions[definition.name] = position
      catalog.signatures.push(signature_of(definition))
    })
  }

  for position, definition in definitions {
    problems.in_definition(definition.name, () => catalog.check_definition(position))
  }

  catalog
}

// Looks up a name that's written in the definition `owner`, or in a root if there's no owner.
pub fn Catalog.meaning(self, name: Str, owner: Int?) -> Meaning fails Fault {
  if owner is some(definition) and @signatures[definition].positions.get(name) is some(position) {
    return :parameter(position)
  }

  :definition(@positions.get(name) else fail Fault.unknown_name(name))
}

pub fn Catalog.parameter(self, slot: Slot) -> read Parameter {
  @definitions[slot.definition].parameters[slot.position]
}

pub fn Catalog.check_root(self, root: Schema) { @check_schema(root, none, 0) }

fn check_name(name: Str) {
  is_built_in = Primitive.from_name(name) is not none or name is "true" | "false" | "list" | "map"
  if is_built_in or not syntax.is_identifier(name) { fail Fault.invalid_name(name) }
}

fn signature_of(definition: Definition) -> Signature {
  var signature = Signature { positions: Map(), fewest_arguments: 0 }
  for position, parameter in definition.parameters {
    check_name(parameter.name)
    if signature.positions.has(parameter.name) { fail Fault.duplicate_parameter(parameter.name) }
    signature.positions[parameter.name] = position
    if parameter.default is none {
      if signature.fewest_arguments < position { fail Fault.missing_default(parameter.name) }
      signature.fewest_arguments += 1
    }
  }

  signature
}

fn Catalog.check_definition(self, owner: Int) {
  definition = @definitions[owner]
  count = definition.parameters.size
  for position, parameter in definition.parameters {
    if parameter.requirement is some(requirement) { @check_schema(requirement, owner, count) }
    if parameter.default is some(default) { @check_schema(default, owner, position) }
  }

  @check_schema(definition.body, owner, count)
}

// The schema may use the first `usable` of its owner's parameters.
fn Catalog.check_schema(self, schema: Schema, owner: Int?, usable: Int) {
  max_depth max_nesting

  match schema {
    :primitive(_) | :literal(_) => {}
    :list(inner) | :map(inner) => @check_schema(inner, owner, usable)
    :record(fields) => {
      var names = Set<Text>()
      for field in fields {
        if names.has(field.name) { fail Fault.duplicate_field(field.name) }
        names.add(field.name)
        @check_schema(field.schema, owner, usable)
      }
    }
    :built(entries) => {
      var names = Set<Text>()
      for entry in entries {
        match entry {
          :field(field) => {
            if not names.add(field.name) { fail Fault.duplicate_field(field.name) }
            @check_schema(field.schema, owner, usable)
          }
          :spread(source) | :optional_spread(source) => @check_schema(source, owner, usable)
          :removal(_) => {}
        }
      }
    }
    :union(members) => {
      if members.is_empty() { fail Fault.empty_union }
      for member in members { @check_schema(member, owner, usable) }
    }
    :named(name, arguments) => {
      @check_use(name, arguments.size, owner, usable)
      for argument in arguments { @check_schema(argument, owner, usable) }
    }
  }
}

fn Catalog.check_use(self, name: Str, given: Int, owner: Int?, usable: Int) {
  (fewest, most) = match @meaning(name, owner) {
    :parameter(position) if position >= usable => fail Fault.parameter_used_early(name)
    :parameter(_) => (0, 0)
    :definition(used) => (@signatures[used].fewest_arguments, @definitions[used].parameters.size)
  }

  if not fewest <= given <= most {
    fail Fault.wrong_argument_count(ArgumentCount { name, given, fewest, most })
  }
}
