// Refuses a record that can't be built, in the definition or the root where the fault is written.

import ./bounds { Bounds }
import ./catalog { Slot }
import ./circularity
import ./generics { Generics }
import ./notes { Argument, Notes }
import ./problems { Fault, NotARecord, Problem }
import ./requirements { Checker }
import ./resolver { Resolver }
import ./shapes { Shape }
import ./terms { Operation, Term }

pub type Spreads {
  generics: Frozen<Generics>,
  // The parameters whose arguments have to be records. Each is spread, or is passed on to one of
  // the others.
  parameters: Set<Slot>,
  bounds: Bounds,
}

pub fn Spreads.new(generics: Frozen<Generics>) -> Spreads {
  Spreads { generics, parameters: Set(), bounds: Bounds(generics) }
}

pub fn Spreads.check_definitions(edit self, edit resolver: Resolver, edit checker: Checker)
    fails Problem {
  generics = @generics
  definitions = resolver.catalog.definitions
  for owner, definition in definitions {
    problems.in_definition(definition.name, () => {
      // A requirement such as `T: { ...T }` says nothing, and would seem to meet any other.
      circularity.check_requirements(edit resolver, generics.value, owner, spread_parameters)
      for record in generics.notes[owner].recipes { @check_sources(edit resolver, record) }
    })
  }

  @check_arguments(edit resolver, edit checker)

  // These come last, since a field may only be missing because its source isn't a record.
  for owner, definition in definitions {
    problems.in_definition(definition.name, () => {
      for record in generics.notes[owner].recipes { @check_removals(edit resolver, record) }
    })
  }
}

pub fn Spreads.check_root(edit self, edit resolver: Resolver, edit checker: Checker, notes: Notes) {
  for record in notes.recipes { @check_sources(edit resolver, record) }
  for argument in notes.arguments {
    if @parameters.has(argument.slot) { @check_argument(edit resolver, edit checker, argument) }
  }

  for record in notes.recipes { @check_removals(edit resolver, record) }
}

fn operations_of(resolver: Resolver, record: Term) -> List<Operation> {
  :recipe(operations) = resolver.terms.node(record) else panic("it was noted as a recipe")
  operations
}

fn Spreads.check_sources(edit self, edit resolver: Resolver, record: Term) {
  for operation in operations_of(resolver, record) {
    if operation.action is :spread(_)
        and @other_than_record(edit resolver, operation.term) is some(end) {
      refuse(edit resolver, operation.term, end)
    }
  }
}

fn Spreads.check_arguments(edit self, edit resolver: Resolver, edit checker: Checker) {
  definitions = resolver.catalog.definitions
  var given = Map<Slot, List<(Int, Argument)>>()
  for owner, written in @generics.notes {
    for argument in written.arguments {
      given.get_or_insert(argument.slot, []).push((owner, argument))
    }
  }

  // An argument that's a parameter adds to this loop's work.
  var next = 0
  while next < @parameters.size {
    parameter = copy @parameters.key_at(next)
    next += 1
    for (owner, argument) in given.get(parameter) else continue {
      problems.in_definition(definitions[owner].name, () => {
        @check_argument(edit resolver, edit checker, argument)
      })
    }
  }
}

fn Spreads.check_argument(
  edit self,
  edit resolver: Resolver,
  edit checker: Checker,
  argument: Argument,
) {
  end = @other_than_record(edit resolver, argument.term) else return

  // If it doesn't even meet its requirement, that says more about what's wanted.
  checker.check_one(edit resolver, argument)
  refuse(edit resolver, argument.term, end)
}

// Returns what a term leads to, through aliases and requirements, unless that's a record. If the
// term is a parameter, its arguments have to be records from now on.
fn Spreads.other_than_record(edit self, edit resolver: Resolver, term: Term) -> Term? {
  end = resolver.follow(resolver.build(term)).end
  if resolver.terms.node(end) is :parameter(slot, _) and not @parameters.add(slot) { return none }

  widest = @bounds.widest(edit resolver, end)
  if resolver.terms.node(widest).is_record() { none } else { widest }
}

fn refuse(edit resolver: Resolver, term: Term, end: Term) {
  schema = resolver.describe(resolver.build(term))
  fail Fault.not_a_record(NotARecord { schema, leads_to: resolver.describe(end) })
}

fn Spreads.check_removals(edit self, edit resolver: Resolver, record: Term) {
  operations = operations_of(resolver, record)
  last = operations.find_last_where(operation => operation.action is :removal(_)) else return
  var shape = Shape()
  for operation in operations[..=last] {
    if operation.action is :removal(name) and not @bounds.lists(edit resolver, shape, name) {
      fail Fault.nothing_to_remove(name)
    }

    resolver.apply_operation(edit shape, Operation {
      ..operation,
      term: resolver.build(operation.term),
    })
  }
}

// Returns the positions of the parameters that are spread into the record that a term leads to.
fn spread_parameters(edit resolver: Resolver, term: Term) -> List<Int> {
  if resolver.terms.parameters(term).is_empty() { return [] }
  shape = resolver.shape_of(resolver.follow(resolver.build(term)).end)
  shape.layers.map(layer => resolver.terms.parameters(layer.parameter)[0])
}
