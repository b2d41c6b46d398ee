// Turns written schemas into terms, putting arguments in place of parameters and filling in
// defaults. It never follows an application into its definition unless it's asked to.

part building, defaults

import ./budget { Budget }
import ./catalog { Catalog, Slot }
import ./problems { Fault }
import ./shapes { Shape }
import ./syntax { Entry, Schema, max_nesting }
import ./terms { Application, Property, Operation, Term, Terms }

pub type Resolver {
  pub readonly catalog: Catalog,
  pub terms: Terms,
  pub budget: Budget,
  // Applications that left out arguments. Without this, chained defaults take exponential time.
  completed: Map<Application, Term>,
  // The body of each application that has been looked into, with its recipes as they're written.
  written_bodies: Map<Term, Term>,
  // What each term with a recipe in it has been built into.
  built: Map<Term, Built>,
  // Each application that has been followed through its aliases.
  leads: Map<Term, Lead>,
  // Each requirement, with the parameters standing for themselves.
  generic_requirements: Map<Slot, Term>,
  // Each default, in the same way.
  generic_defaults: Map<Slot, Term>,
  // Each of those requirements, with these arguments for the parameters that it mentions.
  requirements: Map<(Term, List<Term>), Term>,
  // The parameters whose defaults are being resolved, outermost first.
  open_defaults: List<Slot>,
  notes: Notes,
}

// The definition that a schema is written in, if any, and what its parameters stand for.
pub data Scope { owner: Int? = none, arguments: List<Term> = [], takes_notes: Bool = false }

// What's written in one definition or root. A term doesn't show that, since it has other
// definitions' defaults in it too. `shortened` has each use that leaves out arguments and has a
// recipe in it, with the number of arguments that it gives.
pub data Notes {
  recipes: List<Term> = [],
  arguments: List<Argument> = [],
  shortened: List<(Term, Int)> = [],
}

// What's given for a parameter, in the application `use`, or else as its default.
pub data Argument { slot: Slot, term: Term, use: Term? }

pub fn Resolver.new(take catalog: Catalog, max_steps: Int? = none) -> Resolver {
  Resolver {
    catalog,
    terms: Terms(),
    budget: Budget(max_steps),
    completed: Map(),
    written_bodies: Map(),
    built: Map(),
    leads: Map(),
    generic_requirements: Map(),
    generic_defaults: Map(),
    requirements: Map(),
    open_defaults: [],
    notes: Notes {},
  }
}

pub fn scope_of(application: Application) -> Scope {
  Scope { owner: application.definition, arguments: application.arguments }
}

// Returns the scope in which each of a definition's parameters stands for itself.
pub fn Resolver.generic_scope(edit self, definition: Int) -> Scope {
  var arguments = List<Term>()
  for position in 0..@catalog.definitions[definition].parameters.size {
    slot = Slot { definition, position }
    arguments.push(@terms.add(:parameter(slot, @catalog.parameter(slot).name)))
  }

  Scope { owner: definition, arguments }
}

// The catalog must have checked the schema. Its built records become recipes.
pub fn Resolver.resolve(edit self, schema: Schema, scope: Scope) -> Term {
  max_depth max_nesting

  @budget.spend_on_part(schema)
  term = match schema {
    :primitive(primitive) => @terms.add(:primitive(primitive))
    :literal(literal) => @terms.add(:literal(literal))
    :list(item) => @terms.add(:list(@resolve(item, scope)))
    :map(value) => @terms.add(:map(@resolve(value, scope)))
    :record(fields) => @terms.add_record(fields.map(field => Property {
      name: field.name,
      term: @resolve(field.schema, scope),
      is_optional: field.is_optional,
    }))
    :built(entries) => {
      record = @terms.add(:recipe(entries.map(entry => @resolve_entry(entry, scope))))
      if scope.takes_notes { @notes.recipes.push(record) }
      record
    }
    :union(members) => {
      resolved = members.map(member => @resolve(member, scope))
      @terms.add_union(resolved, edit @budget)
    }
    :named(name, given) => match @catalog.meaning(name, scope.owner) {
      :parameter(position) => scope.arguments[position]
      :definition(definition) => {
        arguments = given.map(argument => @resolve(argument, scope))
        use = @apply(Application { definition, name, arguments })
        if scope.takes_notes { @note_arguments(use, given.size) }
        use
      }
    }
  }

  // Whatever this becomes a part of has to list its parameters too.
  @budget.spend(@terms.parameters(term).size)
  term
}

fn Resolver.note_arguments(edit self, use: Term, given: Int) {
  application = @terms.application(use)
  for position, term in application.arguments[..given] {
    slot = Slot { definition: application.definition, position }
    @notes.arguments.push(Argument { slot, term, use })
  }

  if given < application.arguments.size and @terms.has_recipe(use) {
    @notes.shortened.push((use, given))
  }
}

// Returns what has been noted since the last call.
pub fn Resolver.take_notes(edit self) -> Notes { replace(edit @notes, Notes {}) }

fn Resolver.resolve_entry(edit self, entry: Entry, scope: Scope) -> Operation {
  match entry {
    :field(field) => Operation {
      action: :field(field.name, field.is_optional),
      term: @resolve(field.schema, scope),
    }
    :spread(source) => Operation { action: :spread(false), term: @resolve(source, scope) }
    :optional_spread(source) => Operation { action: :spread(true), term: @resolve(source, scope) }
    :removal(name) => @terms.removal(name)
  }
}

// Fills in the arguments that were left out.
pub fn Resolver.apply(edit self, written: Application) -> Term {
  parameters = @catalog.definitions[written.definition].parameters
  if written.arguments.size == parameters.size { return @terms.add(:application(written)) }
  if @completed.get(written) is some(term) { return term }

  var scope = scope_of(written)
  for position in written.arguments.size..parameters.size {
    default = parameters[position].default else panic("the catalog counts each use's arguments")
    @open_default(Slot { definition: written.definition, position })
    scope.arguments.push(@resolve(default, scope))
    _ = @open_defaults.pop()
  }

  term = @terms.add(:application(Application { ..written, arguments: scope.arguments }))
  @completed[written] = term
  term
}

// Which defaults a default needs doesn't depend on the arguments, so one that's needed again while
// it's open would be needed forever.
fn Resolver.open_default(edit self, slot: Slot) {
  @budget.spend_on(@catalog.parameter(slot).name)
  if @open_defaults.find(slot) is some(start) {
    fail Fault.default_cycle(@open_defaults[start..].map(open => {
      "{@catalog.definitions[open.definition].name}.{@catalog.parameter(open).name}"
    }))
  }

  @open_defaults.push(slot)
}

// Returns an application's body, with its arguments in place and its records built.
pub fn Resolver.unfold(edit self, term: Term) -> Term { @build(@written_body(term)) }

fn Resolver.written_body(edit self, term: Term) -> Term {
  if @written_bodies.get(term) is some(body) { return body }
  application = @terms.application(term)
  @budget.spend(application.arguments.size)
  body = @resolve(@catalog.definitions[application.definition].body, scope_of(application))
  @written_bodies[term] = body
  body
}

// Returns the literal that a built term is, directly or through aliases, if it's one.
pub fn Resolver.only_value(edit self, term: Term) -> Term? {
  end = try @unless_too_deep((edit own) => own.follow(term).end)
  if @terms.node(end) is :literal(_) { end } else { none }
}

// Finds a term that nobody asked for, so it's no fault if that's too deep.
fn Resolver.unless_too_deep(
  edit self,
  find: fn(edit Resolver) -> Term fails Fault | TooDeep,
) -> Term? fails Fault {
  find(edit self) catch failure {
    if failure is Fault(fault) and fault is not :too_deep { fail fault }
    @open_defaults.clear()
    none
  }
}

pub fn Resolver.describe(edit self, term: Term) -> Text { @terms.describe(term, edit @budget) }

// Returns a parameter's requirement, as it's written in its own definition. Call
// `resolve_definitions` first.
pub fn Resolver.generic_requirement(self, slot: Slot) -> Term? { @generic_requirements.get(slot) }

// Returns all that's known of a parameter inside its definition, which is its requirement, built.
pub fn Resolver.bound(edit self, slot: Slot) -> Term? { @build(try @generic_requirement(slot)) }

// Returns what an application, whose scope this is, requires of one of its arguments.
pub fn Resolver.requirement(edit self, scope: Scope, position: Int) -> Term? {
  owner = scope.owner else panic("it's an application's scope")
  generic = try @generic_requirement(Slot { definition: owner, position })

  // A large requirement would be slow to resolve for each use, and most mention no parameter.
  mentioned = @terms.parameters(generic).map(each => scope.arguments[each])
  if mentioned.is_empty() { return @build(generic) }
  @budget.spend(mentioned.size)
  if @requirements.get((generic, mentioned)) is some(known) { return known }
  definitions = @catalog.definitions
  term = @build(@resolve(try definitions[owner].parameters[position].requirement, scope))
  @requirements[(generic, mentioned)] = term
  term
}

// Resolves everything that's written in each definition, and returns the terms for their bodies,
// and the notes on each.
pub fn Resolver.resolve_definitions(edit self) -> (List<Term>, List<Notes>) fails problems.Problem {
  var bodies = List<Term>(), notes = List<Notes>()
  definitions = @catalog.definitions
  for owner, definition in definitions {
    problems.in_definition(definition.name, () => {
      scope = Scope { ..@generic_scope(owner), takes_notes: true }
      for position, parameter in definition.parameters {
        slot = Slot { definition: owner, position }
        if parameter.requirement is some(requirement) {
          @generic_requirements[slot] = @resolve(requirement, scope)
        }

        term = @resolve(parameter.default else continue, scope)
        @generic_defaults[slot] = term
        @notes.arguments.push(Argument { slot, term, use: none })
      }

      bodies.push(@resolve(definition.body, scope))
      notes.push(@take_notes())
    })
  }

  (bodies, notes)
}
