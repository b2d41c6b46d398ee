// Turns written schemas into terms, putting arguments in place of parameters and filling in
// defaults. That never follows an application into its definition. The part in building.stet does,
// to build records and to see through aliases.

part building

import ./budget { Budget }
import ./catalog { Catalog, Slot }
import ./notes { Notes }
import ./problems { Fault }
import ./shapes { Shape }
import ./syntax { Entry, Schema, max_nesting }
import ./terms { Application, Operation, Property, Term, Terms }

pub type Resolver {
  pub readonly catalog: Catalog,
  pub terms: Terms,
  pub budget: Budget,
  // Applications that left out arguments. Without this, chained defaults take exponential time.
  completed: Map<Application, Term>,
  // The body of each application that has been looked into, with its recipes as they're written.
  written_bodies: Map<Term, Term>,
  // What each term with a recipe in it has been built into.
  built: Map<Term, Built>,
  // Each application that has been followed through its aliases.
  leads: Map<Term, Lead>,
}

// The definition that a schema is written in, if any, and what its parameters stand for.
pub data Scope { owner: Int? = none, arguments: List<Term> = [] }

// One walk through a schema, and through the defaults that it fills in. A walk that fails is
// dropped, so it leaves no default open for the next.
type Walk {
  // The parameters whose defaults are being resolved, outermost first.
  open_defaults: List<Slot> = [],
  // This is none if the caller doesn't want them.
  notes: Notes? = none,
}

// Returns the notes to add to, unless the walk is in a default, which is written somewhere else.
fn Walk.own_notes(edit self) -> edit Notes? {
  if not @open_defaults.is_empty() { return none }
  @notes
}

pub fn Resolver.new(take catalog: Catalog, max_steps: Int? = none) -> Resolver {
  Resolver {
    catalog,
    terms: Terms(),
    budget: Budget(max_steps),
    completed: Map(),
    written_bodies: Map(),
    built: Map(),
    leads: Map(),
  }
}

pub fn scope_of(application: Application) -> Scope {
  Scope { owner: application.definition, arguments: application.arguments }
}

// Returns the scope in which each of a definition's parameters stands for itself.
pub fn Resolver.generic_scope(edit self, definition: Int) -> Scope {
  var arguments = List<Term>()
  for position in 0..@catalog.definitions[definition].parameters.size {
    slot = Slot { definition, position }
    arguments.push(@terms.add(:parameter(slot, @catalog.parameter(slot).name)))
  }

  Scope { owner: definition, arguments }
}

// The catalog must have checked the schema. Its built records become recipes.
pub fn Resolver.resolve(edit self, schema: Schema, scope: Scope) -> Term {
  var walk = Walk {}
  @term_for(schema, scope, edit walk)
}

// Does what `resolve` does, and also returns the notes on the schema.
pub fn Resolver.resolve_with_notes(edit self, schema: Schema, scope: Scope) -> (Term, Notes) {
  var walk = Walk { notes: Notes {} }
  term = @term_for(schema, scope, edit walk)
  (term, walk.notes else panic("a walk keeps its notes"))
}

// Fills in the arguments that were left out.
pub fn Resolver.apply(edit self, written: Application) -> Term {
  var walk = Walk {}
  @complete(written, edit walk)
}

fn Resolver.term_for(edit self, schema: Schema, scope: Scope, edit walk: Walk) -> Term {
  max_depth max_nesting

  @budget.spend_on_part(schema)
  term = match schema {
    :primitive(primitive) => @terms.add(:primitive(primitive))
    :literal(literal) => @terms.add(:literal(literal))
    :list(item) => @terms.add(:list(@term_for(item, scope, edit walk)))
    :map(value) => @terms.add(:map(@term_for(value, scope, edit walk)))
    :record(fields) => @terms.add_record(fields.map(field => Property {
      name: field.name,
      term: @term_for(field.schema, scope, edit walk),
      is_optional: field.is_optional,
    }))
    :built(entries) => {
      recipe = @terms.add(:recipe(entries.map(entry => @operation_for(entry, scope, edit walk))))
      if edit walk.own_notes() is some(notes) { notes.recipes.push(recipe) }
      recipe
    }
    :union(members) => {
      resolved = members.map(member => @term_for(member, scope, edit walk))
      @terms.add_union(resolved, edit @budget)
    }
    :named(name, given) => match @catalog.meaning(name, scope.owner) {
      :parameter(position) => scope.arguments[position]
      :definition(definition) => {
        arguments = given.map(argument => @term_for(argument, scope, edit walk))
        use = @complete(Application { definition, name, arguments }, edit walk)
        if edit walk.own_notes() is some(notes) { notes.add_use(@terms, use, given.size) }
        use
      }
    }
  }

  // Whatever this becomes a part of has to list its parameters too.
  @budget.spend(@terms.parameters(term).size)
  term
}

fn Resolver.operation_for(edit self, entry: Entry, scope: Scope, edit walk: Walk) -> Operation {
  match entry {
    :field(field) => Operation {
      action: :field(field.name, field.is_optional),
      term: @term_for(field.schema, scope, edit walk),
    }
    :spread(source) => Operation {
      action: :spread(false),
      term: @term_for(source, scope, edit walk),
    }
    :optional_spread(source) => Operation {
      action: :spread(true),
      term: @term_for(source, scope, edit walk),
    }
    :removal(name) => @terms.removal(name)
  }
}

fn Resolver.complete(edit self, written: Application, edit walk: Walk) -> Term {
  parameters = @catalog.definitions[written.definition].parameters
  if written.arguments.size == parameters.size { return @terms.add(:application(written)) }
  if @completed.get(written) is some(term) { return term }

  var scope = scope_of(written)
  for position in written.arguments.size..parameters.size {
    default = parameters[position].default else panic("the catalog counts each use's arguments")
    @open_default(Slot { definition: written.definition, position }, edit walk)
    scope.arguments.push(@term_for(default, scope, edit walk))
    _ = walk.open_defaults.pop()
  }

  term = @terms.add(:application(Application { ..written, arguments: scope.arguments }))
  @completed[written] = term
  term
}

// Which defaults a default needs doesn't depend on the arguments, so one that's needed again while
// it's open would be needed forever.
fn Resolver.open_default(edit self, slot: Slot, edit walk: Walk) {
  @budget.spend_on(@catalog.parameter(slot).name)
  if walk.open_defaults.find(slot) is some(start) {
    fail Fault.default_cycle(walk.open_defaults[start..].map(open => {
      "{@catalog.definitions[open.definition].name}.{@catalog.parameter(open).name}"
    }))
  }

  walk.open_defaults.push(slot)
}

pub fn Resolver.describe(edit self, term: Term) -> Text { @terms.describe(term, edit @budget) }
