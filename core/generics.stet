// The terms for all that's written in the definitions, with each parameter standing for itself.
// They're made once, before any check, and never change.

import ./catalog { Slot }
import ./notes { Argument, Notes }
import ./problems { Problem }
import ./resolver { Resolver }
import ./terms { Term }

// The lists have an item for each definition. The terms' recipes are as they're written.
pub type Generics {
  pub readonly bodies: List<Term>,
  pub readonly notes: List<Notes>,
  requirements: Map<Slot, Term>,
  defaults: Map<Slot, Term>,
}

pub fn Generics.new(edit resolver: Resolver) -> Generics fails Problem {
  var generics = Generics { bodies: [], notes: [], requirements: Map(), defaults: Map() }
  definitions = resolver.catalog.definitions
  for owner, definition in definitions {
    problems.in_definition(definition.name, () => generics.add(edit resolver, owner))
  }

  generics
}

pub fn Generics.requirement(self, slot: Slot) -> Term? { @requirements.get(slot) }

pub fn Generics.default(self, slot: Slot) -> Term? { @defaults.get(slot) }

fn Generics.add(edit self, edit resolver: Resolver, owner: Int) {
  definitions = resolver.catalog.definitions
  scope = resolver.generic_scope(owner)
  var notes = Notes {}
  for position, parameter in definitions[owner].parameters {
    slot = Slot { definition: owner, position }
    if parameter.requirement is some(written) {
      (requirement, in_requirement) = resolver.resolve_with_notes(written, scope)
      @requirements[slot] = requirement
      notes.append(in_requirement)
    }

    if parameter.default is some(written) {
      (default, in_default) = resolver.resolve_with_notes(written, scope)
      @defaults[slot] = default
      notes.append(in_default)
      notes.arguments.push(Argument { slot, term: default, use: none })
    }
  }

  (body, in_body) = resolver.resolve_with_notes(definitions[owner].body, scope)
  @bodies.push(body)
  notes.append(in_body)
  @notes.push(notes)
}
