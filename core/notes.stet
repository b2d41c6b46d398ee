// Lists the records and the arguments that are written in a schema, so that a fault in one can be
// reported there. Its term doesn't show that, since it has other definitions' defaults in it too.

import ./catalog { Slot }
import ./terms { Term, Terms }

// `shortened` has each use that leaves out arguments and has a recipe in it, with the number of
// arguments that it gives.
pub data Notes {
  recipes: List<Term> = [],
  arguments: List<Argument> = [],
  shortened: List<(Term, Int)> = [],
}

// What's given for a parameter, in the application `use`, or else as its default.
pub data Argument { slot: Slot, term: Term, use: Term? }

// The first `given` of the application's arguments are written, and the rest are defaults.
pub fn Notes.add_use(edit self, terms: Terms, use: Term, given: Int) {
  application = terms.application(use)
  for position, term in application.arguments[..given] {
    slot = Slot { definition: application.definition, position }
    @arguments.push(Argument { slot, term, use })
  }

  if given < application.arguments.size and terms.has_recipe(use) { @shortened.push((use, given)) }
}

pub fn Notes.append(edit self, take other: Notes) {
  @recipes.append(other.recipes)
  @arguments.append(other.arguments)
  @shortened.append(other.shortened)
}
