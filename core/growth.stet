// Refuses recursion that would expand forever, without expanding anything.
//
// Expansion is endless exactly when some parameter is passed around a cycle and wrapped on the way,
// since it then comes back deeper each time. A union doesn't wrap its members: `T | null` is the
// same on the second round as on the first. A built record counts as the record that it builds, and
// so wraps a parameter that it spreads.

import graph
import ./budget { Budget }
import ./catalog { Slot }
import ./flows { Flow }
import ./generics { Generics }
import ./problems { Fault, GrowthStep, Problem }
import ./resolver { Resolver }
import ./terms { Term, Terms }

// An application in a definition's body, and the parameter of that definition which it passes on.
data Origin { slot: Slot, application: Term }

// Leaves out the applications that have a recipe in them, since those can't be built until circles
// have been ruled out. That's the whole check for definitions that have no recipes.
pub fn check_without_recipes(edit resolver: Resolver, generics: Generics) fails Problem {
  check_uses(edit resolver, generics, (terms, use) => not terms.has_recipe(use))
}

// Circles of spreads must have been ruled out. A cycle may pass through applications both with
// recipes and without, so this looks at them all.
pub fn check_with_recipes(edit resolver: Resolver, generics: Generics) fails Problem {
  check_uses(edit resolver, generics, (_, _) => true)
}

fn check_uses(edit resolver: Resolver, generics: Generics, is_included: fn(Terms, Term) -> Bool)
    fails Problem {
  definitions = resolver.catalog.definitions

  // The parameters of all the definitions are numbered in one sequence.
  var starts = List<Int>(), count = 0
  for definition in definitions {
    starts.push(count)
    count += definition.parameters.size
  }

  var all_flows = List<Flow>(), origins = List<Origin>()
  for owner, body in generics.bodies {
    problems.in_definition(definitions[owner].name, () => {
      for written in parts_with_parameters(resolver.terms, body) {
        if resolver.terms.node(written) is not :application(_) { continue }
        if not is_included(resolver.terms, written) { continue }
        term = resolver.build(written)
        application = resolver.terms.application(term)
        for target, argument in application.arguments {
          to = starts[application.definition] + target
          for (position, wraps) in occurrences(resolver.terms, argument, edit resolver.budget) {
            all_flows.push(Flow { from: starts[owner] + position, to, wraps })
            origins.push(Origin { slot: Slot { definition: owner, position }, application: term })
          }
        }
      }
    })
  }

  cycle = flows.growing_cycle(count, all_flows) else return
  problems.in_definition(definitions[origins[cycle[0]].slot.definition].name, () => {
    fail Fault.endless_growth(cycle.map(at => {
      growth_step(edit resolver, origins[at], all_flows[at].wraps)
    }))
  })
}

fn growth_step(edit resolver: Resolver, origin: Origin, wraps: Bool) -> GrowthStep {
  application = resolver.describe(origin.application)
  GrowthStep {
    definition: resolver.catalog.definitions[origin.slot.definition].name,
    parameter: resolver.catalog.parameter(origin.slot).name,
    application,
    wraps,
  }
}

fn parts_with_parameters(terms: Terms, body: Term) -> Set<Term> {
  // A body without parameters may be a large term that many definitions share.
  if terms.parameters(body).is_empty() { return Set() }
  graph.reachable([body], term => {
    terms.node(term).children().filter(child => not terms.parameters(child).is_empty())
  })
}

// Returns the position of each parameter in an argument, and whether it's wrapped there.
fn occurrences(terms: Terms, argument: Term, edit budget: Budget) -> List<(Int, Bool)> {
  if terms.parameters(argument).is_empty() { return [] }
  terms.members(argument, edit budget).flat_map(member => {
    wraps = terms.node(member) is not :parameter(_, _)
    terms.parameters(member).map(position => (position, wraps))
  })
}
