// Refuses what's defined only by itself, such as `type A = A | null` or `T: T`. It says nothing
// about its values, so it would seem to meet any requirement, and a validator would loop on it.
//
// A part of a schema is exposed if it's reached without entering a list, a map or a record. Nothing
// may expose itself.

import graph
import ./budget { Budget }
import ./problems { Fault, Problem }
import ./resolver { Resolver }
import ./terms { Term, Terms }

// For each definition that has been searched, the positions of the parameters that its body
// exposes.
type Exposures = Map<Int, Set<Int>>

// A search of what a term exposes. It can be paused, so a long chain of aliases needs no recursion.
type Search { pending: List<Term>, seen: Set<Term> = Set(), parameters: Set<Int> = Set() }

// `bodies` has each definition's body, with its parameters standing for themselves.
pub fn check(edit resolver: Resolver, bodies: [Term]) fails Problem {
  var exposures = Exposures()
  for definition in 0..bodies.size {
    search_definition(edit resolver, bodies, definition, edit exposures)
  }

  for owner, definition in resolver.catalog.definitions {
    problems.at(
      :definition(definition.name),
      () => check_requirements(edit resolver, owner, exposures),
    )
  }
}

// Runs the search to its end, or until it needs a definition that hasn't been searched, which it
// returns.
fn Search.advance(edit self, terms: Terms, exposures: Exposures, edit budget: Budget) -> Int? {
  while @pending.pop() is some(term) {
    if @seen.has(term) { continue }
    match terms.node(term) {
      :primitive(_) | :literal(_) | :list(_) | :map(_) | :record(_) | :built(_) => {}
      :parameter(slot) => @parameters.add(slot.position)
      :union(members) => {
        budget.spend(members.size)
        @pending.extend(members)
      }
      :application(application) => {
        exposed = exposures.get(application.definition) else {
          @pending.push(term)
          return application.definition
        }

        budget.spend(exposed.size)
        for position in exposed { @pending.push(application.arguments[position]) }
      }
    }

    @seen.add(term)
  }

  none
}

fn search_definition(
  edit resolver: Resolver,
  bodies: [Term],
  start: Int,
  edit exposures: Exposures,
) {
  // This is a stack, in which each definition waits for the next.
  var open = Map.of_pairs([(start, Search { pending: [bodies[start]] })])
  while not open.is_empty() {
    definition = open.key_at(open.size - 1)

    // This is done for each wait, and `problems.at` might copy the name each time.
    edit search = open[definition]
    waits_for = search.advance(resolver.terms, exposures, edit resolver.budget) catch fault {
      fail Problem { place: :definition(resolver.catalog.definitions[definition].name), fault }
    }

    needed = waits_for else {
      exposures[definition] = open[definition].parameters
      open.swap_remove(definition)
      continue
    }

    if open.position(needed) is some(at) {
      names = open.keys()[at..].map(each => resolver.catalog.definitions[each].name)
      fail Problem { place: :definition(names[0]), fault: :circular_definition(names) }
    }

    open[needed] = Search { pending: [bodies[needed]] }
  }
}

fn check_requirements(edit resolver: Resolver, owner: Int, exposures: Exposures) {
  parameters = resolver.catalog.definitions[owner].parameters
  var edges = List<(Int, Int)>()
  for position in 0..parameters.size {
    requirement = resolver.generic_requirement(owner, position) else continue
    var search = Search { pending: [requirement] }
    if search.advance(resolver.terms, exposures, edit resolver.budget) is not none {
      panic("every body has been searched")
    }

    for exposed in search.parameters { edges.push((position, exposed)) }
  }

  if graph.dependency_order(List.filled_by(parameters.size, position => position), edges)
      is :cycle(positions) {
    fail Fault.circular_requirement(positions.map(position => parameters[position].name))
  }
}
