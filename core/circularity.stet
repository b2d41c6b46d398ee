// Refuses what's defined only by itself, such as `type A = A | null` or `T: T`. It says nothing
// about its values, so it would seem to meet any requirement, and a validator would loop on it.
//
// A part of a schema is exposed if it's reached without entering a list, a map or a record. Nothing
// may expose itself.
//
// The same search refuses a definition that can't be spread until it has been spread. There a body
// also exposes whatever is spread anywhere in it.

part blame

import graph
import ./budget { Budget }
import ./catalog { Slot }
import ./generics { Generics }
import ./problems { CycleInDefaults, DefaultOf, Fault, Problem }
import ./resolver { Resolver, scope_of }
import ./terms { Term, Terms }

// For each definition that has been searched, the positions of the parameters that its body
// exposes.
type Exposures = Map<Int, Set<Int>>

// A search of what a term exposes. It can be paused, so a long chain of aliases needs no recursion.
type Search { pending: List<Term>, seen: Set<Term> = Set(), parameters: Set<Int> = Set() }

type Circle = of_aliases | of_spreads

pub fn check(edit resolver: Resolver, generics: Generics) fails Problem {
  exposures = search_all(edit resolver, generics.bodies, :of_aliases)
  for owner, definition in resolver.catalog.definitions {
    problems.in_definition(definition.name, () => {
      check_requirements(edit resolver, generics, owner, (edit own, requirement) => {
        exposed_parameters(edit own, requirement, exposures)
      })
    })
  }
}

// Call this after `check`, so that any circle that's left has a spread in it. If there's none,
// building any record comes to an end.
pub fn check_spreads(edit resolver: Resolver, generics: Generics) fails Problem {
  _ = search_all(edit resolver, generics.bodies, :of_spreads)
}

fn search_all(edit resolver: Resolver, bodies: [Term], circle: Circle) -> Exposures {
  var exposures = Exposures()
  for definition in 0..bodies.size {
    search_definition(edit resolver, bodies, circle, definition, edit exposures)
  }

  exposures
}

fn new_search(edit resolver: Resolver, bodies: [Term], circle: Circle, definition: Int) -> Search {
  var search = Search { pending: [bodies[definition]] }
  if circle is :of_spreads {
    definitions = resolver.catalog.definitions
    problems.in_definition(definitions[definition].name, () => {
      search.pending.append(spread_in(resolver.terms, bodies[definition], edit resolver.budget))
    })
  }

  search
}

// Returns what's spread anywhere in a term, in reverse, since a search starts from the end.
fn spread_in(terms: Terms, body: Term, edit budget: Budget) -> List<Term> {
  var sources = List<Term>(), seen = Set<Term>(), pending: List<Term> = [body]
  while pending.pop() is some(term) {
    if not terms.has_recipe(term) or not seen.add(term) { continue }
    children = terms.node(term).children()
    budget.spend(children.size)
    pending.extend(children.reversed())
    sources.append(terms.node(term).sources())
  }

  sources.reversed()
}

// Runs the search to its end, or until it needs a definition that hasn't been searched, which it
// returns.
fn Search.advance(edit self, terms: Terms, exposures: Exposures, edit budget: Budget) -> Int? {
  while @pending.pop() is some(term) {
    if @seen.has(term) { continue }
    match terms.node(term) {
      :primitive(_) | :literal(_) | :list(_) | :map(_) | :record(_) | :recipe(_) => {}
      :parameter(slot, _) => @parameters.add(slot.position)
      :union(members) => {
        budget.spend(members.size)
        @pending.extend(members)
      }
      :application(application) => {
        exposed = exposures.get(application.definition) else {
          @pending.push(term)
          return application.definition
        }

        budget.spend(exposed.size)
        for position in exposed { @pending.push(application.arguments[position]) }
      }
    }

    @seen.add(term)
  }

  none
}

fn search_definition(
  edit resolver: Resolver,
  bodies: [Term],
  circle: Circle,
  start: Int,
  edit exposures: Exposures,
) {
  definitions = resolver.catalog.definitions

  // This is a stack, in which each definition waits for the next.
  var open = Map.of_pairs([(start, new_search(edit resolver, bodies, circle, start))])
  while not open.is_empty() {
    definition = open.key_at(open.size - 1)
    edit search = open[definition]
    waits_for = problems.in_definition(definitions[definition].name, () => {
      search.advance(resolver.terms, exposures, edit resolver.budget)
    })

    needed = waits_for else {
      exposures[definition] = open[definition].parameters
      open.swap_remove(definition)
      continue
    }

    if open.position(needed) is some(at) {
      cycle = copy open.keys()[at..]
      problems.in_definition(definitions[needed].name, () => {
        fail match circle {
          :of_aliases => Fault.circular_definition(cycle.map(each => definitions[each].name))
          :of_spreads => spread_cycle_fault(edit resolver, bodies, exposures, cycle)
        }
      })
    }

    open[needed] = new_search(edit resolver, bodies, circle, needed)
  }
}

// Returns the positions of the parameters that a term exposes.
fn exposed_parameters(edit resolver: Resolver, term: Term, exposures: Exposures) -> List<Int> {
  var search = Search { pending: [term] }
  if search.advance(resolver.terms, exposures, edit resolver.budget) is not none {
    panic("every body has been searched")
  }

  search.parameters.into_list()
}

// Refuses a definition if one of its parameters is its own requirement, perhaps by way of others.
// `leads_to` returns the positions of the parameters that a requirement stands for.
pub fn check_requirements(
  edit resolver: Resolver,
  generics: Generics,
  owner: Int,
  leads_to: fn(edit Resolver, Term) -> List<Int> fails Fault | TooDeep,
) fails Fault | TooDeep {
  positions = List.filled_by(resolver.catalog.definitions[owner].parameters.size, at => at)
  edges = positions.flat_map(from => {
    requirement = generics.requirement(Slot { definition: owner, position: from }) else return []
    leads_to(edit resolver, requirement).map(to => (from, to))
  })

  // Few requirements lead to a parameter, and even an empty graph takes time to sort.
  if edges.is_empty() { return }
  :cycle(cycle) = graph.dependency_order(positions, edges) else return
  parameters = resolver.catalog.definitions[owner].parameters
  fail Fault.circular_requirement(cycle.map(position => parameters[position].name))
}
