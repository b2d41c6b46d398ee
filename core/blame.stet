// Finds the defaults that a cycle's spreads are written in. A term doesn't say where its parts were
// written, so this looks at the definitions again, once there's a cycle to report.

part of circularity

// The search of one definition for what leads on around the cycle. That's a use of `next`, or one
// of its own parameters that's `passed`.
type Trace { next: Int?, leads_on: Map<Term, Bool> = Map() }

// For each definition, the parameters through which the cycle passes.
type Passed = Map<Int, Set<Int>>

// Spreading each definition of the cycle needs the next, and the last needs the first.
fn spread_cycle_fault(
  edit resolver: Resolver,
  bodies: [Term],
  exposures: Exposures,
  cycle: [Int],
) -> Fault {
  var passed = Passed(), slots = Set<Slot>()
  var traces =
    List.filled_by(cycle.size, at => (cycle[at], Trace { next: cycle[(at + 1) % cycle.size] }))

  // A definition is searched after those that it passes through, so in reverse it comes first.
  traces.append(exposures.keys().reversed().map(definition => (definition, Trace { next: none })))
  for edit (owner, trace) in traces {
    if trace.next is none and not passed.has(owner) { continue }
    for start in [bodies[owner]] + spread_in(resolver.terms, bodies[owner], edit resolver.budget) {
      _ = trace.follow(resolver.terms, exposures, start, edit passed, edit resolver.budget)
    }

    for spread in spreads_in_defaults(edit resolver, owner) {
      if trace.leads_on[spread.source] { slots.add(spread.slot) }
    }
  }

  definitions = resolver.catalog.definitions
  names = cycle.map(each => definitions[each].name)
  if slots.is_empty() { return :spread_cycle(names) }
  defaults = slots.keys().map(slot => {
    definition = definitions[slot.definition].name
    resolver.budget.spend_on(definition)
    DefaultOf { definition, parameter: resolver.catalog.parameter(slot).name }
  })

  :spread_cycle_in_defaults(CycleInDefaults { definitions: names, defaults })
}

// `source` is spread by this parameter's default.
data SpreadInDefault { slot: Slot, source: Term }

// Returns the spreads of the defaults that a definition's body fills in, and of those that they do.
//
// The body and each default are resolved again, just for their notes. The notes that were kept mix
// a definition's body with its parameters, and don't have a default with a use's arguments in it.
fn spreads_in_defaults(edit resolver: Resolver, owner: Int) -> List<SpreadInDefault> {
  definitions = resolver.catalog.definitions
  (_, in_body) = resolver.resolve_with_notes(definitions[owner].body, resolver.generic_scope(owner))
  var spreads = List<SpreadInDefault>(), uses = Set.of(in_body.shortened), next = 0
  while next < uses.size {
    (use, given) = copy uses.key_at(next)
    next += 1
    definition = resolver.terms.application(use).definition
    scope = scope_of(resolver.terms.application(use))
    resolver.budget.spend(scope.arguments.size)
    for position in given..scope.arguments.size {
      if not resolver.terms.has_recipe(scope.arguments[position]) { continue }
      default = definitions[definition].parameters[position].default else panic("it was filled in")
      (_, in_default) = resolver.resolve_with_notes(default, scope)
      uses.extend(in_default.shortened)
      for source in in_default.recipes.flat_map(recipe => resolver.terms.node(recipe).sources()) {
        spreads.push(SpreadInDefault { slot: Slot { definition, position }, source })
      }
    }
  }

  spreads
}

// Returns whether a term leads on, and adds the parameters that it does so through to `passed`.
// allow(may-not-terminate): a term is at most max_nesting deep.
fn Trace.follow(
  edit self,
  terms: Terms,
  exposures: Exposures,
  term: Term,
  edit passed: Passed,
  edit budget: Budget,
) -> Bool {
  budget.spend(1)
  if @leads_on.get(term) is some(known) { return known }
  var leads_on = false
  match terms.node(term) {
    :primitive(_) | :literal(_) | :list(_) | :map(_) | :record(_) | :recipe(_) => {}
    :parameter(slot, _) => leads_on = passed.get(slot.definition)?.has(slot.position) else false
    :union(members) => for member in members {
      if @follow(terms, exposures, member, edit passed, edit budget) { leads_on = true }
    }
    :application(use) if @next == use.definition => leads_on = true
    :application(use) => if exposures.get(use.definition) is some(exposed) {
      for position in exposed {
        if @follow(terms, exposures, use.arguments[position], edit passed, edit budget) {
          passed.get_or_insert(use.definition, Set()).add(position)
          leads_on = true
        }
      }
    }
  }

  @leads_on[term] = leads_on
  leads_on
}
