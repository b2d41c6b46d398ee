// The rules for an actual that's a parameter, or a record that spreads one. They only apply inside
// a definition, where a goal has to hold whatever the arguments are.

part of rules

// The actual is the parameter in this slot. Mostly it fits whatever its requirement does.
fn Rules.parameter_rule(edit self, edit resolver: Resolver, goal: Goal, slot: Slot) -> Rule {
  Goal { actual, expected } = goal
  match resolver.terms.node(expected) {
    // It may also fit a member that spreads it, as T does `{ ...?T }`, though its requirement
    // doesn't.
    :union(_) => {
      bound = @bounds.of(edit resolver, slot) else resolver.terms.add(:primitive(:any))
      :any_of([Goal { actual: bound, expected }] + @candidates(edit resolver, goal))
    }
    // It can only be compared field by field if it has to be a record.
    :recipe(_) => {
      widest = @bounds.widest(edit resolver, actual)
      if not resolver.terms.node(widest).is_record() { return just(widest, expected) }
      @spread_rule(edit resolver, goal)
    }
    else => just(@bounds.of(edit resolver, slot) else return differs, expected)
  }
}

// The actual is a record that spreads a parameter.
fn Rules.recipe_rule(edit self, edit resolver: Resolver, goal: Goal) -> Rule {
  match resolver.terms.node(goal.expected) {
    :record(_) | :recipe(_) => @spread_rule(edit resolver, goal)
    // As with any record, it may have other fields, with any value.
    :map(value) => just(resolver.terms.add(:primitive(:any)), value, ".*")
    :parameter(_, _) => last_spread_rule(edit resolver, goal)
    else => plain_rule(edit resolver, goal)
  }
}

// Compares records, of which the actual spreads a parameter or is one, for every argument at once.
// Where the expected may get a field from a parameter, the actual has to get it from there too.
//
// Given `T: {}`, take `{ ...T, id: "a" }` against `{ ...T, id: string }`. On both sides the field
// id comes after T, so what's left to decide is whether "a" fits string. Any other field comes from
// T on both sides, and so is the same. But `{ ...T, id: "a" }` doesn't fit `{ ...T }`, where id
// comes from T, which might be `{ id: 1 }`.
//
// `ours` and `theirs` collect the fields that are left to decide, and are compared as plain
// records.
fn Rules.spread_rule(edit self, edit resolver: Resolver, goal: Goal) -> Rule {
  actual = Frozen.of(resolver.shape_of(goal.actual))
  expected = Frozen.of(resolver.shape_of(goal.expected))
  names = if expected.layers.is_empty() {
    expected.fields.keys()
  } else {
    @bounds.names(edit resolver, [actual, expected]).into_list()
  }

  others = resolver.terms.add(:primitive(:any))
  var ours = Object { properties: Map(), others }, theirs = Object { properties: Map(), others }
  for name in names {
    // Each earlier layer is only reached if the later ones lack the field.
    var lacking = Set<Term>(), is_replaced = false
    for layer in reverse expected.layers {
      shapes.pay_for(name, edit resolver.budget)
      if layer.hidden.has(name) or lacking.has(layer.parameter) { continue }
      trail = @bounds.trail(edit resolver, actual, name, lacking)
      is_optional = trail.parameters.get(layer.parameter) else return differs
      if is_optional and not layer.is_optional { return differs }
      is_replaced = @bounds.always_has(edit resolver, layer.parameter, name)
      if is_replaced { break }
      lacking.add(layer.parameter)
    }

    if is_replaced { continue }
    theirs.properties[name] = expected.fields.get(name) else continue
    if @bounds.trail(edit resolver, actual, name, lacking).field is some(field) {
      ours.properties[name] = field
    } else if actual.fields.has(name) {
      // A parameter may replace it with anything.
      ours.properties[name] = Property { name, term: others, is_optional: true }
    }
  }

  object_rule(ours, theirs)
}

// A record fits a parameter by way of the last one that it spreads. The expected parameter can't be
// compared field by field, since it may be a union.
fn last_spread_rule(edit resolver: Resolver, goal: Goal) -> Rule {
  last = resolver.shape_of(goal.actual).layers.last()?.parameter
    else panic("a recipe that has been built spreads a parameter")
  copied = resolver.terms.add(:recipe([Operation { action: :spread(false), term: last }]))
  :all_of([
    Subgoal { goal: Goal { actual: goal.actual, expected: copied } },
    Subgoal { goal: Goal { actual: last, expected: goal.expected } },
  ])
}
