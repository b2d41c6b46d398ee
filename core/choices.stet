// Looks through a union that's a requirement, so that an argument needn't be compared with each of
// its members.

part of rules

// What a union is a choice of: its members, the bodies of those that are applications, their
// members, and so on.
data Choices {
  // This has the unions and the applications on the way too.
  all: Set<Term> = Set(),
  // The rest are the choices that a different term may fit, which a literal isn't.
  // These are primitives, lists and maps.
  non_records: List<Term> = [],
  records: List<Term> = [],
  // Only a record that spreads a parameter may fit one of these.
  parameters: List<Term> = [],
  // These spread a parameter, so only a parameter or another such record may fit one.
  recipes: List<Term> = [],
}

// Returns whether `whole` is the term, or a union that has it as a choice.
fn Rules.offers(edit self, edit resolver: Resolver, whole: Term, term: Term) -> Bool {
  if term == whole or resolver.terms.has_member(whole, term, edit resolver.budget) { return true }
  resolver.terms.node(whole) is :union(_) and @choices(edit resolver, whole).all.has(term)
}

// What's expected is a union that doesn't offer the actual. Returns a goal for each of its choices
// that the actual may fit.
fn Rules.candidates(edit self, edit resolver: Resolver, goal: Goal) -> List<Goal> {
  choices = @choices(edit resolver, goal.expected)
  members: List<Term> = match resolver.terms.node(goal.actual) {
    :parameter(_, _) if choices.recipes.is_empty() => []
    :parameter(_, _) => @records_by_tag(edit resolver, goal) else choices.recipes
    :recipe(_) => {
      records = @records_by_tag(edit resolver, goal) else (choices.records + choices.recipes)
      choices.non_records + choices.parameters + records
    }
    :record(_) => {
      records = @records_by_tag(edit resolver, goal) else copy choices.records
      choices.non_records + records
    }
    else => choices.non_records + choices.records
  }

  members.map(expected => Goal { ..goal, expected })
}

// Returns the expected union's records that the actual's tags leave, or none if it has to be
// compared with them all.
fn Rules.records_by_tag(edit self, edit resolver: Resolver, goal: Goal) -> List<Term>? {
  Goal { actual, expected: union } = goal
  choices = @choices(edit resolver, union)
  if choices.records.size + choices.recipes.size < 2 { return none }
  if not @tags.has(union) {
    @tags[union] = Tags(edit resolver, edit @bounds, choices.records + choices.recipes)
  }

  @tags[union].possible_fits(edit resolver, edit @bounds, actual)
}

fn Rules.choices(edit self, edit resolver: Resolver, union: Term) -> Frozen<Choices> {
  @unions.get_or_insert_by(union, () => Frozen.of(choices_in(edit resolver, union)))
}

// This only ends once growth has been ruled out.
fn choices_in(edit resolver: Resolver, union: Term) -> Choices {
  var choices = Choices {}, pending: List<Term> = [union]
  while pending.pop() is some(term) {
    resolver.budget.spend(1)
    if not choices.all.add(term) { continue }
    match resolver.terms.node(term) {
      :union(members) => pending.extend(members)
      :application(_) => pending.push(resolver.unfold(term))
      :primitive(_) | :list(_) | :map(_) => choices.non_records.push(term)
      :record(_) => choices.records.push(term)
      :parameter(_, _) => choices.parameters.push(term)
      :recipe(_) => choices.recipes.push(term)
      :literal(_) => {}
    }
  }

  choices
}
