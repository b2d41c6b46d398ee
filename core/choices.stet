// Looks through a union that's a requirement, so that an argument needn't be compared with each of
// its members.

import ./bounds { Bounds }
import ./problems { Fault }
import ./resolver { Resolver }
import ./tags { Tags }
import ./terms { Term }

// `all` has the union and whatever it's a choice of: its members, the bodies of those that are
// applications, their members, and so on. `non_records` and `records` have those of them that
// something else may fit, which leaves out literals and parameters, as well as the unions and
// applications on the way. A record that spreads a parameter may also fit one of the `parameters`.
// Either may fit one of the records that spread one, which are `recipes`.
data Choices {
  all: Set<Term> = Set(),
  non_records: List<Term> = [],
  records: List<Term> = [],
  parameters: List<Term> = [],
  recipes: List<Term> = [],
  // Those of `records` and `recipes`. A union that's only met by its own members never needs them.
  tags: Tags? = none,
}

// Remembers the unions that have been looked through.
pub type Unions { known: Map<Term, Choices> }

pub fn Unions.new() -> Unions { Unions { known: Map() } }

// Returns whether `whole` is the term, or a union that has it as a choice.
pub fn Unions.offers(edit self, edit resolver: Resolver, whole: Term, term: Term) -> Bool {
  if term == whole or resolver.terms.has_member(whole, term, edit resolver.budget) { return true }
  resolver.terms.node(whole) is :union(_) and @choices(edit resolver, whole).all.has(term)
}

// Returns the choices that a term may fit, without being one of them.
pub fn Unions.candidates(
  edit self,
  edit resolver: Resolver,
  edit known: Bounds,
  union: Term,
  term: Term,
) -> List<Term> {
  edit choices = @choices(edit resolver, union)
  match resolver.terms.node(term) {
    :parameter(_, _) if choices.recipes.is_empty() => []
    :parameter(_, _) => choices.matching(edit resolver, edit known, term) else choices.recipes
    :recipe(_) => {
      records =
        choices.matching(edit resolver, edit known, term) else (choices.records + choices.recipes)
      choices.non_records + choices.parameters + records
    }
    :record(_) => {
      records = choices.matching(edit resolver, edit known, term) else copy choices.records
      choices.non_records + records
    }
    else => choices.non_records + choices.records
  }
}

// Returns the records that a term's tags leave, or none if it has to be compared with them all.
fn Choices.matching(
  edit self,
  edit resolver: Resolver,
  edit known: Bounds,
  term: Term,
) -> List<Term>? {
  if @records.size + @recipes.size < 2 { return none }
  if @tags is none { @tags = Tags(edit resolver, edit known, @records + @recipes) }
  (try @tags).possible_fits(edit resolver, edit known, term)
}

fn Unions.choices(edit self, edit resolver: Resolver, union: Term) -> edit Choices
    fails Fault | TooDeep {
  @known.get_or_insert_by(union, () => choices_in(edit resolver, union))
}

// This only ends once growth has been ruled out.
fn choices_in(edit resolver: Resolver, union: Term) -> Choices {
  var choices = Choices {}, pending: List<Term> = [union]
  while pending.pop() is some(term) {
    resolver.budget.spend(1)
    if not choices.all.add(term) { continue }
    match resolver.terms.node(term) {
      :union(members) => pending.extend(members)
      :application(_) => pending.push(resolver.unfold(term))
      :primitive(_) | :list(_) | :map(_) => choices.non_records.push(term)
      :record(_) => choices.records.push(term)
      :parameter(_, _) => choices.parameters.push(term)
      :recipe(_) => choices.recipes.push(term)
      :literal(_) => {}
    }
  }

  choices
}
