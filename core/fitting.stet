// Decides whether one schema fits another, which means that its values are all values of the other.
//
// Each question is a goal, which depends on goals about the schemas' parts. Recursive schemas lead
// back to the same goals, so a goal holds unless it's refuted. That's only sound, and only ends,
// once circularity and growth have been ruled out.

import ./bounds { Bounds }
import ./choices { Unions }
import ./generics { Generics }
import ./problems { Mismatch }
import ./resolver { Resolver }
import ./shapes
import ./syntax { Literal, Primitive }
import ./tags
import ./terms { Operation, Property, Term, Terms }

pub data Goal { actual: Term, expected: Term }

// `path` leads from a value of the goal to a value of the subgoal.
data Subgoal { goal: Goal, path: Text = "" }

type Rule = all_of(List<Subgoal>) | any_of(List<Goal>) | missing_field(Text) | optional_field(Text)

const holds: Rule = :all_of([])
const differs: Rule = :any_of([])

// A goal is refuted once `lives` of its subgoals are. `cause` is the last of those.
type Status { lives: Int = 1, cause: Goal? = none }

// Remembers the goals that have been decided.
pub type Judge { statuses: Map<Goal, Status>, unions: Unions, bounds: Bounds }

pub fn Judge.new(take generics: Frozen<Generics>) -> Judge {
  Judge { statuses: Map(), unions: Unions(), bounds: Bounds(generics) }
}

// Returns why the goal doesn't hold, or none if it does.
pub fn Judge.mismatch(edit self, edit resolver: Resolver, goal: Goal) -> Mismatch? {
  @decide(edit resolver, goal)
  if @statuses[goal].lives > 0 { none } else { @explain(edit resolver, goal) }
}

fn Judge.decide(edit self, edit resolver: Resolver, start: Goal) {
  var next = @statuses.size
  var dependents = Map<Goal, List<Goal>>()
  _ = @statuses.get_or_insert(start, Status {})
  while next < @statuses.size {
    goal = copy @statuses.key_at(next)
    (subgoals, lives) = match rule_for(edit resolver, edit @unions, edit @bounds, goal) {
      :all_of(subgoals) => (narrowed_by_tags(edit resolver, subgoals), 1)
      :any_of(goals) => (goals, goals.size)
      :missing_field(_) | :optional_field(_) => (List<Goal>(), 0)
    }

    resolver.budget.spend(1 + subgoals.size)
    @statuses[goal].lives = lives
    for subgoal in subgoals {
      _ = @statuses.get_or_insert(subgoal, Status {})
      dependents.get_or_insert(subgoal, []).push(goal)
    }

    next += 1
  }

  @spread_refutations(dependents)
}

// All of the subgoals have to hold, so one whose tags conflict settles it, and is the only one to
// decide. Without this, records whose tags differ would lead on to every pair of the records that
// they name.
fn narrowed_by_tags(edit resolver: Resolver, subgoals: [Subgoal]) -> List<Goal> {
  goals = subgoals.map(subgoal => subgoal.goal)
  if goals.size < 2 { return goals }
  for goal in goals {
    if tags.conflict(edit resolver, goal.actual, goal.expected) {
      resolver.budget.spend(goals.size)
      return [goal]
    }
  }

  goals
}

fn Judge.spread_refutations(edit self, dependents: Map<Goal, List<Goal>>) {
  var refuted = dependents.keys().filter(goal => @statuses[goal].lives == 0)
  while refuted.pop() is some(cause) {
    for goal in dependents.get(cause) else continue {
      edit status = @statuses[goal]
      if status.lives == 0 { continue }
      status.lives -= 1
      status.cause = cause
      if status.lives == 0 { refuted.push(goal) }
    }
  }
}

// Follows the causes of a refutation. Each was refuted before its dependent, so they don't loop.
fn Judge.explain(edit self, edit resolver: Resolver, start: Goal) -> Mismatch {
  var goal = start, path = ""
  loop {
    match rule_for(edit resolver, edit @unions, edit @bounds, goal) {
      :missing_field(name) => return :missing_field(path + path_into(name))
      :optional_field(name) => return :optional_field(path + path_into(name))
      :any_of(_) => return :wrong_schema(problems.WrongSchema {
        path,
        actual: resolver.describe(goal.actual),
        expected: resolver.describe(goal.expected),
      })
      :all_of(subgoals) => {
        cause = subgoals.first_where(subgoal => @statuses[goal].cause == subgoal.goal)
          else panic("a refuted goal has a cause")
        path.add(cause.path)
        goal = cause.goal
      }
    }
  }
}

fn path_into(field: Str) -> Text { ".{syntax.field_label(field, false)}" }

fn just(actual: Term, expected: Term, path: Str = "") -> Rule {
  :all_of([Subgoal { goal: Goal { actual, expected }, path }])
}

fn rule_for(edit resolver: Resolver, edit unions: Unions, edit known: Bounds, goal: Goal) -> Rule {
  Goal { actual, expected } = goal
  if unions.offers(edit resolver, expected, actual) { return holds }
  match (resolver.terms.node(actual), resolver.terms.node(expected)) {
    (_, :primitive(:any)) => holds
    // What's expected is unfolded first, since it may list the actual by name.
    (_, :application(_)) => just(actual, resolver.unfold(expected))
    (:application(_), _) => just(resolver.unfold(actual), expected)
    (:union(members), _) => each_fits(members, expected)
    (:primitive(:boolean), :union(_)) => {
      each_fits([true, false].map(value => resolver.terms.add(:literal(:boolean(value)))), expected)
    }
    (:primitive(:any), :union(_)) => each_fits(kinds_of_value(edit resolver.terms), expected)
    (:parameter(slot, _), :union(_)) => {
      bound = known.of(edit resolver, slot) else resolver.terms.add(:primitive(:any))
      :any_of(
        [Goal { actual: bound, expected }]
          + choices_for(edit resolver, edit unions, edit known, goal)
      )
    }
    (:parameter(_, _), :recipe(_)) => {
      widest = known.widest(edit resolver, actual)
      if not resolver.terms.node(widest).is_record() { return just(widest, expected) }
      spread_rule(edit resolver, edit known, goal)
    }
    (:parameter(slot, _), _) => just(known.of(edit resolver, slot) else return differs, expected)
    (_, :union(_)) => :any_of(choices_for(edit resolver, edit unions, edit known, goal))
    (:recipe(_), :record(_) | :recipe(_)) => spread_rule(edit resolver, edit known, goal)
    (:recipe(_), :map(value)) => just(resolver.terms.add(:primitive(:any)), value, ".*")
    (:recipe(_), :parameter(_, _)) => parameter_rule(edit resolver, goal)
    (:primitive(:integer), :primitive(:number)) => holds
    (:literal(literal), :primitive(primitive)) if is_value_of(literal, primitive) => holds
    (:list(item), :list(expected_item)) => just(item, expected_item, "[]")
    else => {
      object = as_object(edit resolver, actual) else return differs
      object_rule(object, as_object(edit resolver, expected) else return differs)
    }
  }
}

fn choices_for(
  edit resolver: Resolver,
  edit unions: Unions,
  edit known: Bounds,
  goal: Goal,
) -> List<Goal> {
  unions.candidates(edit resolver, edit known, goal.expected, goal.actual)
    .map(expected => Goal { ..goal, expected })
}

fn each_fits(members: [Term], expected: Term) -> Rule {
  :all_of(members.map(actual => Subgoal { goal: Goal { actual, expected } }))
}

// Returns schemas that together have every value.
fn kinds_of_value(edit terms: Terms) -> List<Term> {
  anything = terms.add(:primitive(:any))
  scalars: List<Primitive> = [:null, :boolean, :number, :string]
  scalars.map(scalar => terms.add(:primitive(scalar)))
    + [terms.add(:list(anything)), terms.add(:map(anything))]
}

table is_value_of(literal: Literal, primitive: Primitive) -> Bool {
  :boolean(_) | :boolean            => true
  :integer(_) | :integer or :number => true
  :string(_)  | :string             => true
  _           | _                   => false
}

// A record or a map. `others` is the schema of the fields that aren't listed.
data Object { properties: Map<Text, Property>, others: Term }

fn as_object(edit resolver: Resolver, term: Term) -> Object? {
  resolver.budget.spend_on(resolver.terms.label(term))
  match resolver.terms.node(term) {
    :record(properties) => {
      resolver.budget.spend(properties.size)
      Object {
        properties: Map.of(properties, property => (property.name, property)),
        others: resolver.terms.add(:primitive(:any)),
      }
    }
    :map(value) => Object { properties: Map(), others: value }
    else => none
  }
}

fn object_rule(actual: Object, expected: Object) -> Rule {
  var subgoals = List<Subgoal>()
  for name, wanted in expected.properties {
    found = actual.properties.get(name)
    if not wanted.is_optional {
      property = found else return :missing_field(name)
      if property.is_optional { return :optional_field(name) }
    }

    goal = Goal { actual: found?.term else actual.others, expected: wanted.term }
    subgoals.push(Subgoal { goal, path: path_into(name) })
  }

  // The actual's other fields need no goals of their own. If it lists any, it's a record, whose
  // `others` is `any`, and what that fits, everything does.
  subgoals.push(Subgoal {
    goal: Goal { actual: actual.others, expected: expected.others },
    path: ".*",
  })

  :all_of(subgoals)
}

// Compares records, of which the actual spreads a parameter or is one, for every argument at once.
// Where the expected may get a field from a parameter, the actual has to get it from there too.
fn spread_rule(edit resolver: Resolver, edit known: Bounds, goal: Goal) -> Rule {
  actual = Frozen.of(resolver.shape_of(goal.actual))
  expected = Frozen.of(resolver.shape_of(goal.expected))
  names = if expected.layers.is_empty() {
    expected.fields.keys()
  } else {
    known.names(edit resolver, [actual, expected]).into_list()
  }

  others = resolver.terms.add(:primitive(:any))
  var ours = Object { properties: Map(), others }, theirs = Object { properties: Map(), others }
  for name in names {
    // Each earlier layer is only reached if the later ones lack the field.
    var lacking = Set<Term>(), is_replaced = false
    for layer in reverse expected.layers {
      shapes.pay_for(name, edit resolver.budget)
      if layer.hidden.has(name) or lacking.has(layer.parameter) { continue }
      trail = known.trail(edit resolver, actual, name, lacking)
      is_optional = trail.parameters.get(layer.parameter) else return differs
      if is_optional and not layer.is_optional { return differs }
      is_replaced = known.always_has(edit resolver, layer.parameter, name)
      if is_replaced { break }
      lacking.add(layer.parameter)
    }

    if is_replaced { continue }
    theirs.properties[name] = expected.fields.get(name) else continue
    if known.trail(edit resolver, actual, name, lacking).field is some(field) {
      ours.properties[name] = field
    } else if actual.fields.has(name) {
      // A parameter may replace it with anything.
      ours.properties[name] = Property { name, term: others, is_optional: true }
    }
  }

  object_rule(ours, theirs)
}

// A record fits a parameter by way of the last one that it spreads. The expected parameter can't be
// compared field by field, since it may be a union.
fn parameter_rule(edit resolver: Resolver, goal: Goal) -> Rule {
  last = resolver.shape_of(goal.actual).layers.last()?.parameter
    else panic("a recipe that has been built spreads a parameter")
  copied = resolver.terms.add(:recipe([Operation { action: :spread(false), term: last }]))
  :all_of([
    Subgoal { goal: Goal { actual: goal.actual, expected: copied } },
    Subgoal { goal: Goal { actual: last, expected: goal.expected } },
  ])
}
