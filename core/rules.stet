// Says what one schema's fitting another comes down to, by looking one level into them.

part choices, parameter_rules

import ./bounds { Bounds }
import ./catalog { Slot }
import ./generics { Generics }
import ./resolver { Resolver }
import ./shapes
import ./syntax { Literal, Primitive }
import ./tags { Tags }
import ./terms { Operation, Property, Term, Terms }

// Both terms have been built.
pub data Goal { actual: Term, expected: Term }

// `path` leads from a value of the goal to a value of the subgoal.
pub data Subgoal { goal: Goal, path: Text = "" }

pub type Rule =
  | all_of(List<Subgoal>)
  | any_of(List<Goal>)
  | missing_field(Text)
  | optional_field(Text)

const holds: Rule = :all_of([])
const differs: Rule = :any_of([])

// Remembers what has been found out about unions and parameters.
pub type Rules {
  unions: Map<Term, Frozen<Choices>>,
  // The tags of each union's records. A union that's only met by its own members never needs them.
  tags: Map<Term, Tags>,
  bounds: Bounds,
}

pub fn Rules.new(take generics: Frozen<Generics>) -> Rules {
  Rules { unions: Map(), tags: Map(), bounds: Bounds(generics) }
}

// The first rule that applies is used. Names and unions are taken apart before anything else, so
// that what's left is one kind of value on each side.
pub fn Rules.rule_for(edit self, edit resolver: Resolver, goal: Goal) -> Rule {
  Goal { actual, expected } = goal

  // No later rule has to allow for equal terms, or search a union for one of its own members.
  if @offers(edit resolver, expected, actual) { return holds }
  match (resolver.terms.node(actual), resolver.terms.node(expected)) {
    // Everything fits, so there's no need to look into the actual.
    (_, :primitive(:any)) => holds
    // What's expected is unfolded first, since it may list the actual by name.
    (_, :application(_)) => just(actual, resolver.unfold(expected))
    (:application(_), _) => just(resolver.unfold(actual), expected)
    // The actual is split before a member of the expected is chosen, since each of its parts may
    // fit a different one. That goes for `boolean` and `any` too, and for a parameter, whose
    // requirement may be a union.
    (:union(members), _) => each_fits(members, expected)
    (:primitive(:boolean), :union(_)) => {
      each_fits([true, false].map(value => resolver.terms.add(:literal(:boolean(value)))), expected)
    }
    (:primitive(:any), :union(_)) => each_fits(kinds_of_value(edit resolver.terms), expected)
    (:parameter(slot, _), _) => @parameter_rule(edit resolver, goal, slot)
    // The actual can't be split any further, so it has to fit one member by itself.
    (_, :union(_)) => :any_of(@candidates(edit resolver, goal))
    (:recipe(_), _) => @recipe_rule(edit resolver, goal)
    else => plain_rule(edit resolver, goal)
  }
}

// Compares two different terms by their kinds. Only scalars, lists, maps and plain records can fit
// in this way.
fn plain_rule(edit resolver: Resolver, goal: Goal) -> Rule {
  match (resolver.terms.node(goal.actual), resolver.terms.node(goal.expected)) {
    (:primitive(:integer), :primitive(:number)) => holds
    (:literal(literal), :primitive(primitive)) if is_value_of(literal, primitive) => holds
    (:list(item), :list(expected_item)) => just(item, expected_item, "[]")
    else => {
      object = as_object(edit resolver, goal.actual) else return differs
      object_rule(object, as_object(edit resolver, goal.expected) else return differs)
    }
  }
}

pub fn path_into(field: Str) -> Text { ".{syntax.field_label(field, false)}" }

fn just(actual: Term, expected: Term, path: Str = "") -> Rule {
  :all_of([Subgoal { goal: Goal { actual, expected }, path }])
}

fn each_fits(members: [Term], expected: Term) -> Rule {
  :all_of(members.map(actual => Subgoal { goal: Goal { actual, expected } }))
}

// Returns schemas that together have every value.
fn kinds_of_value(edit terms: Terms) -> List<Term> {
  anything = terms.add(:primitive(:any))
  scalars: List<Primitive> = [:null, :boolean, :number, :string]
  scalars.map(scalar => terms.add(:primitive(scalar)))
    + [terms.add(:list(anything)), terms.add(:map(anything))]
}

table is_value_of(literal: Literal, primitive: Primitive) -> Bool {
  :boolean(_) | :boolean            => true
  :integer(_) | :integer or :number => true
  :string(_)  | :string             => true
  _           | _                   => false
}

// A record or a map. `others` is the schema of the fields that aren't listed.
data Object { properties: Map<Text, Property>, others: Term }

fn as_object(edit resolver: Resolver, term: Term) -> Object? {
  resolver.budget.spend_on(resolver.terms.label(term))
  match resolver.terms.node(term) {
    :record(properties) => {
      resolver.budget.spend(properties.size)
      Object {
        properties: Map.of(properties, property => (property.name, property)),
        others: resolver.terms.add(:primitive(:any)),
      }
    }
    :map(value) => Object { properties: Map(), others: value }
    else => none
  }
}

fn object_rule(actual: Object, expected: Object) -> Rule {
  var subgoals = List<Subgoal>()
  for name, wanted in expected.properties {
    found = actual.properties.get(name)
    if not wanted.is_optional {
      property = found else return :missing_field(name)
      if property.is_optional { return :optional_field(name) }
    }

    goal = Goal { actual: found?.term else actual.others, expected: wanted.term }
    subgoals.push(Subgoal { goal, path: path_into(name) })
  }

  // The actual's other fields need no goals of their own. If it lists any, it's a record, whose
  // `others` is `any`, and what that fits, everything does.
  subgoals.push(Subgoal {
    goal: Goal { actual: actual.others, expected: expected.others },
    path: ".*",
  })

  :all_of(subgoals)
}
