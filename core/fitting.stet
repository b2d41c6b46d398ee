// Decides whether one schema fits another, which means that its values are all values of the other.
//
// Each question is a goal, which depends on goals about the schemas' parts, as rules.stet says.
// Recursive schemas lead back to the same goals, so a goal holds unless it's refuted. That's only
// sound, and only ends, once circularity and growth have been ruled out.

import ./generics { Generics }
import ./problems { Mismatch }
import ./resolver { Resolver }
import ./rules { Goal, Rules, Subgoal, path_into }
import ./tags

// A goal is refuted once `lives` of its subgoals are. `cause` is the last of those.
type Status { lives: Int = 1, cause: Goal? = none }

// Remembers the goals that have been decided.
pub type Judge { statuses: Map<Goal, Status>, rules: Rules }

pub fn Judge.new(take generics: Frozen<Generics>) -> Judge {
  Judge { statuses: Map(), rules: Rules(generics) }
}

// Returns why the goal doesn't hold, or none if it does.
pub fn Judge.mismatch(edit self, edit resolver: Resolver, goal: Goal) -> Mismatch? {
  @decide(edit resolver, goal)
  if @statuses[goal].lives > 0 { none } else { @explain(edit resolver, goal) }
}

fn Judge.decide(edit self, edit resolver: Resolver, start: Goal) {
  var next = @statuses.size
  var dependents = Map<Goal, List<Goal>>()
  _ = @statuses.get_or_insert(start, Status {})
  while next < @statuses.size {
    goal = copy @statuses.key_at(next)
    (subgoals, lives) = match @rules.rule_for(edit resolver, goal) {
      :all_of(subgoals) => (narrowed_by_tags(edit resolver, subgoals), 1)
      :any_of(goals) => (goals, goals.size)
      :missing_field(_) | :optional_field(_) => (List<Goal>(), 0)
    }

    resolver.budget.spend(1 + subgoals.size)
    @statuses[goal].lives = lives
    for subgoal in subgoals {
      _ = @statuses.get_or_insert(subgoal, Status {})
      dependents.get_or_insert(subgoal, []).push(goal)
    }

    next += 1
  }

  @spread_refutations(dependents)
}

// All of the subgoals have to hold, so one whose tags conflict settles it, and is the only one to
// decide. Without this, records whose tags differ would lead on to every pair of the records that
// they name.
fn narrowed_by_tags(edit resolver: Resolver, subgoals: [Subgoal]) -> List<Goal> {
  goals = subgoals.map(subgoal => subgoal.goal)
  if goals.size < 2 { return goals }
  for goal in goals {
    if tags.conflict(edit resolver, goal.actual, goal.expected) {
      resolver.budget.spend(goals.size)
      return [goal]
    }
  }

  goals
}

fn Judge.spread_refutations(edit self, dependents: Map<Goal, List<Goal>>) {
  var refuted = dependents.keys().filter(goal => @statuses[goal].lives == 0)
  while refuted.pop() is some(cause) {
    for goal in dependents.get(cause) else continue {
      edit status = @statuses[goal]
      if status.lives == 0 { continue }
      status.lives -= 1
      status.cause = cause
      if status.lives == 0 { refuted.push(goal) }
    }
  }
}

// Follows the causes of a refutation. Each was refuted before its dependent, so they don't loop.
fn Judge.explain(edit self, edit resolver: Resolver, start: Goal) -> Mismatch {
  var goal = start, path = ""
  loop {
    match @rules.rule_for(edit resolver, goal) {
      :missing_field(name) => return :missing_field(path + path_into(name))
      :optional_field(name) => return :optional_field(path + path_into(name))
      :any_of(_) => return :wrong_schema(problems.WrongSchema {
        path,
        actual: resolver.describe(goal.actual),
        expected: resolver.describe(goal.expected),
      })
      :all_of(subgoals) => {
        cause = subgoals.first_where(subgoal => @statuses[goal].cause == subgoal.goal)
          else panic("a refuted goal has a cause")
        path.add(cause.path)
        goal = cause.goal
      }
    }
  }
}
