// Calls the package, and returns what it gives in a form that's easy to compare.

import ../../schemas { Definition, Problem }

// Returns the expansion's definitions, or else the failure, as they print.
pub fn output(source: Str, roots: [Str] = []) -> Text {
  schemas.expand_text(source, roots).text() catch failure { "{failure}" }
}

// Returns what `check` refuses the definitions for. The rest of this file shortens that answer.
pub fn problem_in(definitions: [Definition], max_steps: Int? = none) -> Problem? {
  schemas.check(definitions, max_steps) catch problem { return problem }
  none
}

pub fn is_valid(definitions: [Definition]) -> Bool { problem_in(definitions) is none }

// Returns the message that a source is refused with, or "accepted".
pub fn verdict(source: Str) -> Text { problem_in(schemas.parse(source))?.text() else "accepted" }

// Returns the kind of fault, in the words that `Model.verdict` uses for those that it knows, or
// else "fine". A kind that no random sample should have gives its whole message.
pub fn fault_kind(definitions: [Definition]) -> Text {
  problem = problem_in(definitions) else return "fine"
  match problem.fault {
    :endless_growth(_) => "grows"
    :circular_definition(_) => "circular"
    :circular_requirement(_) => "circular bound"
    :unmet_requirement(_) => "unmet"
    :spread_cycle(_) => "a cycle"
    :not_a_record(_) => "not a record"
    :nothing_to_remove(_) => "nothing to remove"
    else => "{problem}"
  }
}
