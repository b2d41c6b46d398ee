// Calls the package, and returns what it gives in a form that's easy to compare.

import ../../schemas { Definition, Problem }

pub fn problem_in(source: Str) -> Problem? {
  definitions = schemas.parse(source)
  schemas.check(definitions) catch problem { return problem }
  none
}

pub fn is_valid(definitions: [Definition]) -> Bool {
  schemas.check(definitions) catch _ { return false }
  true
}

// Returns the message that the definitions are refused with, or "accepted".
pub fn verdict(source: Str) -> Text { problem_in(source)?.text() else "accepted" }
