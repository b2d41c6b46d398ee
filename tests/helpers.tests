import ../schemas { Problem }

pub fn problem_in(source: Str) -> Problem? {
  definitions = schemas.parse(source)
  schemas.check(definitions) catch problem { return problem }
  none
}

// Returns the message that the definitions are refused with, or "accepted".
pub fn verdict(source: Str) -> Text { problem_in(source)?.text() else "accepted" }
