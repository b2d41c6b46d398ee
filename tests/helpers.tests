import ../schemas

// Returns the message that the definitions are refused with, or "accepted".
pub fn verdict(source: Str) -> Text {
  schemas.check(schemas.parse(source)) catch problem { return "{problem}" }
  "accepted"
}
