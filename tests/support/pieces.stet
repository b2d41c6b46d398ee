pub const count = 50_000

// The limit that README.md gives.
pub const nesting_limit = 500

// Repeats a piece of text, with HERE for its number and NEXT for the following one.
pub fn repeated(piece: Str, times: Int = count) -> Text {
  List.filled_by(times, n => piece.replace("HERE", "{n}").replace("NEXT", "{n + 1}")).join(" ")
}
