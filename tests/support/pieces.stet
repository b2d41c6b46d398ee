// Writes large inputs, for the tests and for the scripts in test/.

// The limit that README.md gives. It isn't taken from the package, so that a change there is
// noticed.
pub const nesting_limit = 500

// Repeats a piece of text, with HERE for its number and NEXT for the following one.
pub fn repeated(piece: Str, times: Int, first: Int = 0) -> Text {
  List.filled_by(times, n => with_number(piece, first + n)).join(" ")
}

// Returns the definition at one end of a chain and then its links, which are numbered as by
// `repeated`, or else all of those in reverse.
pub fn chain(end: Str, link: Str, links: Int, is_reversed: Bool = false) -> Text {
  var all = [Text(end)] + List.filled_by(links, n => with_number(link, n))
  if is_reversed { all.reverse() }
  all.join(" ")
}

fn with_number(piece: Str, n: Int) -> Text {
  piece.replace("HERE", "{n}").replace("NEXT", "{n + 1}")
}
