// Writes large inputs, for the tests and for the scripts in test/.

// The limit that README.md gives. It isn't taken from the package, so that a change there is
// noticed.
pub const nesting_limit = 500

// A depth that leaves room for a few levels around or inside it.
pub const near_limit = nesting_limit - 10

// The end of the message for a text or a schema that's past the limit.
pub const too_deep = "nested more than {nesting_limit} levels deep"

// Puts a schema inside a wrapper such as `list<_>`, this many times over.
pub fn nested(wrapper: Str, schema: Str, depth: Int) -> Text {
  require wrapper.has('_')

  (open, close) = wrapper.cut('_')
  open.repeat(depth) + schema + (close else panic("a wrapper has a _")).repeat(depth)
}

// Repeats a piece of text, with HERE for its number and NEXT for the following one.
pub fn repeated(piece: Str, times: Int, first: Int = 0) -> Text {
  List.filled_by(times, n => with_number(piece, first + n)).join(" ")
}

// Returns the definition at one end of a chain and then its links, which are numbered as by
// `repeated`, or else all of those in reverse.
pub fn chain(end: Str, link: Str, links: Int, is_reversed: Bool = false) -> Text {
  var all = [Text(end)] + List.filled_by(links, n => with_number(link, n))
  if is_reversed { all.reverse() }
  all.join(" ")
}

fn with_number(piece: Str, n: Int) -> Text {
  piece.replace("HERE", "{n}").replace("NEXT", "{n + 1}")
}
