// Tests that a requirement stays cheap to check when it's a large union.

import ../schemas { Problem, expand_text }

// Repeats a piece of text, with HERE for its number.
fn repeated(piece: Str, times: Int) -> Text {
  List.filled_by(times, n => piece.replace("HERE", "{n}")).join(" ")
}

test "a parameter can be passed on when its requirement is a long list of codes" {
  source = """
    type Language = {repeated(`| "codeHERE"`, 1000)}
    type Label<L: Language> = \{ language: L, text: string }
    type Labels<L: Language> = list<Label<L>>
    """

  expect expand_text(source, [`Labels<"code1">`], 1_000_000).definitions.size == 2
}

test "each of many events can be put in an envelope that takes any of them" {
  source = """
    {repeated(`type EHERE = { kind: HERE, id: string }`, 1000)}
    type Event = {repeated("| EHERE", 1000)}
    type Envelope<E: Event> = \{ event: E }
    type Root = {repeated("| Envelope<EHERE>", 1000)}
    """

  expect expand_text(source, ["Root"], 1_000_000).definitions.size == 2001
}

test "the wrong list of codes is refused for what it is" {
  source = """
    type Language = {repeated(`| "languageHERE"`, 1000)}
    type Region = {repeated(`| "regionHERE"`, 1000)}
    type Label<L: Language> = L
    """

  expect expand_text(source, ["Label<Region>"], 1_000_000) fails Problem {
    fault: :unmet_requirement(_),
    ..,
  }
}
