// Spells the name of an application, from nothing but the application itself.
//
// The words are in prefix order, as in `Result_of_Page_of_User_and_Error`. Each definition takes a
// fixed number of arguments, so they can be read in only one way. Where the words do leave
// something out, the name ends with a hash of the whole application.

import codec
import sha256 { Sha256 }
import ./syntax { name_bytes }
import ./terms { Node, Term, Terms }

// Users' code depends on names, so changing either of these, or anything else that a name is made
// from, breaks that code.
const max_words_size = 80
const hash_bytes = 8

// It's exact if no other term has the same words and is exact too.
type Spelling { words: Text, is_exact: Bool, digest: [u8; 32] }

pub type Speller { spellings: Map<Term, Spelling> }

pub fn Speller.new() -> Speller { Speller { spellings: Map() } }

// The application mustn't contain parameters.
pub fn Speller.name(edit self, terms: Terms, term: Term) -> Text {
  application = terms.application(term)
  if application.arguments.is_empty() { return application.name }
  spelling = @spell(terms, term)
  if spelling.is_exact { return spelling.words }
  "{spelling.words}_{codec.hex(spelling.digest[..hash_bytes])}"
}

// allow(may-not-terminate): a term is at most max_nesting deep.
fn Speller.spell(edit self, terms: Terms, term: Term) -> Spelling {
  if @spellings.get(term) is some(known) { return known }
  parts = terms.node(term).children().map(child => @spell(terms, child))
  words = words_for(terms.node(term), parts.map(part => part.words))
  spelling = Spelling {
    words: words.first_bytes(max_words_size),
    is_exact: words.size <= max_words_size
      and parts.all(part => part.is_exact)
      and has_exact_words(terms, terms.node(term)),
    digest: digest_of(terms.label(term), parts),
  }

  @spellings[term] = spelling
  spelling
}

fn words_for(node: Node, parts: [Text]) -> Text {
  match node {
    :primitive(primitive) => primitive.name
    :literal(:string(text)) => "literal_{as_word(text)}"
    :literal(literal) => literal.text().replace("-", "minus_")
    :list(_) => "list_of_{parts[0]}"
    :map(_) => "map_of_{parts[0]}"
    :record(properties) => "record" + properties.map(each => "_{as_word(each.name)}").join("")
    :union(_) => parts.join("_or_")
    :application(application) if parts.is_empty() => application.name
    :application(application) => "{application.name}_of_{parts.join("_and_")}"
    :parameter(_) | :built(_) => panic("only concrete terms are named")
  }
}

// Returns whether a node's words tell it from every other node, if its children's do.
fn has_exact_words(terms: Terms, node: Node) -> Bool {
  match node {
    :primitive(_) | :literal(:boolean(_)) | :list(_) | :map(_) => true
    :literal(:integer(value)) => value >= 0
    :literal(:string(text)) => is_plain_word(text)
    :record(_) | :built(_) | :parameter(_) => false
    // An "or" joins only the words beside it, so `list_of_A_or_B` is always `list<A | B>`.
    :union(members) => members.all(member => terms.node(member).children().is_empty())
    :application(application) => is_plain_word(application.name)
  }
}

fn is_plain_word(text: Str) -> Bool {
  as_word(text) == text and not text.split('_').any(part => part is "of" | "and" | "or" | "literal")
}

// Replaces each character that can't be in an identifier.
fn as_word(text: Str) -> Text {
  var word = ""
  for char in text.chars {
    word.push_char(if u8.of(Int(char)) is some(byte) and name_bytes.has(byte) { char } else { '_' })
  }

  word
}

fn digest_of(label: Str, parts: [Spelling]) -> [u8; 32] {
  var hash = Sha256()
  hash.add("{label.size}:{label}")
  for part in parts { hash.add(part.digest) }
  hash.digest()
}
