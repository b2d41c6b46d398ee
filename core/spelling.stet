// Spells the name of an application, from nothing but the application itself.
//
// The words are in prefix order, as in `Result_of_Page_of_User_and_Error`. They leave out the last
// arguments if those equal their defaults. Where they don't tell the application from every other,
// the name ends with a hash of the whole application, with all its arguments.

import codec
import sha256 { Sha256 }
import ./defaults
import ./generics { Generics }
import ./readings { Word }
import ./resolver { Resolver }
import ./syntax { name_bytes }
import ./terms { Node, Term, Terms }

// Users' code depends on names, so changing either of these, or anything else that a name is made
// from, breaks that code.
const max_words_size = 80
const hash_bytes = 8

// The words are made from the term's first `shown` children. It's exact if any other term that has
// the same words, and is exact too, only divides them differently among its applications.
type Spelling { words: Text, shown: Int, is_exact: Bool, digest: [u8; 32] }

pub type Speller { generics: Frozen<Generics>, spellings: Map<Term, Spelling> }

pub fn Speller.new(take generics: Frozen<Generics>) -> Speller {
  Speller { generics, spellings: Map() }
}

// The application must have been built, and mustn't contain parameters.
pub fn Speller.name(edit self, edit resolver: Resolver, term: Term) -> Text {
  application = resolver.terms.application(term)
  if application.arguments.is_empty() { return application.name }
  for part in resolver.terms.innermost_first(term, each => @spellings.has(each)) {
    @spellings[part] = @spell(edit resolver, part)
  }

  spelling = @spellings[term]
  if spelling.shown == 0 { return resolver.terms.application(term).name }
  if spelling.is_exact and @owns_words(edit resolver, term) { return spelling.words }
  "{spelling.words}_{codec.hex(spelling.digest[..hash_bytes])}"
}

// The term's children must have been spelled.
fn Speller.spell(self, edit resolver: Resolver, term: Term) -> Spelling {
  parts = resolver.terms.node(term).children().map(child => @spellings[child])
  is_use = resolver.terms.node(term) is :application(_)
  shown = if is_use {
    defaults.needed_arguments(edit resolver, @generics.value, term)
  } else {
    parts.size
  }

  node = resolver.terms.node(term)
  words = words_for(node, parts[..shown].map(part => part.words))
  Spelling {
    words: words.first_bytes(max_words_size),
    shown,
    is_exact: words.size <= max_words_size
      and parts[..shown].all(part => part.is_exact)
      and has_exact_words(node, parts),
    digest: digest_of(resolver.terms.label(term), parts),
  }
}

// The term's spelling must be exact.
fn Speller.owns_words(self, edit resolver: Resolver, term: Term) -> Bool {
  words = @word_list(resolver.terms, term)

  // Most names have no inner application that could take another argument.
  has_room = words[1..].any(word => {
    word.has_of and resolver.terms.node(word.term).child(@spellings[word.term].shown) is not none
  })

  not has_room or readings.owner(edit resolver, @generics.value, words) == term
}

// allow(may-not-terminate): an exact spelling has at most max_words_size characters.
fn Speller.word_list(self, terms: Terms, term: Term) -> List<Word> {
  node = terms.node(term)
  count = if node is :union(_) { 0 } else { @spellings[term].shown }
  var words: List<Word> = [Word { term, has_of: count > 0 }]
  for at in 0..count {
    words.append(@word_list(terms, node.child(at) else panic("only its children are shown")))
  }

  words
}

fn words_for(node: Node, parts: [Text]) -> Text {
  match node {
    :primitive(primitive) => primitive.name
    :literal(:string(text)) => "literal_{as_word(text)}"
    :literal(literal) => literal.text().replace("-", "minus_")
    :list(_) => "list_of_{parts[0]}"
    :map(_) => "map_of_{parts[0]}"
    :record(properties) => "record" + properties.map(each => "_{as_word(each.name)}").join("")
    :union(_) => parts.join("_or_")
    :application(application) if parts.is_empty() => application.name
    :application(application) => "{application.name}_of_{parts.join("_and_")}"
    :parameter(_, _) | :recipe(_) => panic("only concrete terms are named")
  }
}

// Returns whether a node's words tell it from every other node, if its children's do.
fn has_exact_words(node: Node, parts: [Spelling]) -> Bool {
  match node {
    :primitive(_) | :literal(:boolean(_)) | :list(_) | :map(_) => true
    :literal(:integer(value)) => value >= 0
    :literal(:string(text)) => is_plain_word(text)
    :record(_) | :recipe(_) | :parameter(_, _) => false
    // An "or" joins only the words beside it, so `list_of_A_or_B` is always `list<A | B>`.
    :union(_) => parts.all(member => member.shown == 0)
    :application(application) => is_plain_word(application.name)
  }
}

fn is_plain_word(text: Str) -> Bool {
  as_word(text) == text and not text.split('_').any(part => part is "of" | "and" | "or" | "literal")
}

// Replaces each character that can't be in an identifier.
fn as_word(text: Str) -> Text {
  var word = ""
  for char in text.chars {
    word.push_char(if u8.of(Int(char)) is some(byte) and name_bytes.has(byte) { char } else { '_' })
  }

  word
}

fn digest_of(label: Str, parts: [Spelling]) -> [u8; 32] {
  var hash = Sha256()
  hash.add("{label.size}:{label}")
  for part in parts { hash.add(part.digest) }
  hash.digest()
}
