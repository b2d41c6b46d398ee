// Decides which application some words belong to, when more than one would be spelled with them.
//
// A name doesn't say where an application's arguments end. So without their defaults,
// `Result<Page<User>, Token>` and `Result<Page<User, Token>>` have the same words. They belong to
// the second: each argument goes to the innermost application that can take it, so long as the rest
// can still be read. A name has at most 80 characters, which keeps this search small.

import ./defaults
import ./generics { Generics }
import ./problems
import ./resolver { Resolver }
import ./terms { Application, Term }

// A part of a name. If it has an "of", it stands only for the term's list, map or definition, and
// the next words are its arguments.
pub data Word { term: Term, has_of: Bool }

// A word whose arguments are being read.
data Open { term: Term, arguments: List<Term> = [] }

// Returns the term that the words belong to. The first of them must have an "of".
pub fn owner(edit resolver: Resolver, generics: Generics, words: [Word]) -> Term? {
  first = try words.first()
  first_reading(edit resolver, generics, [Open { term: first.term }], words[1..])
}

// Each of `open` is an argument of the one before it.
// allow(may-not-terminate): each call reads a word or closes one.
fn first_reading(
  edit resolver: Resolver,
  generics: Generics,
  open: [Open],
  words: [Word],
) -> Term? {
  resolver.budget.spend(open.size)
  inner = open[open.size - 1]
  if words.first() is some(word) and has_room(resolver, inner) {
    next = if word.has_of { open + [Open { term: word.term }] } else { given(open, word.term) }
    if first_reading(edit resolver, generics, next, words[1..]) is some(term) { return term }
  }

  outer = open[..open.size - 1]
  if inner.arguments.is_empty() or (outer.is_empty() and not words.is_empty()) { return none }
  term = try closed(edit resolver, generics, inner)
  if outer.is_empty() {
    term
  } else {
    first_reading(edit resolver, generics, given(outer, term), words)
  }
}

fn has_room(resolver: Resolver, open: Open) -> Bool {
  resolver.terms.node(open.term).child(open.arguments.size) is not none
}

// Gives an argument to the innermost word.
fn given(open: [Open], argument: Term) -> List<Open> {
  var next = copy open
  next[open.size - 1].arguments.push(argument)
  next
}

// Returns the term that's spelled with just these arguments, if there is one.
fn closed(edit resolver: Resolver, generics: Generics, open: Open) -> Term? {
  // Even a list or a map can be too deep, through a default that its words leave out.
  match resolver.terms.node(open.term) {
    :list(_) => problems.unless_too_deep(() => resolver.terms.add(:list(open.arguments[0])))
    :map(_) => problems.unless_too_deep(() => resolver.terms.add(:map(open.arguments[0])))
    :application(use) => defaults.application_needing(edit resolver, generics, Application {
      definition: use.definition,
      name: use.name,
      arguments: open.arguments,
    })
    else => panic("nothing else has an \"of\"")
  }
}
