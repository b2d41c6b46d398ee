// Gives out names. Every name in the output comes from here.

import ./terms { Term }

// The terms are in the order that they were named.
pub type Names { pub readonly by_term: Map<Term, Text>, owners: Map<Text, Term> }
  claim every term, name in @by_term { @owners.get(name) == term }
  claim every name, term in @owners { @by_term.get(term) == name }

// The name already belongs to this term.
pub data Taken { owner: Term }

pub fn Names.new() -> Names { Names { by_term: Map(), owners: Map() } }

// Returns the names in the order that they were given out.
pub spec fn Names.given(self) -> [Text] { @by_term.values() }

// Names a term that has no name yet.
pub fn Names.assign(edit self, term: Term, name: Str) fails Taken {
  require not @by_term.has(term)

  // A name is refused only if it's in use, and the names that were given out never change.
  claim fails == (any _, used in old @by_term { used == name })
  claim if succeeds {
    @by_term.get(term) == name and @given() == (old self).given() + [name]
  }

  claim every other: Term {
    other == term or @by_term.get(other) == (old @by_term).get(other)
  }

  if @owners.get(name) is some(owner) { fail Taken { owner } }
  @by_term[term] = name
  @owners[name] = term
}

pub proof fn names_are_never_shared(names: Names, first: Term, second: Term) {
  require names.by_term.has(first), names.by_term.has(second), first != second

  claim names.by_term[first] != names.by_term[second]
}
