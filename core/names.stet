// Gives out names. Every name in the output comes from here.

import ./terms { Term }

// The terms are in the order that they were named.
pub type Names { pub readonly by_term: Map<Term, Text>, owners: Map<Text, Term> }

// The name already belongs to this term.
pub data Taken { owner: Term }

pub fn Names.new() -> Names { Names { by_term: Map(), owners: Map() } }

// Names a term that has no name yet.
pub fn Names.assign(edit self, term: Term, name: Str) fails Taken {
  require not @by_term.has(term)

  if @owners.get(name) is some(owner) { fail Taken { owner } }
  @by_term[term] = name
  @owners[name] = term
}
