// Tells records apart by their tags. A tag is a field whose schema is one value, and a record can't
// fit another whose tag of that name has a different value.
//
// That gives two shortcuts, neither of which changes a verdict. `Tags` picks out the members of a
// union that a record may fit, so that it isn't compared with the others. `conflict` lets the Judge
// stop at two records' tags, so that it doesn't go on to their other fields.

import ./bounds { Bounds }
import ./problems
import ./resolver { Resolver }
import ./terms { Term }

// For each tag that all of some records have, those of them that have each value.
pub type Tags { by_name: Map<Text, Groups> }

type Groups = Map<Term, List<Term>>

pub fn Tags.new(edit resolver: Resolver, edit bounds: Bounds, records: [Term]) -> Tags {
  var tags = Tags { by_name: Map() }
  smallest = records.min_by(record => resolver.terms.label(record).size) else return tags
  for name in bounds.names(edit resolver, [bounds.shape(edit resolver, smallest)]) {
    tags.by_name[name] = grouped(edit resolver, edit bounds, records, name) else continue
  }

  tags
}

// Returns the only records that a term may fit, by the tag that leaves the fewest, or none if it
// has none of their tags. The term has to be a record or a parameter.
pub fn Tags.possible_fits(
  self,
  edit resolver: Resolver,
  edit bounds: Bounds,
  term: Term,
) -> List<Term>? {
  var fewest: [Term]? = none
  for name, groups in @by_name {
    value = value_of(edit resolver, edit bounds, term, name) else continue
    group = groups.get(value) else return []
    if group.size <= (fewest?.size else group.size) { fewest = group }
  }

  copy try fewest
}

// Returns whether each of two built terms is just one value, and those differ.
pub fn conflict(edit resolver: Resolver, actual: Term, expected: Term) -> Bool {
  if actual == expected { return false }
  wanted = only_value(edit resolver, expected) else return false
  only_value(edit resolver, actual) is some(given) and given != wanted
}

fn grouped(edit resolver: Resolver, edit bounds: Bounds, records: [Term], name: Str) -> Groups? {
  var groups = Groups()
  for record in records {
    groups.get_or_insert(try value_of(edit resolver, edit bounds, record, name), []).push(record)
  }

  groups
}

fn value_of(edit resolver: Resolver, edit bounds: Bounds, term: Term, name: Str) -> Term? {
  field = try bounds.trail(edit resolver, bounds.shape(edit resolver, term), name).field
  only_value(edit resolver, field.term)
}

// Returns the literal that a built term is, directly or through aliases, if it's one.
fn only_value(edit resolver: Resolver, term: Term) -> Term? {
  end = try problems.unless_too_deep(() => resolver.follow(term).end)
  if resolver.terms.node(end) is :literal(_) { end } else { none }
}
