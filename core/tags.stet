// Tells records apart by their tags. A tag is a field whose schema is one value, and a record can't
// fit another whose tag of that name has a different value.

import ./bounds { Bounds }
import ./resolver { Resolver }
import ./terms { Term }

// For each tag that all of some records have, those of them that have each value.
pub type Tags { by_name: Map<Text, Groups> }

type Groups = Map<Term, List<Term>>

pub fn Tags.new(edit resolver: Resolver, edit known: Bounds, records: [Term]) -> Tags {
  var tags = Tags { by_name: Map() }
  smallest = records.min_by(record => resolver.terms.label(record).size) else return tags
  for name in known.names(edit resolver, [known.shape(edit resolver, smallest)]) {
    tags.by_name[name] = grouped(edit resolver, edit known, records, name) else continue
  }

  tags
}

// Returns the only records that a term may fit, by the tag that leaves the fewest, or none if it
// has none of their tags. The term has to be a record or a parameter.
pub fn Tags.matching(self, edit resolver: Resolver, edit known: Bounds, term: Term) -> List<Term>? {
  var fewest: [Term]? = none
  for name, groups in @by_name {
    value = value_of(edit resolver, edit known, term, name) else continue
    group = groups.get(value) else return []
    if group.size <= (fewest?.size else group.size) { fewest = group }
  }

  copy try fewest
}

fn grouped(edit resolver: Resolver, edit known: Bounds, records: [Term], name: Str) -> Groups? {
  var groups = Groups()
  for record in records {
    groups.get_or_insert(try value_of(edit resolver, edit known, record, name), []).push(record)
  }

  groups
}

fn value_of(edit resolver: Resolver, edit known: Bounds, term: Term, name: Str) -> Term? {
  field = try known.trail(edit resolver, known.shape(edit resolver, term), name).field
  resolver.only_value(field.term)
}
