// Lists the fields of a built record in the order that the output gives them.
//
// A term has its fields sorted, so this follows the written schemas. It only says where each field
// comes from. Rendering a field names the applications in it, so that's left for those that stay.

import ./budget { Budget }
import ./lineup { Lineup }
import ./resolver { Resolver, Scope, scope_of }
import ./shapes
import ./syntax { Entry, Field, Schema }
import ./terms { Term }

pub data Placed { name: Text, is_optional: Bool, source: Source }

// A field is written in some definition or root, or else is part of an argument.
pub type Source = written(read Schema, Frozen<Scope>) | argument(Term)

// Remembers the fields of each application that has been spread.
pub type Layouts { known: Map<Term, List<Placed>> }

pub fn Layouts.new() -> Layouts { Layouts { known: Map() } }

// The work on one built record. It can be paused, so a long chain of spreads needs no recursion.
// Each of `open` but the last is at a spread of the next.
type Draft { open: List<Open> }

// A built record, and its entries that are still to be applied.
type Open { entries: [Entry], scope: Frozen<Scope>, lineup: Lineup<Placed> = Lineup() }

// What a spread copies.
type Copied = fields(List<Placed>) | built(Open) | application(Term)

// The entries must have been checked, and the scope can't have parameters.
pub fn Layouts.fields(
  edit self,
  edit resolver: Resolver,
  entries: [Entry],
  scope: Frozen<Scope>,
) -> List<Placed> {
  from self, resolver, entries

  var draft = Draft { open: [Open { entries, scope }] }
  while draft.advance(edit resolver) is some(use) {
    draft.spread(@of_application(edit resolver, use), edit resolver.budget)
  }

  draft.close()
}

fn Layouts.of_application(edit self, edit resolver: Resolver, first: Term) -> List<Placed> {
  // Each of these drafts is of an application's body, and waits for the next.
  var waiting = List<(Term, Draft)>(), use = first
  loop {
    if not @known.has(use) {
      match take body_of(edit resolver, use) {
        :fields(fields) => @known[use] = fields
        :built(record) => waiting.push((use, Draft { open: [record] }))
        :application(_) => panic("only the last of some aliases is laid out")
      }
    }

    var (owner, draft) = waiting.pop() else return @known[use]
    if owner != use { draft.spread(copy @known[use], edit resolver.budget) }
    if draft.advance(edit resolver) is some(needed) {
      waiting.push((owner, draft))
      use = needed
    } else {
      @known[owner] = draft.close()
      use = owner
    }
  }
}

fn body_of(edit resolver: Resolver, use: Term) -> Copied {
  definitions = resolver.catalog.definitions
  application = copy resolver.terms.application(use)
  copied(edit resolver, definitions[application.definition].body, Frozen.of(scope_of(application)))
}

// Applies the entries to their end, or until one spreads an application, which it returns.
fn Draft.advance(edit self, edit resolver: Resolver) -> Term? {
  from constants

  loop {
    edit record = @open[@open.size - 1]
    entry = record.entries.first() else {
      if @open.size == 1 { return none }
      @spread(@close(), edit resolver.budget)
      continue
    }

    match entry {
      :field(field) => record.lineup.put(field.name, as_written(field, record.scope))
      :removal(name) => record.lineup.remove(name)
      :spread(source) | :optional_spread(source) => {
        match take copied(edit resolver, source, record.scope) {
          :fields(fields) => @spread(fields, edit resolver.budget)
          :built(inner) => @open.push(inner)
          :application(use) => return use
        }

        continue
      }
    }

    record.entries = record.entries[1..]
  }
}

// Applies the next entry, which is a spread that copies these fields.
fn Draft.spread(edit self, take fields: List<Placed>, edit budget: Budget) {
  edit record = @open[@open.size - 1]
  for field in take fields {
    shapes.pay_for(field.name, edit budget)
    is_optional = field.is_optional or record.entries[0] is :optional_spread(_)
    record.lineup.put(field.name, Placed { ..field, is_optional })
  }

  record.entries = record.entries[1..]
}

// Takes off the last record, and returns its fields.
fn Draft.close(edit self) -> List<Placed> { @open.remove(@open.size - 1).lineup.in_order() }

fn as_written(field: Field, scope: Frozen<Scope>) -> Placed {
  from field

  Placed { name: field.name, is_optional: field.is_optional, source: :written(field.schema, scope) }
}

fn copied(edit resolver: Resolver, schema: Schema, scope: Frozen<Scope>) -> Copied {
  from schema

  // A union can only be spread if its members are all the same.
  var first: read Schema = schema
  while first is :union(members) {
    resolver.budget.spend(1)
    first = members[0]
  }

  resolver.budget.spend_on_part(first)
  match first {
    :record(fields) => :fields(fields.map(field => as_written(field, scope)))
    :built(entries) => :built(Open { entries, scope })
    else => {
      lead = resolver.follow(resolver.build(resolver.resolve(first, scope.value)))
      if lead.last is some(use) { return :application(use) }
      :record(properties) = resolver.terms.node(lead.end) else panic("only a record is spread")
      :fields(properties.map(each => {
        Placed { name: each.name, is_optional: each.is_optional, source: :argument(each.term) }
      }))
    }
  }
}
