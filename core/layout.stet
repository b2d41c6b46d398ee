// Lists the fields of a built record in the order that the output gives them.
//
// A term has its fields sorted, so this follows the written schemas. It only says where each field
// comes from. Rendering a field names the applications in it, so that's left for those that stay.

import ./lineup { Lineup }
import ./resolver { Resolver, Scope, scope_of }
import ./shapes
import ./syntax { Entry, Field, Schema }
import ./terms { Term }

pub data Placed { name: Text, is_optional: Bool, source: Source }

// A field is written in some definition or root, or else is part of an argument.
pub type Source = written(read Schema, Frozen<Scope>) | argument(Term)

// Remembers the fields of each application that has been spread.
pub type Layouts { known: Map<Term, List<Placed>> }

pub fn Layouts.new() -> Layouts { Layouts { known: Map() } }

// The entries must have been checked, and the scope can't have parameters.
// allow(may-not-terminate): a record that has been built is at most max_nesting spreads deep.
pub fn Layouts.fields(
  edit self,
  edit resolver: Resolver,
  entries: [Entry],
  scope: Frozen<Scope>,
) -> List<Placed> {
  from self, resolver, entries

  var lineup = Lineup<Placed>()
  for entry in entries {
    match entry {
      :field(field) => lineup.put(field.name, as_written(field, scope))
      :spread(source) | :optional_spread(source) => {
        for field in @copied(edit resolver, source, scope) {
          shapes.pay_for(field.name, edit resolver.budget)
          is_optional = field.is_optional or entry is :optional_spread(_)
          lineup.put(field.name, Placed { ..field, is_optional })
        }
      }
      :removal(name) => lineup.remove(name)
    }
  }

  lineup.in_order()
}

fn as_written(field: Field, scope: Frozen<Scope>) -> Placed {
  from field

  Placed { name: field.name, is_optional: field.is_optional, source: :written(field.schema, scope) }
}

// Returns the fields that a spread of this schema copies.
fn Layouts.copied(
  edit self,
  edit resolver: Resolver,
  schema: Schema,
  scope: Frozen<Scope>,
) -> List<Placed> {
  from self, resolver, schema

  // A union can only be spread if its members are all the same.
  var first: read Schema = schema
  while first is :union(members) {
    resolver.budget.spend(1)
    first = members[0]
  }

  resolver.budget.spend_on_part(first)
  match first {
    :record(fields) => fields.map(field => as_written(field, scope))
    :built(entries) => @fields(edit resolver, entries, scope)
    else => {
      lead = resolver.follow(resolver.build(resolver.resolve(first, scope.value)))
      if lead.last is some(use) { return @of_application(edit resolver, use) }
      :record(properties) = resolver.terms.node(lead.end) else panic("only a record is spread")
      properties.map(each => {
        Placed { name: each.name, is_optional: each.is_optional, source: :argument(each.term) }
      })
    }
  }
}

fn Layouts.of_application(edit self, edit resolver: Resolver, use: Term) -> List<Placed> {
  if @known.get(use) is some(fields) { return fields }
  definitions = resolver.catalog.definitions
  application = copy resolver.terms.application(use)
  scope = Frozen.of(scope_of(application))
  fields = @copied(edit resolver, definitions[application.definition].body, scope)
  @known[use] = fields
  fields
}
