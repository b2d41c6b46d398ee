// A record while it's being built. The order of its fields is left to layout.stet.

import ./terms { Property, Term, Terms }

pub type Shape { pub readonly fields: Map<Text, Property> }

pub fn Shape.new() -> Shape { Shape { fields: Map() } }

pub fn Shape.put(edit self, property: Property) { @fields[property.name] = property }

pub fn Shape.remove(edit self, name: Str) { _ = @fields.swap_remove(name) }

pub fn Shape.spread(edit self, other: Shape, is_optional: Bool) {
  for _, field in other.fields {
    @put(Property { ..field, is_optional: field.is_optional or is_optional })
  }
}

pub fn Shape.term(self, edit terms: Terms) -> Term { terms.add_record(@fields.values()) }
