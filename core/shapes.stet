// A record while it's being built. The order of its fields is left to layout.stet.
//
// Inside a definition, a parameter's fields aren't known. So a shape is some fields, and then the
// parameters that are spread over them, each of which may replace what comes before it.

import ./budget { Budget }
import ./terms { Operation, Property, Term, Terms }

pub type Shape { pub readonly fields: Map<Text, Property>, pub readonly layers: List<Layer> }

// A parameter that's spread. It brings any field that it has, unless that one's `hidden`, because
// it was removed or replaced afterward.
pub data Layer { parameter: Term, is_optional: Bool = false, hidden: Set<Text> = Set() }

pub fn Shape.new() -> Shape { Shape { fields: Map(), layers: [] } }

pub fn Shape.of_parameter(parameter: Term) -> Shape {
  Shape { fields: Map(), layers: [Layer { parameter }] }
}

pub fn Shape.put(edit self, property: Property, edit budget: Budget) {
  @remove(property.name, edit budget)
  @fields[property.name] = property
}

pub fn Shape.remove(edit self, name: Str, edit budget: Budget) {
  pay_for(name, edit budget)
  _ = @fields.swap_remove(name)
  for edit layer in @layers {
    pay_for(name, edit budget)
    layer.hidden.add(name)
  }
}

pub fn Shape.spread(edit self, other: Shape, is_optional: Bool, edit budget: Budget) {
  for _, field in other.fields {
    @put(Property { ..field, is_optional: field.is_optional or is_optional }, edit budget)
  }

  for layer in other.layers {
    budget.spend(1)
    for name in layer.hidden { pay_for(name, edit budget) }
    @layers.push(Layer { ..layer, is_optional: layer.is_optional or is_optional })
  }
}

pub fn pay_for(name: Str, edit budget: Budget) {
  budget.spend(1)
  budget.spend_on(name)
}

// Returns a plain record, unless a parameter is spread. Then it's a recipe that spreads
// nothing else, with each field or removal just after the spreads that it hides.
pub fn Shape.term(self, edit terms: Terms, edit budget: Budget) -> Term {
  for _, field in @fields { budget.spend(terms.parameters(field.term).size) }
  layers = @needed_layers()
  first = layers.first() else return terms.add_record(@fields.values())

  var places = Map<Text, Int>(), groups = List.filled(layers.size + 1, List<Operation>())
  for name in Set.of(@fields.keys()).union(first.hidden).keys().sorted() {
    place = layers.find_where(layer => not layer.hidden.has(name)) else layers.size
    places[name] = place
    groups[place].push(
      if @fields.get(name) is some(field) {
        Operation { action: :field(name, field.is_optional), term: field.term }
      } else {
        terms.removal(name)
      }
    )
  }

  for at, layer in layers {
    // A spread that lacks a field which an earlier spread may bring needs a record to itself.
    own = layer.hidden.keys().filter(name => (places.get(name) else 0) <= at).sorted()
    var term = layer.parameter
    if not own.is_empty() {
      whole: List<Operation> = [Operation { action: :spread(false), term }]
      term = terms.add(:recipe(whole + own.map(name => terms.removal(name))))
    }

    groups[at].push(Operation { action: :spread(layer.is_optional), term })
  }

  terms.add(:recipe(groups.flat_map(group => group)))
}

// Leaves out a layer if later ones of its parameter bring all that it does. Otherwise a chain of
// definitions that each spread the last twice would double the layers at each link.
fn Shape.needed_layers(self) -> List<Layer> {
  var needed = List<Layer>(), not_brought = Map<Term, Set<Text>>()
  for layer in reverse @layers {
    if edit not_brought.get(layer.parameter) is some(names) {
      if layer.hidden.has_all(names) { continue }
      names.retain_all(layer.hidden)
    } else {
      not_brought[layer.parameter] = layer.hidden
    }

    needed.push(layer)
  }

  needed.reversed()
}
