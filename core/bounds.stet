// Works out what's known of a field, inside a definition, when a parameter may bring it.

import ./catalog { Slot }
import ./generics { Generics }
import ./resolver { Resolver }
import ./shapes { Shape, pay_for }
import ./terms { Property, Term }

// Remembers the shape of each record, and of each parameter's requirement.
pub type Bounds { generics: Frozen<Generics>, shapes: Map<Term, Frozen<Shape>> }

// A field comes from the first of `parameters`, whose requirement has it from the second, and so
// on. With each is whether the field has been made optional on the way. `field` is what the last
// requirement says, or what the record does if no parameter can bring the field.
pub data Trail { parameters: Map<Term, Bool> = Map(), field: Property? = none }

pub fn Bounds.new(take generics: Frozen<Generics>) -> Bounds { Bounds { generics, shapes: Map() } }

// Returns all that's known of a parameter inside its definition, which is its requirement, built.
pub fn Bounds.of(self, edit resolver: Resolver, slot: Slot) -> Term? {
  resolver.build(try @generics.requirement(slot))
}

pub fn Bounds.shape(edit self, edit resolver: Resolver, term: Term) -> Frozen<Shape> {
  if @shapes.get(term) is some(known) { return known }
  shape = Frozen.of(@new_shape(edit resolver, term))
  @shapes[term] = shape
  shape
}

fn Bounds.new_shape(self, edit resolver: Resolver, term: Term) -> Shape {
  :parameter(slot, _) = resolver.terms.node(term) else return resolver.shape_of(term)
  bound = @of(edit resolver, slot) else return Shape()
  resolver.shape_of(resolver.follow(bound).end)
}

// Follows a field to where it comes from. The parameters that are `lacking` are taken not to have
// it.
//
// Only the last layer that can bring the field matters. An argument can leave the field to an
// earlier layer only if its requirement allows any value there, or none.
pub fn Bounds.trail(
  edit self,
  edit resolver: Resolver,
  start: Frozen<Shape>,
  name: Str,
  lacking: Set<Term> = Set(),
) -> Trail {
  var trail = Trail {}, shape = start, is_optional = false
  loop {
    pay_for(name, edit resolver.budget)
    at = shape.layers.find_last_where(layer => {
      pay_for(name, edit resolver.budget)
      not layer.hidden.has(name) and not lacking.has(layer.parameter)
    }) else break

    parameter = shape.layers[at].parameter
    is_optional = is_optional or shape.layers[at].is_optional
    trail.parameters[parameter] = is_optional
    shape = @shape(edit resolver, parameter)
  }

  if shape.fields.get(name) is some(field) {
    trail.field = Property { ..field, is_optional: is_optional or field.is_optional }
  }

  trail
}

// Returns whether the parameter's requirement lists the field without `?`.
pub fn Bounds.always_has(edit self, edit resolver: Resolver, parameter: Term, name: Str) -> Bool {
  shape = @shape(edit resolver, parameter)
  @trail(edit resolver, shape, name).field is some(field) and not field.is_optional
}

// Returns whether a shape has the field, optional or not, whatever its parameters stand for.
pub fn Bounds.lists(edit self, edit resolver: Resolver, shape: Shape, name: Str) -> Bool {
  shape.fields.has(name) or shape.layers.any(layer => {
    pay_for(name, edit resolver.budget)
    not layer.hidden.has(name) and @always_has(edit resolver, layer.parameter, name)
  })
}

// Returns the names that some shapes mention, or that the requirements behind them do, and then one
// more, which stands for all the others.
pub fn Bounds.names(edit self, edit resolver: Resolver, shapes: [Frozen<Shape>]) -> Set<Text> {
  var names = Set<Text>(), seen = Set<Term>(), pending = copy shapes
  while pending.pop() is some(shape) {
    for name, _ in shape.fields {
      pay_for(name, edit resolver.budget)
      names.add(name)
    }

    for layer in shape.layers {
      resolver.budget.spend(1)
      for name in layer.hidden {
        pay_for(name, edit resolver.budget)
        names.add(name)
      }

      if seen.add(layer.parameter) { pending.push(@shape(edit resolver, layer.parameter)) }
    }
  }

  var other = ""
  while not names.add(other) { other.add("_") }
  names
}

// Returns what a term leads to, through aliases and the requirements of parameters.
pub fn Bounds.widest(self, edit resolver: Resolver, term: Term) -> Term {
  var end = resolver.follow(term).end
  while resolver.terms.node(end) is :parameter(slot, _) {
    resolver.budget.spend(1)
    end = resolver.follow(@of(edit resolver, slot) else resolver.terms.add(:primitive(:any))).end
  }

  end
}
