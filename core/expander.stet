// Checks definitions, and then creates the concrete ones that some roots reach.

part proofs/expander

import ./catalog { Catalog }
import ./circularity
import ./concrete { Concrete, ConcreteField, Expansion, Instance }
import ./generics { Generics }
import ./growth
import ./layout { Layouts, Placed }
import ./names { Names, Taken }
import ./problems { Fault, NameClash, Problem }
import ./requirements { Checker }
import ./resolver { Resolver, Scope, scope_of }
import ./spelling { Speller }
import ./spreads { Spreads }
import ./syntax { Definition, Schema, max_nesting }
import ./terms { Term }

// A body, and a record that's spread into it, can each be as deep as the limit.
const max_output_depth = 2 * max_nesting

// There's only an Expander for definitions that have passed every check.
pub type Expander {
  resolver: Resolver,
  checker: Checker,
  spreads: Spreads,
  layouts: Layouts,
  speller: Speller,
  names: Names,
}

pub fn Expander.new(definitions: [Definition], max_steps: Int?) -> Expander fails Problem {
  var resolver = Resolver(Catalog(definitions), max_steps)
  generics = Frozen.of(Generics(edit resolver))
  var checker = Checker(generics), spreads = Spreads(generics)

  // The order of these checks decides which fault is reported, and each makes the next ones safe.
  // Growth is first, so that `type A<T> = A<list<T>>`, which is a circle too, is refused as growth.
  growth.check_without_recipes(edit resolver, generics.value)

  // After this, following aliases comes to an end, and any circle that's left has a spread in it.
  circularity.check(edit resolver, generics.value)
  if generics.notes.any(each => not each.recipes.is_empty()) {
    // After this, building a recipe comes to an end, which the rest of the search for growth needs.
    circularity.check_spreads(edit resolver, generics.value)
    growth.check_with_recipes(edit resolver, generics.value)

    // This may compare an argument with its requirement, so it has to come after growth. It comes
    // before the requirements, since a record that can't be built would only seem to lack fields.
    spreads.check_definitions(edit resolver, edit checker)
  }

  // Comparing schemas unfolds definitions, which only ends if none of them grows.
  checker.check_definitions(edit resolver)
  Expander {
    resolver,
    checker,
    spreads,
    layouts: Layouts(),
    speller: Speller(generics),
    names: Names(),
  }
}

pub fn Expander.expand(edit self, roots: [Schema]) -> Expansion fails Problem {
  proved require @names.by_term.is_empty()

  claim if succeeds { result.roots.size == roots.size }
  claim if succeeds { result.defines_every_reference() }
  claim if succeeds { result.needs_every_definition() }

  // Each application that was named has a definition to itself.
  claim if succeeds { result.definitions.size == @names.by_term.size }
  claim if succeeds {
    every name in @names.given() { result.definitions.has(name) }
  }

  for index, root in roots { problems.in_root(index, () => @check_root(root)) }
  concrete_roots = List.filled_by(roots.size, index => {
    problems.in_root(index, () => @render(roots[index], Scope {}))
  })

  prove names_only([], @names.given(), :union(concrete_roots))

  // Rendering a body names the applications in it, which adds them to this loop's work.
  var instances = List<(Text, Instance)>()
  while instances.size < @names.by_term.size {
    invariant is_progress(@names.given(), concrete_roots, instances)

    term = copy @names.by_term.key_at(instances.size)
    template = copy @resolver.terms.application(term).name
    instance = problems.in_definition(template, () => @instantiate(term))
    instances.push((@names.by_term.value_at(instances.size), instance))
  }

  sorted_expansion(concrete_roots, instances, proof_only(@names.given()))
}

// `names` has each instance's name, in the order that they were found.
fn sorted_expansion(
  take roots: List<Concrete>,
  take instances: List<(Text, Instance)>,
  names: ProofOnly<[Text]>,
) -> Expansion {
  proved require names.size == instances.size, instances.all_distinct(pair => pair.0)
  proved require is_progress(names, roots, instances)

  claim result.roots == old roots and result.definitions.size == old instances.size
  claim every name in names { result.definitions.has(name) }
  claim result.defines_every_reference() and result.needs_every_definition()

  spec found = instances
  instances.sort_with((a, b) => a.0 < b.0)
  expansion = Expansion { roots, definitions: Map.of_pairs(instances) }
  prove every name, instance in expansion.definitions { found.has((name, instance)) }
  prove every name in names { expansion.definitions.keys().has(name) }
  prove every kept: List<Text> {
    if expansion.can_do_with(kept) {
      every at in 0..names.size { kept.has(names[at]) }
    }
  } by {
    needed_names_are_kept(names, expansion, found, kept, names.size)
  }

  expansion
}

fn Expander.check_root(edit self, root: Schema) {
  @resolver.catalog.check_root(root)
  (term, notes) = @resolver.resolve_with_notes(root, Scope {})
  @spreads.check_root(edit @resolver, edit @checker, notes)
  @checker.check_uses(edit @resolver, term)
}

fn Expander.instantiate(edit self, term: Term) -> Instance {
  claim if succeeds {
    names_only((old @names).given(), @names.given(), result.body)
  }

  // The earlier checks imply this one, but the output doesn't have to rely on that argument.
  @checker.check_uses(edit @resolver, term)

  application = copy @resolver.terms.application(term)
  definitions = @resolver.catalog.definitions
  Instance {
    template: application.name,
    application: @resolver.describe(term),
    body: @render(definitions[application.definition].body, scope_of(application)),
  }
}

// This follows the written schema, and not its term, to keep the author's order of fields and
// members. `room` is how many more levels there may be, here and in `render_term` together.
// allow(deep-input): there's only room for max_output_depth levels.
fn Expander.render(
  edit self,
  schema: Schema,
  scope: Scope,
  room: Int = max_output_depth,
) -> Concrete {
  decreases room
  claim if succeeds { names_only((old @names).given(), @names.given(), result) }

  if room <= 0 { fail Fault.too_deep }
  @resolver.budget.spend_on_part(schema)
  match schema {
    :primitive(primitive) => :primitive(primitive)
    :literal(literal) => :literal(literal)
    :list(item) => :list(@render(item, scope, room - 1))
    :map(value) => :map(@render(value, scope, room - 1))
    :record(fields) => :record(fields.map(field => ConcreteField {
      name: field.name,
      schema: @render(field.schema, scope, room - 1),
      is_optional: field.is_optional,
    }))
    :built(entries) => {
      @resolver.budget.spend(scope.arguments.size)
      fields = @layouts.fields(edit @resolver, entries, Frozen.of(copy scope))
      :record(fields.map(field => ConcreteField {
        name: field.name,
        schema: match field.source {
          :written(written, its_scope) => @render(written, its_scope.value, room - 1)
          :argument(term) => @render_term(term, room - 1)
        },
        is_optional: field.is_optional,
      }))
    }
    :union(members) => {
      rendered = members.map(member => @render(member, scope, room - 1))

      // Removing repeats reads the whole of each member, and does so again at each level of
      // nesting.
      for member in rendered { @resolver.budget.spend_on_whole(member) }
      prove names_only((old @names).given(), @names.given(), :union(rendered))
      flat_union(rendered)
    }
    :named(_, _) => {
      term = @resolver.build(@resolver.resolve(schema, scope))
      @render_term(term, room)
    }
  }
}

// An argument is rendered in canonical order, since equal applications may be written differently.
// allow(deep-input): there's only room for max_output_depth levels.
fn Expander.render_term(edit self, term: Term, room: Int) -> Concrete {
  decreases room
  claim if succeeds { names_only((old @names).given(), @names.given(), result) }

  if room <= 0 { fail Fault.too_deep }
  @resolver.budget.spend(1)
  @resolver.budget.spend_on(@resolver.terms.label(term))
  match @resolver.terms.node(term) {
    :primitive(primitive) => :primitive(primitive)
    :literal(literal) => :literal(literal)
    :list(item) => :list(@render_term(item, room - 1))
    :map(value) => :map(@render_term(value, room - 1))
    :record(properties) => :record((copy properties).map(property => ConcreteField {
      name: property.name,
      schema: @render_term(property.term, room - 1),
      is_optional: property.is_optional,
    }))
    :union(members) => :union((copy members).map(member => @render_term(member, room - 1)))
    :application(_) => :reference(@name_of(term))
    :parameter(_, _) | :recipe(_) =>
      panic("a root has no parameters, so nor have the arguments that come from it")
  }
}

fn flat_union(members: [Concrete]) -> Concrete {
  claim every name: Text {
    result.refers_to(name) == any member in members { member.refers_to(name) }
  }

  var distinct = Set<Concrete>()
  for at, member in members {
    invariant every name: Text {
      (any kept in distinct { kept.refers_to(name) })
        == any done in members[..at] { done.refers_to(name) }
    }

    if member is :union(inner) { distinct.extend(inner) } else { distinct.add(member) }
  }

  flat = distinct.keys()
  if flat.size == 1 { flat[0] } else { :union(flat) }
}

fn Expander.name_of(edit self, term: Term) -> Text {
  claim if succeeds { @names.by_term.get(term) == result }
  claim if succeeds {
    names_only((old @names).given(), @names.given(), :reference(result))
  }

  if @names.by_term.get(term) is some(name) { return name }
  name = @speller.name(edit @resolver, term)
  @names.assign(term, name) catch Taken(taken) {
    first = @resolver.describe(taken.owner)
    fail Fault.name_clash(NameClash { name, first, second: @resolver.describe(term) })
  }

  name
}
