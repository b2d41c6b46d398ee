// Checks definitions, and then creates the concrete ones that some roots reach.

import ./catalog { Catalog }
import ./circularity
import ./concrete { Concrete, ConcreteField, Expansion, Instance }
import ./growth
import ./names { Names, Taken }
import ./problems { Fault, NameClash, Problem }
import ./requirements { Checker }
import ./resolver { Resolver, Scope, scope_of }
import ./spelling { Speller }
import ./syntax { Definition, Schema }
import ./terms { Term }

// There's only an Expander for definitions that have passed every check.
pub type Expander { resolver: Resolver, checker: Checker, speller: Speller, names: Names }

pub fn Expander.new(definitions: [Definition], max_steps: Int?) -> Expander fails Problem {
  var resolver = Resolver(Catalog(definitions), max_steps), checker = Checker()
  bodies = resolver.resolve_definitions()

  // Requirements are checked by unfolding definitions, which is only safe after the other two.
  growth.check(edit resolver, bodies)
  circularity.check(edit resolver, bodies)
  checker.check_definitions(edit resolver, bodies)
  Expander { resolver, checker, speller: Speller(), names: Names() }
}

pub fn Expander.expand(edit self, roots: [Schema]) -> Expansion fails Problem {
  for index, root in roots { problems.at(:root(index), () => @check_root(root)) }
  concrete_roots = List.filled_by(roots.size, index => {
    problems.at(:root(index), () => @render(roots[index], Scope {}))
  })

  // Rendering a body names the applications in it, which adds them to this loop's work.
  var instances = List<(Text, Instance)>()
  while instances.size < @names.by_term.size {
    term = copy @names.by_term.key_at(instances.size)
    template = copy @resolver.terms.application(term).name
    instance = problems.at(:definition(template), () => @instantiate(term))
    instances.push((@names.by_term[term], instance))
  }

  instances.sort_with((a, b) => a.0 < b.0)
  Expansion { roots: concrete_roots, definitions: Map.of_pairs(instances) }
}

fn Expander.check_root(edit self, root: Schema) {
  @resolver.catalog.check_root(root)
  term = @resolver.resolve(root, Scope {})
  @checker.check_uses(edit @resolver, term)
}

fn Expander.instantiate(edit self, term: Term) -> Instance {
  // The earlier checks imply this one, but the output doesn't have to rely on that argument.
  @checker.check_uses(edit @resolver, term)

  application = copy @resolver.terms.application(term)
  definitions = @resolver.catalog.definitions
  description = @resolver.terms.describe(term)
  @resolver.budget.spend_on(description)
  Instance {
    template: application.name,
    application: description,
    body: @render(definitions[application.definition].body, scope_of(application)),
  }
}

// This follows the written schema, and not its term, to keep the author's order of fields and
// members.
fn Expander.render(edit self, schema: Schema, scope: Scope) -> Concrete {
  @resolver.budget.spend_on_part(schema)
  match schema {
    :primitive(primitive) => :primitive(primitive)
    :literal(literal) => :literal(literal)
    :list(item) => :list(@render(item, scope))
    :map(value) => :map(@render(value, scope))
    :record(fields) => :record(fields.map(field => ConcreteField {
      name: field.name,
      schema: @render(field.schema, scope),
      is_optional: field.is_optional,
    }))
    :union(members) => {
      rendered = members.map(member => @render(member, scope))

      // Removing repeats reads the whole of each member, and does so again at each level of
      // nesting.
      for member in rendered { @resolver.budget.spend_on_whole(member) }
      flat_union(rendered)
    }
    :named(_, _) => {
      term = @resolver.resolve(schema, scope)
      @render_term(term)
    }
  }
}

// An argument is rendered in canonical order, since equal applications may be written differently.
// allow(may-not-terminate): a term is at most max_nesting deep.
fn Expander.render_term(edit self, term: Term) -> Concrete {
  @resolver.budget.spend(1)
  @resolver.budget.spend_on(@resolver.terms.label(term))
  match @resolver.terms.node(term) {
    :primitive(primitive) => :primitive(primitive)
    :literal(literal) => :literal(literal)
    :list(item) => :list(@render_term(item))
    :map(value) => :map(@render_term(value))
    :record(properties) => :record((copy properties).map(property => ConcreteField {
      name: property.name,
      schema: @render_term(property.term),
      is_optional: property.is_optional,
    }))
    :union(members) => :union((copy members).map(member => @render_term(member)))
    :application(_) => :reference(@name_of(term))
    :parameter(_) => panic("a root has no parameters, so nor have the arguments that come from it")
  }
}

fn flat_union(take members: List<Concrete>) -> Concrete {
  var distinct = Set<Concrete>()
  for member in members {
    if member is :union(inner) { distinct.extend(inner) } else { distinct.add(member) }
  }

  flat = distinct.keys()
  if flat.size == 1 { flat[0] } else { :union(flat) }
}

fn Expander.name_of(edit self, term: Term) -> Text {
  if @names.by_term.get(term) is some(name) { return name }
  name = @speller.name(@resolver.terms, term)
  @names.assign(term, name) catch Taken(taken) {
    first = @resolver.terms.describe(taken.owner)
    fail Fault.name_clash(NameClash { name, first, second: @resolver.terms.describe(term) })
  }

  name
}
