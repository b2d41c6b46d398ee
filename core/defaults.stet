// Tells which of an application's arguments are just its defaults, so that a name can leave them
// out.

import ./catalog { Slot }
import ./generics { Generics }
import ./problems
import ./resolver { Resolver, Scope, scope_of }
import ./terms { Application, Term }

// Returns how many arguments are left once those at the end that equal their defaults are taken
// off. The application must have been built, and mustn't contain parameters.
pub fn needed_arguments(edit resolver: Resolver, generics: Generics, use: Term) -> Int {
  scope = scope_of(resolver.terms.application(use))
  var count = scope.arguments.size
  while count > 0 and is_default(edit resolver, generics, scope, count - 1) { count -= 1 }
  count
}

// Returns the application that needs just these arguments, if there is one. There has to be at
// least one of them. Its requirements aren't checked.
pub fn application_needing(
  edit resolver: Resolver,
  generics: Generics,
  written: Application,
) -> Term? {
  count = written.arguments.size
  parameters = resolver.catalog.definitions[written.definition].parameters
  if count < parameters.size and parameters[count].default is none { return none }
  if is_default(edit resolver, generics, scope_of(written), count - 1) { return none }
  problems.unless_too_deep(() => resolver.build(resolver.apply(written)))
}

// The scope needn't have the arguments after this position.
fn is_default(edit resolver: Resolver, generics: Generics, scope: Scope, position: Int) -> Bool {
  owner = scope.owner else panic("it's an application's scope")
  generic = resolver.build(generics.default(Slot { definition: owner, position }) else return false)
  argument = scope.arguments[position]

  // A large default would be slow to fill in for each use that gives something else.
  if resolver.terms.parameters(generic).is_empty() { return generic == argument }
  if not may_become(edit resolver, generic, argument) { return false }
  definitions = resolver.catalog.definitions
  default = definitions[owner].parameters[position].default else panic("it has been resolved")
  problems.unless_too_deep(() => resolver.build(resolver.resolve(default, scope))) == argument
}

// Returns false if the outside of a built term shows that no arguments could make it the other.
fn may_become(edit resolver: Resolver, generic: Term, other: Term) -> Bool {
  match resolver.terms.node(generic) {
    :parameter(_, _) => true
    :recipe(_) => resolver.terms.node(other).is_record()
    :union(members) => members.all(member => {
      resolver.budget.spend(1)
      not resolver.terms.parameters(member).is_empty()
        or resolver.terms.has_member(other, member, edit resolver.budget)
    })
    else => {
      resolver.budget.spend_on(resolver.terms.label(other))
      resolver.terms.label(generic) == resolver.terms.label(other)
    }
  }
}
