// Checks that the arguments of each application meet their requirements. Inside a definition, all
// that's known about a parameter is its own requirement.

import ./catalog { Slot }
import ./fitting { Judge }
import ./generics { Generics }
import ./notes { Argument }
import ./problems { Fault, Problem, Unmet }
import ./resolver { Resolver, Scope, scope_of }
import ./rules { Goal }
import ./terms { Application, Term }

pub type Checker {
  generics: Frozen<Generics>,
  judge: Judge,
  checked: Set<Term>,
  // Each generic requirement, with these arguments for the parameters that it mentions.
  requirements: Map<(Term, List<Term>), Term>,
}

pub fn Checker.new(generics: Frozen<Generics>) -> Checker {
  Checker { generics, judge: Judge(generics), checked: Set(), requirements: Map() }
}

pub fn Checker.check_definitions(edit self, edit resolver: Resolver) fails Problem {
  // Parameters come first, so that a bad default isn't blamed on a body that relies on it.
  for owner, definition in resolver.catalog.definitions {
    problems.in_definition(definition.name, () => @check_parameters(edit resolver, owner))
  }

  for owner, definition in resolver.catalog.definitions {
    problems.in_definition(
      definition.name,
      () => @check_uses(edit resolver, @generics.bodies[owner]),
    )
  }
}

fn Checker.check_parameters(edit self, edit resolver: Resolver, owner: Int) {
  definition = resolver.catalog.definitions[owner]
  scope = resolver.generic_scope(owner)
  for position, parameter in definition.parameters {
    slot = Slot { definition: owner, position }
    if @generics.requirement(slot) is some(requirement) { @check_uses(edit resolver, requirement) }

    default = parameter.default else continue
    @check_uses(edit resolver, resolver.resolve(default, scope))
    if parameter.requirement is not none { @check_default(edit resolver, slot, scope) }
  }
}

// `scope` is the generic one of the parameter's definition.
fn Checker.check_default(edit self, edit resolver: Resolver, slot: Slot, scope: Scope) {
  Slot { definition: owner, position } = slot

  // A use that leaves out this argument leaves out the later ones too.
  definition = resolver.catalog.definitions[owner]
  resolver.budget.spend(position)
  resolver.budget.spend_on(definition.name)
  arguments = copy scope.arguments[..position]
  written = resolver.apply(Application { definition: owner, name: definition.name, arguments })
  use = resolver.build(written)
  @check_argument(edit resolver, use, scope_of(resolver.terms.application(use)), position)
}

// Checks just this argument or default.
pub fn Checker.check_one(edit self, edit resolver: Resolver, argument: Argument) {
  slot = argument.slot
  if argument.use is some(written) {
    use = resolver.build(written)
    @check_argument(edit resolver, use, scope_of(resolver.terms.application(use)), slot.position)
  } else {
    @check_default(edit resolver, slot, resolver.generic_scope(slot.definition))
  }
}

// Checks every application in a written term, innermost first. That includes those that are spread,
// and those in fields that are removed or replaced.
pub fn Checker.check_uses(edit self, edit resolver: Resolver, whole: Term) {
  for term in resolver.terms.innermost_first(whole, part => @checked.has(part)) {
    @checked.add(term)
    built = resolver.build(term)
    if resolver.terms.node(term) is not :application(_) { continue }
    scope = scope_of(resolver.terms.application(built))
    for position in 0..scope.arguments.size {
      @check_argument(edit resolver, built, scope, position)
    }
  }
}

// `scope` is that of `use`. The caller makes it once, as it's as large as all the arguments.
fn Checker.check_argument(
  edit self,
  edit resolver: Resolver,
  use: Term,
  scope: Scope,
  position: Int,
) {
  expected = @requirement(edit resolver, scope, position) else return
  actual = scope.arguments[position]
  mismatch = @judge.mismatch(edit resolver, Goal { actual, expected }) else return
  definition = resolver.catalog.definitions[resolver.terms.application(use).definition]
  fail Fault.unmet_requirement(Unmet {
    application: resolver.describe(use),
    parameter: definition.parameters[position].name,
    requirement: resolver.describe(expected),
    mismatch,
  })
}

// Returns what an application, whose scope this is, requires of one of its arguments.
fn Checker.requirement(edit self, edit resolver: Resolver, scope: Scope, position: Int) -> Term? {
  owner = scope.owner else panic("it's an application's scope")
  generic = try @generics.requirement(Slot { definition: owner, position })

  // A large requirement would be slow to resolve for each use, and most mention no parameter.
  mentioned = resolver.terms.parameters(generic).map(each => scope.arguments[each])
  if mentioned.is_empty() { return resolver.build(generic) }
  resolver.budget.spend(mentioned.size)
  if @requirements.get((generic, mentioned)) is some(known) { return known }
  definitions = resolver.catalog.definitions
  written = try definitions[owner].parameters[position].requirement
  term = resolver.build(resolver.resolve(written, scope))
  @requirements[(generic, mentioned)] = term
  term
}
