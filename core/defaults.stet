// Tells which of an application's arguments are just its defaults. Call `resolve_definitions`
// first.

part of resolver

// Returns how many arguments are left once those at the end that equal their defaults are taken
// off. The application must have been built, and mustn't contain parameters.
pub fn Resolver.needed_arguments(edit self, use: Term) -> Int {
  scope = scope_of(@terms.application(use))
  var count = scope.arguments.size
  while count > 0 and @is_default(scope, count - 1) { count -= 1 }
  count
}

// Returns the application that needs just these arguments, if there is one. There has to be at
// least one of them. Its requirements aren't checked.
pub fn Resolver.application_needing(edit self, written: Application) -> Term? {
  count = written.arguments.size
  parameters = @catalog.definitions[written.definition].parameters
  if count < parameters.size and parameters[count].default is none { return none }
  if @is_default(scope_of(written), count - 1) { return none }
  problems.unless_too_deep(() => @build(@apply(written)))
}

// The scope needn't have the arguments after this position.
fn Resolver.is_default(edit self, scope: Scope, position: Int) -> Bool {
  owner = scope.owner else panic("it's an application's scope")
  generic = @build(@generic_defaults.get(Slot { definition: owner, position }) else return false)
  argument = scope.arguments[position]

  // A large default would be slow to fill in for each use that gives something else.
  if @terms.parameters(generic).is_empty() { return generic == argument }
  if not @may_become(generic, argument) { return false }
  definitions = @catalog.definitions
  default = definitions[owner].parameters[position].default else panic("it has been resolved")
  problems.unless_too_deep(() => @build(@resolve(default, scope))) == argument
}

// Returns false if the outside of a built term shows that no arguments could make it the other.
fn Resolver.may_become(edit self, generic: Term, other: Term) -> Bool {
  match @terms.node(generic) {
    :parameter(_, _) => true
    :recipe(_) => @terms.node(other).is_record()
    :union(members) => members.all(member => {
      @budget.spend(1)
      not @terms.parameters(member).is_empty() or @terms.has_member(other, member, edit @budget)
    })
    else => {
      @budget.spend_on(@terms.label(other))
      @terms.label(generic) == @terms.label(other)
    }
  }
}
