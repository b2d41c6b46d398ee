// Turns each recipe into the record that it stands for, so that it's the same term as that
// record written out.
//
// Building one record may need a long chain of others. That work is kept in a list and not on the
// stack, since it can start at the bottom of a deep schema.

part of resolver

// `height` is the longest chain of recipes that the building goes through. It's kept so that
// a chain is too deep or not, whichever of its links were built first.
data Built { term: Term, height: Int = 0 }

// A term leads through any aliases to `end`, which is the body of the application `last`.
pub data Lead { end: Term, last: Term? = none, height: Int = 0 }

type Task = build(Term) | follow(Term)

// Returns a term with each of its recipes built. If it has none, this spends nothing from the
// budget.
pub fn Resolver.build(edit self, term: Term) -> Term {
  if @known_build(term) is some(built) { return built.term }
  @carry_out(:build(term))
  @built[term].term
}

// Follows a term that has been built through its aliases, of which there may be any number.
pub fn Resolver.follow(edit self, term: Term) -> Lead {
  if @known_lead(term) is some(lead) { return lead }
  @carry_out(:follow(term))
  @leads[term]
}

// Returns an application's body, with its arguments in place and its records built.
pub fn Resolver.unfold(edit self, term: Term) -> Term { @build(@written_body(term)) }

fn Resolver.written_body(edit self, term: Term) -> Term {
  if @written_bodies.get(term) is some(body) { return body }
  application = @terms.application(term)
  @budget.spend(application.arguments.size)
  body = @resolve(@catalog.definitions[application.definition].body, scope_of(application))
  @written_bodies[term] = body
  body
}

fn Resolver.known_build(self, term: Term) -> Built? {
  if @terms.has_recipe(term) { @built.get(term) } else { Built { term } }
}

fn Resolver.known_lead(self, term: Term) -> Lead? {
  if @terms.node(term) is :application(_) { @leads.get(term) } else { Lead { end: term } }
}

// A task is tried again once those that it needs are done, which happens at most twice.
fn Resolver.carry_out(edit self, first: Task) {
  // With each task is the number of recipes that wait for it.
  var pending: List<(Task, Int)> = [(first, 0)]
  while pending.pop() is some((task, waiting)) {
    needs = match task {
      :build(term) => @try_build(term)
      :follow(use) => @try_follow(use)
    }

    if needs.is_empty() { continue }
    is_recipe = task is :build(term) and @terms.node(term) is :recipe(_)
    depth = if is_recipe { waiting + 1 } else { waiting }
    if depth > max_nesting { fail Fault.too_deep }
    pending.push((task, waiting))
    for needed in reverse needs { pending.push((needed, depth)) }
  }
}

// What has been found out about a term's parts.
data Attempt { needs: List<Task> = [], height: Int = 0 }

// Builds a term, or else returns what has to be done first.
fn Resolver.try_build(edit self, term: Term) -> List<Task> {
  if @built.has(term) { return [] }
  @budget.spend_on(@terms.label(term))
  var node = copy @terms.node(term), attempt = Attempt {}
  match edit node {
    :primitive(_) | :literal(_) | :parameter(_, _) => {}
    :list(inner) | :map(inner) => @try_part(edit inner, edit attempt)
    :record(properties) => for edit each in properties { @try_part(edit each.term, edit attempt) }
    :recipe(operations) => for edit operation in operations {
      @try_part(edit operation.term, edit attempt, is_spread: operation.action is :spread(_))
    }
    :union(members) => for edit member in members { @try_part(edit member, edit attempt) }
    :application(use) => for edit each in use.arguments { @try_part(edit each, edit attempt) }
  }

  if not attempt.needs.is_empty() { return attempt.needs }
  height = if node is :recipe(_) { attempt.height + 1 } else { attempt.height }
  if height > max_nesting { fail Fault.too_deep }
  built = match node {
    :recipe(operations) => @shape_from(operations).term(edit @terms, edit @budget)
    :union(members) => @terms.add_union(members, edit @budget)
    else => @terms.add(node)
  }

  @built[term] = Built { term: built, height }
  []
}

fn Resolver.try_part(edit self, edit part: Term, edit attempt: Attempt, is_spread: Bool = false) {
  @budget.spend(1)
  built = @known_build(part) else return attempt.needs.push(:build(part))
  @budget.spend(@terms.parameters(built.term).size)
  part = built.term
  attempt.height = max(attempt.height, built.height)
  if not is_spread { return }
  lead = @known_lead(part) else return attempt.needs.push(:follow(part))
  attempt.height = max(attempt.height, lead.height)
}

// Finds where an application leads, or else returns what has to be done first.
fn Resolver.try_follow(edit self, use: Term) -> List<Task> {
  if @leads.has(use) { return [] }
  @budget.spend(1)
  written = @written_body(use)
  body = @known_build(written) else return [:build(written)]
  lead = @known_lead(body.term) else return [:follow(body.term)]
  height = max(lead.height, body.height)
  @leads[use] = Lead { end: lead.end, last: lead.last else use, height }
  []
}

fn Resolver.shape_from(edit self, operations: [Operation]) -> Shape {
  var shape = Shape()
  for operation in operations { @apply_operation(edit shape, operation) }
  shape
}

// The operation's term must have been built.
pub fn Resolver.apply_operation(edit self, edit shape: Shape, operation: Operation) {
  match operation.action {
    :field(name, is_optional) => {
      shape.put(Property { name, term: operation.term, is_optional }, edit @budget)
    }
    :spread(is_optional) => {
      shape.spread(@shape_of(@follow(operation.term).end), is_optional, edit @budget)
    }
    :removal(name) => shape.remove(name, edit @budget)
  }
}

// Returns what a spread of this term copies. The term must have been built and followed. If it
// isn't a record, spreads.stet refuses it where it's written. It copies nothing here, so that a
// definition which only builds on that one isn't blamed first.
// allow(may-not-terminate): once it's built, a record only spreads parameters, or records that
// spread just one.
pub fn Resolver.shape_of(edit self, term: Term) -> Shape {
  var shape = Shape()
  match @terms.node(term) {
    :record(properties) => for property in properties { shape.put(property, edit @budget) }
    :recipe(operations) => return @shape_from(copy operations)
    :parameter(_, _) => return Shape.of_parameter(term)
    else => {}
  }

  shape
}
