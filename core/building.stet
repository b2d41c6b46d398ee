// Turns each built record into the record that it stands for, so that it's the same term as that
// record written out.

part of resolver

// `height` is how deep the building goes, through every spread. It's kept so that a chain is too
// deep or not, whichever of its links were built first.
data Built { term: Term, height: Int = 0 }

// A term leads through any aliases to `end`, which is the body of the application `last`.
pub data Lead { end: Term, last: Term? = none, height: Int = 0 }

// Returns a term with each of its records built. It takes no steps if there are none to build.
pub fn Resolver.build(edit self, term: Term) -> Term { @measured(term).term }

fn Resolver.measured(edit self, term: Term) -> Built {
  if not @terms.has_steps(term) { return Built { term } }
  if @built.get(term) is some(known) { return known }
  built = @build_anew(term)
  if built.height > max_nesting { fail Fault.too_deep }
  @built[term] = built
  built
}

// allow(deep-input): the tests build records that are this deep, in each way.
fn Resolver.build_anew(edit self, term: Term) -> Built {
  max_depth max_nesting

  @budget.spend_on(@terms.label(term))
  @budget.spend(@terms.node(term).children().size)
  var node = copy @terms.node(term), height = 0
  match edit node {
    :primitive(_) | :literal(_) | :parameter(_) => {}
    :list(inner) | :map(inner) => @build_part(edit inner, edit height)
    :record(properties) => for edit each in properties { @build_part(edit each.term, edit height) }
    :built(steps) => for edit step in steps {
      @build_part(edit step.term, edit height)
      if step.action is :spread(_) { height = max(height, @follow(step.term).height) }
    }
    :union(members) => for edit member in members { @build_part(edit member, edit height) }
    :application(use) => for edit each in use.arguments { @build_part(edit each, edit height) }
  }

  built = match node {
    :built(steps) => @shape_from(steps).term(edit @terms, edit @budget)
    :union(members) => @terms.add_union(members, edit @budget)
    else => @terms.add(node)
  }

  Built { term: built, height: height + 1 }
}

fn Resolver.build_part(edit self, edit part: Term, edit height: Int) {
  built = @measured(part)
  @budget.spend(@terms.parameters(built.term).size)
  part = built.term
  height = max(height, built.height)
}

// Follows a term that has been built through its aliases, of which there may be any number.
pub fn Resolver.follow(edit self, term: Term) -> Lead {
  var route = List<(Term, Int)>(), next = term
  while @terms.node(next) is :application(_) and not @leads.has(next) {
    @budget.spend(1)
    body = @measured(@written_body(next))
    route.push((next, body.height))
    next = body.term
  }

  var lead = @leads.get(next) else Lead { end: next }
  for (alias, height) in reverse route {
    lead = Lead { end: lead.end, last: lead.last else alias, height: max(lead.height, height) }
    @leads[alias] = lead
  }

  lead
}

fn Resolver.shape_from(edit self, steps: [Step]) -> Shape {
  var shape = Shape()
  for step in steps { @take_step(edit shape, step) }
  shape
}

// The step's term must have been built.
pub fn Resolver.take_step(edit self, edit shape: Shape, step: Step) {
  match step.action {
    :field(name, is_optional) => {
      shape.put(Property { name, term: step.term, is_optional }, edit @budget)
    }
    :spread(is_optional) => {
      shape.spread(@shape_of(@follow(step.term).end), is_optional, edit @budget)
    }
    :removal(name) => shape.remove(name, edit @budget)
  }
}

// Returns what a spread of this term copies. The term must have been built and followed. If it
// isn't a record, spreads.stet refuses it where it's written. It copies nothing here, so that a
// definition which only builds on that one isn't blamed first.
// allow(may-not-terminate): a term is at most max_nesting deep.
pub fn Resolver.shape_of(edit self, term: Term) -> Shape {
  var shape = Shape()
  match @terms.node(term) {
    :record(properties) => for property in properties { shape.put(property, edit @budget) }
    :built(steps) => return @shape_from(copy steps)
    :parameter(_) => return Shape.of_parameter(term)
    else => {}
  }

  shape
}
