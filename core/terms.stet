// Schemas in a canonical form, each stored once.
//
// Two schemas are equal if they differ only in the order of a record's fields, or in the order,
// grouping or repetition of a union's members. Equal schemas are the same Term, so comparing them
// is quick, and an argument that doubles in each round takes little room.
//
// A record with spreads or removals, which callers know as a built record, is first stored as a
// recipe: the operations that make it, as they're written. building.stet turns that into the record
// that it stands for. Only a record that spreads a parameter is still a recipe once it's built.

import ./budget { Budget }
import ./catalog { Slot }
import ./problems { Fault }
import ./syntax { Field, Literal, Primitive, Schema, max_nesting }

pub type Term = index of Terms.stored

pub type Node =
  | primitive(Primitive)
  | literal(Literal)
  | list(Term)
  | map(Term)
  // The properties are in order of their names.
  | record(List<Property>)
  | recipe(List<Operation>)
  // There are at least two members, all different and in the order of `is_before`. None is a union.
  | union(List<Term>)
  // The text is the parameter's name.
  | parameter(Slot, Text)
  | application(Application)

pub data Property { name: Text, term: Term, is_optional: Bool }

// An entry of a recipe. A removal's term is `any`, which is all that's then known of a field
// with that name.
pub data Operation { action: Action, term: Term }

// The Bools say whether the field, or each that's copied, is optional.
pub type Action = field(Text, Bool) | spread(Bool) | removal(Text)

// There's an argument for each of the definition's parameters.
pub data Application { definition: Int, name: Text, arguments: List<Term> }

pub type Terms { stored: List<Stored>, known: Map<Node, Term> }
  claim every node, term in @known { Int(term) < @stored.size and @stored[term].node == node }
  claim every at, each in @stored { @known.get(each.node) is some(term) and Int(term) == at }

// A term's node, and what's worked out about it once.
type Stored { node: Node, label: Text, depth: Int, parameters: List<Int>, has_recipe: Bool }

pub fn Terms.new() -> Terms { Terms { stored: [], known: Map() } }

pub fn Terms.node(self, term: Term) -> read Node { @stored[term].node }

pub fn Terms.application(self, term: Term) -> read Application {
  :application(application) = @node(term) else panic("the term is an application")
  application
}

// Says all about a term but its children. It doesn't depend on the order in which terms were added,
// or on the order of the definitions.
pub fn Terms.label(self, term: Term) -> Str { @stored[term].label }

// Returns the positions of the parameters that occur anywhere in a term.
pub fn Terms.parameters(self, term: Term) -> [Int] { @stored[term].parameters }

// Returns whether there's a recipe anywhere in a term.
pub fn Terms.has_recipe(self, term: Term) -> Bool { @stored[term].has_recipe }

// Returns the term for a node that's already in canonical form. For a record or a union, call
// `add_record` or `add_union`.
pub fn Terms.add(edit self, take node: Node) -> Term fails Fault {
  claim if succeeds { Int(result) < @stored.size and @node(result) == old node }
  claim @stored.size >= old @stored.size and @stored[..old @stored.size] == old @stored

  if @known.get(node) is some(term) { return term }
  children = node.children()
  depth = 1 + (children.map(child => @stored[child].depth).max() else 0)
  if depth > max_nesting { fail Fault.too_deep }
  @stored.push(Stored {
    node,
    label: label_of(node),
    depth,
    parameters: @parameters_in(node),
    has_recipe: node is :recipe(_) or children.any(child => @has_recipe(child)),
  })

  term = Term.at(@stored, @stored.size - 1)
  @known[node] = term
  term
}

fn Terms.parameters_in(self, node: Node) -> List<Int> {
  if node is :parameter(slot, _) { return [slot.position] }
  var positions = List<Int>()
  for child in node.children() { positions.extend(@parameters(child)) }
  positions.sort()
  positions.dedup()
  positions
}

pub fn Terms.add_record(edit self, take properties: List<Property>) -> Term fails Fault {
  properties.sort_with((a, b) => a.name < b.name)
  @add(:record(properties))
}

pub fn Terms.removal(edit self, name: Str) -> Operation {
  Operation { action: :removal(name), term: @add(:primitive(:any)) }
}

pub fn Terms.add_union(edit self, members: [Term], edit budget: Budget) -> Term fails Fault {
  require not members.is_empty()

  var flat = members.flat_map(member => @members(member, edit budget))
  flat.sort_with((a, b) => @is_before(a, b, edit budget))
  flat.dedup()
  if flat.size == 1 { flat[0] } else { @add(:union(flat)) }
}

// Returns the members of a union, or else the term alone. It pays for each and for its parameters.
pub fn Terms.members(self, term: Term, edit budget: Budget) -> List<Term> {
  members: List<Term> = if @node(term) is :union(inner) { inner } else { [term] }
  budget.spend(members.sum(member => 1 + @parameters(member).size))
  members
}

// Returns whether `members(term)` has the member, by binary search.
pub fn Terms.has_member(self, term: Term, member: Term, edit budget: Budget) -> Bool {
  :union(members) = @node(term) else return term == member
  members.get(members.partition_point(each => @is_before(each, member, edit budget))) == member
}

// Returns a term and its parts at any depth, each once and after its own parts. One that's done is
// left out, and isn't looked into.
pub fn Terms.innermost_first(self, term: Term, is_done: fn(Term) -> Bool) -> List<Term> {
  if is_done(term) { return [] }
  var found = Set<Term>(), open: List<(Term, Int)> = [(term, 0)]
  while open.pop() is some((whole, at)) {
    if @node(whole).child(at) is some(child) {
      open.push((whole, at + 1))
      if not is_done(child) and not found.has(child) { open.push((child, 0)) }
    } else {
      found.add(whole)
    }
  }

  found.into_list()
}

pub fn Node.is_record(self) -> Bool { self is :record(_) | :recipe(_) }

// Returns what a node itself spreads.
pub fn Node.sources(self) -> List<Term> {
  :recipe(operations) = self else return []
  operations.filter_map(operation => if operation.action is :spread(_) {
    operation.term
  } else {
    none
  })
}

pub fn Node.children(self) -> List<Term> {
  match self {
    :primitive(_) | :literal(_) | :parameter(_, _) => []
    :list(inner) | :map(inner) => [inner]
    :record(properties) => properties.map(property => property.term)
    :recipe(operations) => operations.map(operation => operation.term)
    :union(members) => members
    :application(application) => application.arguments
  }
}

// Returns `children().get(at)`, without copying the others.
pub fn Node.child(self, at: Int) -> Term? {
  match self {
    :primitive(_) | :literal(_) | :parameter(_, _) => none
    :list(inner) | :map(inner) => if at == 0 { inner } else { none }
    :record(properties) => properties.get(at)?.term
    :recipe(operations) => operations.get(at)?.term
    :union(members) => members.get(at)
    :application(application) => application.arguments.get(at)
  }
}

fn label_of(node: Node) -> Text {
  match node {
    :primitive(primitive) => primitive.name
    :literal(literal) => literal.text()
    :list(_) => "list"
    :map(_) => "map"
    :record(properties) => {
      "\{{properties.map(each => syntax.field_label(each.name, each.is_optional)).join(",")}}"
    }
    :recipe(operations) => "({operations.map(operation => operation.action.label()).join(",")})"
    :union(_) => "|"
    :parameter(_, name) => "${name}"
    :application(application) => application.name
  }
}

fn Action.label(self) -> Text {
  match self {
    :field(name, is_optional) => syntax.field_label(name, is_optional)
    :spread(is_optional) => if is_optional { "...?" } else { "..." }
    :removal(name) => "-{syntax.field_label(name, false)}"
  }
}

// Orders terms by their labels and then by their children, so that names are stable. Only the
// parameters of different definitions can tie, and those never meet in one union.
fn Terms.is_before(self, first: Term, second: Term, edit budget: Budget) -> Bool {
  var ours = first, theirs = second
  while ours != theirs {
    budget.spend_on(@label(ours))
    if @label(ours) != @label(theirs) { return @label(ours) < @label(theirs) }
    var at = 0
    loop {
      budget.spend(1)
      their_child = @node(theirs).child(at) else return false
      our_child = @node(ours).child(at) else return true
      if our_child != their_child {
        ours = our_child
        theirs = their_child
        break
      }

      at += 1
    }
  }

  false
}

// A term can be exponentially larger than the text it came from, so a description is cut short.
const described_nodes = 60

// Returns a term in the notation, for people to read. What's left out of a large one is "…".
// Each part is paid for as it's made, since they may all have the same long text.
pub fn Terms.describe(self, term: Term, edit budget: Budget) -> Text {
  var room = described_nodes
  @abridge(term, edit room, edit budget).text()
}

// allow(may-not-terminate): a term is at most max_nesting deep.
fn Terms.abridge(self, term: Term, edit room: Int, edit budget: Budget) -> Schema {
  room -= 1
  var parts = List<Schema>()
  while @node(term).child(parts.size) is some(child) {
    if room <= 0 {
      parts.push(:named("…", []))
      break
    }

    parts.push(@abridge(child, edit room, edit budget))
  }

  schema: Schema = match @node(term) {
    :primitive(primitive) => :primitive(primitive)
    :literal(literal) => :literal(literal)
    :list(_) => :list(parts.remove(0))
    :map(_) => :map(parts.remove(0))
    :record(properties) => :record(properties[..parts.size].map(property => Field {
      name: property.name,
      schema: parts.remove(0),
      is_optional: property.is_optional,
    }))
    :recipe(operations) =>
      :built(operations[..parts.size].map(operation => operation.action.entry(parts.remove(0))))
    :union(_) => :union(parts)
    :parameter(_, name) => :named(name, [])
    :application(application) => :named(application.name, parts)
  }

  budget.spend_on_part(schema)
  schema
}

fn Action.entry(self, take schema: Schema) -> syntax.Entry {
  match self {
    :field(name, is_optional) => :field(Field { name, schema, is_optional })
    :spread(false) => :spread(schema)
    :spread(true) => :optional_spread(schema)
    // The description has been cut short here.
    :removal(_) if schema is :named(_, _) => :spread(schema)
    :removal(name) => :removal(name)
  }
}

pub proof fn equal_nodes_are_one_term(terms: Terms, first: Term, second: Term) {
  require Int(first) < terms.stored.size, Int(second) < terms.stored.size

  claim (terms.node(first) == terms.node(second)) == (first == second)
}
