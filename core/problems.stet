// Why definitions or roots are refused.

import scan { ParseError }
import ./syntax { max_nesting }

pub data Problem { place: Place, fault: Fault }

// A root is known by its index in the caller's list.
pub type Place = definition(Text) | root(Int)

// The root at this index can't be parsed. The error's position is within that root.
pub data RootParseError { index: Int, error: ParseError }

pub type Fault =
  | invalid_name(Text)
  | duplicate_definition
  | duplicate_parameter(Text)
  | duplicate_field(Text)
  | empty_union
  | unknown_name(Text)
  | wrong_argument_count(ArgumentCount)
  // This parameter has no default, but follows one that has.
  | missing_default(Text)
  // A default mentions this parameter, which is its own or a later one.
  | parameter_used_early(Text)
  // Each of these defaults, written as Definition.Parameter, needs the next, and the last the
  // first.
  | default_cycle(List<Text>)
  // Each step leads to the next, and the last leads to the first. The first one wraps.
  | endless_growth(List<GrowthStep>)
  // Each of these definitions is the next, or a union that has it, and the last is the first.
  | circular_definition(List<Text>)
  // Each of these parameters is required to be the next, and the last the first.
  | circular_requirement(List<Text>)
  // Spreading each of these definitions needs the next, and the last needs the first.
  | spread_cycle(List<Text>)
  // Such a cycle, where some of the spreads are written in defaults.
  | spread_cycle_in_defaults(CycleInDefaults)
  | not_a_record(NotARecord)
  // This field is removed, but isn't there, or isn't there for every argument that's allowed.
  | nothing_to_remove(Text)
  | unmet_requirement(Unmet)
  | name_clash(NameClash)
  | too_deep
  // The work went past the caller's `max_steps`, which this holds.
  | too_many_steps(Int)

pub data ArgumentCount { name: Text, given: Int, fewest: Int, most: Int }

// A definition passes its parameter on in an application, which is shown with its defaults.
pub data GrowthStep { definition: Text, parameter: Text, application: Text, wraps: Bool }

// `definitions` is the cycle, as in a `spread_cycle`. Each of `defaults` has one of its spreads.
pub data CycleInDefaults { definitions: List<Text>, defaults: List<DefaultOf> }

pub data DefaultOf { definition: Text, parameter: Text }

// `schema` is spread, or is given for a parameter that is. Through any aliases and requirements it
// leads to something else than a record, which may be the schema itself.
pub data NotARecord { schema: Text, leads_to: Text }

// The application's argument for `parameter` doesn't meet the requirement.
pub data Unmet { application: Text, parameter: Text, requirement: Text, mismatch: Mismatch }

// Each case has a path into the argument, such as `.owner.tags[]`. A map's values are `.*`.
pub type Mismatch = missing_field(Text) | optional_field(Text) | wrong_schema(WrongSchema)

pub data WrongSchema { path: Text, actual: Text, expected: Text }

// A definition without parameters keeps its own name, which an application may need too.
pub data NameClash { name: Text, first: Text, second: Text }

// Runs some work, and says that any fault is in this definition. The name is only copied if there's
// a fault, so it costs nothing to call this for each small piece of work, however long the name is.
pub fn in_definition<T>(name: Str, work: fn() -> T fails Fault | TooDeep) -> T fails Problem {
  as_fault(work) catch fault { fail Problem { place: :definition(name), fault } }
}

// Runs some work, and says that any fault is in the root at this index.
pub fn in_root<T>(index: Int, work: fn() -> T fails Fault | TooDeep) -> T fails Problem {
  as_fault(work) catch fault { fail Problem { place: :root(index), fault } }
}

// Looks for something that the caller never asked for, such as a default to compare an argument
// with. It's no fault if that's too deep, and then the result is none.
pub fn unless_too_deep<T>(find: fn() -> T fails Fault | TooDeep) -> T? fails Fault {
  as_fault(find) catch :too_deep { none }
}

// A recursion that reaches its `max_depth` is the same fault as anything else that's too deep.
fn as_fault<T>(work: fn() -> T fails Fault | TooDeep) -> T fails Fault {
  work() catch TooDeep(_) { fail Fault.too_deep }
}

fn Place.label(self) -> Text {
  match self {
    :definition(name) => name
    :root(index) => "root {index + 1}"
  }
}

pub Problem is Shown {
  fn text(self) -> Text { "in {@place.label()}: {@fault}" }
}

pub RootParseError is Shown {
  fn text(self) -> Text { "in {Place.root(@index).label()}: {@error}" }
}

pub Fault is Shown {
  fn text(self) -> Text {
    match self {
      :invalid_name(name) => "\"{name}\" is built in or isn't an identifier, so it can't be a name"
      :duplicate_definition => "another definition has the same name"
      :duplicate_parameter(name) => "two parameters are named {name}"
      :duplicate_field(name) => "two fields are named {syntax.field_label(name, false)}"
      :empty_union => "a union has no members"
      :unknown_name(name) => "{name} isn't defined"
      :wrong_argument_count(count) => count.text()
      :missing_default(name) => "{name} needs a default, since the parameter before it has one"
      :parameter_used_early(name) =>
        "a default can use only earlier parameters, and {name} isn't one"
      :default_cycle(names) => "defaults need each other forever: {as_loop(names)}"
      :endless_growth(steps) =>
        "recursion grows forever: {steps.map(step => step.text()).join("; ")}"
      :circular_definition(names) =>
        "recursion has to pass through a list, a map or a record: {as_loop(names)}"
      :circular_requirement(names) => "a parameter is its own requirement: {as_loop(names)}"
      :spread_cycle(names) => "spreads need each other forever: {as_loop(names)}"
      :spread_cycle_in_defaults(cycle) => {
        places = cycle.defaults.map(default => "a spread in {default}").join(" and ")
        "spreads need each other forever: {as_loop(cycle.definitions)}, through {places}"
      }
      :not_a_record(other) => other.text()
      :nothing_to_remove(name) =>
        "the field {syntax.field_label(name, false)} can't be removed, since it isn't there"
      :unmet_requirement(unmet) => unmet.text()
      :name_clash(clash) => "{clash.first} and {clash.second} would both be named {clash.name}"
      :too_many_steps(limit) => "the work takes more than max_steps, which is {limit}"
      :too_deep => "a schema is nested more than {max_nesting} levels deep"
    }
  }
}

pub ArgumentCount is Shown {
  fn text(self) -> Text {
    most = @most.with_noun("argument", "arguments")
    expected = if @fewest == @most { most } else { "{@fewest} to {most}" }
    "{@name} takes {expected}, but is given {@given}"
  }
}

pub GrowthStep is Shown {
  fn text(self) -> Text {
    "{@definition} {if @wraps { "wraps" } else { "passes" }} {@parameter} in {@application}"
  }
}

pub DefaultOf is Shown {
  fn text(self) -> Text { "the default of {@definition}.{@parameter}" }
}

pub NotARecord is Shown {
  fn text(self) -> Text {
    if @schema == @leads_to { return "{@schema} can't be spread, since it isn't a record" }
    "{@schema} can't be spread, since it may be {@leads_to}, which isn't a record"
  }
}

pub Unmet is Shown {
  fn text(self) -> Text {
    reason = match @mismatch {
      :missing_field(path) => "{@parameter}{path} is missing"
      :optional_field(path) => "{@parameter}{path} is optional"
      :wrong_schema(wrong) =>
        "{@parameter}{wrong.path} may be {wrong.actual}, which doesn't fit {wrong.expected}"
    }

    "{@application} requires {@parameter}: {@requirement}, but {reason}"
  }
}

fn as_loop(names: [Text]) -> Text { (names + names.first_items(1)).join(" -> ") }
