// Expands schemas with type parameters, such as a page of anything, into concrete named
// definitions. README.md describes the notation.

pub module

import json
import scan
import ./core/concrete
import ./core/expander { Expander }
import ./core/json_schema
import ./core/parser
import ./core/problems
import ./core/syntax

pub type Definition = syntax.Definition
pub type Parameter = syntax.Parameter
pub type Schema = syntax.Schema
pub type Field = syntax.Field
pub type Entry = syntax.Entry
pub type Primitive = syntax.Primitive
pub type Literal = syntax.Literal

pub type Expansion = concrete.Expansion
pub type Instance = concrete.Instance
pub type Concrete = concrete.Concrete
pub type ConcreteField = concrete.ConcreteField

pub type ParseError = scan.ParseError
pub type RootParseError = problems.RootParseError
pub type Problem = problems.Problem
pub type Place = problems.Place
pub type Fault = problems.Fault
pub type ArgumentCount = problems.ArgumentCount
pub type GrowthStep = problems.GrowthStep
pub type CycleInDefaults = problems.CycleInDefaults
pub type DefaultOf = problems.DefaultOf
pub type NotARecord = problems.NotARecord
pub type Unmet = problems.Unmet
pub type Mismatch = problems.Mismatch
pub type WrongSchema = problems.WrongSchema
pub type NameClash = problems.NameClash

// Reads definitions such as `type Page<T> = { items: list<T> }`. If you have several files, join
// their lists.
pub fn parse(text: Str) -> List<Definition> fails ParseError { parser.parse_definitions(text) }

// Reads one schema, such as the root `Page<User>`.
pub fn parse_schema(text: Str) -> Schema fails ParseError { parser.parse_schema(text) }

// Checks every definition, without expanding any, and fails with the first problem.
pub fn check(definitions: [Definition], max_steps: Int? = none) fails Problem {
  _ = Expander(definitions, max_steps)
}

// Checks every definition and root, and then creates the concrete definitions that the roots reach.
//
// A finite expansion can still be exponentially large, so set `max_steps` if you don't trust the
// input. A step is about one part of a schema, or 64 bytes of a name or a string, being read,
// compared or written.
pub fn expand(definitions: [Definition], roots: [Schema], max_steps: Int? = none) -> Expansion
    fails Problem {
  claim if succeeds { result.roots.size == roots.size }
  claim if succeeds {
    result.defines_every_reference() and result.needs_every_definition()
  }

  var expander = Expander(definitions, max_steps)
  expander.expand(roots)
}

// Parses the definitions and the roots, and then expands them. A ParseError is in the source, and a
// RootParseError is in the first root that can't be parsed.
pub fn expand_text(source: Str, roots: [Str], max_steps: Int? = none) -> Expansion
    fails ParseError | RootParseError | Problem {
  claim if succeeds { result.roots.size == roots.size }
  claim if succeeds {
    result.defines_every_reference() and result.needs_every_definition()
  }

  definitions = parse(source)
  parsed_roots = List.filled_by(roots.size, index => {
    parse_schema(roots[index]) catch error { fail RootParseError { index, error } }
  })

  expand(definitions, parsed_roots, max_steps)
}

// Returns a JSON Schema document, with the definitions under `$defs`. It accepts a value that any
// root does, or any value if there are no roots.
pub fn to_json_schema(expansion: Expansion) -> json.Tree { json_schema.document(expansion) }

// Returns an object with each definition's JSON Schema, to put in a document of your own. Each
// reference starts with `prefix`, which for OpenAPI 3.1 is "#/components/schemas/".
pub fn to_json_definitions(expansion: Expansion, prefix: Str) -> json.Tree {
  json_schema.definitions(expansion, prefix)
}
