// Expands schemas with type parameters, such as a page of anything, into concrete named
// definitions. README.md describes the notation.

pub module

import scan
import ./core/parser
import ./core/syntax

pub type Definition = syntax.Definition
pub type Parameter = syntax.Parameter
pub type Schema = syntax.Schema
pub type Field = syntax.Field
pub type Primitive = syntax.Primitive
pub type Literal = syntax.Literal

pub type ParseError = scan.ParseError

// Reads definitions such as `type Page<T> = { items: list<T> }`. If you have several files, join
// their lists.
pub fn parse(text: Str) -> List<Definition> fails ParseError { parser.parse_definitions(text) }

// Reads one schema, such as the root `Page<User>`.
pub fn parse_schema(text: Str) -> Schema fails ParseError { parser.parse_schema(text) }
