// Writes one JSON Schema document from descriptions of records and variants. Each type has an input
// view and an output view, which share a definition unless they differ.

pub module

import ./src/declarations
import ./src/types

pub type Type = types.Type
pub type Declaration = declarations.Declaration
pub type Body = declarations.Body
pub type Case = declarations.Case
pub type Field = declarations.Field
pub type Access = declarations.Access
pub type Presence = declarations.Presence

// An object with these fields, and no others.
pub fn record(name: Str, take fields: List<Field>) -> Declaration {
  Declaration { name, body: :record(fields) }
}

// An object whose member `tag_field` says which case it is, as in {"kind": "card", "last4":
// "4242"}.
pub fn variant(name: Str, tag_field: Str, take cases: List<Case>) -> Declaration {
  Declaration { name, body: :variant(tag_field, cases) }
}

// A variant whose cases hold nothing, and are written as bare strings.
pub fn enumeration(name: Str, take tags: List<Text>) -> Declaration {
  Declaration { name, body: :enumeration(tags) }
}

// A string in one of JSON Schema's formats, such as "date-time" or "email".
pub fn formatted_text(name: Str, format: Str) -> Declaration {
  Declaration { name, body: :formatted_text(format) }
}

pub fn case(tag: Str, take fields: List<Field> = []) -> Case { Case { tag, fields } }

// A field of both views. Any field is required until you call its `optional` or `defaulted`.
pub fn field(name: Str, take type: Type) -> Field { Field { name, type } }

// A field that the service sends back and never accepts, such as an id.
pub fn read_only(name: Str, take type: Type) -> Field { Field { name, type, access: :read_only } }

// A field that the service accepts and never sends back, such as a password.
pub fn write_only(name: Str, take type: Type) -> Field { Field { name, type, access: :write_only } }

// Refers to a declaration. A generic one needs an argument for each of its parameters.
pub fn named(name: Str, take arguments: List<Type> = []) -> Type { :named(name, arguments) }
