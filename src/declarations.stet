// What an author says about their data. Nothing here has been checked: that's a Catalog's job.

import json
import ./types { Type }

pub data Declaration {
  name: Text,
  body: Body,
  parameters: List<Text> = [],
  description: Text? = none,
  example: json.Tree? = none,
}

pub type Body =
  | record(List<Field>)
  | variant(tag_field: Text, cases: List<Case>)
  | enumeration(tags: List<Text>)
  | formatted_text(format: Text)

pub data Case { tag: Text, fields: List<Field> = [], description: Text? = none }

pub data Field {
  name: Text,
  type: Type,
  access: Access = :read_write,
  presence: Presence = :required,
  description: Text? = none,
  is_create_only: Bool = false,
}

pub type Access = read_write | read_only | write_only
pub type Presence = required | optional | defaulted(json.Tree)

// Gives the declaration type parameters, which its fields refer to as `:parameter("T")`.
pub fn Declaration.generic(take self, take parameters: List<Text>) -> Declaration {
  Declaration { ..self, parameters }
}

pub fn Declaration.described(take self, description: Str) -> Declaration {
  Declaration { ..self, description }
}

// Gives the type an example, in place of any that it had. It's a value as the service stores it,
// with the fields of every view. Each definition shows it without those that its own view hides.
pub fn Declaration.with_example(take self, take example: json.Tree) -> Declaration {
  Declaration { ..self, example }
}

pub fn Case.described(take self, description: Str) -> Case { Case { ..self, description } }

pub fn Field.described(take self, description: Str) -> Field { Field { ..self, description } }

// The field may be missing from an input or an output, and a patch may remove it.
pub fn Field.optional(take self) -> Field { Field { ..self, presence: :optional } }

// A caller may leave the field out. The service then fills in this value, so an output always has
// the field.
pub fn Field.defaulted(take self, take value: json.Tree) -> Field {
  Field { ..self, presence: :defaulted(value) }
}

// A patch may not set the field, such as a login. Inputs and outputs are as they would be anyway.
pub fn Field.create_only(take self) -> Field { Field { ..self, is_create_only: true } }

pub fn Body.tags(self) -> List<Text> {
  match self {
    :variant(_, cases) => cases.map(case => case.tag)
    :enumeration(tags) => tags
    :record(_) | :formatted_text(_) => []
  }
}

// A record's fields, or those of all of a variant's cases.
pub fn Body.fields(self) -> List<Field> {
  claim every fields in @field_lists() {
    every field in fields {
      any found in result { identical(found, field) }
    }
  }

  claim every found in result {
    any fields in @field_lists() {
      any field in fields { identical(found, field) }
    }
  }

  match self {
    :record(fields) => fields
    :variant(_, cases) => cases.flat_map(case => case.fields)
    :enumeration(_) | :formatted_text(_) => []
  }
}

// The declared types that the fields hold, including the fields that a view would hide.
pub fn Body.targets(self) -> List<Type> {
  claim every target: Type { result.has(target) == @holds(target) }

  @fields().filter_map(field => field.type.target())
}

// Specifies `targets`.
pub spec fn Body.holds(self, target: Type) -> Bool {
  any fields in @field_lists() {
    any field in fields { field.type.holds(target) }
  }
}

// Applies `change` to a record's fields, or to those of each of a variant's cases.
pub fn Body.map_fields(self, change: fn([Field]) -> List<Field>) -> Body {
  match self {
    :record(fields) => :record(change(fields))
    :variant(tag_field, cases) =>
      :variant(tag_field, cases.map(case => Case { ..case, fields: change(case.fields) }))
    :enumeration(_) | :formatted_text(_) => self
  }
}

pub fn Body.any_field(self, matches: fn(Field) -> Bool) -> Bool {
  match self {
    :record(fields) => fields.any(matches)
    :variant(_, cases) => cases.any(case => case.fields.any(matches))
    :enumeration(_) | :formatted_text(_) => false
  }
}

// The fields of each object that the body describes: one list for a record, and one for each case.
pub spec fn Body.field_lists(self) -> [List<Field>] {
  match self {
    :record(fields) => [fields]
    :variant(_, cases) => cases.map(case => case.fields)
    :enumeration(_) | :formatted_text(_) => []
  }
}

// Whether two bodies are the same apart from their fields.
pub spec fn Body.has_outline_of(self, other: Body) -> Bool {
  match self {
    :record(_) => other is :record(_)
    :variant(tag_field, cases) => other is :variant(member, others)
      and member == tag_field
      and others.size == cases.size
      and every at, case in cases {
        case.tag == others[at].tag and case.description == others[at].description
      }
    :enumeration(_) | :formatted_text(_) => identical(self, other)
  }
}

// Whether a type is made of built-in types, these parameters, and declared types that have the
// right number of arguments.
pub spec fn is_well_formed(
  type: Type,
  declared: Map<Text, Declaration>,
  parameters: [Text],
) -> Bool {
  match type {
    :boolean | :integer | :number | :text | :anything => true
    :list(inner) | :map(inner) | :nullable(inner) => is_well_formed(inner, declared, parameters)
    :named(name, arguments) => declared.get(name) is some(declaration)
      and declaration.parameters.size == arguments.size
      and every argument in arguments { is_well_formed(argument, declared, parameters) }
    :parameter(name) => parameters.has(name)
  }
}

pub spec fn Body.is_well_formed(
  self,
  declared: Map<Text, Declaration>,
  parameters: [Text],
) -> Bool {
  every fields in @field_lists() {
    every field in fields { is_well_formed(field.type, declared, parameters) }
  }
}

pub spec fn has_valid_names(declared: Map<Text, Declaration>) -> Bool {
  every name, _ in declared { types.is_valid_name(name) }
}

// Whether each case has a tag of its own, and each member of an object a name of its own.
pub spec fn Body.is_unambiguous(self) -> Bool {
  match self {
    :record(fields) => fields.all_distinct(field => field.name)
    :variant(tag_field, cases) => cases.all_distinct(case => case.tag) and every case in cases {
      case.fields.all_distinct(field => field.name)
        and every field in case.fields { field.name != tag_field }
    }
    :enumeration(tags) => tags.all_distinct(tag => tag)
    :formatted_text(_) => true
  }
}
