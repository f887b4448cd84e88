// What the JSON has to say of each type and definition, keyword by keyword. Only claims use this.

part proofs/schemas

import json { Tree }
import ./declarations { Case, Field }
import ./definitions { Definition, Definitions, TypeView }
import ./references { name_in }
import ./types { Type }
import ./views { View }

// Whether the document defines just these entries, and accepts what any of these roots does.
pub spec fn says_document(
  document: Tree,
  entries: Map<TypeView, Definition>,
  roots: [TypeView],
) -> Bool {
  has_only(document, ["$schema", "anyOf", "not", "$defs"])
    and has_example(document, none)
    and document.member_named("$defs") is some(by_name)
    and says_entries(by_name, entries)
    and choices_in(document, "anyOf") is some(choices)
    and roots.all(root => choices.any(choice => says_root(choice, entries, root, [])))
    and choices.all(choice => roots.any(root => says_root(choice, entries, root, [])))
}

// A definition that several views share has to be right for each of them.
pub spec fn says_entries(by_name: Tree, entries: Map<TypeView, Definition>) -> Bool {
  by_name is :object(_)
    and (every key, definition in entries {
      by_name.member_named(definition.name) is some(schema)
        and Reading { entries, view: key.view }.says_definition(schema, definition)
    })
    and every name: Text {
      by_name.member_named(name) is none or any _, definition in entries { definition.name == name }
    }
}

pub spec fn says_root(
  schema: Tree,
  entries: Map<TypeView, Definition>,
  root: TypeView,
  base: [u8],
) -> Bool {
  type = if root.view == :patch { root.type.as_patch() } else { root.type }
  is_bare(schema) and Reading { entries, view: root.view, base }.says_type(schema, type)
}

pub spec data Reading { entries: Map<TypeView, Definition>, view: View, base: List<u8> = [] }

// A patch's lists hold inputs.
pub spec fn Reading.of_items(self) -> Reading {
  Reading { ..self, view: if @view == :patch { :input } else { @view } }
}

pub spec fn Reading.says_definition(self, schema: Tree, definition: Definition) -> Bool {
  is_annotated(schema, definition.description, definition.example) and match definition.body {
    :record(fields) => @says_object(schema, fields, none)
    :variant(tag_field, cases) => has_only(schema, ["oneOf", "not"])
      and choices_in(schema, "oneOf") is some(choices)
      and choices.size == cases.size
      and every at, case in cases { @says_case(choices[at], tag_field, case) }
    :enumeration(tags) => has_only(schema, ["type", "enum", "not"])
      and has_text(schema, "type", "string")
      and choices_in(schema, "enum") is some(choices)
      and choices.size == tags.size
      and every at, tag in tags { choices[at] is :text(found) and found == tag }
    :formatted_text(format) => has_only(schema, ["type", "format"])
      and has_text(schema, "type", "string")
      and has_text(schema, "format", format)
  }
}

pub spec fn Reading.says_case(self, schema: Tree, tag_field: Text, case: Case) -> Bool {
  is_annotated(schema, case.description, none)
    and @says_object(schema, case.fields, some(tag_field))
    and property_in(schema, tag_field) is some(tag)
    and has_only(tag, ["const"])
    and is_bare(tag)
    and has_text(tag, "const", case.tag)
}

// Whether the schema is of a closed object with just these fields, and a tag if it's a case's.
pub spec fn Reading.says_object(self, schema: Tree, fields: [Field], tag_field: Text?) -> Bool {
  is_closed_object(schema)
    and fields.all(
      field => property_in(schema, field.name) is some(found) and @says_field(found, field)
    )
    and (every name: Text {
      property_in(schema, name) is none
        or tag_field == name
        or fields.any(field => field.name == name)
    })
    and every name: Text {
      requires(schema, name)
        == (tag_field == name
          or fields.any(field => field.name == name and field.presence is :required))
    }
}

// The schema may have annotations too, such as a description, but those inside it may not.
pub spec fn Reading.says_type(self, schema: Tree, type: Type) -> Bool {
  match type {
    :boolean => is_leaf(schema, "boolean")
    :integer => is_leaf(schema, "integer")
    :number => is_leaf(schema, "number")
    :text => is_leaf(schema, "string")
    :anything => has_only(schema, [])
    :list(item) => has_only(schema, ["type", "items"])
      and has_text(schema, "type", "array")
      and schema.member_named("items") is some(inner)
      and is_bare(inner)
      and @of_items().says_type(inner, item)
    :map(value) => has_only(schema, ["type", "additionalProperties"])
      and has_text(schema, "type", "object")
      and schema.member_named("additionalProperties") is some(inner)
      and is_bare(inner)
      and @says_type(inner, value)
    :nullable(present) => has_only(schema, ["anyOf"])
      and schema.member_named("anyOf") is some(:list([inner, absent]))
      and is_bare(inner)
      and @says_type(inner, present)
      and is_bare(absent)
      and is_leaf(absent, "null")
    :named(_, _) => has_only(schema, ["$ref"])
      and schema.member_named("$ref") is some(:text(reference))
      and @entries.get(TypeView { type, view: @view }) is some(definition)
      and name_in(reference, @base) == some(definition.name.bytes)
    :parameter(_) => false
  }
}

// A default's value is left out, since the prover can't see what sorting its members does.
pub spec fn Reading.says_field(self, schema: Tree, field: Field) -> Bool {
  @says_type(schema, field.type)
    and has_description(schema, field.description)
    and has_flag(schema, "readOnly", field.access == :read_only)
    and has_flag(schema, "writeOnly", field.access == :write_only)
    and (schema.member_named("default") is not none) == (field.presence is :defaulted(_))
    and has_example(schema, none)
}

pub spec fn is_closed_object(schema: Tree) -> Bool {
  has_only(schema, ["type", "properties", "required", "additionalProperties"])
    and has_text(schema, "type", "object")
    and schema.member_named("properties") is some(:object(_))
    and schema.member_named("additionalProperties") is some(:bool(false))
}

pub spec fn property_in(schema: Tree, name: Str) -> Tree? {
  (try schema.member_named("properties")).member_named(name)
}

pub spec fn requires(schema: Tree, name: Text) -> Bool {
  schema.member_named("required") is some(:list(names)) and names.has(:text(name))
}

// A schema with no choices has to accept nothing, which is written "not": {}.
pub spec fn choices_in(schema: Tree, keyword: Str) -> List<Tree>? {
  match (schema.member_named(keyword), schema.member_named("not")) {
    (some(:list(choices)), none) if choices.size > 0 => some(choices)
    (none, some(anything)) if has_only(anything, []) => some([])
    else => none
  }
}

spec fn is_leaf(schema: Tree, json_type: Str) -> Bool {
  has_only(schema, ["type"]) and has_text(schema, "type", json_type)
}

// Whether the schema is an object with no members but these keywords, and annotations.
pub spec fn has_only(schema: Tree, keywords: [Text]) -> Bool {
  schema is :object(_) and every name: Text {
    schema.member_named(name) is none or keywords.has(name) or is_annotation(name)
  }
}

pub spec fn is_annotation(name: Str) -> Bool {
  name is "description" | "readOnly" | "writeOnly" | "default" | "examples"
}

pub spec fn is_bare(schema: Tree) -> Bool { is_annotated(schema, none, none) }

// Whether the schema has these annotations, and no others.
pub spec fn is_annotated(schema: Tree, description: Text?, example: Tree?) -> Bool {
  has_description(schema, description)
    and has_example(schema, example)
    and schema.member_named("readOnly") is none
    and schema.member_named("writeOnly") is none
    and schema.member_named("default") is none
}

spec fn has_description(schema: Tree, description: Text?) -> Bool {
  match description {
    some(text) => has_text(schema, "description", text)
    none => schema.member_named("description") is none
  }
}

spec fn has_example(schema: Tree, example: Tree?) -> Bool {
  match example {
    some(value) =>
      schema.member_named("examples") is some(:list([found])) and identical(found, value)
    none => schema.member_named("examples") is none
  }
}

spec fn has_flag(schema: Tree, name: Str, is_set: Bool) -> Bool {
  if is_set {
    schema.member_named(name) is some(:bool(true))
  } else {
    schema.member_named(name) is none
  }
}

pub spec fn has_text(schema: Tree, name: Str, text: Str) -> Bool {
  schema.member_named(name) is some(:text(found)) and found == text
}
