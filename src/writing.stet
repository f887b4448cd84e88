// Writes definitions as JSON Schema, draft 2020-12. Their fields, cases and tags are already
// sorted.

import json { Tree }
import ./declarations { Case, Field }
import ./definitions { Definition, Definitions, TypeView }
import ./references { Base, reference_to }
import ./schemas { Reading, choices_in, has_only, is_bare, property_in, requires }
import ./types { Type }
import ./views { View }

const dialect = "https://json-schema.org/draft/2020-12/schema"

// The document accepts what any of its roots does. With only definitions, it would accept anything.
pub fn document(definitions: Definitions, roots: [TypeView]) -> Tree {
  claim schemas.says_document(result, definitions.entries, roots)

  var choices = roots.map(root => root_schema(definitions, root, ""))
  choices.sort_by(schema => schema.json())
  choices.dedup()

  var tree = json.from_members([("$schema", :text(dialect))])
  put_choices(edit tree, "anyOf", choices)
  put(edit tree, "$defs", definitions_by_name(definitions))
  tree
}

pub fn root_schema(definitions: Definitions, root: TypeView, base: Base) -> Tree {
  claim schemas.says_root(result, definitions.entries, root, base)

  writer = Writer { definitions, view: root.view, base }
  if root.view == :patch {
    writer.type_schema(root.type.patch())
  } else {
    writer.type_schema(root.type)
  }
}

fn definitions_by_name(definitions: Definitions) -> Tree {
  claim schemas.says_entries(result, definitions.entries)

  var keys = definitions.entries.keys()
  keys.sort_by(key => definitions.entries[key].name[..])
  keys.dedup_by(key => definitions.entries[key].name[..])

  var by_name = json.from_members([])
  spec entries = definitions.entries
  prove every key, _ in entries {
    keys.any(kept => entries.get(kept)?.name == entries[key].name)
  }

  for at, key in keys {
    invariant schemas.has_only_entries(by_name, entries)
    invariant every done in keys[..at] {
      entries.get(done) is some(each) and by_name.member_named(each.name) is not none
    }

    definition = definitions.entries[key]
    put(
      edit by_name,
      definition.name,
      Writer { definitions, view: key.view }.definition_schema(definition),
    )
  }

  proof schemas.one_view_serves_both(by_name, definitions)
  by_name
}

type Writer { definitions: read Definitions, view: View, base: Base = "" }

spec fn Writer.reading(self) -> Reading {
  Reading { entries: @definitions.entries, view: @view, base: @base.bytes }
}

fn Writer.definition_schema(self, definition: Definition) -> Tree {
  claim if definition.body.is_unambiguous() { @reading().says_definition(result, definition) }

  var schema = json.from_members([])
  describe(edit schema, definition.description)
  match definition.body {
    :record(fields) => put_object(edit schema, @properties(fields))
    :variant(tag_field, cases) =>
      put_choices(edit schema, "oneOf", cases.map(case => @case_schema(tag_field, case)))
    :enumeration(tags) => {
      put(edit schema, "type", :text("string"))
      put_choices(edit schema, "enum", tags.map(tag => Tree.text(tag)))
    }
    :formatted_text(format) => {
      put(edit schema, "type", :text("string"))
      put(edit schema, "format", :text(format))
    }
  }

  if definition.example is some(example) { put(edit schema, "examples", :list([example])) }
  schema
}

data Property { name: Text, schema: Tree, is_required: Bool }

fn Writer.case_schema(self, tag_field: Str, case: Case) -> Tree {
  claim if case.fields.all_distinct(field => field.name)
      and case.fields.all(field => field.name != tag_field) {
    @reading().says_case(result, tag_field, case)
  }

  tag_schema = json.from_members([("const", :text(case.tag))])
  var properties = @properties(case.fields)
  properties.insert(0, Property { name: tag_field, schema: tag_schema, is_required: true })

  var schema = json.from_members([])
  describe(edit schema, case.description)
  put_object(edit schema, properties)
  schema
}

fn Writer.properties(self, fields: [Field]) -> List<Property> {
  claim result.size == fields.size
  claim every at, field in fields { @is_property_for(result[at], field) }

  fields.map(field => @property(field))
}

spec fn Writer.is_property_for(self, property: Property, field: Field) -> Bool {
  property.name == field.name
    and property.is_required == (field.presence is :required)
    and @reading().says_field(property.schema, field)
}

fn Writer.property(self, field: Field) -> Property {
  claim @is_property_for(result, field)

  var schema = @type_schema(field.type)
  describe(edit schema, field.description)
  match field.access {
    :read_write => {}
    :read_only => put(edit schema, "readOnly", :bool(true))
    :write_only => put(edit schema, "writeOnly", :bool(true))
  }

  if field.presence is :defaulted(value) {
    var in_order = copy value
    in_order.sort()
    put(edit schema, "default", in_order)
  }

  Property { name: field.name, schema, is_required: field.presence is :required }
}

fn Writer.type_schema(self, type: Type) -> Tree {
  claim @reading().says_type(result, type), is_bare(result)

  match type {
    :boolean => of_json_type("boolean")
    :integer => of_json_type("integer")
    :number => of_json_type("number")
    :text => of_json_type("string")
    :anything => json.from_members([])
    :list(item) => {
      items = Writer { ..self, view: @view.of_items() }.type_schema(item)
      json.from_members([("type", :text("array")), ("items", items)])
    }
    :map(value) =>
      json.from_members([("type", :text("object")), ("additionalProperties", @type_schema(value))])

    // With "oneOf", null would be rejected whenever the inner type accepts it too.
    :nullable(inner) =>
      json.from_members([("anyOf", :list([@type_schema(inner), of_json_type("null")]))])
    :named(_, _) => {
      name = @definitions.entries[TypeView { type, view: @view }].name
      json.from_members([("$ref", :text(reference_to(name, @base)))])
    }
    :parameter(_) => panic("instances and roots have no parameters")
  }
}

fn of_json_type(name: Str) -> Tree { json.from_members([("type", :text(name))]) }

// Objects are closed. An open one would accept the very fields that its view leaves out.
fn put_object(edit schema: Tree, take properties: List<Property>) {
  proved require has_only(schema, [])
  claim schemas.is_closed_object(schema)
  claim changes_only(old schema, schema, ["type", "properties", "required", "additionalProperties"])
  claim if properties.all_distinct(each => each.name) {
    properties.all(each => identical(property_in(schema, each.name), some(each.schema)))
  }

  claim every name: Text {
    (property_in(schema, name) is not none) == properties.any(each => each.name == name)
  }

  claim every name: Text {
    requires(schema, name) == properties.any(each => each.name == name and each.is_required)
  }

  var by_name = json.from_members([]), required = List<Tree>()
  for at, property in take properties {
    spec done = (old properties)[..at]

    invariant by_name is :object(_)
    invariant if (old properties).all_distinct(each => each.name) {
      done.all(each => identical(by_name.member_named(each.name), some(each.schema)))
    }

    invariant every name: Text {
      (by_name.member_named(name) is not none) == done.any(each => each.name == name)
    }

    invariant every name: Text {
      required.has(:text(name)) == done.any(each => each.name == name and each.is_required)
    }

    if property.is_required { required.push(:text(property.name)) }
    put(edit by_name, property.name, property.schema)
  }

  put(edit schema, "type", :text("object"))
  put(edit schema, "properties", by_name)
  if not required.is_empty() { put(edit schema, "required", :list(required)) }
  put(edit schema, "additionalProperties", :bool(false))
}

// JSON Schema doesn't allow an empty list of choices, so that's written as "nothing is accepted".
fn put_choices(edit schema: Tree, keyword: Str, take choices: List<Tree>) {
  proved require keyword != "not"
  proved require schema.member_named(keyword) is none, schema.member_named("not") is none
  claim identical(choices_in(schema, keyword), some(choices))
  claim changes_only(old schema, schema, [keyword, "not"])

  if choices.is_empty() {
    put(edit schema, "not", json.from_members([]))
  } else {
    put(edit schema, keyword, :list(choices))
  }
}

fn describe(edit schema: Tree, description: Text?) {
  if description is some(text) { put(edit schema, "description", :text(text)) }
}

fn put(edit object: Tree, name: Str, take value: Tree) {
  claim object is :object(_), identical(object.member_named(name), some(value))
  claim every other: Text {
    other == name or identical(object.member_named(other), (old object).member_named(other))
  }

  if not object.put(name, value) { panic("each schema is written as an object") }
}

spec fn changes_only(before: Tree, after: Tree, names: [Text]) -> Bool {
  after is :object(_) and every name: Text {
    names.has(name) or identical(after.member_named(name), before.member_named(name))
  }
}
