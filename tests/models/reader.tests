// Reads a finished document as a client would, and compares it with the declarations. It shares no
// code with the package, and knows nothing of how definitions are named or shared.

import json { Tree }
import schemadoc { Declaration, Document, Field, Root, Type, View }
import ../generators/worlds { World }
import ../helpers/lookup { bindings_of, bound, declaration_of }
import ../helpers/written { schema_of }

// Checks each root's schema, and returns the reference of each instance and view that they reach.
pub fn read_back(world: World, published: Document) -> Map<Root, Text> {
  var client = Reader { document: json.parse(published.json()).tree(), declared: world.declared }
  for root in world.roots {
    client.expect_schema(schema_of(published, root), root.type, root.view)
  }

  client.reached
}

data Reader {
  document: Tree,
  declared: List<Declaration>,
  reached: Map<Root, Text> = Map(),  // The reference that was followed for each instance and view
}

// Expects the schema, and all that it refers to, to describe exactly this view of the type. Each
// keyword is removed as it's checked, and none may be left.
fn Reader.expect_schema(edit self, take schema: Tree, type: Type, view: View) {
  match type {
    :boolean | :integer | :number => expect_text(edit schema, "type", "{type}")
    :text => expect_text(edit schema, "type", "string")
    :anything => {}
    :list(item) => {
      expect_text(edit schema, "type", "array")
      @expect_schema(
        removed(edit schema, "items"),
        item,
        if view == :patch { :input } else { view },
      )
    }
    :map(value) => {
      expect_text(edit schema, "type", "object")
      member = if view == :patch { removable(value) } else { value }
      @expect_schema(removed(edit schema, "additionalProperties"), member, view)
    }
    :nullable(inner) => {
      choices = removed_choices(edit schema, "anyOf")
      expect choices.size == 2 and choices[1].json() == `{"type":"null"}`
      @expect_schema(choices[0], inner, view)
    }
    :named(name, arguments) => {
      :text(reference) = removed(edit schema, "$ref") else panic("a reference is a string")
      if @reached.put(Root { type, view }, reference) is some(earlier) {
        expect reference == earlier
      } else {
        @expect_definition(follow(@document, reference), name, arguments, view)
      }
    }
    :parameter(name) => panic("{name} was bound")
  }

  expect schema.json() == `{}`
}

fn Reader.expect_definition(
  edit self,
  take schema: Tree,
  name: Str,
  arguments: [Type],
  view: View,
) {
  declaration = declaration_of(@declared, name)
  bindings = bindings_of(declaration, arguments)
  expect_description(edit schema, declaration.description)
  match declaration.body {
    :record(fields) => return @expect_object(schema, none, fields, bindings, view)
    :variant(tag_field, cases) => {
      choices = removed_choices(edit schema, "oneOf")
      expect choices.size == cases.size
      for at, case in cases.sorted_by(case => case.tag[..]) {
        var choice = copy choices[at]
        expect_description(edit choice, case.description)
        @expect_object(choice, (tag_field, case.tag), case.fields, bindings, view)
      }
    }
    :enumeration(tags) => {
      expect_text(edit schema, "type", "string")
      choices = removed_choices(edit schema, "enum")
      expect choices == tags.sorted().map(tag => Tree.text(tag))
    }
    :formatted_text(format) => {
      expect_text(edit schema, "type", "string")
      expect_text(edit schema, "format", format)
    }
  }

  expect schema.json() == `{}`
}

// For a case of a variant, `tagged` is the tag's member and its value.
fn Reader.expect_object(
  edit self,
  take schema: Tree,
  tagged: (Text, Text)?,
  fields: [Field],
  bindings: Map<Text, Type>,
  view: View,
) {
  var properties = removed(edit schema, "properties"), required = List<Tree>()
  if tagged is some((member, tag)) {
    tag_schema = removed(edit properties, member)
    expect tag_schema == json.from_members([("const", :text(tag))])
    required.push(:text(member))
  }

  for field in fields.sorted_by(field => field.name[..]) {
    if (view, field.access) is (:input, :read_only) | (:output, :write_only) { continue }
    if view == :patch and (field.access == :read_only or field.is_create_only) { continue }
    if (view, field.presence) is (:input | :output, :required) | (:output, :defaulted(_)) {
      required.push(:text(field.name))
    }

    var property = removed(edit properties, field.name)
    expect_annotations(edit property, field, view)
    var type = bound(field.type, bindings)
    if view == :patch and field.presence is not :required { type = removable(type) }
    @expect_schema(property, type, view)
  }

  expect properties.json() == `{}`
  if not required.is_empty() { expect_member(edit schema, "required", :list(required)) }
  expect_text(edit schema, "type", "object")
  expect schema.json() == `{"additionalProperties":false}`
}

// The type of something that a patch can remove, by sending null.
fn removable(type: Type) -> Type {
  match type {
    :anything | :nullable(_) => type
    else => :nullable(type)
  }
}

fn expect_annotations(edit property: Tree, field: Field, view: View) {
  expect_description(edit property, field.description)
  if field.access == :read_only { expect_member(edit property, "readOnly", :bool(true)) }
  if field.access == :write_only { expect_member(edit property, "writeOnly", :bool(true)) }
  if view == :input and field.presence is :defaulted(value) {
    published = removed(edit property, "default")
    expect json.equals(published.json(), value.json())
  }
}

fn expect_description(edit schema: Tree, description: Text?) {
  if description is some(text) { expect_text(edit schema, "description", text) }
}

fn expect_text(edit schema: Tree, name: Str, text: Str) {
  expect_member(edit schema, name, :text(text))
}

fn expect_member(edit schema: Tree, name: Str, value: Tree) {
  found = removed(edit schema, name)
  expect found == value
}

fn removed(edit object: Tree, name: Str) -> Tree {
  object.remove(name) else panic("{object.json()} has no {name}")
}

// A list of choices is never empty. Where there are none, the schema has to accept nothing.
fn removed_choices(edit schema: Tree, keyword: Str) -> List<Tree> {
  if schema.remove(keyword) is some(:list(choices)) {
    expect not choices.is_empty()
    return choices
  }

  expect_member(edit schema, "not", json.from_members([]))
  []
}

pub fn follow(document: Tree, reference: Str) -> Tree {
  expect reference.bytes.all(c => c.is_letter() or c.is_digit() or "#/$%-._~".bytes.has(c))
  pointer = reference.percent_decode() else panic("{reference} has a broken escape")
  ["#", "$defs", token] = pointer.split('/').list() else panic("{reference} names a definition")
  document.at("$defs").at(token.replace("~1", "/").replace("~0", "~")).tree()
}

// Whether two schemas are the same once every reference is followed. A pair of references that's
// met again has shown no difference so far, which is how cycles end.
pub fn are_equivalent(document: Tree, a: Tree, b: Tree, edit met: Set<(Text, Text)>) -> Bool {
  if a is :list(left) and b is :list(right) {
    if left.size != right.size { return false }
    for at, item in left {
      if not are_equivalent(document, item, right[at], edit met) { return false }
    }

    return true
  }

  :object(left) = a else return a == b
  :object(right) = b else return false
  if left.names != right.names { return false }
  for at, name in left.names {
    if name != "$ref" {
      if not are_equivalent(document, left.values[at], right.values[at], edit met) { return false }
      continue
    }

    (first, second) = (a.at(name).text(), b.at(name).text())
    if not met.add((first, second)) { continue }
    if not are_equivalent(document, follow(document, first), follow(document, second), edit met) {
      return false
    }
  }

  true
}
