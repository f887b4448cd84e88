// Reads a finished document as a client would, and compares it with the declarations. It shares no
// code with the package, and knows nothing of how definitions are named or shared.

import json { Tree }
import schemadoc { Declaration, Field, Root, Type, View }

pub data Reader {
  document: Tree,
  declared: List<Declaration>,
  reached: Map<Root, Text> = Map(),  // The reference that was followed for each instance and view
}

// Expects the schema, and all that it refers to, to describe exactly this view of the type.
pub fn Reader.expect_schema(edit self, schema: Tree, type: Type, view: View) {
  match type {
    :text => expect schema.at("type").text() == "string"
    :list(item) => @expect_schema(schema.at("items").tree(), item, view)
    :map(value) => @expect_schema(schema.at("additionalProperties").tree(), value, view)
    :nullable(inner) => @expect_schema(schema.at("anyOf").item(0).tree(), inner, view)
    :named(name, arguments) => {
      reference = schema.at("$ref").text()
      if @reached.put(Root { type, view }, reference) is some(earlier) {
        expect reference == earlier
      } else {
        @expect_definition(follow(@document, reference), name, arguments, view)
      }
    }
    else => panic("no world has a {type}")
  }
}

fn Reader.expect_definition(edit self, schema: Tree, name: Str, arguments: [Type], view: View) {
  declaration =
    copy @declared.first_where(each => each.name == name) else panic("{name} is declared")
  var bindings = Map<Text, Type>()
  for at, parameter in declaration.parameters { bindings[parameter] = arguments[at] }

  match declaration.body {
    :record(fields) => @expect_object(schema, [], fields, bindings, view)
    :variant(tag_field, cases) => {
      choices = schema.at("oneOf").items().map(choice => choice.tree())
      expect choices.size == cases.size
      for case in cases {
        tagged = choices.filter(
          choice => choice.at("properties").at(tag_field).at("const").text() == case.tag
        )
        expect tagged.size == 1
        @expect_object(tagged[0], [tag_field], case.fields, bindings, view)
      }
    }
    :enumeration(tags) => expect schema.at("enum").decode<List<Text>>() == tags.sorted()
    :formatted_text(format) => expect schema.at("format").text() == format
  }
}

fn Reader.expect_object(
  edit self,
  schema: Tree,
  tag_fields: [Text],
  fields: [Field],
  bindings: Map<Text, Type>,
  view: View,
) {
  var listed = Set.of(tag_fields), required = Set.of(tag_fields)
  for field in fields {
    if (view, field.access) is (:input, :read_only) | (:output, :write_only) { continue }
    is_defaulted = field.presence is :defaulted(_)
    listed.add(field.name)
    if field.presence is :required or (is_defaulted and view == :output) {
      required.add(field.name)
    }

    property = schema.at("properties").at(field.name).tree()
    expect (property.get("default") is not none) == (is_defaulted and view == :input)
    @expect_schema(property, bound(field.type, bindings), view)
  }

  expect Set.of(schema.at("properties").entries().map(member => "{member.name}")) == listed
  expect (schema.root().get("required")?.decode<Set<Text>>() else Set()) == required
  expect not schema.at("additionalProperties").bool()
}

fn bound(type: Type, bindings: Map<Text, Type>) -> Type {
  match type {
    :parameter(name) => bindings[name]
    :list(inner) => :list(bound(inner, bindings))
    :map(inner) => :map(bound(inner, bindings))
    :nullable(inner) => :nullable(bound(inner, bindings))
    :named(name, arguments) => :named(name, arguments.map(each => bound(each, bindings)))
    else => type
  }
}

fn follow(document: Tree, reference: Str) -> Tree {
  name = reference.strip_prefix("#/$defs/") else panic("{reference} is local")
  document.at("$defs").at(name.replace("~1", "/")).tree()
}

// Whether two schemas are the same once every reference is followed. A pair of references that's
// met again has shown no difference so far, which is how cycles end.
pub fn are_equivalent(document: Tree, a: Tree, b: Tree, edit met: Set<(Text, Text)>) -> Bool {
  if a is :list(left) and b is :list(right) {
    if left.size != right.size { return false }
    for at, item in left {
      if not are_equivalent(document, item, right[at], edit met) { return false }
    }

    return true
  }

  :object(left) = a else return a == b
  :object(right) = b else return false
  if left.names != right.names { return false }
  for at, name in left.names {
    if name != "$ref" {
      if not are_equivalent(document, left.values[at], right.values[at], edit met) { return false }
      continue
    }

    (first, second) = (a.at(name).text(), b.at(name).text())
    if not met.add((first, second)) { continue }
    if not are_equivalent(document, follow(document, first), follow(document, second), edit met) {
      return false
    }
  }

  true
}
