// Judges whether a JSON value is of a type, for both defaults and examples.

import json { Tree }
import ./declarations { Body, Field, Presence }
import ./example_terms { is_stored, is_stored_object }
import ./formats { has_format }
import ./types { Type }
import ./views

// The values of an instance. It's worked out once, and indexed by name, so the time that a value
// takes to check doesn't depend on how large its type is.
pub type Shape =
  | object(Members)
  | tagged(tag_field: Text, cases: Map<Text, Members>)
  | one_of(Set<Text>)
  | text(format: Text)

pub data Members { fields: Map<Text, Field>, required: List<Text> }

// A value as a caller sends it, or as the service stores it. A stored one has the fields of every
// view, and its defaults are filled in.
pub type Form = sent | stored

pub fn shapes_of(bodies: Map<Type, Body>, form: Form) -> Map<Type, Shape> {
  claim if form == :stored and (every _, body in bodies { body.is_unambiguous() }) {
    indexes(result, bodies)
  }

  var shapes = Map<Type, Shape>()
  for instance, body in bodies { shapes[instance] = shape_of(body, form) }
  shapes
}

fn shape_of(body: Body, form: Form) -> Shape {
  claim if form == :stored and body.is_unambiguous() { result.indexes(body) }

  match body {
    :record(fields) => :object(members_of(fields, form))
    :variant(tag_field, cases) =>
      :tagged(tag_field, Map.of(cases, case => (case.tag, members_of(case.fields, form))))
    :enumeration(tags) => :one_of(Set.of(tags))
    :formatted_text(format) => :text(format)
  }
}

fn members_of(fields: [Field], form: Form) -> Members {
  claim if form == :stored and fields.all_distinct(field => field.name) { result.indexes(fields) }

  accepted = if form == :sent { views.fields_in_view(fields, :input) } else { copy fields }
  Members {
    fields: Map.of(accepted, field => (field.name, field)),
    required: accepted.filter(field => must_give(form, field.presence)).map(field => field.name),
  }
}

fn must_give(form: Form, presence: Presence) -> Bool {
  match presence {
    :required => true
    :optional => false
    :defaulted(_) => form == :stored
  }
}

// A record's members, or those of the case that the value names.
pub fn Shape.members_for(self, value: Tree) -> read Members? {
  match self {
    :object(members) => members
    :tagged(tag_field, cases) => cases.get(try value.get(tag_field)?.as_text())
    :one_of(_) | :text(_) => none
  }
}

// allow(may-not-terminate): each step goes into the value, or takes a `nullable` off the type.
pub fn fits(shapes: Map<Type, Shape>, value: Tree, type: Type) -> Bool {
  claim every bodies: Map<Type, Body> {
    if indexes(shapes, bodies) { result == is_stored(bodies, value, type) }
  }

  match type {
    :boolean => value is :bool(_)
    :integer => value is :number(number) and is_written_as_integer(number)
    :number => value is :number(_)
    :text => value is :text(_)
    :anything => true
    :list(inner) => value is :list(items) and items.all(item => fits(shapes, item, inner))
    :map(inner) =>
      value is :object(members) and members.values.all(each => fits(shapes, each, inner))
    :nullable(inner) => value is :null or fits(shapes, value, inner)
    :named(_, _) => fits_instance(shapes, value, type)
    :parameter(_) => panic("an instance has no parameters")
  }
}

// JSON Schema counts 1.0 as an integer, but many clients' decoders reject it.
fn is_written_as_integer(number: json.Number) -> Bool {
  number.source.trim_prefix("-").bytes.all(byte => byte.is_digit())
}

fn fits_instance(shapes: Map<Type, Shape>, value: Tree, instance: Type) -> Bool {
  claim every bodies: Map<Type, Body> {
    if indexes(shapes, bodies) and instance is :named(_, _) {
      result == is_stored(bodies, value, instance)
    }
  }

  shape = shapes[instance]
  match shape {
    :object(accepted) => fits_object(shapes, value, accepted, none)
    :tagged(tag_field, _) =>
      shape.members_for(value) is some(accepted) and fits_object(shapes, value, accepted, tag_field)
    :one_of(tags) => value is :text(tag) and tags.has(tag)
    :text(format) => value is :text(text) and has_format(text, format)
  }
}

fn fits_object(shapes: Map<Type, Shape>, value: Tree, accepted: Members, tag_field: Str?) -> Bool {
  claim every bodies: Map<Type, Body> {
    every fields: List<Field> {
      if indexes(shapes, bodies) and accepted.indexes(fields) {
        result == is_stored_object(bodies, value, fields, tag_field)
      }
    }
  }

  :object(members) = value else return false
  for at, name in members.names {
    if tag_field == name { continue }
    field = accepted.fields.get(name) else return false
    if not fits(shapes, members.values[at], field.type) { return false }
  }

  accepted.required.all(name => value.get(name) is not none)
}

// Whether these are the shapes of the bodies' stored values.
pub spec fn indexes(shapes: Map<Type, Shape>, bodies: Map<Type, Body>) -> Bool {
  every instance, shape in shapes {
    bodies.get(instance) is some(body) and body.is_unambiguous() and shape.indexes(body)
  }
}

spec fn Shape.indexes(self, body: Body) -> Bool {
  match body {
    :record(fields) => self is :object(members) and members.indexes(fields)
    :variant(tag_field, cases) => self is :tagged(member, by_tag)
      and member == tag_field
      and (every tag, _ in by_tag { cases.any(case => case.tag == tag) })
      and cases.all(case => by_tag.get(case.tag) is some(members) and members.indexes(case.fields))
    :enumeration(tags) => self is :one_of(known)
      and every tag: Text { known.has(tag) == tags.has(tag) }
    :formatted_text(format) => self is :text(known) and known == format
  }
}

spec fn Members.indexes(self, fields: [Field]) -> Bool {
  fields.all(field => identical(@fields.get(field.name), some(field)))
    and (every name, _ in @fields { fields.any(field => field.name == name) })
    and every name: Text {
      @required.has(name)
        == fields.any(field => field.name == name and field.presence is not :optional)
    }
}
