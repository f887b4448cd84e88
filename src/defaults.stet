// Checks that each default is a value that a caller could have sent. Generated clients fill in
// defaults, so a wrong one would have them send what the same document rejects.

import json { Tree }
import ./declarations { Body, Field }
import ./refusals { Refusal }
import ./types { Type }
import ./views

// This takes instances and not declarations, since a default may suit Box<text> and not Box<User>.
pub fn check(bodies: Map<Type, Body>) fails Refusal {
  var places = List<Text>()
  for instance, body in bodies {
    match body {
      :record(fields) => for name in misfits(bodies, fields) { places.push("{instance}.{name}") }
      :variant(_, cases) => for case in cases {
        for name in misfits(bodies, case.fields) { places.push("{instance}.{case.tag}.{name}") }
      }
      :enumeration(_) | :formatted_text(_) => {}
    }
  }

  if places.min() is some(place) { fail Refusal { place, reason: :invalid_default } }
}

// The names of the fields whose defaults don't fit. A read-only field's is never published.
fn misfits(bodies: Map<Type, Body>, fields: [Field]) -> List<Text> {
  views.fields_in_view(fields, :input)
    .filter(field => field.presence is :defaulted(value) and not fits(bodies, value, field.type))
    .map(field => field.name)
}

// allow(may-not-terminate): each step goes into the value, or takes a `nullable` off the type.
fn fits(bodies: Map<Type, Body>, value: Tree, type: Type) -> Bool {
  match type {
    :boolean => value is :bool(_)
    :integer => value is :number(number) and is_written_as_integer(number)
    :number => value is :number(_)
    :text => value is :text(_)
    :anything => true
    :list(inner) => value is :list(items) and items.all(item => fits(bodies, item, inner))
    :map(inner) =>
      value is :object(members) and members.values.all(each => fits(bodies, each, inner))
    :nullable(inner) => value is :null or fits(bodies, value, inner)
    :named(_, _) => fits_body(bodies, value, bodies[type])
    :parameter(_) => panic("an instance has no parameters")
  }
}

// JSON Schema counts 1.0 as an integer, but many clients' decoders reject it.
fn is_written_as_integer(number: json.Number) -> Bool {
  number.source.trim_prefix("-").bytes.all(byte => byte.is_digit())
}

fn fits_body(bodies: Map<Type, Body>, value: Tree, body: Body) -> Bool {
  match body {
    :record(fields) => fits_object(bodies, value, fields, none)
    :variant(tag_field, cases) => {
      tag = value.get(tag_field)?.as_text() else return false
      cases.any(case => case.tag == tag and fits_object(bodies, value, case.fields, tag_field))
    }
    :enumeration(tags) => value is :text(tag) and tags.has(tag)
    :formatted_text(_) => value is :text(_)
  }
}

fn fits_object(bodies: Map<Type, Body>, value: Tree, fields: [Field], tag_field: Str?) -> Bool {
  :object(members) = value else return false
  accepted = views.fields_in_view(fields, :input)
  for at, name in members.names {
    if tag_field == name { continue }
    field = accepted.first_where(each => each.name == name) else return false
    if not fits(bodies, members.values[at], field.type) { return false }
  }

  accepted.all(field => field.presence is not :required or value.get(field.name) is not none)
}
