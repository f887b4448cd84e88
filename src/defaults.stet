// Checks that each default is a value that a caller could have sent. Generated clients fill in
// defaults, so a wrong one would have them send what the same document rejects.

import ./declarations { Body, Field }
import ./refusals { Refusal }
import ./shapes { Shape, fits, shapes_of }
import ./types { Type }
import ./views

// This takes instances and not declarations, since a default may suit Box<text> and not Box<User>.
pub fn check(bodies: Map<Type, Body>) fails Refusal {
  shapes = shapes_of(bodies, :sent)
  var places = List<Text>()
  for instance, body in bodies {
    match body {
      :record(fields) => for name in misfits(shapes, fields) { places.push("{instance}.{name}") }
      :variant(_, cases) => for case in cases {
        for name in misfits(shapes, case.fields) { places.push("{instance}.{case.tag}.{name}") }
      }
      :enumeration(_) | :formatted_text(_) => {}
    }
  }

  if places.min() is some(place) { fail Refusal { place, reason: :invalid_default } }
}

// The names of the fields whose defaults don't fit. A read-only field's is never published.
fn misfits(shapes: Map<Type, Shape>, fields: [Field]) -> List<Text> {
  views.fields_in_view(fields, :input)
    .filter(field => field.presence is :defaulted(value) and not fits(shapes, value, field.type))
    .map(field => field.name)
}
