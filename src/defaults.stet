// Checks that each default is a value that a caller could have sent, and that it can be filled in.
// Generated clients fill in defaults, so a wrong one would have them send what the same document
// rejects, and an endless one would keep them from sending anything.

import json { Tree }
import ./declarations { Body, Field }
import ./needs { Run }
import ./refusals { Reason, Refusal }
import ./shapes { Shape, fits, shapes_of }
import ./types { Type }
import ./views

// This takes instances and not declarations, since a default may suit Box<text> and not Box<User>.
pub fn check(bodies: Map<Type, Body>) fails Refusal {
  shapes = shapes_of(bodies, :sent)
  defaults = Defaults.of(bodies)
  defaults.refuse(
    defaults.all.map(each => not fits(shapes, each.value, each.type)),
    :invalid_default,
  )

  left_out = defaults.all.map(each => {
    var runs = List<Run>()
    defaults.add_left_out(edit runs, shapes, each.value, each.type)
    runs
  })

  defaults.refuse(needs.endless(left_out), :endless_default)
}

// A record, or one case of a variant.
data Owner { instance: Type, tag: Text? }

data Default { type: Type, value: Tree }

// A default's number is its position in `all`. `numbers` has them by the names of their fields, for
// each owner that has any. An owner's numbers are consecutive.
data Defaults { all: List<Default> = [], numbers: Map<Owner, Map<Text, Int>> = Map() }

fn Defaults.of(bodies: Map<Type, Body>) -> Defaults {
  var defaults = Defaults {}
  for instance, body in bodies {
    match body {
      :record(fields) => defaults.add(instance, none, fields)
      :variant(_, cases) => for case in cases { defaults.add(instance, case.tag, case.fields) }
      :enumeration(_) | :formatted_text(_) => {}
    }
  }

  defaults
}

// A read-only field's default is never published, so it isn't added.
fn Defaults.add(edit self, instance: Type, tag: Text?, fields: [Field]) {
  var numbers = Map<Text, Int>()
  for field in take views.fields_in_view(fields, :input) {
    :defaulted(value) = take field.presence else continue
    numbers[field.name] = @all.size
    @all.push(Default { type: take field.type, value })
  }

  if not numbers.is_empty() { @numbers[Owner { instance, tag }] = numbers }
}

// Of the defaults that are at fault, by their numbers, reports the one whose place sorts first.
fn Defaults.refuse(self, is_at_fault: [Bool], reason: Reason) fails Refusal {
  var places = List<Text>()
  for owner, numbers in @numbers {
    for name, number in numbers {
      if not is_at_fault[number] { continue }
      places.push(match owner.tag {
        some(tag) => "{owner.instance}.{tag}.{name}"
        none => "{owner.instance}.{name}"
      })
    }
  }

  if places.min() is some(place) { fail Refusal { place, reason } }
}

// Adds the defaults of the fields that the value leaves out, at any depth. It fits its type.
// allow(may-not-terminate): each step goes into the value, or takes a `nullable` off the type.
fn Defaults.add_left_out(
  self,
  edit runs: List<Run>,
  shapes: Map<Type, Shape>,
  value: Tree,
  type: Type,
) {
  match (type, value) {
    (:nullable(inner), _) => @add_left_out(edit runs, shapes, value, inner)
    (:list(inner), :list(items)) => for item in items {
      @add_left_out(edit runs, shapes, item, inner)
    }
    (:map(inner), :object(members)) => for member in members.values {
      @add_left_out(edit runs, shapes, member, inner)
    }
    (:named(_, _), :object(members)) => {
      shape = shapes[type]
      tag = if shape is :tagged(tag_field, _) { value.get(tag_field)?.as_text() } else { none }
      if @numbers.get(Owner { instance: type, tag }) is some(numbers) {
        runs.append(all_but(numbers, members.names))
      }

      declared = shape.members_for(value) else panic("the default was checked")
      for at, name in members.names {
        field = declared.fields.get(name) else continue  // This is a variant's tag.
        @add_left_out(edit runs, shapes, members.values[at], field.type)
      }
    }
    else => {}
  }
}

// An owner's numbers, apart from those with these names. The time depends only on the names.
fn all_but(numbers: Map<Text, Int>, names: [Text]) -> List<Run> {
  first = numbers.value_at(0)
  var runs = List<Run>(), start = first
  for given in names.filter_map(name => numbers.get(name)).sorted() {
    runs.push(Run { start, end: given })
    start = given + 1
  }

  runs + [Run { start, end: first + numbers.size }]
}
