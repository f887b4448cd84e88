// Checks that each default is a value that a caller could have sent, and that it can be filled in.
// Generated clients fill in defaults, so a wrong one would have them send what the same document
// rejects, and an endless one would keep them from sending anything.

import json { Tree }
import ./declarations { Body, Field }
import ./endless_needs { Item, Need }
import ./refusals { Reason, Refusal }
import ./shapes { Shape, fits, shapes_of }
import ./types { Type }
import ./views

// A record, or one case of a variant.
data Owner { instance: Type, tag: Text? }

data Default { type: Type, value: Tree }

// Each default, by its owner and then the name of its field. An owner with none isn't listed.
type Defaults = Map<Owner, Map<Text, Default>>

// This takes instances and not declarations, since a default may suit Box<text> and not Box<User>.
pub fn check(bodies: Map<Type, Body>) fails Refusal {
  shapes = shapes_of(bodies, :sent)
  defaults = defaults_in(bodies)
  check_each_fits(defaults, shapes)
  check_each_ends(defaults, shapes)
}

fn defaults_in(bodies: Map<Type, Body>) -> Defaults {
  var defaults = Defaults()
  for instance, body in bodies {
    match body {
      :record(fields) => add_owner(edit defaults, instance, none, fields)
      :variant(_, cases) => for case in cases {
        add_owner(edit defaults, instance, case.tag, case.fields)
      }
      :enumeration(_) | :formatted_text(_) => {}
    }
  }

  defaults
}

// A read-only field's default is never published, so it isn't added.
fn add_owner(edit defaults: Defaults, instance: Type, tag: Text?, fields: [Field]) {
  var by_name = Map<Text, Default>()
  for field in fields {
    if field.presence is :defaulted(value)
        and views.shows(:input, field.access, field.is_create_only) {
      by_name[field.name] = Default { type: field.type, value }
    }
  }

  if not by_name.is_empty() { defaults[Owner { instance, tag }] = by_name }
}

fn check_each_fits(defaults: Defaults, shapes: Map<Type, Shape>) fails Refusal {
  var places = List<Text>()
  for owner, by_name in defaults {
    for name, each in by_name {
      if not fits(shapes, each.value, each.type) { places.push(owner.place_of(name)) }
    }
  }

  refuse_first(places, :invalid_default)
}

// A default needs those of the fields that it leaves out. Each owner's defaults are one group of
// items, so an item's two numbers are its positions in the two maps. Every default has to fit.
fn check_each_ends(defaults: Defaults, shapes: Map<Type, Shape>) fails Refusal {
  endless = endless_needs.find(defaults.map((_, by_name) => by_name.size), item => {
    each = defaults.value_at(item.group).value_at(item.position)
    var needs = List<Need>()
    add_needs(edit needs, defaults, shapes, each.value, each.type)
    needs
  })

  places = endless.map(item => {
    defaults.key_at(item.group).place_of(defaults.value_at(item.group).key_at(item.position))
  })

  refuse_first(places, :endless_default)
}

// Adds a need for the defaults that the value leaves out, for each object in it at any depth.
// allow(may-not-terminate): each step goes into the value, or takes a `nullable` off the type.
fn add_needs(
  edit needs: List<Need>,
  defaults: Defaults,
  shapes: Map<Type, Shape>,
  value: Tree,
  type: Type,
) {
  match (type, value) {
    (:nullable(inner), _) => add_needs(edit needs, defaults, shapes, value, inner)
    (:list(inner), :list(items)) => for item in items {
      add_needs(edit needs, defaults, shapes, item, inner)
    }
    (:map(inner), :object(members)) => for member in members.values {
      add_needs(edit needs, defaults, shapes, member, inner)
    }
    (:named(_, _), :object(members)) => {
      shape = shapes[type]
      tag = if shape is :tagged(tag_field, _) { value.get(tag_field)?.as_text() } else { none }
      if defaults.position(Owner { instance: type, tag }) is some(group) {
        given = members.names.filter_map(name => defaults.value_at(group).position(name))
        needs.push(Need { group, except: given })
      }

      declared = shape.members_for(value) else panic("the default was checked")
      for at, name in members.names {
        field = declared.fields.get(name) else continue  // This is a variant's tag.
        add_needs(edit needs, defaults, shapes, members.values[at], field.type)
      }
    }
    else => {}
  }
}

fn Owner.place_of(self, field_name: Str) -> Text {
  match @tag {
    some(tag) => "{@instance}.{tag}.{field_name}"
    none => "{@instance}.{field_name}"
  }
}

// Reports the place that sorts first, if there are any.
fn refuse_first(places: [Text], reason: Reason) fails Refusal {
  if places.min() is some(place) { fail Refusal { place, reason } }
}
