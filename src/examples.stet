// Checks that each example is a whole value of its type, and works out what each view shows of it.
// A whole value has write-only fields, which an output's definition mustn't publish.

import json { Tree }
import ./catalog { Catalog }
import ./declarations { Body }
import ./refusals { Refusal }
import ./shapes { Members, Shape, fits, indexes, shapes_of }
import ./types { Type }
import ./values { has_hidden_field, is_whole }
import ./views { View }

// Each of `wholes` fits its instance, and has its members sorted.
pub type Examples { shapes: Map<Type, Shape>, wholes: Map<Type, Tree> }

// This goes by instances, since an example may suit Page<text> and not Page<integer>.
pub fn Examples.new(catalog: Catalog, bodies: Map<Type, Body>) -> Examples fails Refusal {
  proved require every _, body in bodies { body.is_unambiguous() }
  claim succeeds == all_fit(catalog, bodies)
  claim if succeeds { result.are_of(catalog, bodies) }

  var wholes = Map<Type, Tree>()
  for instance, _ in bodies {
    invariant every other: Type {
      is_done = bodies.has(other) and not _rest.has(other)
      identical(wholes.get(other), if is_done { given_for(catalog, other) } else { none })
    }

    if catalog.declarations[instance.head()].example is some(whole) { wholes[instance] = whole }
  }

  shapes = if wholes.is_empty() { Map<Type, Shape>() } else { shapes_of(bodies, :whole) }
  wrong = wholes.keys().filter(instance => not fits(shapes, wholes[instance], instance))
  if wrong.map(instance => "{instance}").min() is some(place) {
    fail Refusal { place, reason: :invalid_example }
  }

  for _, edit whole in wholes { whole.sort() }
  Examples { shapes, wholes }
}

// The instance's example, if it has one, without the fields that the view hides at any depth.
pub fn Examples.in_view(self, instance: Type, view: View) -> Tree? {
  claim (result is not none) == @wholes.has(instance)
  claim every bodies: Map<Type, Body> {
    if indexes(@shapes, bodies) and result is some(example) {
      not has_hidden_field(bodies, example, instance, view)
    }
  }

  shown(@shapes, try @wholes.get(instance), instance, view)
}

// allow(may-not-terminate): each step goes into the value, or takes a `nullable` off the type.
fn shown(shapes: Map<Type, Shape>, value: Tree, type: Type, view: View) -> Tree {
  claim is_safe(shapes, result, type, view)

  match type {
    :boolean | :integer | :number | :text | :anything => copy value
    :list(inner) => {
      :list(items) = value else panic("the example was checked")
      :list(items.map(item => shown(shapes, item, inner, view.of_items())))
    }
    :map(inner) => shown_map(shapes, value, inner, view)
    :nullable(inner) => if value is :null { :null } else { shown(shapes, value, inner, view) }
    :named(_, _) => {
      declared = shapes[type].members_for(value) else return copy value
      shown_object(shapes, value, declared, view)
    }
    :parameter(_) => panic("an instance has no parameters")
  }
}

fn shown_map(shapes: Map<Type, Shape>, value: Tree, inner: Type, view: View) -> Tree {
  claim is_safe(shapes, result, :map(inner), view)

  :object(members) = value else panic("the example was checked")
  var kept = json.from_members([])
  for at, key in members.names {
    _ = kept.put(key, shown(shapes, members.values[at], inner, view))
  }

  kept
}

fn shown_object(shapes: Map<Type, Shape>, value: Tree, declared: Members, view: View) -> Tree {
  claim has_safe_fields(shapes, result, declared, view), takes_tag_from(result, value, declared)

  :object(members) = value else panic("the example was checked")
  var kept = json.from_members([])
  for at, name in members.names {
    member = members.values[at]
    match declared.fields.get(name) {
      none => _ = kept.put(name, copy member)  // This is a variant's tag.
      some(field) => if views.shows(view, field.access, field.is_create_only) {
        _ = kept.put(name, shown(shapes, member, field.type, view))
      }
    }
  }

  kept
}

// Whether the view may publish the value.
spec fn is_safe(shapes: Map<Type, Shape>, value: Tree, type: Type, view: View) -> Bool {
  every bodies: Map<Type, Body> {
    if indexes(shapes, bodies) { not has_hidden_field(bodies, value, type, view) }
  }
}

spec fn has_safe_fields(
  shapes: Map<Type, Shape>,
  object: Tree,
  declared: Members,
  view: View,
) -> Bool {
  object is :object(members) and every at, name in members.names {
    if declared.fields.get(name) is some(field) {
      not views.is_hidden(field, view) and is_safe(shapes, members.values[at], field.type, view)
    }
  }
}

// Whether the members that aren't fields are the whole value's, so that both name the same case.
spec fn takes_tag_from(object: Tree, whole: Tree, declared: Members) -> Bool {
  every name: Text {
    declared.fields.has(name)
      or object.member_named(name) is none
      or object.member_named(name) == whole.member_named(name)
  }
}

pub spec fn Examples.are_of(self, catalog: Catalog, bodies: Map<Type, Body>) -> Bool {
  indexes(@shapes, bodies) and every instance, _ in bodies {
    @wholes.has(instance) == (given_for(catalog, instance) is not none)
  }
}

spec fn given_for(catalog: Catalog, instance: Type) -> Tree? {
  (try catalog.declarations.get(instance.head())).example
}

spec fn all_fit(catalog: Catalog, bodies: Map<Type, Body>) -> Bool {
  every instance, _ in bodies {
    if given_for(catalog, instance) is some(whole) { is_whole(bodies, whole, instance) }
  }
}
