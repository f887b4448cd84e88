// Checks that each example is a stored value of its type, and works out what each view shows of it.
// A stored value has write-only fields, which an output's definition mustn't publish.

import json { Tree }
import ./catalog { Catalog }
import ./declarations { Body }
import ./example_terms { has_hidden_field, is_stored, keeps_secrets }
import ./refusals { Refusal }
import ./shapes { Members, Shape, fits, indexes, shapes_of }
import ./types { Type }
import ./views { View }

// Each of `stored` fits its instance, and has its members sorted. `outputs` goes by the name of the
// declaration, so all of a generic's instances show the same members.
pub type Examples { shapes: Map<Type, Shape>, stored: Map<Type, Tree>, outputs: Map<Text, Tree> }

// This goes by instances, since an example may suit Page<text> and not Page<integer>.
pub fn Examples.new(catalog: Catalog, bodies: Map<Type, Body>) -> Examples fails Refusal {
  proved require every _, body in bodies { body.is_unambiguous() }
  claim (succeeds or fails Refusal { reason: :leaking_example, .. }) == all_fit(catalog, bodies)
  claim if succeeds { result.are_of(catalog, bodies) }

  var stored = given_examples(catalog, bodies)
  shapes = if stored.is_empty() { Map<Type, Shape>() } else { shapes_of(bodies, :stored) }
  check_each_fits(shapes, stored)
  for _, edit example in stored { example.sort() }
  outputs = outputs_without_leaks(shapes, stored)
  Examples { shapes, stored, outputs }
}

// The example of each instance whose declaration has one.
fn given_examples(catalog: Catalog, bodies: Map<Type, Body>) -> Map<Type, Tree> {
  claim every instance: Type {
    identical(
      result.get(instance),
      if bodies.has(instance) { given_for(catalog, instance) } else { none },
    )
  }

  var given = Map<Type, Tree>()
  for instance, _ in bodies {
    invariant every other: Type {
      is_done = bodies.has(other) and not _rest.has(other)
      identical(given.get(other), if is_done { given_for(catalog, other) } else { none })
    }

    if catalog.declarations[instance.head()].example is some(example) { given[instance] = example }
  }

  given
}

fn check_each_fits(shapes: Map<Type, Shape>, given: Map<Type, Tree>) fails Refusal {
  wrong = given.keys().filter(instance => not fits(shapes, given[instance], instance))
  if wrong.map(instance => "{instance}").min() is some(place) {
    fail Refusal { place, reason: :invalid_example }
  }
}

// What an output shows of each declaration's example, which has to be the same for every instance.
// An output leaves out nothing but write-only fields. So if two instances' outputs differ, one of
// them shows a member that's a secret in the other.
fn outputs_without_leaks(shapes: Map<Type, Shape>, stored: Map<Type, Tree>) -> Map<Text, Tree>
    fails Refusal {
  claim succeeds or fails Refusal { reason: :leaking_example, .. }
  claim if succeeds {
    every instance, _ in stored { has_safe_output(shapes, result, instance) }
  }

  var outputs = Map<Text, Tree>(), leaking = List<Text>()
  for instance, example in stored {
    invariant every done, _ in stored {
      _rest.has(done) or not leaking.is_empty() or has_safe_output(shapes, outputs, done)
    }

    name = instance.head()
    output = shown(shapes, example, instance, :output)
    match outputs.get(name) {
      none => outputs[name] = output
      some(earlier) => if output != earlier { leaking.push(name) }
    }
  }

  if leaking.min() is some(place) { fail Refusal { place, reason: :leaking_example } }
  outputs
}

// The instance's example, if it has one, without the fields that the view hides at any depth.
pub fn Examples.in_view(self, instance: Type, view: View) -> Tree? {
  claim (result is not none) == @stored.has(instance)
  claim every catalog: Catalog {
    every bodies: Map<Type, Body> {
      if @are_of(catalog, bodies) and bodies.has(instance) and result is some(example) {
        not has_hidden_field(bodies, example, instance, view)
          and (view != :output or keeps_secrets(bodies, example, instance.head()))
      }
    }
  }

  stored = try @stored.get(instance)
  if view == :output { @outputs[instance.head()] } else { shown(@shapes, stored, instance, view) }
}

// allow(may-not-terminate): each step goes into the value, or takes a `nullable` off the type.
fn shown(shapes: Map<Type, Shape>, value: Tree, type: Type, view: View) -> Tree {
  claim is_safe(shapes, result, type, view)

  match type {
    :boolean | :integer | :number | :text | :anything => copy value
    :list(inner) => {
      :list(items) = value else panic("the example was checked")
      :list(items.map(item => shown(shapes, item, inner, view.of_items())))
    }
    :map(inner) => shown_map(shapes, value, inner, view)
    :nullable(inner) => if value is :null { :null } else { shown(shapes, value, inner, view) }
    :named(_, _) => {
      declared = shapes[type].members_for(value) else return copy value
      shown_object(shapes, value, declared, view)
    }
    :parameter(_) => panic("an instance has no parameters")
  }
}

fn shown_map(shapes: Map<Type, Shape>, value: Tree, inner: Type, view: View) -> Tree {
  claim is_safe(shapes, result, :map(inner), view)

  :object(members) = value else panic("the example was checked")
  var kept = json.from_members([])
  for at, key in members.names {
    _ = kept.put(key, shown(shapes, members.values[at], inner, view))
  }

  kept
}

fn shown_object(shapes: Map<Type, Shape>, value: Tree, declared: Members, view: View) -> Tree {
  claim has_safe_fields(shapes, result, declared, view), takes_tag_from(result, value, declared)

  :object(members) = value else panic("the example was checked")
  var kept = json.from_members([])
  for at, name in members.names {
    member = members.values[at]
    match declared.fields.get(name) {
      none => _ = kept.put(name, copy member)  // This is a variant's tag.
      some(field) => if views.shows(view, field.access, field.is_create_only) {
        _ = kept.put(name, shown(shapes, member, field.type, view))
      }
    }
  }

  kept
}

// Whether the view may publish the value.
spec fn is_safe(shapes: Map<Type, Shape>, value: Tree, type: Type, view: View) -> Bool {
  every bodies: Map<Type, Body> {
    if indexes(shapes, bodies) { not has_hidden_field(bodies, value, type, view) }
  }
}

spec fn has_safe_output(
  shapes: Map<Type, Shape>,
  outputs: Map<Text, Tree>,
  instance: Type,
) -> Bool {
  outputs.get(instance.head()) is some(output) and is_safe(shapes, output, instance, :output)
}

spec fn has_safe_fields(
  shapes: Map<Type, Shape>,
  object: Tree,
  declared: Members,
  view: View,
) -> Bool {
  object is :object(members) and every at, name in members.names {
    if declared.fields.get(name) is some(field) {
      not views.is_hidden(field, view) and is_safe(shapes, members.values[at], field.type, view)
    }
  }
}

// Whether the members that aren't fields are the stored value's, so that both name the same case.
spec fn takes_tag_from(object: Tree, stored: Tree, declared: Members) -> Bool {
  every name: Text {
    declared.fields.has(name)
      or object.member_named(name) is none
      or object.member_named(name) == stored.member_named(name)
  }
}

pub spec fn Examples.are_of(self, catalog: Catalog, bodies: Map<Type, Body>) -> Bool {
  indexes(@shapes, bodies) and every instance, _ in bodies {
    @stored.has(instance) == (given_for(catalog, instance) is not none)
      and (not @stored.has(instance) or has_safe_output(@shapes, @outputs, instance))
  }
}

spec fn given_for(catalog: Catalog, instance: Type) -> Tree? {
  (try catalog.declarations.get(instance.head())).example
}

spec fn all_fit(catalog: Catalog, bodies: Map<Type, Body>) -> Bool {
  every instance, _ in bodies {
    if given_for(catalog, instance) is some(example) { is_stored(bodies, example, instance) }
  }
}
