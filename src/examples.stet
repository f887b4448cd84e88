// Checks that each example is a whole value of its type, and works out what each view shows of it.
// A whole value has write-only fields, which an output's definition mustn't publish.

import json { Tree }
import ./catalog { Catalog }
import ./declarations { Body }
import ./refusals { Refusal }
import ./shapes { Shape, fits, shapes_of }
import ./types { Type }
import ./values { is_whole }
import ./views { View }

// Each of `wholes` fits its instance, and has its members sorted.
pub type Examples { shapes: Map<Type, Shape>, wholes: Map<Type, Tree> }

// This goes by instances, since an example may suit Page<text> and not Page<integer>.
pub fn Examples.new(catalog: Catalog, bodies: Map<Type, Body>) -> Examples fails Refusal {
  proved require every _, body in bodies { body.is_unambiguous() }
  claim succeeds == all_fit(catalog, bodies)

  var wholes = Map<Type, Tree>()
  for instance, _ in bodies {
    invariant every other: Type {
      is_done = bodies.has(other) and not _rest.has(other)
      identical(wholes.get(other), if is_done { given_for(catalog, other) } else { none })
    }

    if catalog.declarations[instance.head()].example is some(whole) { wholes[instance] = whole }
  }

  shapes = if wholes.is_empty() { Map<Type, Shape>() } else { shapes_of(bodies, :whole) }
  wrong = wholes.keys().filter(instance => not fits(shapes, wholes[instance], instance))
  if wrong.map(instance => "{instance}").min() is some(place) {
    fail Refusal { place, reason: :invalid_example }
  }

  for _, edit whole in wholes { whole.sort() }
  Examples { shapes, wholes }
}

// The instance's example, if it has one, without the fields that the view hides at any depth.
pub fn Examples.in_view(self, instance: Type, view: View) -> Tree? {
  shown(@shapes, try @wholes.get(instance), instance, view)
}

// allow(may-not-terminate): each step goes into the value, or takes a `nullable` off the type.
fn shown(shapes: Map<Type, Shape>, value: Tree, type: Type, view: View) -> Tree {
  match type {
    :boolean | :integer | :number | :text | :anything => copy value
    :list(inner) => {
      :list(items) = value else panic("the example was checked")
      :list(items.map(item => shown(shapes, item, inner, view.of_items())))
    }
    :map(inner) => filter_members(value, (_, member) => shown(shapes, member, inner, view))
    :nullable(inner) => if value is :null { :null } else { shown(shapes, value, inner, view) }
    :named(_, _) => {
      members = shapes[type].members_for(value) else return copy value
      filter_members(value, (name, member) => {
        field = members.fields.get(name) else return copy member  // This is a variant's tag.
        if not views.shows(view, field.access, field.is_create_only) { return none }
        shown(shapes, member, field.type, view)
      })
    }
    :parameter(_) => panic("an instance has no parameters")
  }
}

// Replaces each member of an object, or leaves it out if `change` returns none.
fn filter_members(object: Tree, change: fn(Str, Tree) -> Tree?) -> Tree {
  :object(members) = object else panic("the example was checked")
  var kept = json.from_members([])
  for at, name in members.names {
    if change(name, members.values[at]) is some(member) { _ = kept.put(name, member) }
  }

  kept
}

pub spec fn given_for(catalog: Catalog, instance: Type) -> Tree? {
  (try catalog.declarations.get(instance.head())).example
}

pub spec fn all_fit(catalog: Catalog, bodies: Map<Type, Body>) -> Bool {
  every instance, _ in bodies {
    if given_for(catalog, instance) is some(whole) { is_whole(bodies, whole, instance) }
  }
}
