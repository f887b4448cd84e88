// A slow model of filling in defaults. The package looks for cycles in a graph, whereas this
// follows each default as a client would, until it needs one that it's already in the middle of.

import json { Tree }
import schemadoc { Declaration, Field, Root, Type }
import ../helpers/lookup

// The places of the defaults that never end, in the instances that the roots lead to.
pub fn endless_places(declared: [Declaration], roots: [Root]) -> List<Text> {
  var waiting = roots.filter_map(root => root.type.target()), seen = Set<Type>()
  var places = List<Text>()
  while waiting.pop() is some(instance) {
    if not seen.add(instance) { continue }
    for slot in slots_of(declared, instance) {
      if slot.field.type.target() is some(next) { waiting.push(next) }
      if not default_ends(declared, slot, []) { places.push(slot.place) }
    }
  }

  places
}

// A field of an instance. For a field of a case, `tagged` is the tag's member and its value.
data Slot { place: Text, field: Field, tagged: (Text, Text)? }

fn slots_of(declared: [Declaration], instance: Type) -> List<Slot> {
  declaration = lookup.declaration_of(declared, instance.head())
  bindings = lookup.bindings_of(declaration, instance.arguments())
  body = declaration.body.map_fields(fields => fields.map(field => Field {
    ..field,
    type: lookup.bound(field.type, bindings),
  }))

  :variant(tag_field, cases) = body else return body.fields()
    .map(field => Slot { place: "{instance}.{field.name}", field, tagged: none })

  cases.flat_map(case => case.fields.map(field => Slot {
    place: "{instance}.{case.tag}.{field.name}",
    field,
    tagged: (tag_field, case.tag),
  }))
}

fn default_ends(declared: [Declaration], slot: Slot, begun: [Text]) -> Bool {
  :defaulted(value) = slot.field.presence else return true
  if slot.field.access == :read_only { return true }
  not begun.has(slot.place) and ends(declared, value, slot.field.type, begun + [slot.place])
}

fn ends(declared: [Declaration], value: Tree, type: Type, begun: [Text]) -> Bool {
  match (type, value) {
    (:nullable(inner), _) => ends(declared, value, inner, begun)
    (:list(inner), :list(items)) => items.all(item => ends(declared, item, inner, begun))
    (:map(inner), :object(members)) =>
      members.values.all(each => ends(declared, each, inner, begun))
    (:named(_, _), :object(_)) => slots_of(declared, type).all(slot => {
      if slot.tagged is some((member, tag)) and value.at(member).as_text() != tag { return true }
      match value.get(slot.field.name) {
        some(given) => ends(declared, given, slot.field.type, begun)
        none => default_ends(declared, slot, begun)
      }
    })
    else => true
  }
}
