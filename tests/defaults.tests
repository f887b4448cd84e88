// Compares the check on defaults with what the published schema says of the same value.

import json { Tree }
import random
import schemadoc { Refusal, field, input, named, record }
import ./reader
import ./values { Sampler }
import ./worlds { one_of }

// A validator for the keywords that the package writes.
fn accepts(document: Tree, schema: Tree, value: Tree) -> Bool {
  :object(keywords) = schema else return schema == :bool(true)
  for at, keyword in keywords.names {
    is_met = match (keyword[..], keywords.values[at], value) {
      ("$ref", :text(reference), _) => accepts(document, reader.follow(document, reference), value)
      ("type", :text(name), _) => has_json_type(value, name)
      ("const", constant, _) => value == constant
      ("enum", :list(choices), _) => choices.has(value)
      ("not", inner, _) => not accepts(document, inner, value)
      ("anyOf", :list(choices), _) => choices.any(choice => accepts(document, choice, value))
      ("oneOf", :list(choices), _) => choices.count(choice => accepts(document, choice, value)) == 1
      ("items", inner, :list(items)) => items.all(item => accepts(document, inner, item))
      ("required", :list(names), :object(members)) =>
        names.all(name => name is :text(text) and members.names.has(text))
      ("additionalProperties", others, :object(members)) => members.names.all(name => {
        accepts(document, schema.get("properties")?.get(name) else others, value.at(name).tree())
      })
      else => true
    }

    if not is_met { return false }
  }

  true
}

fn has_json_type(value: Tree, name: Str) -> Bool {
  match value {
    :null => name == "null"
    :bool(_) => name == "boolean"
    :number(number) =>
      name == "number" or (name == "integer" and number.float() is some(x) and x == x.floor())
    :text(_) => name == "string"
    :list(_) => name == "array"
    :object(_) => name == "object"
  }
}

// Drops, adds or replaces one part of a value, at any depth.
fn alter(edit value: Tree, edit rng: random.Rng, other: Tree) {
  if rng.below(4) == 0 {
    value = other
  } else if edit value is :list(items) and not items.is_empty() {
    at = rng.below(items.size)
    alter(edit items[at], edit rng, other)
  } else if value is :object(members) {
    name = one_of(edit rng, members.names + ["stamp0", "field1"])
    var member = value.remove(name) else other
    alter(edit member, edit rng, other)
    if rng.below(3) > 0 { _ = value.put(name, member) }
  } else {
    value = other
  }
}

test "a default is allowed exactly when the input schema of its type accepts it" {
  var allowed = 0, refused = 0
  for seed in 0..300 {
    world = worlds.world(u32(seed))
    var sampler = Sampler { rng: random.new(seed), declared: world.declared }
    type = one_of(edit sampler.rng, world.roots).type
    published = worlds.World { ..world, roots: [input(type)] }.publish() else continue
    var value = sampler.value(type, 3) else continue
    other = sampler.value(one_of(edit sampler.rng, worlds.leaves), 0) else panic("a leaf has one")
    if seed % 4 > 0 { alter(edit value, edit sampler.rng, other) }

    declared = world.declared + [record("Holder", [field("held", type).defaulted(value)])]
    if accepts(published.tree(), published.tree(), value) {
      expect schemadoc.document(declared, [input(named("Holder"))]) succeeds
      allowed += 1
    } else {
      expect schemadoc.document(declared, [input(named("Holder"))]) fails Refusal {
        place: "Holder.held",
        reason: :invalid_default,
      }

      refused += 1
    }
  }

  expect allowed >= 50 and refused >= 50
}
