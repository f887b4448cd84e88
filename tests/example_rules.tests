// Tries the rules on examples for generated declarations.

import json { Tree }
import random
import schemadoc { Declaration, Field, Refusal, Root, Type, View, field, input, named, record }
import ./reader { Reader }
import ./validator { accepts }
import ./values { Sampler }
import ./worlds { World, one_of }

fn illustrated(seed: u32) -> World { worlds.with_examples(worlds.world(seed), seed) }

// A slow model of what a view shows of a whole value. It goes by the declarations.
fn seen(declared: [Declaration], take value: Tree, type: Type, view: View) -> Tree {
  match (type, copy value) {
    (:nullable(inner), _) => seen(declared, value, inner, view)
    (:list(inner), :list(items)) => :list(
      items.map(item => seen(declared, item, inner, if view == :patch { :input } else { view }))
    )
    (:map(inner), :object(members)) => {
      for at, name in members.names {
        _ = value.put(name, seen(declared, members.values[at], inner, view))
      }

      value
    }
    (:named(name, arguments), :object(_)) => {
      declaration = reader.declaration_of(declared, name)
      for field in fields_in(declaration, value) {
        member = value.remove(field.name) else continue
        if field.access == (if view == :output { :write_only } else { :read_only }) { continue }
        if view == :patch and field.is_create_only { continue }
        held = reader.bound(field.type, reader.bindings_of(declaration, arguments))
        _ = value.put(field.name, seen(declared, member, held, view))
      }

      value
    }
    else => value
  }
}

fn fields_in(declaration: Declaration, value: Tree) -> List<Field> {
  :variant(tag_field, cases) = declaration.body else return declaration.body.fields()
  cases.filter(case => value.at(tag_field).as_text() == case.tag).flat_map(case => case.fields)
}

// Checks the example of each instance and view, and returns how many of them lost a field.
fn check_examples(seed: u32) -> Int {
  world = illustrated(seed)
  plain = worlds.world(seed).publish() else return 0
  var client = Reader { document: plain.tree(), declared: world.declared }, trimmed = 0
  for root in world.roots {
    client.expect_schema(plain.schema_of(root) else panic("it's a root"), root.type, root.view)
  }

  tree = schemadoc.document(world.declared, world.roots).tree()
  for root, reference in client.reached {
    definition = reader.follow(tree, reference)
    whole = reader.declaration_of(world.declared, root.type.head()).example else {
      expect definition.get("examples") is none
      continue
    }

    var expected = seen(world.declared, whole, root.type, root.view)
    expected.sort()
    expect definition.at("examples").json() == "[{expected.json()}]"
    expect accepts(tree, definition, expected)
    if not json.equals(expected.json(), whole.json()) { trimmed += 1 }
  }

  trimmed
}

test "each definition shows its view of the example, and accepts it" (seed: u32) {
  _ = check_examples(seed)
}

test "plenty of generated examples have something to hide" {
  expect List.filled_by(200, seed => check_examples(u32(seed))).sum() >= 100
}

test "no example mentions a field that its view hides" (seed: u32, view: View) {
  var world = illustrated(seed)
  world.roots.retain(root => root.view == view)
  published = world.publish() else return
  expect not published.json().contains(if view == :output { "secret" } else { "stamp" })
}

test "examples change nothing else in a document" (seed: u32) {
  plain = worlds.world(seed).publish() else return
  var tree = illustrated(seed).publish()?.tree() else panic("its examples fit")
  for name in tree.at("$defs").entries().map(each => copy each.name) {
    _ = tree.remove_at(["$defs", name, "examples"])
  }

  expect json.pretty(tree.json()) == plain.json()
}

test "declaration order doesn't change a document with examples" (seed: u32, order: u32) {
  world = illustrated(seed)
  expect worlds.shuffled(world, order).publish()?.json() == world.publish()?.json()
}

// Declarations whose inputs are the whole values of these.
fn as_stored(declared: [Declaration]) -> List<Declaration> {
  declared.map(each => Declaration {
    ..each,
    body: each.body.map_fields(fields => fields.map(given => {
      plain = field(given.name, given.type)
      if given.presence is :optional { plain.optional() } else { plain }
    })),
  })
}

test "an example is allowed exactly when the schema of a stored value accepts it" {
  var allowed = 0, refused = 0
  for seed in 0..400 {
    world = worlds.world(u32(seed))

    // Some values are as a caller would send them, so they may lack a field.
    var sampler = Sampler {
      rng: random.new(seed),
      declared: world.declared,
      is_whole: seed % 3 > 0,
    }

    type = one_of(edit sampler.rng, world.roots).type
    if (World { ..world, roots: [input(type)] }).publish() is none { continue }
    stored = schemadoc.document(as_stored(world.declared), [input(type)])
    var value = sampler.value(type, 3) else continue
    other = sampler.value(one_of(edit sampler.rng, worlds.leaves), 0) else panic("a leaf has one")
    if seed % 2 > 0 { values.alter(edit value, edit sampler.rng, other) }

    holder = record("Holder", [field("held", type)])
    declared = world.declared + [holder.with_example(json.from_members([("held", value)]))]
    if accepts(stored.tree(), stored.tree(), value) {
      expect schemadoc.document(declared, [input(named("Holder"))]) succeeds
      allowed += 1
    } else {
      expect schemadoc.document(declared, [input(named("Holder"))]) fails Refusal {
        place: "Holder",
        reason: :invalid_example,
      }

      refused += 1
    }
  }

  expect allowed >= 50 and refused >= 50
}
