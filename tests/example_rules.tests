// Tries the rules on examples for generated declarations.

import json
import schemadoc { Declaration, View, field, record }
import ./generators/candidates { candidate }
import ./generators/worlds { World }
import ./helpers/lookup
import ./helpers/refused { invalid_example }
import ./models/agreement { expect_agreement_with_validator }
import ./models/reader { Reader }
import ./models/trimmer
import ./models/validator { accepts }
import ./models/verdict { cross_checked }

fn illustrated(seed: u32) -> World { worlds.with_examples(worlds.world(seed), seed) }

// Checks the example of each instance and view, and returns how many of them lost a field.
fn check_examples(seed: u32) -> Int {
  world = illustrated(seed)
  plain = cross_checked(worlds.world(seed)) else return 0
  var client = Reader { document: plain.tree(), declared: world.declared }, trimmed = 0
  for root in world.roots {
    client.expect_schema(plain.schema_of(root) else panic("it's a root"), root.type, root.view)
  }

  tree = schemadoc.document(world.declared, world.roots).tree()
  for root, reference in client.reached {
    definition = reader.follow(tree, reference)
    whole = lookup.declaration_of(world.declared, root.type.head()).example else {
      expect definition.get("examples") is none
      continue
    }

    var expected = trimmer.seen(world.declared, whole, root.type, root.view)
    expected.sort()
    expect definition.at("examples").json() == "[{expected.json()}]"
    expect accepts(tree, definition, expected)
    if not json.equals(expected.json(), whole.json()) { trimmed += 1 }
  }

  trimmed
}

test "each definition shows its view of the example, and accepts it" (seed: u32) {
  _ = check_examples(seed)
}

test "plenty of generated examples have something to hide" {
  expect List.filled_by(200, seed => check_examples(u32(seed))).sum() >= 100
}

test "no example mentions a field that its view hides" (seed: u32, view: View) {
  var world = illustrated(seed)
  world.roots.retain(root => root.view == view)
  published = cross_checked(world) else return
  expect not published.json().contains(if view == :output { "secret" } else { "stamp" })
}

test "examples change nothing else in a document" (seed: u32) {
  plain = cross_checked(worlds.world(seed)) else return
  var tree = cross_checked(illustrated(seed))?.tree() else panic("its examples fit")
  for name in tree.at("$defs").entries().map(each => copy each.name) {
    _ = tree.remove_at(["$defs", name, "examples"])
  }

  expect json.pretty(tree.json()) == plain.json()
}

test "declaration order doesn't change a document with examples" (seed: u32, order: u32) {
  world = illustrated(seed)
  expect cross_checked(worlds.shuffled(world, order))?.json() == cross_checked(world)?.json()
}

// Declarations whose inputs are the whole values of these.
fn as_stored(declared: [Declaration]) -> List<Declaration> {
  declared.map(each => Declaration {
    ..each,
    body: each.body.map_fields(fields => fields.map(given => {
      plain = field(given.name, given.type)
      if given.presence is :optional { plain.optional() } else { plain }
    })),
  })
}

test "an example is allowed exactly when the schema of a stored value accepts it" {
  // Some values are as a caller would send them, so they may lack a field.
  drawn =
    List.filled_by(400, seed => candidate(seed, is_whole: seed % 3 > 0, is_altered: seed % 2 > 0))
  expect_agreement_with_validator(
    drawn.filter_map(each => each),
    judged_by: as_stored,
    holder_of: each => record("Holder", [field("held", each.type)])
      .with_example(json.from_members([("held", each.value)])),
    refusal: invalid_example("Holder"),
  )
}
