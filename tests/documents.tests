// The references, names, views and order of the documents that generated declarations give.

import json
import schemadoc { input, output, patch }
import ./generators/worlds
import ./helpers/written { schema_of }
import ./models/reader { read_back }
import ./models/verdict { cross_checked }

test "every reference leads to the right shape, and every definition is used" (seed: u32) {
  world = worlds.world(seed)
  published = cross_checked(world) else return
  references = Set.of(read_back(world, published).values())
  expect references.size == published.tree().at("$defs").entries().count()
}

test "a view never mentions a field that it hides" (seed: u32, view: schemadoc.View) {
  var world = worlds.world(seed)
  world.roots.retain(root => root.view == view)
  published = cross_checked(world) else return
  expect not published.json().contains(if view == :output { "secret" } else { "stamp" })
}

test "a type is split exactly when its views differ, whatever the roots are" (seed: u32) {
  var world = worlds.world(seed)
  reached = read_back(world, cross_checked(world) else return)
  world.roots =
    reached.keys().flat_map(root => [input(root.type), output(root.type), patch(root.type)])
  both = schemadoc.document(world.declared, world.roots)
  tree = both.tree()
  for root, reference in reached {
    expect schema_of(both, root).at("$ref").text() == reference

    (sent, returned) = (schema_of(both, input(root.type)), schema_of(both, output(root.type)))
    var met = Set<(Text, Text)>()
    expect (sent == returned) == reader.are_equivalent(tree, sent, returned, edit met)
  }
}

test "declaration order doesn't change the document" (seed: u32, order: u32) {
  world = worlds.world(seed)
  expect cross_checked(worlds.shuffled(world, order))?.json() == cross_checked(world)?.json()
}

test "the text reads back as the tree, whose roots and definitions are sorted" (seed: u32) {
  published = cross_checked(worlds.world(seed)) else return
  tree = published.tree()
  expect json.parse(published.json()).tree() == tree
  expect tree.get("$defs") is some(:object(members)) and members.names.is_sorted()

  choices = tree.at("anyOf").items().map(choice => choice.json())
  expect choices == Set.of(choices).keys().sorted()
}

test "most worlds are accepted, and have plenty of both shared and split definitions" {
  var accepted = 0, shared = 0, split = 0
  for seed in 0..200 {
    published = cross_checked(worlds.world(u32(seed))) else continue
    accepted += 1
    tree = published.tree()
    for member in tree.at("$defs").entries() {
      if member.name.ends_with("-Input") or member.name.ends_with("-Output") {
        split += 1
      } else if not member.name.ends_with("-Patch") {
        shared += 1
      }
    }
  }

  expect 150 <= accepted < 200
  expect shared >= 300 and split >= 300
}
