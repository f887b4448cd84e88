// Tries the rules in NOTES.md on the JSON that comes out, for generated declarations.

import json { Tree }
import schemadoc { Document, Root, input, output, patch }
import ./generators/worlds { World }
import ./models/reader { Reader }
import ./models/verdict { cross_checked }

fn schema_of(published: Document, root: Root) -> Tree {
  published.schema_of(root) else panic("{root} is a root")
}

// Checks each root's schema, and returns the reference of each instance and view that they reach.
fn read_back(world: World, published: Document) -> Map<Root, Text> {
  var client = Reader { document: json.parse(published.json()).tree(), declared: world.declared }
  for root in world.roots {
    client.expect_schema(schema_of(published, root), root.type, root.view)
  }

  client.reached
}

test "every reference leads to the right shape, and every definition is used" (seed: u32) {
  world = worlds.world(seed)
  published = cross_checked(world) else return
  references = Set.of(read_back(world, published).values())
  expect references.size == published.tree().at("$defs").entries().count()
}

test "a view never mentions a field that it hides" (seed: u32, view: schemadoc.View) {
  var world = worlds.world(seed)
  world.roots.retain(root => root.view == view)
  published = cross_checked(world) else return
  expect not published.json().contains(if view == :output { "secret" } else { "stamp" })
}

test "a type is split exactly when its views differ, whatever the roots are" (seed: u32) {
  var world = worlds.world(seed)
  reached = read_back(world, cross_checked(world) else return)
  world.roots =
    reached.keys().flat_map(root => [input(root.type), output(root.type), patch(root.type)])
  both = schemadoc.document(world.declared, world.roots)
  tree = both.tree()
  for root, reference in reached {
    expect schema_of(both, root).at("$ref").text() == reference

    (sent, returned) = (schema_of(both, input(root.type)), schema_of(both, output(root.type)))
    var met = Set<(Text, Text)>()
    expect (sent == returned) == reader.are_equivalent(tree, sent, returned, edit met)
  }
}

test "a patch is named for itself if it differs from its input, and otherwise for that" (
  seed: u32,
) {
  var world = worlds.world(seed)
  types = read_back(world, cross_checked(world) else return).keys().map(root => root.type)
  world.roots = types.flat_map(type => [input(type), output(type), patch(type)])
  published = schemadoc.document(world.declared, world.roots)
  tree = published.tree()
  for type in types {
    (sent, patched) = (schema_of(published, input(type)), schema_of(published, patch(type)))
    var met = Set<(Text, Text)>()
    if reader.are_equivalent(tree, sent, patched, edit met) {
      expect patched == sent
      continue
    }

    reference = sent.at("$ref").text()
    is_split = sent != schema_of(published, output(type))
    stem = if is_split { reference.trim_suffix("-Input") } else { reference[..] }
    expect patched.at("$ref").text() == "{stem}-Patch"
  }
}

test "declaration order doesn't change the document" (seed: u32, order: u32) {
  world = worlds.world(seed)
  expect cross_checked(worlds.shuffled(world, order))?.json() == cross_checked(world)?.json()
}

test "marking fields create-only changes no input or output" (seed: u32) {
  var world = worlds.world(seed)
  world.roots.retain(root => root.view != :patch)
  expect cross_checked(worlds.unmarked(world))?.json() == cross_checked(world)?.json()
}

test "asking for patches renames and changes no other definition" (seed: u32) {
  world = worlds.world(seed)
  others = World { ..world, roots: world.roots.filter(root => root.view != :patch) }
  (before, after) = (cross_checked(others) else return, cross_checked(world) else return)
  for root in others.roots { expect schema_of(after, root) == schema_of(before, root) }

  (old_tree, new_tree) = (before.tree(), after.tree())
  for member in old_tree.at("$defs").entries() {
    expect new_tree.at("$defs").at(member.name).json()
      == old_tree.at("$defs").at(member.name).json()
  }
}

test "the text reads back as the tree, whose roots and definitions are sorted" (seed: u32) {
  published = cross_checked(worlds.world(seed)) else return
  tree = published.tree()
  expect json.parse(published.json()).tree() == tree
  expect tree.get("$defs") is some(:object(members)) and members.names.is_sorted()

  choices = tree.at("anyOf").items().map(choice => choice.json())
  expect choices == Set.of(choices).keys().sorted()
}

test "most worlds are accepted, and have plenty of both shared and split definitions" {
  var accepted = 0, shared = 0, split = 0
  for seed in 0..200 {
    published = cross_checked(worlds.world(u32(seed))) else continue
    accepted += 1
    tree = published.tree()
    for member in tree.at("$defs").entries() {
      if member.name.ends_with("-Input") or member.name.ends_with("-Output") {
        split += 1
      } else if not member.name.ends_with("-Patch") {
        shared += 1
      }
    }
  }

  expect 150 <= accepted < 200
  expect shared >= 300 and split >= 300
}

test "among types that hold others, plenty of patches are shared and plenty aren't" {
  var shared = 0, own = 0
  for seed in 0..200 {
    world = worlds.world(u32(seed))
    published = cross_checked(world) else continue
    tree = published.tree()
    for root, reference in read_back(world, published) {
      if root.view != :patch or not reader.follow(tree, reference).json().contains("$ref") {
        continue
      }

      if reference.ends_with("-Patch") { own += 1 } else { shared += 1 }
    }
  }

  expect shared >= 20 and own >= 200
}
