// What a patch accepts, and which definitions it needs.

import json
import schemadoc {
  Declaration, Document, Root, Type, all_roots, case, document, enumeration, field, input, named,
  output, patch, read_only, record, variant, write_only,
}
import ./generators/worlds { World }
import ./helpers/written { names_in, schema_of }
import ./models/reader { read_back }
import ./models/validator
import ./models/verdict { cross_checked }

fn declared() -> List<Declaration> {
  [
    enumeration("Role", ["admin", "member"]),
    record("Address", [
      field("city", :text),
      field("zip", :text),
      field("country", :text).defaulted(:text("US")),
    ]),
    variant("Payment", "kind", [
      case("cash"),
      case("card", [
        field("holder", :text),
        write_only("number", :text),
        read_only("last4", :text),
      ]),
    ]),
    record("User", [
      read_only("id", :integer),
      field("login", :text).create_only(),
      write_only("password", :text),
      field("role", named("Role")).defaulted(:text("member")),
      field("home", named("Address")),
      field("work", named("Address")).optional(),
      field("pay", named("Payment")),
    ]),
    record("Team", [
      field("members", :list(named("User"))),
      field("sites", :map(named("Address"))),
    ]),
    record("Node", [
      field("next", :nullable(named("Node"))).optional(),
      field("data", :anything).optional(),
    ]),
    record("Log", [
      read_only("id", :integer),
      field("users", :nullable(:list(named("User")))).optional(),
    ]),
    record("Box", [field("value", :parameter("T")).optional()]).generic(["T"]),
    record("Wallet", [field("currency", :text).create_only(), field("name", :text)]),
  ]
}

fn choices_in(published: Document) -> List<Text> {
  published.tree().at("anyOf").items().map(choice => choice.json())
}

fn patch_accepts(name: Str, value: Str) -> Bool {
  tree = document(declared(), [patch(named(name))]).tree()
  validator.accepts(tree, tree, json.parse(value).tree())
}

test "a patch defines only what it needs, and requires and defaults nothing" {
  published = document(declared(), [patch(named("User"))])
  expect names_in(published) == ["Address-Patch", "Payment-Patch", "Role", "User-Patch"]
  expect published.tree().at("$defs").at("Address-Patch").json()
    == json.parse(`
      {
        "type": "object",
        "properties": {
          "city": {"type": "string"},
          "country": {"anyOf": [{"type": "string"}, {"type": "null"}]},
          "zip": {"type": "string"}
        },
        "additionalProperties": false
      }
      `)
      .json()
}

test "a patch may leave out any field, and clear one that isn't required" {
  expect patch_accepts(
    "User",
    each(
      `{}`,
      `{"home": {"city": "Y"}}`,
      `{"work": {"country": null}}`,
      `{"work": null, "role": null}`,
      `{"password": "p"}`,
    ),
  )
}

test "a patch can't set a read-only or create-only field, or clear a required one" {
  expect not patch_accepts(
    "User",
    each(
      `{"id": 1}`,
      `{"login": "a"}`,
      `{"home": null}`,
      `{"home": {"city": null}}`,
      `{"password": null}`,
    ),
  )
}

test "a variant's patch needs its tag, and has only that case's fields" {
  expect patch_accepts("User", `{"pay": {"kind": "card", "holder": "A"}}`)
  expect patch_accepts("User", `{"pay": {"kind": "cash"}}`)
  expect not patch_accepts("User", `{"pay": {"holder": "A"}}`)
  expect not patch_accepts("User", `{"pay": {"kind": "cash", "holder": "A"}}`)
  expect not patch_accepts("User", `{"pay": {"kind": "card", "last4": "1"}}`)
}

test "a map is patched key by key, and a list is replaced by inputs" {
  expect names_in(document(declared(), [patch(named("Team"))]))
    == ["Address-Input", "Address-Patch", "Payment-Input", "Role", "Team-Patch", "User-Input"]
  expect patch_accepts("Team", `{"sites": {"a": null, "b": {"zip": "2"}}}`)
  expect patch_accepts(
    "Team",
    `
      {"members": [
        {"login": "a", "password": "p", "home": {"city": "X", "zip": "1"}, "pay": {"kind": "cash"}}
      ]}
      `,
  )
  expect not patch_accepts("Team", `{"members": [{"password": "p"}]}`)
  expect not patch_accepts("Team", `{"members": [null]}`)
  expect not patch_accepts("Team", `{"sites": null}`)
}

test "a patch that's the same as its input has the input's definition and name" {
  roots = [input(named("Node")), patch(named("Node")), patch(named("Log"))]
  published = document(declared(), roots)
  expect roots.filter_map(root => published.schema_of(root)?.json())
    == [`{"$ref":"#/$defs/Node"}`, `{"$ref":"#/$defs/Node"}`, `{"$ref":"#/$defs/Log-Input"}`]
  expect choices_in(published).size == 2
  expect not names_in(published).any(name => name.ends_with("-Patch"))
}

test "each instance of a generic has a patch of its own only if it needs one" {
  arguments = [Type.text, :nullable(:text), :nullable(named("Address"))]
  published = document(declared(), arguments.map(argument => patch(named("Box", [argument]))))
  expect names_in(published)
    == ["Address-Patch", "Box-nullable-Address-Patch", "Box-nullable-text", "Box-text-Patch"]

  name = each("Box-nullable-text", "Box-text-Patch")
  expect published.tree().at("$defs").at(name).at("properties").at("value").json()
    == `{"anyOf":[{"type":"string"},{"type":"null"}]}`
}

test "a create-only field doesn't split an input from an output" {
  wallet = named("Wallet")
  published = document(declared(), [input(wallet), output(wallet), patch(wallet)])
  expect names_in(published) == ["Wallet", "Wallet-Patch"]

  tree = published.tree()
  expect tree.at("$defs").at("Wallet").at("required").json() == `["currency","name"]`
  expect tree.at("$defs").at("Wallet-Patch").json()
    == `{"type":"object","properties":{"name":{"type":"string"}},"additionalProperties":false}`
}

test "a list or a map can be a patch's root" {
  addresses = Type.list(named("Address"))
  published = document(declared(), [input(addresses), patch(addresses), patch(:map(named("Role")))])
  expect names_in(published) == ["Address-Input", "Role"]
  expect choices_in(published) == [
    `{"type":"array","items":{"$ref":"#/$defs/Address-Input"}}`,
    `{"type":"object","additionalProperties":{"anyOf":[{"$ref":"#/$defs/Role"},{"type":"null"}]}}`,
  ]
}

test "a create-only field pulls no definition into a patch" {
  account = record("Account", [field("owner", named("User")).create_only()])
  expect names_in(document(declared() + [account], [patch(named("Account"))])) == ["Account-Patch"]
}

test "all roots are inputs and outputs alone" {
  expect all_roots([record("A", [])]) == [input(named("A")), output(named("A"))]
}

test "a patch is compared only with its input, so it may be just like the output" {
  key = record("Key", [write_only("code", :text).create_only()])
  published = document([key], [output(named("Key")), patch(named("Key"))])
  expect names_in(published) == ["Key-Output", "Key-Patch"]
  expect published.tree().at("$defs").at(each("Key-Output", "Key-Patch")).json()
    == `{"type":"object","properties":{},"additionalProperties":false}`
}

test "a patch is named for itself if it differs from its input, and otherwise for that" (
  seed: u32,
) {
  var world = worlds.world(seed)
  types = read_back(world, cross_checked(world) else return).keys().map(root => root.type)
  world.roots = types.flat_map(type => [input(type), output(type), patch(type)])
  published = document(world.declared, world.roots)
  tree = published.tree()
  for type in types {
    (sent, patched) = (schema_of(published, input(type)), schema_of(published, patch(type)))
    var met = Set<(Text, Text)>()
    if reader.are_equivalent(tree, sent, patched, edit met) {
      expect patched == sent
      continue
    }

    reference = sent.at("$ref").text()
    is_split = sent != schema_of(published, output(type))
    stem = if is_split { reference.trim_suffix("-Input") } else { reference[..] }
    expect patched.at("$ref").text() == "{stem}-Patch"
  }
}

test "marking fields create-only changes no input or output" (seed: u32) {
  var world = worlds.world(seed)
  world.roots.retain(root => root.view != :patch)
  expect cross_checked(worlds.unmarked(world))?.json() == cross_checked(world)?.json()
}

test "asking for patches renames and changes no other definition" (seed: u32) {
  world = worlds.world(seed)
  others = World { ..world, roots: world.roots.filter(root => root.view != :patch) }
  (before, after) = (cross_checked(others) else return, cross_checked(world) else return)
  for root in others.roots { expect schema_of(after, root) == schema_of(before, root) }

  (old_tree, new_tree) = (before.tree(), after.tree())
  for member in old_tree.at("$defs").entries() {
    expect new_tree.at("$defs").at(member.name).json()
      == old_tree.at("$defs").at(member.name).json()
  }
}

test "among types that hold others, plenty of patches are shared and plenty aren't" {
  var shared = 0, own = 0
  for seed in 0..200 {
    world = worlds.world(u32(seed))
    published = cross_checked(world) else continue
    tree = published.tree()
    for root, reference in read_back(world, published) {
      if root.view != :patch or not reader.follow(tree, reference).json().contains("$ref") {
        continue
      }

      if reference.ends_with("-Patch") { own += 1 } else { shared += 1 }
    }
  }

  expect shared >= 20 and own >= 200
}
