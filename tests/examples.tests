// Which examples are refused, and what the definitions show of the others.

import json
import schemadoc {
  Declaration, Root, Type, View, case, document, enumeration, field, formatted_text, input, named,
  output, patch, read_only, record, variant, write_only,
}
import ./generators/candidates { candidate }
import ./generators/worlds { World }
import ./helpers/declaring { giving, parsed }
import ./helpers/lookup
import ./helpers/refused { invalid_default, invalid_example, leaking_example, refusal_of }
import ./helpers/written { definitions_of, examples_in }
import ./models/agreement { expect_agreement_with_validator }
import ./models/reader { read_back }
import ./models/trimmer
import ./models/validator { accepts }
import ./models/verdict { cross_checked }

fn common_types() -> List<Declaration> {
  [
    enumeration("Role", ["admin", "member"]).with_example(:text("admin")),
    formatted_text("Day", "date").with_example(:text("2027-01-08")),
    record("Address", [
      field("city", :text),
      field("zip", :text).optional(),
      field("country", :text).defaulted(:text("US")),
    ]).with_example(parsed(`{"country": "NO", "city": "Oslo"}`)),
    variant("Delivery", "kind", [
      case("pickup"),
      case("post", [field("to", named("Address")), field("days", :integer)]),
    ])
      .with_example(
        parsed(`{"to": {"zip": "1", "country": "US", "city": "X"}, "kind": "post", "days": 2}`)
      ),
    record("Page", [field("items", :list(:parameter("T")))])
      .with_example(parsed(`{"items": ["member", "admin"]}`))
      .generic(["T"]),
    record("User", [
      read_only("id", :integer),
      field("login", :text).create_only(),
      write_only("pin", :text),
      field("boss", :nullable(named("User"))).optional(),
    ]),
    record("Box", [field("item", :parameter("T"))]).generic(["T"]),
  ]
}

fn views_of(type: Type) -> List<Root> { [input(type), output(type), patch(type)] }

// Whether the type may have this example, which is the same whichever view is the root.
fn allows(type: Type, source: Str) -> Bool {
  given = giving(type.head(), source, common_types())
  refusals = views_of(type).filter_map(root => refusal_of(given, [root]))
  expect refusals.is_empty() or refusals == List.filled(3, invalid_example("{type}"))
  refusals.is_empty()
}

fn may_hold(type: Type, source: Str) -> Bool {
  allows(named("Box", [type]), "\{\"item\": {source}}")
}

test "a variant's example has its tag, and that case's fields in full" {
  expect allows(named("Delivery"), `{"kind": "pickup"}`)
  expect not allows(
    named("Delivery"),
    each(
      `{}`,
      "null",
      `{"kind": "drone"}`,
      `{"kind": "pickup", "days": 2}`,
      `{"kind": "post", "days": 2, "to": {"city": "X"}}`,
      `{"kind": "post", "days": 2.0, "to": {"city": "X", "country": "US"}}`,
    ),
  )
}

test "a record's example has the fields of every view, and no others" {
  expect allows(named("User"), `{"id": 1, "login": "a", "pin": "0"}`)
  expect not allows(
    named("User"),
    each(
      `{"login": "a", "pin": "0"}`,
      `{"id": 1, "pin": "0"}`,
      `{"id": 1, "login": "a"}`,
      `{"id": "1", "login": "a", "pin": "0"}`,
      `{"id": 1, "login": "a", "pin": 0}`,
      `{"id": 1, "login": "a", "pin": "0", "age": 1}`,
      `{"id": 1, "login": "a", "pin": "0", "boss": {"id": 2, "login": "b"}}`,
    ),
  )

  expect not allows(named("Address"), `{"city": "X", "country": "US", "zip": null}`)
}

test "what an example holds is otherwise judged as in a default" {
  expect may_hold(:boolean, "false") and not may_hold(:boolean, "0")
  expect may_hold(:number, "1.0") and not may_hold(:integer, "1.0")
  expect may_hold(:nullable(:text), "null") and not may_hold(:text, "null")
  expect may_hold(:list(:text), `["a"]`) and not may_hold(:list(:text), `["a", 1]`)
  expect may_hold(:map(:text), `{"a": ""}`) and not may_hold(:map(:text), `{"a": "", "b": 1}`)
  expect may_hold(named("Day"), `"2027-01-08"`) and not may_hold(named("Day"), `"banana"`)
  expect not may_hold(named("Role"), `"owner"`)
  expect may_hold(:anything, `[{}, null]`)
}

test "each instance of a generic is checked by itself" {
  roots = [named("Role"), Type.text, :integer].map(item => output(named("Page", [item])))
  expect refusal_of(common_types(), roots[..2]) is none
  expect refusal_of(common_types(), roots) == invalid_example("Page<integer>")
}

test "of the wrong examples that the roots lead to, the place that sorts first is reported" {
  given = giving("Role", "7", giving("Day", "7", common_types()))
  roots = [input(named("Role")), input(named("Day"))]
  expect refusal_of(given, each(roots, roots.reversed())) == invalid_example("Day")
  expect refusal_of(given, [input(named("Address"))]) is none
}

test "the roots lead through a field that their view hides, but not to an unused argument" {
  given = giving("Day", "7", common_types())
    + [record("Log", [read_only("days", :list(named("Day")))]), record("Link", []).generic(["T"])]

  expect refusal_of(given, [input(named("Log"))]) == invalid_example("Day")
  expect refusal_of(given, [input(named("Link", [named("Day")]))]) is none
}

test "a wrong default is reported before a wrong example" {
  zone = record("Zone", [field("size", :integer).defaulted(:null)])
  given = giving("Day", "7", common_types()) + [zone]
  expect refusal_of(given, [input(named("Day")), input(named("Zone"))])
    == invalid_default("Zone.size")
}

test "a definition that the views share has the example" {
  expect definitions_of(common_types(), views_of(named("Role")) + views_of(named("Day")))
    == parsed(`
      {
        "Day": {"type": "string", "format": "date", "examples": ["2027-01-08"]},
        "Role": {"type": "string", "enum": ["admin", "member"], "examples": ["admin"]}
      }
      `)
}

test "another example replaces the first, even if that was wrong" {
  given = giving("Role", `"member"`, giving("Role", `"owner"`, common_types()))
  expect examples_in(given, views_of(named("Role"))) == [`Role ["member"]`]
}

test "each of a type's definitions has the example, and a root gains nothing" {
  roots = views_of(named("Address"))
  expect examples_in(common_types(), roots) == [
    `Address-Input [{"city":"Oslo","country":"NO"}]`,
    `Address-Output [{"city":"Oslo","country":"NO"}]`,
    `Address-Patch [{"city":"Oslo","country":"NO"}]`,
  ]

  expect document(common_types(), roots).schema_of(input(named("Address")))?.json()
    == `{"$ref":"#/$defs/Address-Input"}`
}

test "a variant's example is beside its cases, and is sorted at every depth" {
  defined = definitions_of(common_types(), [output(named("Delivery"))])
  delivery = defined.at("Delivery-Output")
  expect delivery.at("examples").json()
    == `[{"days":2,"kind":"post","to":{"city":"X","country":"US","zip":"1"}}]`
  expect not delivery.at("oneOf").json().contains("examples")
  expect delivery.at("oneOf").item(1).at("properties").at("to").json()
    == `{"$ref":"#/$defs/Address-Output"}`
}

test "each instance of a generic has the example" {
  roots = [named("Role"), Type.text].map(item => output(named("Page", [item])))
  expect examples_in(common_types(), roots) == [
    `Page-Role [{"items":["member","admin"]}]`,
    `Page-text [{"items":["member","admin"]}]`,
    `Role ["admin"]`,
  ]
}

test "a definition's example leaves out the fields that its view hides" {
  ann =
    `{"pin": "1", "login": "a", "id": 1, "boss": {"id": 2, "login": "b", "pin": "2", "boss": null}}`
  expect examples_in(giving("User", ann, common_types()), views_of(named("User"))) == [
    `User-Input [{"boss":{"boss":null,"login":"b","pin":"2"},"login":"a","pin":"1"}]`,
    `User-Output [{"boss":{"boss":null,"id":2,"login":"b"},"id":1,"login":"a"}]`,
    `User-Patch [{"boss":{"boss":null,"pin":"2"},"pin":"1"}]`,
  ]
}

test "in a patch's example, a map holds patches and a list holds inputs" {
  team = record("Team", [field("all", :list(named("User"))), field("by", :map(named("User")))])
  both = `{"all": [{"id": 1, "login": "a", "pin": ""}], "by": {"id": {"id": 2, "login": "b", "pin": ""}}}`
  expect examples_in(common_types() + [team.with_example(parsed(both))], [patch(named("Team"))])
    == [`Team-Patch [{"all":[{"login":"a","pin":""}],"by":{"id":{"pin":""}}}]`]
}

test "what a generic's example shows depends on its arguments" {
  given = giving("Box", `{"item": {"id": 1, "login": "a", "pin": "0"}}`, common_types())
  roots = [named("User"), Type.anything].map(item => output(named("Box", [item])))
  expect roots.flat_map(root => examples_in(given, [root])) == [
    `Box-User-Output [{"item":{"id":1,"login":"a"}}]`,
    `Box-anything [{"item":{"id":1,"login":"a","pin":"0"}}]`,
  ]

  expect refusal_of(given, roots) == leaking_example("Box")
}

test "a field is hidden only in the case that marks it" {
  cases = [case("card", [write_only("code", :text)]), case("gift", [field("code", :text)])]
  both = `{"items": [{"kind": "card", "code": "1"}, {"kind": "gift", "code": "2"}]}`
  given = giving("Page", both, common_types()) + [variant("Payment", "kind", cases)]
  expect examples_in(given, [output(named("Page", [named("Payment")]))])
    == [`Page-Payment-Output [{"items":[{"kind":"card"},{"code":"2","kind":"gift"}]}]`]
}

test "a patch's example keeps its nulls" {
  prefs = record("Prefs", [
    field("theme", :nullable(:text)).defaulted(:text("dark")),
    field("tags", :map(:nullable(:text))),
  ]).with_example(parsed(`{"theme": null, "tags": {"b": null, "a": "x"}}`))

  expect examples_in([prefs], [patch(named("Prefs"))])
    == [`Prefs-Patch [{"tags":{"a":"x","b":null},"theme":null}]`]
}

test "a definition begins with its description, and ends with its example" {
  day = formatted_text("Day", "date").described("A day").with_example(:text("2027-01-08"))
  expect definitions_of([day], views_of(named("Day"))).json()
    == `{"Day":{"description":"A day","type":"string","format":"date","examples":["2027-01-08"]}}`
}

fn illustrated(seed: u32) -> World { worlds.with_examples(worlds.world(seed), seed) }

// Checks the example of each instance and view, and returns how many of them lost a field.
fn check_examples(seed: u32) -> Int {
  world = illustrated(seed)
  plain = cross_checked(worlds.world(seed)) else return 0
  var trimmed = 0
  tree = document(world.declared, world.roots).tree()
  for root, reference in read_back(world, plain) {
    definition = reader.follow(tree, reference)
    stored = lookup.declaration_of(world.declared, root.type.head()).example else {
      expect definition.get("examples") is none
      continue
    }

    var expected = trimmer.seen(world.declared, stored, root.type, root.view)
    expected.sort()
    expect definition.at("examples").json() == "[{expected.json()}]"
    expect accepts(tree, definition, expected)
    if not json.equals(expected.json(), stored.json()) { trimmed += 1 }
  }

  trimmed
}

test "each definition shows its view of the example, and accepts it" (seed: u32) {
  _ = check_examples(seed)
}

test "plenty of generated examples have something to hide" {
  expect List.filled_by(200, seed => check_examples(u32(seed))).sum() >= 100
}

test "no example mentions a field that its view hides" (seed: u32, view: View) {
  var world = illustrated(seed)
  world.roots.retain(root => root.view == view)
  published = cross_checked(world) else return
  expect not published.json().contains(if view == :output { "secret" } else { "stamp" })
}

test "examples change nothing else in a document" (seed: u32) {
  plain = cross_checked(worlds.world(seed)) else return
  var tree = cross_checked(illustrated(seed))?.tree() else panic("its examples fit")
  for name in tree.at("$defs").entries().map(each => copy each.name) {
    _ = tree.remove_at(["$defs", name, "examples"])
  }

  expect json.pretty(tree.json()) == plain.json()
}

test "declaration order doesn't change a document with examples" (seed: u32, order: u32) {
  world = illustrated(seed)
  expect cross_checked(worlds.shuffled(world, order))?.json() == cross_checked(world)?.json()
}

// Declarations whose inputs are the stored values of these.
fn as_stored(declared: [Declaration]) -> List<Declaration> {
  declared.map(each => Declaration {
    ..each,
    body: each.body.map_fields(fields => fields.map(given => {
      plain = field(given.name, given.type)
      if given.presence is :optional { plain.optional() } else { plain }
    })),
  })
}

test "an example is allowed exactly when the schema of a stored value accepts it" {
  // Some values are as a caller would send them, so they may lack a field.
  drawn =
    List.filled_by(400, seed => candidate(seed, is_stored: seed % 3 > 0, is_altered: seed % 2 > 0))
  expect_agreement_with_validator(
    drawn.filter_map(each => each),
    judged_by: as_stored,
    holder_of: each => record("Holder", [field("held", each.type)])
      .with_example(json.from_members([("held", each.value)])),
    refusal: invalid_example("Holder"),
  )
}
