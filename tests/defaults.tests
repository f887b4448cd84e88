// Which defaults are refused, for not fitting their field or for never ending, and how the others
// are published.

import random
import schemadoc {
  Declaration, Field, Refusal, Root, Type, View, case, document, enumeration, field, formatted_text,
  input, named, output, read_only, record, variant, write_only,
}
import ./generators/candidates { candidate }
import ./generators/choices { one_of }
import ./generators/samples { Sampler }
import ./generators/tangles { tangle, tangled_types }
import ./generators/worlds { World }
import ./helpers/declaring { defaulting, parsed }
import ./helpers/refused { endless_default, invalid_default, refusal_of }
import ./helpers/written { definitions_of }
import ./models/agreement { expect_agreement_with_validator }
import ./models/verdict { cross_checked }

// Whether a field of this type may have this JSON as its default.
fn allows(type: Type, source: Str) -> Bool {
  declared = [
    record("Box", [field("item", :parameter("T")).defaulted(parsed(source))]).generic(["T"]),
    record("User", [
      read_only("id", :integer),
      write_only("pin", :text),
      field("boss", named("User")).optional(),
      field("role", named("Role")).defaulted(:text("member")),
    ]),
    variant("Payment", "kind", [case("cash"), case("card", [field("fee", :number)])]),
    enumeration("Role", ["admin", "member"]),
    formatted_text("Day", "date"),
  ]

  refusal = refusal_of(declared, [input(named("Box", [type]))]) else return true
  expect refusal == invalid_default("Box<{type}>.item")
  false
}

test "a default has to be of its field's type" {
  expect allows(:boolean, "false") and not allows(:boolean, "0")
  expect allows(:number, "1.5") and not allows(:number, `"1.5"`)
  expect allows(:text, `""`) and not allows(:text, "null")
  expect allows(:nullable(:text), each("null", `""`)) and not allows(:nullable(:text), "1")
  expect allows(:list(:text), `["a"]`) and not allows(:list(:text), `["a", 1]`)
  expect allows(:map(:text), `{"a": ""}`) and not allows(:map(:text), `{"a": "", "b": 1}`)
  expect not allows(:list(:text), `{}`) and not allows(:map(:text), "[]")
  expect allows(:anything, `[{}]`)
  expect allows(named("Role"), `"admin"`) and not allows(named("Role"), `"owner"`)
  expect allows(named("Day"), `"2027-01-08"`) and not allows(named("Day"), "2027")
}

test "an integer's default is written in digits, of which there may be any number" {
  expect allows(:integer, each("0", "-7", "123456789012345678901234567890"))
  expect not allows(:integer, each("1.5", "1.0", "1e2"))
}

test "a record's default follows its input view" {
  user = named("User")
  expect allows(user, `{"pin": ""}`)
  expect allows(user, `{"pin": "", "role": "admin", "boss": {"pin": ""}}`)
  expect not allows(
    user,
    each(`{}`, `[]`, `{"pin": "", "id": 1}`, `{"pin": "", "boss": {"pin": 1}}`),
  )
}

test "a variant's default has the fields of the case that it names" {
  payment = named("Payment")
  expect allows(payment, `{"kind": "cash"}`) and allows(payment, `{"fee": 1, "kind": "card"}`)
  expect not allows(
    payment,
    each(`{"kind": "card"}`, `{"kind": "cash", "fee": 1}`, `{"kind": "iou"}`, `{}`, `"cash"`),
  )
}

test "a refusal names the case, and is the same whatever the order" {
  wrong = [field("fee", :number).defaulted(:null)]
  cases = [case("cash", wrong), case("card", wrong)]
  expect document(
    [variant("Payment", "kind", each(cases, cases.reversed()))],
    [input(named("Payment"))],
  ) fails Refusal { place: "Payment.card.fee", reason: :invalid_default }
}

test "a read-only field's default isn't published, so it needn't suit an input" {
  stamp = parsed(`{"at": 0}`)
  declared = [
    record("Order", [read_only("stamp", named("Stamp")).defaulted(stamp)]),
    record("Stamp", [read_only("at", :integer)]),
  ]

  expect not document(declared, [input(named("Order")), output(named("Order"))])
    .json()
    .contains("default")
}

test "of the wrong defaults, the place that sorts first is reported, with its arguments" {
  declared = [
    record("Box", [field("item", :parameter("T")).defaulted(:null)]).generic(["T"]),
    record("Box2", [field("item", :text).defaulted(:null)]),
  ]

  (other, place) =
    each((named("Box2"), "Box2.item"), (named("Box", [:integer]), "Box<integer>.item"))
  roots = [input(named("Box", [:text])), input(other)]
  expect document(declared, each(roots, roots.reversed())) fails Refusal {
    place,
    reason: :invalid_default,
  }
}

test "a default's members are sorted" {
  declared = [record("A", [defaulting(field("x", :anything), `[{"b": 1, "a": {"d": 2, "c": 3}}]`)])]
  expect definitions_of(declared, schemadoc.all_roots(declared))
    .at("A-Input")
    .json()
    .contains(`"default":[{"a":{"c":3,"d":2},"b":1}]`)
}

test "a default is allowed exactly when the input schema of its type accepts it" {
  drawn = List.filled_by(300, seed => candidate(seed, is_stored: false, is_altered: seed % 4 > 0))
  expect_agreement_with_validator(
    drawn.filter_map(each => each),
    judged_by: declared => copy declared,
    holder_of: each => record("Holder", [field("held", each.type).defaulted(each.value)]),
    refusal: invalid_default("Holder.held"),
  )
}

fn refusal_of_node(fields: List<Field>) -> Refusal? {
  refusal_of([record("Node", fields)], [output(named("Node"))])
}

fn next_node() -> Field { field("next", :nullable(named("Node"))) }

// A client fills in the fields that a default leaves out, and then those that theirs leave out.
test "a default is refused if it leaves out its own field, at any depth" {
  expect refusal_of_node([defaulting(next_node(), each(`{}`, `{"next": {}}`))])
    == endless_default("Node.next")
  expect refusal_of_node([defaulting(next_node(), each("null", `{"next": null}`))]) is none
  expect refusal_of_node([defaulting(field("next", :map(named("Node"))), `{"a": {}}`)])
    == endless_default("Node.next")
  expect refusal_of_node([defaulting(field("next", :anything), `{}`)]) is none
}

fn team_with(members: Str) -> List<Declaration> {
  [
    record("Team", [defaulting(field("members", :list(named("Member"))), members)]),
    record("Member", [defaulting(field("team", named("Team")), `{}`)]),
    record("User", [field("login", :text), write_only("password", :text)]),
  ]
}

test "defaults that need each other are refused, if the roots lead to them" {
  expect refusal_of(team_with(`[{}]`), [input(named("Team"))]) == endless_default("Member.team")
  expect refusal_of(team_with("[]"), [input(named("Team"))]) is none
  expect refusal_of(team_with(`[{}]`), [input(named("User"))]) is none
}

test "a default never ends if it needs one that doesn't, though it isn't part of the loop" {
  club = record("Club", [defaulting(field("team", named("Team")), `{}`)])
  expect refusal_of(team_with(`[{}]`) + [club], [input(named("Club"))])
    == endless_default("Club.team")
}

test "a write-only field is filled in, and a read-only one takes no part" {
  expect refusal_of_node([defaulting(write_only("next", named("Node")), `{}`)])
    == endless_default("Node.next")
  expect refusal_of_node([defaulting(read_only("next", named("Node")), `{}`)]) is none
}

test "only the case that a default names is filled in, and the place gives the instance and case" {
  (tag, refusal) = each(("more", some(endless_default("Chain<text>.more.rest"))), ("end", none))
  rest = defaulting(field("rest", named("Chain", [:parameter("T")])), "\{\"kind\": \"{tag}\"}")
  chain = variant("Chain", "kind", [case("end"), case("more", [rest])]).generic(["T"])
  expect refusal_of([chain], [input(named("Chain", [Type.text]))]) == refusal
}

test "an endless default is reported after a wrong default, and before a wrong example" {
  endless = defaulting(next_node(), `{}`)
  expect refusal_of_node([endless, defaulting(field("size", :integer), "null")])
    == invalid_default("Node.size")

  declared = [record("Early", []).with_example(:null), record("Node", [endless])]
  expect refusal_of(declared, schemadoc.all_roots(declared)) == endless_default("Node.next")
}

test "an endless default is refused in every view, even behind a read-only field" {
  declared = [
    record("Node", [defaulting(next_node(), `{}`)]),
    record("Log", [read_only("first", named("Node"))]),
  ]

  root = Root { type: named("Log"), view: each(View.all) }
  expect refusal_of(declared, [root]) == endless_default("Node.next")
}

test "an endless generic is reported before a wrong root, and that before an endless default" {
  node = record("Node", [defaulting(next_node(), `{}`)])
  nest = record("Nest", [field("inner", named("Nest", [:list(:parameter("T"))]))]).generic(["T"])
  roots = [input(named("Node")), input(named("Nope"))]
  expect refusal_of([node, nest], roots)?.text()
    == "Nest: it refers to itself with ever larger arguments, so its instances never end"
  expect refusal_of([node], roots)?.text() == `Nope: no type is named "Nope"`
}

// Only one place is reported, so each value is tried in a field whose place sorts first.
test "a default is refused exactly when a client would never finish filling it in" {
  var accepted = 0, refused_itself = 0, refused_elsewhere = 0
  for seed in 0..1000 {
    declared = tangle(seed)
    var sampler = Sampler { rng: random.new(~seed), declared }
    type = one_of(edit sampler.rng, tangled_types)
    first = record("!First", [field("held", type).defaulted(sampler.value(type, 3) else continue)])
    world = World { declared: declared + [first], roots: [input(named("!First"))] }

    if cross_checked(world) is not none {
      accepted += 1
    } else if refusal_of(world.declared, world.roots) == endless_default("!First.held") {
      refused_itself += 1
    } else {
      refused_elsewhere += 1
    }
  }

  expect accepted >= 100 and refused_itself >= 100 and refused_elsewhere >= 100
}
