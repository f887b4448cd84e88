// A client fills in the fields that a default leaves out, and then those that theirs leave out.

import random
import schemadoc {
  Declaration, Field, Refusal, Type, case, field, input, named, output, read_only, record, variant,
  write_only,
}
import ./generators/choices { one_of }
import ./generators/samples { Sampler }
import ./generators/tangles { tangle, tangled_types }
import ./generators/worlds { World }
import ./helpers/declaring { defaulting }
import ./helpers/refused { endless_default, invalid_default, refusal_of }
import ./models/verdict { cross_checked }

fn refusal_of_node(fields: List<Field>) -> Refusal? {
  refusal_of([record("Node", fields)], [output(named("Node"))])
}

fn next_node() -> Field { field("next", :nullable(named("Node"))) }

test "a default is refused if it leaves out its own field, at any depth" {
  expect refusal_of_node([defaulting(next_node(), each(`{}`, `{"next": {}}`))])
    == endless_default("Node.next")
  expect refusal_of_node([defaulting(next_node(), each("null", `{"next": null}`))]) is none
  expect refusal_of_node([defaulting(field("next", :map(named("Node"))), `{"a": {}}`)])
    == endless_default("Node.next")
  expect refusal_of_node([defaulting(field("next", :anything), `{}`)]) is none
}

fn team_with(members: Str) -> List<Declaration> {
  [
    record("Team", [defaulting(field("members", :list(named("Member"))), members)]),
    record("Member", [defaulting(field("team", named("Team")), `{}`)]),
    record("User", [field("login", :text), write_only("password", :text)]),
  ]
}

test "defaults that need each other are refused, if the roots lead to them" {
  expect refusal_of(team_with(`[{}]`), [input(named("Team"))]) == endless_default("Member.team")
  expect refusal_of(team_with("[]"), [input(named("Team"))]) is none
  expect refusal_of(team_with(`[{}]`), [input(named("User"))]) is none
}

test "a default never ends if it needs one that doesn't, though it isn't part of the loop" {
  club = record("Club", [defaulting(field("team", named("Team")), `{}`)])
  expect refusal_of(team_with(`[{}]`) + [club], [input(named("Club"))])
    == endless_default("Club.team")
}

test "a write-only field is filled in, and a read-only one takes no part" {
  expect refusal_of_node([defaulting(write_only("next", named("Node")), `{}`)])
    == endless_default("Node.next")
  expect refusal_of_node([defaulting(read_only("next", named("Node")), `{}`)]) is none
}

test "only the case that a default names is filled in, and the place gives the instance and case" {
  (tag, refusal) = each(("more", some(endless_default("Chain<text>.more.rest"))), ("end", none))
  rest = defaulting(field("rest", named("Chain", [:parameter("T")])), "\{\"kind\": \"{tag}\"}")
  chain = variant("Chain", "kind", [case("end"), case("more", [rest])]).generic(["T"])
  expect refusal_of([chain], [input(named("Chain", [Type.text]))]) == refusal
}

test "an endless default is reported after a wrong default, and before a wrong example" {
  endless = defaulting(next_node(), `{}`)
  expect refusal_of_node([endless, defaulting(field("size", :integer), "null")])
    == invalid_default("Node.size")

  declared = [record("Early", []).with_example(:null), record("Node", [endless])]
  expect refusal_of(declared, schemadoc.all_roots(declared)) == endless_default("Node.next")
}

test "an endless default is refused in every view, even behind a read-only field" {
  declared = [
    record("Node", [defaulting(next_node(), `{}`)]),
    record("Log", [read_only("first", named("Node"))]),
  ]

  root = schemadoc.Root { type: named("Log"), view: each(schemadoc.View.all) }
  expect refusal_of(declared, [root]) == endless_default("Node.next")
}

test "an endless generic is reported before a wrong root, and that before an endless default" {
  node = record("Node", [defaulting(next_node(), `{}`)])
  nest = record("Nest", [field("inner", named("Nest", [:list(:parameter("T"))]))]).generic(["T"])
  roots = [input(named("Node")), input(named("Nope"))]
  expect refusal_of([node, nest], roots)?.text()
    == "Nest: it refers to itself with ever larger arguments, so its instances never end"
  expect refusal_of([node], roots)?.text() == `Nope: no type is named "Nope"`
}

// Only one place is reported, so each value is tried in a field whose place sorts first.
test "a default is refused exactly when a client would never finish filling it in" {
  var accepted = 0, refused_itself = 0, refused_elsewhere = 0
  for seed in 0..1000 {
    declared = tangle(seed)
    var sampler = Sampler { rng: random.new(~seed), declared }
    type = one_of(edit sampler.rng, tangled_types)
    first = record("!First", [field("held", type).defaulted(sampler.value(type, 3) else continue)])
    world = World { declared: declared + [first], roots: [input(named("!First"))] }

    if cross_checked(world) is not none {
      accepted += 1
    } else if refusal_of(world.declared, world.roots) == endless_default("!First.held") {
      refused_itself += 1
    } else {
      refused_elsewhere += 1
    }
  }

  expect accepted >= 100 and refused_itself >= 100 and refused_elsewhere >= 100
}
