// Sizes that no generated world reaches.

import json
import schemadoc {
  Type, all_roots, case, document, field, named, output, patch, record, variant, write_only,
}
import ./helpers/refused { endless_default, refusal_of }

const size = 20_000

test "one write-only field splits a long ring of records, and stays out of the output" {
  ring = List.filled_by(size, at => {
    next = field("next", :nullable(named("R{(at + 1) % size}")))
    record("R{at}", if at == size - 1 { [next, write_only("secret", :text)] } else { [next] })
  })

  expect document(ring, all_roots(ring)).tree().at("$defs").entries().count() == 2 * size
  expect not document(ring, [output(named("R0"))]).json().contains("secret")
}

test "one create-only field gives a long ring of records their own patches" {
  ring = List.filled_by(size, at => {
    next = field("next", :nullable(named("R{(at + 1) % size}"))).optional()
    login = field("login", :anything).optional().create_only()
    record("R{at}", if at == size - 1 { [next, login] } else { [next] })
  })

  tree = document(ring, [patch(named("R0")), output(named("R0"))]).tree()
  expect tree.at("$defs").entries().count() == 2 * size
  expect not tree.at("$defs").at("R{size - 1}-Patch").json().contains("login")
}

test "a record may have many fields, and a variant many cases" {
  declared = [
    record("Wide", List.filled_by(size, at => field("field{at}", named("Many")))),
    variant("Many", "kind", List.filled_by(size, at => case("case{at}"))),
  ]

  tree = document(declared, all_roots(declared)).tree()
  expect tree.at("$defs").at("Wide").at("properties").entries().count() == size
  expect tree.at("$defs").at("Many").at("oneOf").items().count() == size
}

test "generics may be nested deeply" {
  declared = [
    record("Box", [field("item", :parameter("T"))]).generic(["T"]),
    record("Login", [field("user", :text), write_only("secret", :text)]),
  ]

  var type = named("Login")
  for _ in 0..300 { type = named("Box", [:list(type)]) }
  written = document(declared, [output(type)]).json()
  expect written.contains("user") and not written.contains("secret")
}

test "many records may default to one large record of settings" {
  options = List.filled_by(size, at => field("option{at}", :boolean).defaulted(:bool(false)))
  settings = field("settings", named("Settings")).defaulted(json.from_members([]))
  declared = List.filled_by(size, at => record("R{at}", [settings])) + [record("Settings", options)]
  expect document(declared, all_roots(declared)) succeeds
}

test "a long chain of defaults is followed to its end" {
  (last, is_ring) = each((json.Tree.null, false), (json.from_members([]), true))
  declared = List.filled_by(size, at => {
    next = field("next", :nullable(named("R{(at + 1) % size}")))
    record("R{at}", [next.defaulted(if at == size - 1 { last } else { json.from_members([]) })])
  })

  expect refusal_of(declared, [output(named("R0"))])
    == if is_ring { endless_default("R0.next") } else { none }
}

test "a deep default is followed to its end" {
  (end, is_endless) = each((json.Tree.null, false), (json.from_members([]), true))
  var value = end
  for _ in 1..10_000 { value = json.from_members([("next", value)]) }

  link = record("Link", [field("next", :nullable(named("Link"))).defaulted(value)])
  expect refusal_of([link], [output(named("Link"))])
    == if is_endless { endless_default("Link.next") } else { none }
}

// A chain whose example is as deep as the json library reads, and has this secret at its far end.
fn chain_ending_in(secret: json.Tree) -> List<schemadoc.Declaration> {
  var example = json.from_members([("secret", secret)])
  for _ in 1..10_000 {
    example = json.from_members([("secret", :text("")), ("next", example)])
  }

  next = field("next", :nullable(named("Link"))).optional()
  [record("Link", [next, write_only("secret", :text)]).with_example(example)]
}

test "a deep example is checked to its end, and its write-only fields stay out of the output" {
  roots = [output(named("Link"))]
  written = document(chain_ending_in(:text("")), roots).json()
  expect written.count(`"next"`) == 10_000 and not written.contains("secret")
  expect document(chain_ending_in(:null), roots) fails schemadoc.Refusal {
    place: "Link",
    reason: :invalid_example,
  }
}

test "a secret at the far end of a generic's deep example is found" {
  var example = json.from_members([("item", json.from_members([("secret", :text(""))]))])
  for _ in 2..10_000 { example = json.from_members([("next", example)]) }

  item = Type.parameter("T")
  fields = [field("item", item).optional(), field("next", named("Link", [item])).optional()]
  declared = [
    record("Link", fields).generic(["T"]).with_example(example),
    record("Login", [write_only("secret", :text)]),
  ]

  roots = [named("Login"), :nullable(named("Login")), Type.anything].map(
    held => output(named("Link", [held]))
  )
  expect document(declared, roots[..2]) succeeds
  expect document(declared, roots) fails schemadoc.Refusal {
    place: "Link",
    reason: :leaking_example,
  }
}
