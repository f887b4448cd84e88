import json
import ../schemadoc {
  case, document, enumeration, field, formatted_text, input, named, output, read_only, record,
  variant, write_only,
}
import ../tests/helpers/refused { invalid_default, refusal_of }

// Whether a field of this type may have this JSON as its default.
fn allows(type: Type, source: Str) -> Bool {
  declared = [
    record("Box", [field("item", :parameter("T")).defaulted(json.parse(source).tree())])
      .generic(["T"]),
    record("User", [
      read_only("id", :integer),
      write_only("pin", :text),
      field("boss", named("User")).optional(),
      field("role", named("Role")).defaulted(:text("member")),
    ]),
    variant("Payment", "kind", [case("cash"), case("card", [field("fee", :number)])]),
    enumeration("Role", ["admin", "member"]),
    formatted_text("Day", "date"),
  ]

  refusal = refusal_of(declared, [input(named("Box", [type]))]) else return true
  expect refusal == invalid_default("Box<{type}>.item")
  false
}

test "a default has to be of its field's type" {
  expect allows(:boolean, "false") and not allows(:boolean, "0")
  expect allows(:number, "1.5") and not allows(:number, `"1.5"`)
  expect allows(:text, `""`) and not allows(:text, "null")
  expect allows(:nullable(:text), each("null", `""`)) and not allows(:nullable(:text), "1")
  expect allows(:list(:text), `["a"]`) and not allows(:list(:text), `["a", 1]`)
  expect allows(:map(:text), `{"a": ""}`) and not allows(:map(:text), `{"a": "", "b": 1}`)
  expect not allows(:list(:text), `{}`) and not allows(:map(:text), "[]")
  expect allows(:anything, `[{}]`)
  expect allows(named("Role"), `"admin"`) and not allows(named("Role"), `"owner"`)
  expect allows(named("Day"), `"2027-01-08"`) and not allows(named("Day"), "2027")
}

test "an integer's default is written in digits, of which there may be any number" {
  expect allows(:integer, each("0", "-7", "123456789012345678901234567890"))
  expect not allows(:integer, each("1.5", "1.0", "1e2"))
}

test "a record's default follows its input view" {
  user = named("User")
  expect allows(user, `{"pin": ""}`)
  expect allows(user, `{"pin": "", "role": "admin", "boss": {"pin": ""}}`)
  expect not allows(
    user,
    each(`{}`, `[]`, `{"pin": "", "id": 1}`, `{"pin": "", "boss": {"pin": 1}}`),
  )
}

test "a variant's default has the fields of the case that it names" {
  payment = named("Payment")
  expect allows(payment, `{"kind": "cash"}`) and allows(payment, `{"fee": 1, "kind": "card"}`)
  expect not allows(
    payment,
    each(`{"kind": "card"}`, `{"kind": "cash", "fee": 1}`, `{"kind": "iou"}`, `{}`, `"cash"`),
  )
}

test "a refusal names the case, and is the same whatever the order" {
  wrong = [field("fee", :number).defaulted(:null)]
  cases = [case("cash", wrong), case("card", wrong)]
  expect document(
    [variant("Payment", "kind", each(cases, cases.reversed()))],
    [input(named("Payment"))],
  ) fails Refusal { place: "Payment.card.fee", reason: :invalid_default }
}

test "a read-only field's default isn't published, so it needn't suit an input" {
  stamp = json.parse(`{"at": 0}`).tree()
  declared = [
    record("Order", [read_only("stamp", named("Stamp")).defaulted(stamp)]),
    record("Stamp", [read_only("at", :integer)]),
  ]

  expect not document(declared, [input(named("Order")), output(named("Order"))])
    .json()
    .contains("default")
}

test "of the wrong defaults, the place that sorts first is reported, with its arguments" {
  declared = [
    record("Box", [field("item", :parameter("T")).defaulted(:null)]).generic(["T"]),
    record("Box2", [field("item", :text).defaulted(:null)]),
  ]

  (other, place) =
    each((named("Box2"), "Box2.item"), (named("Box", [:integer]), "Box<integer>.item"))
  roots = [input(named("Box", [:text])), input(other)]
  expect document(declared, each(roots, roots.reversed())) fails Refusal {
    place,
    reason: :invalid_default,
  }
}
