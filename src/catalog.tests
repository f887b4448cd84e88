import ../schemadoc { case, enumeration, field, named, read_only, record, variant, write_only }
import ../tests/helpers/refused { refusal_of }

// With no roots, only the catalog has anything to check.
fn message_for(declarations: [Declaration]) -> Text? { refusal_of(declarations, [])?.text() }

test "declarations may refer to themselves and to later ones" {
  expect message_for([
    record("Team", [field("members", named("Page", [named("Team")]))]),
    record("Page", [field("items", :list(:parameter("T")))]).generic(["T"]),
  ]) is none
}

test "two cases can't have the same tag" {
  cases = [case("card"), case("cash"), case("card", [field("last4", :text)])]
  expect message_for([variant("Payment", "kind", cases)])
    == `Payment: two cases have the tag "card"`
  expect message_for([enumeration("Role", ["", "admin", ""])]) == `Role: two cases have the tag ""`
}

test "a field can't take the tag's place, even in one view" {
  kind = each(field("kind", :text), read_only("kind", :text), write_only("kind", :text))
  expect message_for([variant("Payment", "kind", [case("cash"), case("card", [kind])])])
    == `Payment: a field is named "kind", which is where the tag goes`
}

test "tags only collide if they're the same text in the same variant" {
  amount = field("amount", :integer)
  expect message_for([
    variant("Payment", "kind", [case("card", [amount]), case("Card", [amount]), case("kind")]),
    enumeration("Method", ["card"]),
  ]) is none
}

test "a name can't be declared twice" {
  expect message_for([record("A", []), enumeration("A", [])])
    == "A: two declarations have this name"
  expect message_for([record("A", []).generic(["T", "T"])]) == `A: two parameters are named "T"`

  fields = [read_only("x", :text), write_only("x", :integer)]
  expect message_for([record("A", fields)]) == `A: two fields are named "x"`
  expect message_for([variant("A", "kind", [case("b", fields)])]) == `A.b: two fields are named "x"`
}

test "a name that could be misread in a definition's name is refused" {
  built_in: [Type] = [
    :boolean,
    :integer,
    :number,
    :text,
    :anything,
    :list(:text),
    :map(:text),
    :nullable(:text),
  ]
  for name in built_in.map(type => "{type.head()}") + ["", "User-Input"] {
    expect Catalog.new([record(name, [])]) fails Refusal { reason: :invalid_name, .. }
  }
}

fn message_for_field(type: Type) -> Text? {
  message_for([record("Box", [field("item", type)]).generic(["T"])])
}

test "a field's type is checked to its full depth" {
  expect message_for_field(:list(:nullable(named("Usr")))) == `Box.item: no type is named "Usr"`
  expect message_for_field(named("Box", [:map(:parameter("U"))]))
    == `Box.item: no parameter is named "U" here`
  expect message_for_field(named("Box")) == "Box.item: Box takes 1 argument, but was given 0"
  expect message_for_field(named("Box", [:text, :text]))
    == "Box.item: Box takes 1 argument, but was given 2"
}

test "the same mistake is reported whatever the order" {
  fields = [field("y", named("Y")), field("x", named("X"))]
  declarations = [record("B", fields), record("A", each(fields, fields.reversed()))]
  expect message_for(each(declarations, declarations.reversed())) == `A.x: no type is named "X"`
}
