import ../schemadoc { case, field, read_only, write_only }

fn account_fields() -> List<Field> {
  [
    read_only("id", :integer),
    field("bio", :text).optional(),
    field("role", :text).defaulted(:text("member")),
    write_only("password", :text),
  ]
}

test "an input has no read-only field, and keeps its defaults" {
  expect in_view(:record(account_fields()), :input) == :record(account_fields()[1..])
}

test "an output has no write-only field, and requires what was defaulted" {
  expect in_view(:record(account_fields()), :output)
    == :record([read_only("id", :integer), field("bio", :text).optional(), field("role", :text)])
}

test "a case stays even if its view hides all of its fields" {
  body = Body.variant("kind", [case("token", [write_only("secret", :text)])])
  expect in_view(body, :input) == body
  expect in_view(body, :output) == :variant("kind", [case("token")])
}

test "a read-only, defaulted or write-only field makes the views differ, and an optional one doesn't" {
  expect account_fields().map(each => differs_itself(:record([each]))) == [true, false, true, true]
}
