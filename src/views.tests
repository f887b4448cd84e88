import ../schemadoc { case, field, named, read_only, write_only }

fn account_fields() -> List<Field> {
  [
    read_only("id", :integer),
    field("bio", :text).optional(),
    field("role", :text).defaulted(:text("member")),
    write_only("password", :text),
  ]
}

test "an input has no read-only field, and keeps its defaults" {
  expect in_view(:record(account_fields()), :input) == :record(account_fields()[1..])
}

test "an output has no write-only field, and requires what was defaulted" {
  expect in_view(:record(account_fields()), :output)
    == :record([read_only("id", :integer), field("bio", :text).optional(), field("role", :text)])
}

test "a patch requires nothing, and adds null only to what was optional or defaulted" {
  expect in_view(:record(account_fields()), :patch) == :record([
    field("bio", :nullable(:text)).optional(),
    field("role", :nullable(:text)).optional(),
    write_only("password", :text).optional(),
  ])
}

test "only a patch hides a create-only field" {
  body = Body.record([field("login", :text).create_only()])
  expect in_view(body, :patch) == :record([])
  expect in_view(body, each(:input, :output)) == body
}

test "a patch doesn't add null to a type that takes it already" {
  type = each(Type.anything, :nullable(:text))
  body =
    Body.record([field("one", type).optional(), field("many", :nullable(:map(type))).optional()])
  expect in_view(body, :patch) == body
}

test "a patch adds null to a map's values at any depth, but not in a list or an argument" {
  counts = Type.map(:integer)
  expect Type.nullable(:map(counts)).patch()
    == :nullable(:map(:nullable(:map(:nullable(:integer)))))
  expect Type.map(:list(counts)).patch() == :map(:nullable(:list(counts)))
  expect named("Box", [counts]).patch() == named("Box", [counts])
}

test "a case stays even if its view hides all of its fields" {
  body = Body.variant("kind", [case("token", [write_only("secret", :text)])])
  expect in_view(body, :input) == body
  expect in_view(body, :output) == :variant("kind", [case("token")])
}

test "a read-only, defaulted or write-only field makes the views differ, and an optional one doesn't" {
  expect account_fields().map(each => differs_itself(:record([each]), :output))
    == [true, false, true, true]
}

test "a field's patch is its input only if it's read-only, or is optional and gains no null" {
  note = field("note", :nullable(:text))
  alike = [
    note.optional(),
    read_only("id", :integer).create_only(),
    write_only("key", :anything).optional(),
  ]
  expect not differs_itself(:record(alike), :patch)

  different = each(
    note,
    note.defaulted(:null),
    note.optional().create_only(),
    field("note", :text).optional(),
    field("notes", :nullable(:map(:text))).optional(),
  )

  expect differs_itself(:record(alike + [different]), :patch)
}
