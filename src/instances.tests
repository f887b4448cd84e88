import ../schemadoc { case, field, named, record, variant, write_only }

fn generics() -> Catalog {
  Catalog.new([
    record("User", []),
    record("Id", [field("value", :text)]).generic(["T"]),
    record("Page", [write_only("items", :list(:parameter("T"))).optional()]).generic(["T"]),
    variant("Zigzag", "kind", [
      case("end"),
      case("turn", [
        field("here", :parameter("A")),
        field("next", named("Zigzag", [:parameter("B"), :parameter("A")])),
      ]),
    ]).generic(["A", "B"]),
  ])
}

fn instances_from(start: Type) -> List<Text> {
  instantiate(generics(), [start]).map((instance, _) => "{instance}").sorted()
}

test "an argument replaces its parameter, and the rest of the field stays" {
  expect body_of(generics(), named("Page", [:map(:text)]))
    == :record([write_only("items", :list(:map(:text))).optional()])
}

test "nested generics are instantiated at each level" {
  expect instances_from(named("Page", [named("Page", [:nullable(named("User"))])]))
    == ["Page<Page<nullable<User>>>", "Page<nullable<User>>", "User"]
}

test "a recursive generic has an instance for each order of its arguments" {
  expect instances_from(named("Zigzag", [:text, named("User")]))
    == ["User", "Zigzag<User, text>", "Zigzag<text, User>"]
}

test "an argument that no field uses isn't instantiated" {
  expect instances_from(named("Id", [named("User")])) == ["Id<User>"]
}
