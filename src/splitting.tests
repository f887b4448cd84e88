import ../schemadoc { case, enumeration, field, named, read_only, record, variant, write_only }
import ./catalog { Catalog }
import ./declarations { Declaration }
import ./instances

fn split_from(starts: [Type], declarations: [Declaration], view: View = :output) -> List<Text> {
  bodies = instances.instantiate(Catalog.new(declarations), starts)
  split_instances(bodies, view).map(instance => "{instance}").sorted()
}

test "a difference reaches whatever holds it, and not what it holds" {
  expect split_from(
    [named("Team")],
    [
      record("Team", [field("members", :map(:list(:nullable(named("Member")))))]),
      variant("Member", "kind", [case("bot"), case("person", [field("user", named("User"))])]),
      record("User", [write_only("role", named("Role"))]),
      enumeration("Role", ["admin"]),
    ],
  ) == ["Member", "Team", "User"]
}

test "a cycle with no difference isn't split" {
  expect split_from(
    [named("A")],
    [
      record("A", [field("b", named("B")), field("a", :list(named("A")))]),
      record("B", [field("a", named("A")).optional()]),
    ],
  ) == []
}

test "a difference goes all the way round a cycle, wherever the cycle is entered" {
  expect split_from(
    [named(each("A", "B", "C"))],
    [
      record("A", [field("next", named("B")), field("stamp", named("Stamp"))]),
      record("B", [field("next", named("C"))]),
      record("C", [field("next", :nullable(named("A")))]),
      record("Stamp", [field("count", :nullable(:integer)).defaulted(:null)]),
    ],
  ) == ["A", "B", "C", "Stamp"]
}

test "each instance of a generic type is judged by the arguments that it uses" {
  user = named("User")
  expect split_from(
    [named("Box", [:text]), named("Box", [user]), named("Id", [user])],
    [
      record("Box", [field("item", :parameter("T"))]).generic(["T"]),
      record("Id", [field("value", :text)]).generic(["T"]),
      record("User", [read_only("id", :integer)]),
    ],
  ) == ["Box<User>", "User"]
}

// A record whose patch can only differ through what it holds.
fn link(name: Str, type: Type) -> Declaration {
  record(name, [field("next", :nullable(type)).optional()])
}

test "a patch's difference goes round a cycle and through a map, and a cycle alone makes none" {
  expect split_from(
    [named(each("A", "B")), named("Loop")],
    [
      link("A", named("B")),
      link("B", :map(:nullable(named("C")))),
      record("C", [field("back", named("A"))]),
      link("Loop", named("Loop")),
    ],
    :patch,
  ) == ["A", "B", "C"]
}

test "a patch's difference doesn't come through a list or a read-only field" {
  expect split_from(
    [named("Listed"), named("Stamped")],
    [
      link("Listed", :map(:nullable(:list(named("User"))))),
      record("Stamped", [read_only("author", named("User"))]),
      record("User", [field("name", :text)]),
    ],
    :patch,
  ) == ["User"]
}
