import ../schemadoc { case, field, named, read_only, record, variant }
import ./catalog { Catalog }
import ./refusals { Refusal }

fn t() -> Type { :parameter("T") }
fn u() -> Type { :parameter("U") }

// A record with the parameters T and U, which holds one instance of `target`.
fn passing(name: Str, target: Str, first: Type, second: Type) -> Declaration {
  record(name, [field("next", :nullable(named(target, [first, second])))]).generic(["T", "U"])
}

test "a type that passes itself a larger argument is refused" {
  deeper = read_only("deeper", named("Nest", [:list(t())]))
  nest = each(record("Nest", [deeper]), variant("Nest", "kind", [case("more", [deeper])]))
  expect Catalog.new([nest.generic(["T"])]) fails Refusal {
    place: "Nest",
    reason: :endless_expansion,
  }
}

test "growth is found through other declarations, other parameters and inner arguments" {
  expect first_endless([passing("A", "B", t(), u()), passing("B", "A", :map(t()), u())]) == "B"
  expect first_endless([passing("A", "A", u(), :list(t()))]) == "A"
  expect first_endless([passing("A", "A", named("A", [t(), u()]), u())]) == "A"
}

test "recursion that keeps, swaps or replaces its arguments ends" {
  expect first_endless([passing("A", "A", t(), u())]) is none
  expect first_endless([passing("A", "A", u(), t())]) is none
  expect first_endless([passing("A", "A", :list(:text), u())]) is none
}

test "an argument may be wrapped if it never comes back" {
  expect first_endless([passing("A", "A", :text, :list(t()))]) is none
  expect first_endless([passing("A", "B", :list(t()), u()), passing("B", "B", t(), u())]) is none
}

test "growth inside an argument counts only if a field holds that argument, however indirectly" {
  larger = named("A", [:list(t()), u()])
  middle = passing("B", "C", u(), t())
  last = record("C", [field("item", :map(u()))]).generic(["T", "U"])

  growing = [passing("A", "B", larger, :text), middle, last]
  expect first_endless(each(growing[..], growing.reversed()[..])) == "A"
  expect first_endless([passing("A", "B", :text, larger), middle, last]) is none
}
