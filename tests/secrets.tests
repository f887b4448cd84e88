// A generic has one example for all of its instances, so a member that's write-only in one of them
// is a secret in them all.

import schemadoc {
  Declaration, Root, Type, View, case, document, field, named, output, read_only, record, variant,
  write_only,
}
import ./examples { examples_in, giving, refusal_of }

const ann = `{"items": [{"login": "ann", "password": "hunter2"}]}`

fn declared(example: Str) -> List<Declaration> {
  giving("Page", example, [
    record("User", [field("login", :text), write_only("password", :text)]),
    record("Admin", [read_only("login", :text), write_only("password", :text)]),
    record("Login", [field("login", :text), field("password", :text)]),
    record("Page", [field("items", :list(:parameter("T")))]).generic(["T"]),
  ])
}

fn page_of(item: Type) -> Type { named("Page", [item]) }

fn outputs_of_pages(items: [Type]) -> List<Root> { items.map(item => output(page_of(item))) }

fn leak_in(place: Str) -> Text {
  "{place}: its example would show a write-only field in an output"
}

test "an example is refused if one instance's output would show another's write-only field" {
  other: Type = each(Type.anything, Type.map(:text), named("Login"))
  view = each(View.all)
  roots = [named("User"), other].map(item => Root { type: page_of(item), view })
  expect refusal_of(declared(ann), each(roots, roots.reversed())) == leak_in("Page")
}

test "a wrong example is reported before one that would show a secret" {
  roots = outputs_of_pages([named("User"), :anything, :text])
  expect refusal_of(declared(ann), roots) == "Page<text>: its example isn't a value of its type"
}

test "instances that leave out the same members may share an example" {
  expect examples_in(declared(ann), outputs_of_pages([named("User"), named("Admin")])) == [
    `Page-Admin-Output [{"items":[{"login":"ann"}]}]`,
    `Page-User-Output [{"items":[{"login":"ann"}]}]`,
  ]

  expect document(declared(`{"items": []}`), outputs_of_pages([named("User"), :anything])) succeeds
}

test "a member is shown if no instance that the roots lead to marks it" {
  expect examples_in(declared(ann), [output(page_of(:anything)), output(named("User"))])
    == [`Page-anything [{"items":[{"login":"ann","password":"hunter2"}]}]`]
}

test "an instance counts even if only a hidden field leads to it" {
  (users, others) = (page_of(named("User")), page_of(:anything))
  (shown, hidden) = each((users, others), (others, users))
  report = record("Report", [field("shown", shown), write_only("hidden", hidden)])
  expect refusal_of(declared(ann) + [report], [output(named("Report"))]) == leak_in("Page")
}

test "a variant's tag is a member like any other" {
  tagged = variant("Tagged", "password", [case("hunter2", [field("login", :text)])])
  roots = outputs_of_pages([named("User"), named("Tagged")])
  expect refusal_of(declared(ann) + [tagged], roots) == leak_in("Page")
}

test "of the generics that would show a secret, the name that sorts first is reported" {
  book = record("Book", [field("items", :list(:parameter("T")))]).generic(["T"])
  roots = ["Page", "Book"].flat_map(name => {
    [named("User"), Type.anything].map(item => output(named(name, [item])))
  })

  expect refusal_of(giving("Book", ann, declared(ann) + [book]), each(roots, roots.reversed()))
    == leak_in("Book")
}
