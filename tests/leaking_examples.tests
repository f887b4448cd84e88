// A generic has one example for all of its instances, so a member that's write-only in one of them
// is a secret in them all.

import json { Tree }
import random
import schemadoc {
  Declaration, Root, Type, View, case, document, field, named, output, read_only, record, variant,
  write_only,
}
import ./generators/choices { one_of }
import ./generators/typist { Typist, any_value }
import ./helpers/declaring { giving }
import ./helpers/refused { invalid_example, leaking_example, refusal_of }
import ./helpers/written { examples_in }
import ./models/reader

const ann = `{"items": [{"login": "ann", "password": "hunter2"}]}`

fn declared(example: Str) -> List<Declaration> {
  giving("Page", example, [
    record("User", [field("login", :text), write_only("password", :text)]),
    record("Admin", [read_only("login", :text), write_only("password", :text)]),
    record("Login", [field("login", :text), field("password", :text)]),
    record("Page", [field("items", :list(:parameter("T")))]).generic(["T"]),
  ])
}

fn page_of(item: Type) -> Type { named("Page", [item]) }

fn outputs_of_pages(items: [Type]) -> List<Root> { items.map(item => output(page_of(item))) }

test "an example is refused if one instance's output would show another's write-only field" {
  other: Type = each(Type.anything, Type.map(:text), named("Login"))
  view = each(View.all)
  roots = [named("User"), other].map(item => Root { type: page_of(item), view })
  expect refusal_of(declared(ann), each(roots, roots.reversed())) == leaking_example("Page")
}

test "a wrong example is reported before one that would show a secret" {
  roots = outputs_of_pages([named("User"), :anything, :text])
  expect refusal_of(declared(ann), roots) == invalid_example("Page<text>")
}

test "instances that leave out the same members may share an example" {
  expect examples_in(declared(ann), outputs_of_pages([named("User"), named("Admin")])) == [
    `Page-Admin-Output [{"items":[{"login":"ann"}]}]`,
    `Page-User-Output [{"items":[{"login":"ann"}]}]`,
  ]

  expect document(declared(`{"items": []}`), outputs_of_pages([named("User"), :anything])) succeeds
}

test "a member is shown if no instance that the roots lead to marks it" {
  expect examples_in(declared(ann), [output(page_of(:anything)), output(named("User"))])
    == [`Page-anything [{"items":[{"login":"ann","password":"hunter2"}]}]`]
}

test "an instance counts even if only a hidden field leads to it" {
  (users, others) = (page_of(named("User")), page_of(:anything))
  (shown, hidden) = each((users, others), (others, users))
  report = record("Report", [field("shown", shown), write_only("hidden", hidden)])
  expect refusal_of(declared(ann) + [report], [output(named("Report"))]) == leaking_example("Page")
}

test "a variant's tag is a member like any other" {
  tagged = variant("Tagged", "password", [case("hunter2", [field("login", :text)])])
  roots = outputs_of_pages([named("User"), named("Tagged")])
  expect refusal_of(declared(ann) + [tagged], roots) == leaking_example("Page")
}

test "of the generics that would show a secret, the name that sorts first is reported" {
  book = record("Book", [field("items", :list(:parameter("T")))]).generic(["T"])
  roots = ["Page", "Book"].flat_map(name => {
    [named("User"), Type.anything].map(item => output(named(name, [item])))
  })

  expect refusal_of(giving("Book", ann, declared(ann) + [book]), each(roots, roots.reversed()))
    == leaking_example("Book")
}

fn paths_in(value: Tree, path: Str) -> List<Text> {
  match value {
    :list(items) => items.flat_map(item => paths_in(item, "{path}/item"))
    :object(members) => members.names.flat_map(name => {
      ["{path}/{name}"] + paths_in(value.at(name).tree(), "{path}/{name}")
    })
    else => []
  }
}

// The paths of the members that this instance's output shows, when it's the only root.
fn shown_alone(given: [Declaration], instance: Type) -> List<Text> {
  published = document(given, [output(instance)])
  reference = published.schema_of(output(instance))?.at("$ref").text() else panic("it's a root")
  paths_in(reader.follow(published.tree(), reference).at("examples").item(0).tree(), "")
}

test "an example is refused exactly when an instance would show what another marks write-only" {
  var refused = 0, kept_secret = 0
  for seed in 0..1000 {
    var typist = Typist { rng: random.new(seed) }
    items = [any_value(edit typist.rng, 3)]
    pages = List.filled_by(2 + seed % 2, _ => page_of(typist.type_of(items, "/items/item")))
    given = typist.declared + declared(json.from_members([("items", :list(items))]).json())
    roots = pages.map(type => Root { type, view: one_of(edit typist.rng, View.all) })
    if pages.any(page => shown_alone(given, page).any(path => typist.secrets.has(path))) {
      expect refusal_of(given, roots) == leaking_example("Page")
      refused += 1
    } else {
      expect refusal_of(given, roots) is none
      if not typist.secrets.is_empty() { kept_secret += 1 }
    }
  }

  expect refused >= 100 and kept_secret >= 100
}
