// Large types with many or large defaults or examples. test/work.py checks that the work keeps in
// step with their size.

import json { Tree }
import schemadoc { Declaration, Field, case, enumeration, field, named, record, variant }

// What the large type has a lot of.
type Bulk =
  | required_fields
  | optional_fields
  | hidden_fields
  | defaulted_fields
  | inner_default
  | cases
  | case_fields
  | tags

// Where the large type's values go. The first two are defaults.
type Spread = one_list | many_fields | one_example | many_examples

// A declaration named Large, and some values of it. Both grow in proportion to `size`.
fn large(bulk: Bulk, size: Size) -> (Declaration, List<Tree>) {
  names = List.filled_by(size, at => "name{at}")
  texts = names.map(name => Tree.text(name))
  fields = names.map(name => field(name, :text))
  optional = fields.map(each => each.optional())
  match bulk {
    :required_fields =>
      (record("Large", fields), [json.from_members(names.map(name => (name[..], Tree.text(""))))])
    :optional_fields =>
      (record("Large", optional), names.map(name => json.from_members([(name, :text(""))])))
    :hidden_fields => (
      record("Large", names.map(name => schemadoc.write_only(name, :text))),
      [json.from_members(names.map(name => (name[..], Tree.text(""))))],
    )
    :defaulted_fields => (
      record("Large", fields.map(each => each.defaulted(:text("")))),
      names.map(name => json.from_members([(name, :text(""))])),
    )
    :inner_default => (
      record("Large", [field("names", :list(:text)).defaulted(:list(texts))]),
      names.map(_ => json.from_members([])),
    )
    :cases => (
      variant("Large", "kind", names.map(name => case(name))),
      texts.map(tag => json.from_members([("kind", tag)])),
    )
    :case_fields => (
      variant("Large", "kind", [case("wide", optional)]),
      names.map(name => json.from_members([("kind", :text("wide")), (name, :text(""))])),
    )
    :tags => (enumeration("Large", names), texts)
  }
}

// A split record, whose example has this value in this field.
fn holder(name: Str, held: Field, value: Tree) -> Declaration {
  record(name, [held, schemadoc.read_only("id", :integer).optional()])
    .with_example(json.from_members([(held.name, value)]))
}

fn is_published(bulk: Bulk, spread: Spread, size: Size) -> Bool {
  (declaration, values) = large(bulk, size)
  (one, all) = (field("one", named("Large")), field("all", :list(named("Large"))))

  // An example has to give the defaulted fields.
  stored = match bulk {
    :inner_default => values.map(_ => json.from_members([("names", :list([]))]))
    :defaulted_fields => large(:required_fields, size).1
    else => values
  }

  holders: List<Declaration> = match spread {
    :one_list => [record("Holder", [all.defaulted(:list(values))])]
    :many_fields => [
      record("Holder", List.filled_by(values.size, at => {
        field("field{at}", named("Large")).defaulted(values[at])
      })),
    ]
    :one_example => [holder("Holder", all, :list(stored))]
    :many_examples => List.filled_by(stored.size, at => holder("{at}Holder", one, stored[at]))
  }

  declared = holders + [declaration]
  schemadoc.document(declared, schemadoc.all_roots(declared)).json().contains("Holder-Input")
}

test "each kind of large type takes its defaults and examples" {
  expect is_published(each(Bulk.all), each(Spread.all), 100)
}
