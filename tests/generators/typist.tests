// Makes up a value first, and then several types for it that keep different members secret.

import json { Tree }
import random
import schemadoc {
  Declaration, Field, Type, case, field, named, read_only, record, variant, write_only,
}
import ./choices { one_of }

// Makes up types that a value fits, and notes the path of each member that they mark write-only.
pub data Typist { rng: random.Rng, declared: List<Declaration> = [], secrets: Set<Text> = Set() }

// Every value in `values` is at this path, since a list's items have one type.
pub fn Typist.type_of(edit self, values: [Tree], path: Str) -> Type {
  if @rng.below(12) == 0 { return :nullable(@type_of(values, path)) }
  if @rng.below(12) == 0 { return :anything }
  match values[0] {
    :list(_) => :list(@type_of(values.flat_map(value => parts_of(value)), "{path}/item"))
    :object(_) if @rng.below(12) == 0 => :map(:anything)
    :object(members) => @declare(members.names, values, path)
    else => :text
  }
}

fn Typist.declare(edit self, names: [Text], objects: [Tree], path: Str) -> Type {
  is_variant = names.has("kind") and @rng.below(2) == 0
  var fields = List<Field>()
  for name in names {
    if is_variant and name == "kind" { continue }
    type = @type_of(objects.map(object => object.at(name).tree()), "{path}/{name}")
    is_secret = @rng.below(20) < (if name == "pin" { 18 } else { 1 })
    if is_secret { @secrets.add("{path}/{name}") }
    fields.push(
      if is_secret {
        write_only(name, type)
      } else {
        one_of(edit @rng, [
          field(name, type),
          read_only(name, type),
          field(name, type).create_only(),
        ])
      }
    )
  }

  name = "T{@declared.size}"
  @declared.push(
    if is_variant { variant(name, "kind", [case("a", fields)]) } else { record(name, fields) }
  )

  named(name)
}

fn parts_of(list: Tree) -> List<Tree> {
  :list(items) = list else panic("the items of a list are alike")
  items
}

pub fn any_value(edit rng: random.Rng, depth: Int) -> Tree {
  if depth == 0 or rng.below(5) == 0 { return :text("a") }
  if rng.below(4) == 0 {
    return :list(List.filled(1 + rng.below(2), any_value(edit rng, depth)))
  }

  var object = json.from_members([])
  for name in ["pin", "kind", "more"] {
    if rng.below(3) == 0 { continue }
    _ = object.put(name, any_value(edit rng, if name == "kind" { 0 } else { depth - 1 }))
  }

  object
}
