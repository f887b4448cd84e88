// Which generics are refused because their instances never end. src/expansion.tests has single
// cases.

import schemadoc { Declaration, Type, field, named, record }
import ./generators/worlds { World }
import ./models/verdict { cross_checked }

// Every record with the parameters T and U that holds `held`, and passes two of a few arguments to
// an A or a B.
fn small_generics(name: Str, held: Type) -> List<Declaration> {
  (t, u) = (Type.parameter("T"), Type.parameter("U"))
  arguments: List<Type> = [
    :text,
    t,
    u,
    :list(t),
    :nullable(u),
    named("B", [u, :map(:text)]),
    named("A", [:list(t), u]),
  ]
  ["A", "B"].flat_map(target => arguments.flat_map(first => arguments.map(second => {
    record(name, [field("held", held), field("next", named(target, [first, second]))])
      .generic(["T", "U"])
  })))
}

test "each pair of small generics is refused exactly when its instances never end" {
  roots = [schemadoc.output(named("A", [:integer, :boolean]))]
  held: Type = each(Type.text, Type.parameter("T"), Type.list(:parameter("U")))
  var accepted = 0, refused = 0
  for a in small_generics("A", :text) {
    for b in small_generics("B", held) {
      world = World { declared: [a, b], roots }
      if cross_checked(world) is none { refused += 1 } else { accepted += 1 }
    }
  }

  expect accepted >= 1000 and refused >= 1000
}
