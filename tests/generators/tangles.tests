// Makes up declarations whose defaults often need each other.

import random
import schemadoc {
  Declaration, Field, Type, case, field, named, read_only, record, variant, write_only,
}
import ../helpers/declaring { defaulting }
import ./choices { one_of }
import ./samples { Sampler }

pub const tangled_types: List<Type> = [
  named("A"),
  named("B"),
  named("C"),
  named("Box", [named("A")]),
]

fn tangled_fields(edit rng: random.Rng) -> List<Field> {
  List.filled_by(rng.below(10), at => {
    held = one_of(edit rng, tangled_types)
    type: Type = match rng.below(10) {
      0 => :nullable(held)
      1 => :list(held)
      2 => :map(held)
      else => :boolean
    }

    name = "field{at}"
    one_of(edit rng, [field(name, type), write_only(name, type), read_only(name, type)]).optional()
  })
}

// Declarations that hold each other, in which most fields have a default.
pub fn tangle(seed: Int) -> List<Declaration> {
  var rng = random.new(seed)
  cases = [case("a", tangled_fields(edit rng)), case("b", tangled_fields(edit rng))]
  plain = [
    record("A", tangled_fields(edit rng)),
    record("B", tangled_fields(edit rng)),
    variant("C", "kind", cases),
    record("Box", [defaulting(field("item", :parameter("T")), `{}`)]).generic(["T"]),
  ]

  var sampler = Sampler { rng, declared: plain }
  plain.map(each => Declaration {
    ..each,
    body: each.body.map_fields(fields => fields.map(given => {
      if sampler.rng.below(5) == 0 { return given }
      given.defaulted(sampler.value(given.type, 2) else return given)
    })),
  })
}
