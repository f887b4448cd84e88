// Compares the check on defaults with what the published schema says of the same value.

import random
import schemadoc { Refusal, field, input, named, record }
import ./generators/choices { one_of }
import ./generators/samples { Sampler, alter }
import ./generators/worlds
import ./models/validator { accepts }
import ./models/verdict { cross_checked }

test "a default is allowed exactly when the input schema of its type accepts it" {
  var allowed = 0, refused = 0
  for seed in 0..300 {
    world = worlds.world(u32(seed))
    var sampler = Sampler { rng: random.new(seed), declared: world.declared }
    type = one_of(edit sampler.rng, world.roots).type
    published = cross_checked(worlds.World { ..world, roots: [input(type)] }) else continue
    var value = sampler.value(type, 3) else continue
    other = sampler.value(one_of(edit sampler.rng, worlds.leaves), 0) else panic("a leaf has one")
    if seed % 4 > 0 { alter(edit value, edit sampler.rng, other) }

    declared = world.declared + [record("Holder", [field("held", type).defaulted(value)])]
    if accepts(published.tree(), published.tree(), value) {
      expect schemadoc.document(declared, [input(named("Holder"))]) succeeds
      allowed += 1
    } else {
      expect schemadoc.document(declared, [input(named("Holder"))]) fails Refusal {
        place: "Holder.held",
        reason: :invalid_default,
      }

      refused += 1
    }
  }

  expect allowed >= 50 and refused >= 50
}
