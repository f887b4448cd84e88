// Makes up values that may or may not be of their types, to offer as defaults or examples.

import json { Tree }
import random
import schemadoc { Declaration, Type, input }
import ../models/verdict { cross_checked }
import ./choices { one_of }
import ./samples { Sampler }
import ./worlds { World }

pub data Candidate { declared: List<Declaration>, type: Type, value: Tree }

// Returns none if this seed's world is refused, or no value of its type is found.
pub fn candidate(seed: Int, is_stored: Bool, is_altered: Bool) -> Candidate? {
  World { declared, roots } = worlds.world(u32(seed))
  var sampler = Sampler { rng: random.new(seed), declared, is_stored }
  type = one_of(edit sampler.rng, roots).type
  if cross_checked(World { declared, roots: [input(type)] }) is none { return none }

  var value = try sampler.value(type, 3)
  other = sampler.value(one_of(edit sampler.rng, worlds.leaves), 0) else panic("a leaf has one")
  if is_altered { samples.alter(edit value, edit sampler.rng, other) }
  Candidate { declared, type, value }
}
