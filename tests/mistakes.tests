// Which refusal is reported when there are several mistakes, or the roots change their order or
// view.

import random
import schemadoc { Refusal, input, named, patch }
import ./generators/spoiling { Mistake, spoil }
import ./generators/worlds { World }

type Mistakes = List<Mistake> where 1 <= it.size <= 6

test "a world with mistakes is refused for the same one in any order" (seed: u32, made: Mistakes) {
  var world = worlds.world(seed), rng = random.new(seed)
  for mistake in made { spoil(mistake, edit world, edit rng) }
  expect world.refusal() is not none
  expect worlds.shuffled(world, seed).refusal() == world.refusal()
}

test "any other mistake is reported before a wrong example" (seed: u32, mistake: Mistake) {
  var world = worlds.world(seed), rng = random.new(seed)
  spoil(mistake, edit world, edit rng)
  expected = world.refusal()
  world.declared.push(schemadoc.record("!First", []).with_example(:null))
  world.roots.push(input(named("!First")))
  expect world.refusal() == expected
}

test "patch roots are refused as input roots are" (seed: u32, mistake: Mistake?) {
  var world = worlds.world(seed), rng = random.new(seed)
  if mistake is some(made) { spoil(made, edit world, edit rng) }
  inputs = World { ..world, roots: world.roots.map(root => input(root.type)) }
  patches = World { ..world, roots: world.roots.map(root => patch(root.type)) }
  expect patches.refusal() == inputs.refusal()
}

test "the same endless generic is reported in any order" {
  for seed in 0..200 {
    world = World { ..worlds.world(u32(seed)), roots: [] }
    expect worlds.shuffled(world, u32(seed)).refusal() == world.refusal()
  }
}

test "two wrong roots that print alike give the same refusal in either order" {
  roots = [input(named("T")), input(:parameter("T"))]
  expect schemadoc.document([], each(roots, roots.reversed())) fails Refusal {
    place: "T",
    reason: :unknown_parameter("T"),
  }
}
