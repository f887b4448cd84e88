// Puts mistakes into generated declarations, and expects the same refusal in any order.

import random
import schemadoc { Field, Refusal, case, field, input, named, patch }
import ./generators/worlds { World }

type Mistake =
  | repeated_declaration
  | invalid_name
  | repeated_parameter
  | repeated_tag
  | hidden_tag
  | repeated_field
  | unknown_type
  | unknown_parameter
  | extra_arguments
  | unknown_root
  | parameter_as_root
  | wrong_default

type Mistakes = List<Mistake> where 1 <= it.size <= 6

fn make(mistake: Mistake, edit world: World, edit rng: random.Rng) {
  word = "Wrong{rng.below(3)}"
  at = rng.below(world.declared.size)
  name = copy world.declared[at].name
  match mistake {
    :repeated_declaration => world.declared.push(schemadoc.record(name, []))
    :invalid_name => world.declared.push(schemadoc.record("{word}-Input", []))
    :repeated_parameter => world.declared[at].parameters.append([word, word])
    :repeated_tag => world.declared.push(schemadoc.enumeration(word, ["a", "b", "a", "b"]))
    :hidden_tag => world.declared.push(schemadoc.variant(word, "kind", [
      case("a"),
      case("b", [field("kind", :text)]),
    ]))
    :repeated_field => add(edit world, at, edit rng, [field(word, :text), field(word, :number)])
    :unknown_type => add(edit world, at, edit rng, [field(word, :list(named("No{word}")))])
    :unknown_parameter => add(edit world, at, edit rng, [field(word, :parameter(word))])
    :extra_arguments =>
      add(edit world, at, edit rng, [field(word, named(name, [:text, :text, :text]))])
    :unknown_root => world.roots.push(input(named("No{word}")))
    :parameter_as_root => world.roots.push(input(:parameter("No{word}")))
    :wrong_default => {
      world.declared.push(schemadoc.record(word, [field("size", :integer).defaulted(:null)]))
      world.declared.push(schemadoc.record("Has{word}", [field("held", named(word)).create_only()]))
      world.roots.push(input(named("Has{word}")))
    }
  }
}

// Adds fields to a record or to one of a variant's cases. Any other body is replaced.
fn add(edit world: World, at: Int, edit rng: random.Rng, take added: List<Field>) {
  edit body = world.declared[at].body
  if edit body is :record(fields) {
    fields.append(added)
  } else if edit body is :variant(_, cases) and not cases.is_empty() {
    chosen = rng.below(cases.size)
    cases[chosen].fields.append(added)
  } else {
    body = :record(added)
  }
}

test "a world with mistakes is refused for the same one in any order" (seed: u32, made: Mistakes) {
  var world = worlds.world(seed), rng = random.new(seed)
  for mistake in made { make(mistake, edit world, edit rng) }
  expect world.refusal() is not none
  expect worlds.shuffled(world, seed).refusal() == world.refusal()
}

test "any other mistake is reported before a wrong example" (seed: u32, mistake: Mistake) {
  var world = worlds.world(seed), rng = random.new(seed)
  make(mistake, edit world, edit rng)
  expected = world.refusal()
  world.declared.push(schemadoc.record("!First", []).with_example(:null))
  world.roots.push(input(named("!First")))
  expect world.refusal() == expected
}

test "patch roots are refused as input roots are" (seed: u32, mistake: Mistake?) {
  var world = worlds.world(seed), rng = random.new(seed)
  if mistake is some(made) { make(made, edit world, edit rng) }
  inputs = World { ..world, roots: world.roots.map(root => input(root.type)) }
  patches = World { ..world, roots: world.roots.map(root => patch(root.type)) }
  expect patches.refusal() == inputs.refusal()
}

test "the same endless generic is reported in any order" {
  for seed in 0..200 {
    world = World { ..worlds.world(u32(seed)), roots: [] }
    expect worlds.shuffled(world, u32(seed)).refusal() == world.refusal()
  }
}

test "two wrong roots that print alike give the same refusal in either order" {
  roots = [input(named("T")), input(:parameter("T"))]
  expect schemadoc.document([], each(roots, roots.reversed())) fails Refusal {
    place: "T",
    reason: :unknown_parameter("T"),
  }
}
