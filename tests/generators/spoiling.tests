// Puts mistakes into a generated world.

import random
import schemadoc { Field, case, field, input, named }
import ./worlds { World }

pub type Mistake =
  | repeated_declaration
  | invalid_name
  | repeated_parameter
  | repeated_tag
  | hidden_tag
  | repeated_field
  | unknown_type
  | unknown_parameter
  | extra_arguments
  | unknown_root
  | parameter_as_root
  | wrong_default

pub fn spoil(mistake: Mistake, edit world: World, edit rng: random.Rng) {
  word = "Wrong{rng.below(3)}"
  at = rng.below(world.declared.size)
  name = copy world.declared[at].name
  match mistake {
    :repeated_declaration => world.declared.push(schemadoc.record(name, []))
    :invalid_name => world.declared.push(schemadoc.record("{word}-Input", []))
    :repeated_parameter => world.declared[at].parameters.append([word, word])
    :repeated_tag => world.declared.push(schemadoc.enumeration(word, ["a", "b", "a", "b"]))
    :hidden_tag => world.declared.push(schemadoc.variant(word, "kind", [
      case("a"),
      case("b", [field("kind", :text)]),
    ]))
    :repeated_field => add(edit world, at, edit rng, [field(word, :text), field(word, :number)])
    :unknown_type => add(edit world, at, edit rng, [field(word, :list(named("No{word}")))])
    :unknown_parameter => add(edit world, at, edit rng, [field(word, :parameter(word))])
    :extra_arguments =>
      add(edit world, at, edit rng, [field(word, named(name, [:text, :text, :text]))])
    :unknown_root => world.roots.push(input(named("No{word}")))
    :parameter_as_root => world.roots.push(input(:parameter("No{word}")))
    :wrong_default => {
      world.declared.push(schemadoc.record(word, [field("size", :integer).defaulted(:null)]))
      world.declared.push(schemadoc.record("Has{word}", [field("held", named(word)).create_only()]))
      world.roots.push(input(named("Has{word}")))
    }
  }
}

// Adds fields to a record or to one of a variant's cases. Any other body is replaced.
fn add(edit world: World, at: Int, edit rng: random.Rng, take added: List<Field>) {
  edit body = world.declared[at].body
  if edit body is :record(fields) {
    fields.append(added)
  } else if edit body is :variant(_, cases) and not cases.is_empty() {
    chosen = rng.below(cases.size)
    cases[chosen].fields.append(added)
  } else {
    body = :record(added)
  }
}
