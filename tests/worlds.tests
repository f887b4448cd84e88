// Makes up small sets of declarations that refer to each other freely.

import random
import schemadoc { Body, Case, Declaration, Field, Root, Type, named }

// These are chosen to look like the views' suffixes, the built-in types and each other.
const type_names: List<Text> = ["A", "Input", "Output", "A_Input", "A.Input", "List", "a/b"]
const parameter_names: List<Text> = ["T", "A"]

pub data World { declared: List<Declaration>, roots: List<Root> }

// A write-only field's name begins with "secret", and a read-only one's with "stamp". All that a
// world can be refused for is endless expansion.
pub fn world(seed: u32) -> World {
  var rng = random.new(seed)
  arities = List.filled_by(2 + rng.below(type_names.size - 1), _ => max(0, rng.below(5) - 2))
  var maker = Maker { rng, arities }
  declared = List.filled_by(arities.size, at => maker.declaration(at))
  roots = List.filled_by(4, at => Root {
    type: maker.type(3, []),
    view: if at < 2 { :input } else { :output },
  })

  World { declared, roots: roots + schemadoc.all_roots(declared) }
}

// The same world, with its declarations, cases, tags, fields and roots in another order.
pub fn shuffled(take original: World, seed: u32) -> World {
  var rng = random.new(seed), mixed = original
  rng.shuffle(edit mixed.declared)
  rng.shuffle(edit mixed.roots)
  for edit declaration in mixed.declared {
    match edit declaration.body {
      :record(fields) => rng.shuffle(edit fields)
      :variant(_, cases) => {
        rng.shuffle(edit cases)
        for edit case in cases { rng.shuffle(edit case.fields) }
      }
      :enumeration(tags) => rng.shuffle(edit tags)
      :formatted_text(_) => {}
    }
  }

  mixed
}

type Maker { rng: random.Rng, arities: List<Int> }

fn Maker.declaration(edit self, at: Int) -> Declaration {
  parameters = parameter_names[..@arities[at]]
  body: Body = match @rng.below(8) {
    0 => :enumeration(["x", "y", "z"])
    1 | 2 => :variant("kind", List.filled_by(1 + @rng.below(3), n => Case {
      tag: "case{n}",
      fields: @fields(parameters),
    }))
    else => :record(@fields(parameters))
  }

  Declaration { name: type_names[at], parameters, body }
}

// Most fields are plain, so that many types are shared and many are split only by a reference.
fn Maker.fields(edit self, parameters: [Text]) -> List<Field> {
  List.filled_by(@rng.below(4), n => {
    type = @type(2, parameters)
    match @rng.below(16) {
      0 => schemadoc.write_only("secret{n}", type)
      1 => schemadoc.read_only("stamp{n}", type)
      2 => schemadoc.field("field{n}", :nullable(type)).defaulted(:null)
      3..=5 => schemadoc.field("field{n}", type).optional()
      else => schemadoc.field("field{n}", type)
    }
  })
}

fn Maker.type(edit self, depth: Int, parameters: [Text]) -> Type {
  at = @rng.below(@arities.size)
  match @rng.below(12) {
    0 if depth > 0 => :list(@type(depth - 1, parameters))
    1 if depth > 0 => :map(@type(depth - 1, parameters))
    2 if depth > 0 => :nullable(@type(depth - 1, parameters))
    3..=5 if not parameters.is_empty() => :parameter(parameters[@rng.below(parameters.size)])
    0..=10 if depth > 0 or @arities[at] == 0 =>
      named(type_names[at], List.filled_by(@arities[at], _ => @type(depth - 1, parameters)))
    else => :text
  }
}
