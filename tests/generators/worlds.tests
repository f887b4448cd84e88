// Makes up worlds, which are small sets of declarations that refer to each other freely, and roots.

import random
import schemadoc { Body, Case, Declaration, Field, Refusal, Root, Type, named }
import ../helpers/refused { refusal_of }
import ./choices { one_of, some_of }
import ./samples { Sampler }

// These are chosen to look like the views' suffixes, the built-in types and each other's escapes.
const type_names: List<Text> = [
  "A",
  "Input",
  "Output",
  "Patch",
  "A_Input",
  "A.Input",
  "List",
  "a/b",
  "a~1b",
  "a%2Fb",
  `é "#~`,
]

const parameter_names: List<Text> = ["T", "A"]
const tag_fields: List<Text> = ["kind", "@type", "zone"]
const tag_names: List<Text> = ["card", "Card", "cash", "", `é"`]
const formats: List<Text> = ["date", "date-time", "uuid", "email"]
pub const leaves: List<Type> = [:boolean, :integer, :number, :text, :anything]

pub data World { declared: List<Declaration>, roots: List<Root> }

pub fn World.refusal(self) -> Refusal? { refusal_of(@declared, @roots) }

// A write-only field's name begins with "secret", and a read-only one's with "stamp". A field of
// any kind may be create-only. All that a world can be refused for is endless expansion, or a
// default that never ends.
pub fn world(seed: u32) -> World {
  var rng = random.new(seed)
  arities = List.filled_by(2 + rng.below(6), _ => max(0, rng.below(5) - 2))
  names = some_of(edit rng, type_names, arities.size)
  var maker = Maker { rng, names, arities }
  var declared = List.filled_by(arities.size, at => maker.declaration(at))
  add_defaults(edit declared, seed)
  roots = List.filled_by(4, at => Root {
    type: maker.type(3, []),
    view: if at < 2 { :input } else { :output },
  })

  inputs_and_outputs = roots + schemadoc.all_roots(declared)
  patches =
    inputs_and_outputs.filter(root => root.view == :input).map(root => schemadoc.patch(root.type))
  World { declared, roots: inputs_and_outputs + patches }
}

// The same world, with its declarations, cases, tags, fields and roots in another order.
pub fn shuffled(take original: World, seed: u32) -> World {
  var rng = random.new(seed), mixed = original
  rng.shuffle(edit mixed.declared)
  rng.shuffle(edit mixed.roots)
  for edit declaration in mixed.declared {
    match edit declaration.body {
      :record(fields) => rng.shuffle(edit fields)
      :variant(_, cases) => {
        rng.shuffle(edit cases)
        for edit case in cases { rng.shuffle(edit case.fields) }
      }
      :enumeration(tags) => rng.shuffle(edit tags)
      :formatted_text(_) => {}
    }
  }

  mixed
}

// The same world, with no field marked create-only.
pub fn unmarked(take original: World) -> World {
  var plain = original
  for edit declaration in plain.declared {
    declaration.body = declaration.body.map_fields(fields => fields.map(field => Field {
      ..field,
      is_create_only: false,
    }))
  }

  plain
}

// The same world, with an example for most declarations. A generic one's suits every instance.
pub fn with_examples(take original: World, seed: u32) -> World {
  var sampler = Sampler { rng: random.new(seed), declared: original.declared, is_stored: true }
  var illustrated = original
  for edit each in illustrated.declared {
    if sampler.rng.below(5) == 0 { continue }
    own_parameters = each.parameters.map(name => Type.parameter(name))
    each.example = sampler.value(named(each.name, own_parameters), 4)
  }

  illustrated
}

// This comes last, since a field's default may be a value of any declaration.
fn add_defaults(edit declared: List<Declaration>, seed: u32) {
  var sampler = Sampler { rng: random.new(~seed), declared }
  for edit declaration in declared {
    match edit declaration.body {
      :record(fields) => default_some(edit fields, edit sampler)
      :variant(_, cases) => for edit case in cases { default_some(edit case.fields, edit sampler) }
      :enumeration(_) | :formatted_text(_) => {}
    }
  }
}

fn default_some(edit fields: List<Field>, edit sampler: Sampler) {
  for edit field in fields {
    if sampler.rng.below(6) == 0 and sampler.value(field.type, 3) is some(value) {
      field.presence = :defaulted(value)
    }
  }
}

type Maker { rng: random.Rng, names: List<Text>, arities: List<Int> }

fn Maker.declaration(edit self, at: Int) -> Declaration {
  name = copy @names[at]
  parameters = some_of(edit @rng, parameter_names, @arities[at])
  body: Body = match @rng.below(9) {
    0 => :enumeration(@tags())
    1 => :formatted_text(one_of(edit @rng, formats))
    2 | 3 => :variant(
      one_of(edit @rng, tag_fields),
      @tags().map(tag => Case { tag, fields: @fields(parameters), description: @description(tag) }),
    )
    else => :record(@fields(parameters))
  }

  Declaration { name, parameters, body, description: @description(name) }
}

fn Maker.tags(edit self) -> List<Text> {
  count = @rng.below(4)
  some_of(edit @rng, tag_names, count)
}

fn Maker.description(edit self, subject: Str) -> Text? {
  if @rng.below(3) == 0 { "About\n{subject}" } else { none }
}

// Most fields are plain, so that many types are shared and many are split only by a reference.
// For the same to go for patches, some objects have only fields that are optional and nullable.
fn Maker.fields(edit self, parameters: [Text]) -> List<Field> {
  is_loose = @rng.below(3) == 0
  List.filled_by(@rng.below(4), n => {
    type = @type(2, parameters)
    var field = match @rng.below(16) {
      0 => schemadoc.write_only("secret{n}", type)
      1 => schemadoc.read_only("stamp{n}", type)
      2 => schemadoc.field("field{n}", :nullable(type))
      else => schemadoc.field("field{n}", type)
    }

    field.description = @description(field.name)
    if @rng.below(8) == 0 { field = field.create_only() }
    if is_loose { field.type = :nullable(field.type) }
    if is_loose or @rng.below(5) == 0 { field.optional() } else { field }
  })
}

fn Maker.type(edit self, depth: Int, parameters: [Text]) -> Type {
  at = @rng.below(@arities.size)
  match @rng.below(12) {
    0 if depth > 0 => :list(@type(depth - 1, parameters))
    1 if depth > 0 => :map(@type(depth - 1, parameters))
    2 if depth > 0 => :nullable(@type(depth - 1, parameters))
    3..=5 if not parameters.is_empty() => :parameter(parameters[@rng.below(parameters.size)])
    0..=10 if depth > 0 or @arities[at] == 0 =>
      named(copy @names[at], List.filled_by(@arities[at], _ => @type(depth - 1, parameters)))
    else => one_of(edit @rng, leaves)
  }
}
