// A slow model of endless expansion. The package looks for cycles among the parameters, whereas
// this just keeps instantiating, and sees whether the arguments outgrow what a finite set allows.

import schemadoc { Declaration, Type, field, named, record }
import ./reader
import ./worlds { World }

// Only the heights of an instance's arguments are kept, since their sizes can double at each step.
data Instance { name: Text, heights: List<Int> }

pub fn is_endless(declared: [Declaration], name: Str) -> Bool {
  // To get taller than this, an argument has to come back to some parameter taller than it left.
  tallest = declared.flat_map(each => field_types(each).map(type => height(type, Map()))).max()
  limit = (declared.sum(each => each.parameters.size) + 1) * (tallest else 0)

  start = Instance { name, heights: reader.declaration_of(declared, name).parameters.map(_ => 0) }
  var seen = Set<Instance>(), waiting: List<Instance> = [start]
  while waiting.pop() is some(instance) {
    if instance.heights.any(each => each > limit) { return true }
    if not seen.add(instance) { continue }

    declaration = reader.declaration_of(declared, instance.name)
    var heights = Map<Text, Int>()
    for at, parameter in declaration.parameters { heights[parameter] = instance.heights[at] }
    for type in field_types(declaration) { waiting.append(instances_in(type, heights)) }
  }

  false
}

fn field_types(declaration: Declaration) -> List<Type> {
  match declaration.body {
    :record(fields) => fields.map(each => each.type)
    :variant(_, cases) => cases.flat_map(case => case.fields.map(each => each.type))
    :enumeration(_) | :formatted_text(_) => []
  }
}

// As NOTES.md says, an instance inside an argument counts even if no field uses that argument.
fn instances_in(type: Type, heights: Map<Text, Int>) -> List<Instance> {
  match type {
    :list(inner) | :map(inner) | :nullable(inner) => instances_in(inner, heights)
    :named(name, arguments) => arguments.flat_map(each => instances_in(each, heights))
      + [Instance { name, heights: arguments.map(each => height(each, heights)) }]
    else => []
  }
}

fn height(type: Type, heights: Map<Text, Int>) -> Int {
  match type {
    :list(inner) | :map(inner) | :nullable(inner) => 1 + height(inner, heights)
    :named(_, arguments) => 1 + (arguments.map(each => height(each, heights)).max() else 0)
    :parameter(name) => heights.get(name) else 0
    else => 0
  }
}

// Every record with the parameters T and U that passes two of a few arguments to an A or a B.
fn small_generics(name: Str) -> List<Declaration> {
  (t, u) = (Type.parameter("T"), Type.parameter("U"))
  arguments: List<Type> = [:text, t, u, :list(t), :nullable(u), named("B", [u, :map(:text)])]
  ["A", "B"].flat_map(target => arguments.flat_map(first => arguments.map(second => {
    record(name, [field("next", named(target, [first, second]))]).generic(["T", "U"])
  })))
}

test "each pair of small generics is refused exactly when its instances never end" {
  roots = [schemadoc.output(named("A", [:integer, :boolean]))]
  var accepted = 0, refused = 0
  for a in small_generics("A") {
    for b in small_generics("B") {
      // `publish` compares the package's verdict with the model's.
      world = World { declared: [a, b], roots }
      if world.publish() is none { refused += 1 } else { accepted += 1 }
    }
  }

  expect accepted >= 1000 and refused >= 1000
}
