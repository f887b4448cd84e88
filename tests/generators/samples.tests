// Makes up values that a caller could send, for use as defaults, or stored ones for examples.

import json { Tree }
import random
import schemadoc { Declaration, Field, Type }
import ../helpers/lookup
import ./choices { one_of }

pub data Sampler { rng: random.Rng, declared: List<Declaration>, is_stored: Bool = false }

// Returns none if it finds no value within this depth. A parameter has none, since a default has to
// suit every argument.
pub fn Sampler.value(edit self, type: Type, depth: Int) -> Tree? {
  match type {
    :boolean => @parse_one_of(["true", "false"])
    :integer => @parse_one_of(["0", "-7", "123456789012345678901234567890"])
    :number => @parse_one_of(["3", "-0.5", "1e-2"])
    :text => @parse_one_of([`""`, `"card"`, `"é\n"`])
    :anything => @parse_one_of(["null", "1.5", `[{"b": {}, "a": []}]`])
    :list(item) => Tree.list(@values(item, depth))
    :map(member) => {
      var object = json.from_members([])
      for at, value in @values(member, depth) { _ = object.put("key{9 - at}", value) }
      object
    }
    :nullable(inner) => @values(inner, depth).first() else Tree.null
    :named(name, arguments) => if depth > 0 { @instance(name, arguments, depth - 1) } else { none }
    :parameter(_) => none
  }
}

fn Sampler.parse_one_of(edit self, sources: [Text]) -> Tree {
  Tree.read_json(one_of(edit @rng, sources)) else panic("each source is JSON")
}

fn Sampler.values(edit self, type: Type, depth: Int) -> List<Tree> {
  List.filled_by(@rng.below(3), _ => @value(type, depth)).filter_map(value => value)
}

fn Sampler.instance(edit self, name: Str, arguments: [Type], depth: Int) -> Tree? {
  declaration = lookup.declaration_of(@declared, name)
  bindings = lookup.bindings_of(declaration, arguments)
  match declaration.body {
    :record(fields) => @object(fields, bindings, depth)
    :variant(_, []) | :enumeration([]) => none
    :variant(tag_field, cases) => {
      case = one_of(edit @rng, cases)
      var object = try @object(case.fields, bindings, depth)
      _ = object.put(tag_field, :text(case.tag))
      object
    }
    :enumeration(tags) => Tree.text(one_of(edit @rng, tags))
    :formatted_text(format) => if valid_text(format) is some(text) {
      Tree.text(text)
    } else {
      @value(:text, depth)
    }
  }
}

fn Sampler.object(edit self, fields: [Field], bindings: Map<Text, Type>, depth: Int) -> Tree? {
  var object = json.from_members([])
  for field in fields {
    if field.access == :read_only and not @is_stored { continue }
    may_skip = if @is_stored {
      field.presence is :optional
    } else {
      field.presence is not :required
    }

    if may_skip and @rng.below(2) == 0 { continue }
    _ = object.put(field.name, try @value(lookup.bound(field.type, bindings), depth))
  }

  object
}

table valid_text(format: Str) -> Str? {
  "date"      => "2000-02-29"
  "date-time" => "2016-12-31T23:59:60.5-05:30"
  "uuid"      => "123e4567-E89B-12d3-a456-426614174000"
  else        => none
}

// Drops, adds or replaces one part of a value, at any depth.
pub fn alter(edit value: Tree, edit rng: random.Rng, other: Tree) {
  if rng.below(4) == 0 {
    value = other
  } else if edit value is :list(items) and not items.is_empty() {
    at = rng.below(items.size)
    alter(edit items[at], edit rng, other)
  } else if value is :object(members) {
    name = one_of(edit rng, members.names + ["stamp0", "field1"])
    var member = value.remove(name) else other
    alter(edit member, edit rng, other)
    if rng.below(3) > 0 { _ = value.put(name, member) }
  } else {
    value = other
  }
}
