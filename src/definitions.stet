// Decides which definitions a document has, and what each is called. All that's left after this is
// to write them as JSON.

import json { Tree }
import ./catalog { Catalog }
import ./declarations { Body }
import ./examples { Examples }
import ./instances
import ./names
import ./splitting
import ./types { Type }
import ./values { has_hidden_field, keeps_secrets }
import ./views { View }

pub data TypeView { type: Type, view: View }
pub data Definition { name: Text, description: Text?, body: Body, example: Tree? }

// Each view of an instance has an entry, whose fields refer to entries for the same view, except
// that a patch's lists refer to inputs. Entries with one name are written as one definition.
pub type Definitions { pub readonly entries: Map<TypeView, Definition> }
  // Every reference resolves.
  claim every key, definition in @entries {
    every next: TypeView {
      if body_refers(definition.body, key.view, next) { @entries.has(next) }
    }
  }

  // No output has a write-only field. An output only refers to outputs, so that holds at any depth.
  // The same goes for what the other views hide.
  claim every key, definition in @entries { is_fit_for(key.view, definition.body) }

  // No field or tag can overwrite another when it's written as a member.
  claim every _, definition in @entries { definition.body.is_unambiguous() }

  // A name is its type's, and never mentions another view, except that a patch may have its
  // input's.
  claim every key, definition in @entries {
    definition.name.bytes == names.name_of(key.type, none)
      or definition.name.bytes == names.name_of(key.type, key.view)
      or (key.view == :patch and definition.name.bytes == names.name_of(key.type, :input))
  }

  // A patch with no name of its own has its input's.
  claim every key, definition in @entries {
    if key.view == :patch and @entries.get(TypeView { ..key, view: :input }) is some(input) {
      definition.name.bytes == names.name_of(key.type, :patch) or definition.name == input.name
    }
  }

  // Entries that share a name are of the same type, with the same fields and references.
  claim every a, _ in @entries {
    every b, _ in @entries {
      if @entries[a].name == @entries[b].name { are_alike(@entries, a, b) }
    }
  }

// The entry that a type refers to in this view, if it holds a declared type.
pub fn reference_in(type: Type, view: View) -> TypeView? {
  claim every next: TypeView { refers(type, view, next) == identical(result, some(next)) }

  TypeView { type: try type.target(), view: if type.has_list() { view.of_items() } else { view } }
}

fn references_in(body: Body, view: View) -> List<TypeView> {
  claim every next: TypeView { result.has(next) == body_refers(body, view, next) }

  body.fields().filter_map(field => reference_in(field.type, view))
}

// Defines these views of instances, and all that they refer to. `bodies` comes from `instantiate`.
pub fn Definitions.new(
  catalog: Catalog,
  bodies: Map<Type, Body>,
  examples: Examples,
  starts: [TypeView],
) -> Definitions {
  proved require every instance, _ in bodies {
    catalog.is_concrete(instance) and instance is :named(_, _)
  }

  proved require every _, body in bodies { body.is_unambiguous() }
  proved require examples.are_of(catalog, bodies)
  claim every start in starts { result.entries.has(start) }
  claim every key, definition in result.entries {
    bodies.get(key.type) is some(body) and views.is_view_of(definition.body, body, key.view)
  }

  claim every key, definition in result.entries { is_described(catalog, key, definition) }
  claim every key, definition in result.entries {
    is_named_for_a_difference(key, definition, bodies)
  }

  claim every key, definition in result.entries { is_illustrated(catalog, bodies, key, definition) }

  // Only a patch refers to a patch, so a document with none needn't look for their differences.
  has_patch = starts.any(start => start.view == :patch)
  split = Split {
    outputs: splitting.split_instances(bodies, :output),
    patches: if has_patch { splitting.split_instances(bodies, :patch) } else { Set() },
  }

  var entries = Map<TypeView, Definition>(), waiting = copy starts
  while waiting.pop() is some(key) {
    invariant every start in starts { entries.has(start) or waiting.has(start) }
    invariant every done, definition in entries {
      every next: TypeView {
        if body_refers(definition.body, done.view, next) { entries.has(next) or waiting.has(next) }
      }
    }

    invariant has_patch or waiting.all(next => next.view != :patch)
    invariant has_patch or every done, _ in entries { done.view != :patch }

    invariant every done, definition in entries {
      bodies.get(done.type) is some(whole) and views.is_view_of(definition.body, whole, done.view)
    }

    invariant every done, definition in entries { follows_split(done, definition, split, bodies) }
    invariant every _, definition in entries { definition.body.is_unambiguous() }
    invariant every done, definition in entries { is_described(catalog, done, definition) }
    invariant every done, definition in entries {
      shown_in = named_view(done, split) else :output
      examples.in_view(done.type, shown_in) returns _
        and identical(definition.example, examples.in_view(done.type, shown_in))
    }

    if entries.has(key) { continue }
    body = views.in_view(bodies[key.type], key.view)
    waiting.append(references_in(body, key.view))
    named_for = named_view(key, split)
    entries[key] = Definition {
      name: names.definition_name(key.type, named_for),
      description: catalog.declarations[key.type.head()].description,
      body,
      example: examples.in_view(key.type, named_for else :output),
    }
  }

  // The prover finds this by itself, but only after a long search.
  prove every key, definition in entries { is_named_for_a_difference(key, definition, bodies) } by {
    suffix_is_justified(key, definition, split, bodies)
  }

  prove every key, definition in entries {
    if definition.example is some(example) {
      not has_hidden_field(bodies, example, key.type, key.view)
    }
  } by {
    if definition.example is some(example) { example_suits_each_view(key, example, split, bodies) }
  }

  proof namesakes_are_alike(catalog, bodies, split, entries)
  Definitions { entries }
}

// The instances whose output differs from their input, and those whose patch does.
data Split { outputs: Set<Type>, patches: Set<Type> }

// The view that a definition's name gives, which is none if the input and the output share it. A
// patch that doesn't differ has its input's name.
fn named_view(key: TypeView, split: Split) -> View? {
  if key.view == :patch and split.patches.has(key.type) { return :patch }
  if not split.outputs.has(key.type) { return none }
  if key.view == :output { :output } else { :input }
}

// Whether a type, in this view, is written with a reference to this entry.
pub spec fn refers(type: Type, view: View, next: TypeView) -> Bool {
  type.holds(next.type) and next.view == view_inside(type, view)
}

spec fn view_inside(type: Type, view: View) -> View {
  if view == :patch and type.passes_through_list() { :input } else { view }
}

spec fn body_refers(body: Body, view: View, next: TypeView) -> Bool {
  any fields in body.field_lists() {
    any field in fields { refers(field.type, view, next) }
  }
}

spec fn is_named_for_a_difference(
  key: TypeView,
  definition: Definition,
  bodies: Map<Type, Body>,
) -> Bool {
  definition.name.bytes == names.name_of(key.type, none) or any chain: List<Type> {
    chain.has(key.type) and splitting.is_justified(chain, bodies, view_told_apart(key, definition))
  }
}

// The view that a name's suffix says is different from the input. "-Input" says that of the output.
pub spec fn view_told_apart(key: TypeView, definition: Definition) -> View {
  if definition.name.bytes == names.name_of(key.type, :patch) { :patch } else { :output }
}

// Whether the definition is a view of an instance of one of the catalog's declarations.
pub spec fn comes_from(catalog: Catalog, key: TypeView, definition: Definition) -> Bool {
  is_described(catalog, key, definition) and any whole: Body {
    instances.is_as_declared(catalog, key.type, whole)
      and views.is_view_of(definition.body, whole, key.view)
  }
}

spec fn is_described(catalog: Catalog, key: TypeView, definition: Definition) -> Bool {
  catalog.declarations.get(key.type.head()) is some(declaration)
    and definition.description == declaration.description
}

// Whether the definition has an example just if its declaration does, with nothing that it hides.
// An output's also has nothing that another instance's hides.
pub spec fn is_illustrated(
  catalog: Catalog,
  bodies: Map<Type, Body>,
  key: TypeView,
  definition: Definition,
) -> Bool {
  catalog.declarations.get(key.type.head()) is some(declaration) and match definition.example {
    some(example) => declaration.example is not none
      and not has_hidden_field(bodies, example, key.type, key.view)
      and (key.view != :output or keeps_secrets(bodies, example, key.type.head()))
    none => declaration.example is none
  }
}

spec fn follows_split(
  key: TypeView,
  definition: Definition,
  split: Split,
  bodies: Map<Type, Body>,
) -> Bool {
  definition.name.bytes == names.name_of(key.type, named_view(key, split))
    and bodies.get(key.type) is some(body)
    and (split.sets_apart(key) or identical(definition.body, views.input_of(body)))
}

spec fn Split.sets_apart(self, key: TypeView) -> Bool {
  match key.view {
    :input => false
    :output => @outputs.has(key.type)
    :patch => @patches.has(key.type)
  }
}

spec fn are_alike(entries: Map<TypeView, Definition>, a: TypeView, b: TypeView) -> Bool {
  identical(a.type, b.type)
    and entries.get(a) is some(first)
    and entries.get(b) is some(second)
    and identical(first, second)
    and every fields in first.body.field_lists() {
      fields.all(field => names_alike(entries, field.type, a.view, b.view))
    }
}

// Whether a type's reference has the same name in both of these views.
pub spec fn names_alike(entries: Map<TypeView, Definition>, type: Type, a: View, b: View) -> Bool {
  every target: Type {
    if type.holds(target) {
      entries.get(TypeView { type: target, view: view_inside(type, a) })?.name
        == entries.get(TypeView { type: target, view: view_inside(type, b) })?.name
    }
  }
}

spec fn is_fit_for(view: View, body: Body) -> Bool {
  every fields in body.field_lists() {
    every field in fields {
      match view {
        :input => field.access != :read_only
        :output => field.access != :write_only and field.presence is not :defaulted(_)
        :patch =>
          field.access != :read_only and not field.is_create_only and field.presence is :optional
      }
    }
  }
}

proof fn suffix_is_justified(
  key: TypeView,
  definition: Definition,
  split: Split,
  bodies: Map<Type, Body>,
) {
  require definition.name.bytes == names.name_of(key.type, named_view(key, split))
  require splitting.is_justified(split.outputs.keys(), bodies, :output)
  require splitting.is_justified(split.patches.keys(), bodies, :patch)
  claim is_named_for_a_difference(key, definition, bodies)
}

proof fn example_suits_each_view(
  key: TypeView,
  example: Tree,
  split: Split,
  bodies: Map<Type, Body>,
) {
  require splitting.covers_differences(split.outputs, bodies, :output)
  require key.view != :patch or splitting.covers_differences(split.patches, bodies, :patch)
  require key.type is :named(_, _)
  require not has_hidden_field(bodies, example, key.type, named_view(key, split) else :output)
  claim not has_hidden_field(bodies, example, key.type, key.view)

  if has_hidden_field(bodies, example, key.type, key.view) {
    if key.view == :patch {
      values.shared_view_hides_no_more(bodies, split.patches, example, key.type, :patch, :input)
    }

    values.shared_view_hides_no_more(bodies, split.outputs, example, key.type, :input, :output)
  }
}

proof fn namesakes_are_alike(
  catalog: Catalog,
  bodies: Map<Type, Body>,
  split: Split,
  entries: Map<TypeView, Definition>,
) {
  require splitting.covers_differences(split.outputs, bodies, :output)
  require splitting.covers_differences(split.patches, bodies, :patch)
    or every key, _ in entries { key.view != :patch }
  require every key, definition in entries {
    catalog.is_concrete(key.type)
      and follows_split(key, definition, split, bodies)
      and is_described(catalog, key, definition)
      and every next: TypeView {
        if body_refers(definition.body, key.view, next) { entries.has(next) }
      }
  }

  require every a, first in entries {
    every b, second in entries {
      if identical(a.type, b.type) and named_view(a, split) == named_view(b, split) {
        identical(first.example, second.example)
      }
    }
  }

  claim every a, _ in entries {
    every b, _ in entries {
      if entries[a].name == entries[b].name { are_alike(entries, a, b) }
    }
  }

  prove every a, _ in entries {
    every b, _ in entries {
      if entries[a].name == entries[b].name {
        identical(a.type, b.type)
          and (a.view == b.view or not (split.sets_apart(a) or split.sets_apart(b)))
      }
    }
  } by {
    names.names_are_unique(
      catalog.declarations,
      a.type,
      named_view(a, split),
      b.type,
      named_view(b, split),
    )
  }
}
