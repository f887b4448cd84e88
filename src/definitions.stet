// Decides which definitions a document has, and what each is called. All that's left after this is
// to write them as JSON.

part proofs/definitions

import json { Tree }
import ./catalog { Catalog }
import ./declarations { Body }
import ./example_terms { has_hidden_field, keeps_secrets }
import ./examples { Examples }
import ./instances
import ./names
import ./splitting
import ./types { Type }
import ./views { View }

pub data TypeView { type: Type, view: View }
pub data Definition { name: Text, description: Text?, body: Body, example: Tree? }

// Each view of an instance has an entry, whose fields refer to entries for the same view, except
// that a patch's lists refer to inputs. Entries with one name are written as one definition.
pub type Definitions { pub readonly entries: Map<TypeView, Definition> }
  // Every reference resolves.
  claim every key, definition in @entries {
    every next: TypeView {
      if body_refers(definition.body, key.view, next) { @entries.has(next) }
    }
  }

  // No output has a write-only field. An output only refers to outputs, so that holds at any depth.
  // The same goes for what the other views hide.
  claim every key, definition in @entries { is_fit_for(key.view, definition.body) }

  // No field or tag can overwrite another when it's written as a member.
  claim every _, definition in @entries { definition.body.is_unambiguous() }

  // A name is its type's, and never mentions another view, except that a patch may have its
  // input's.
  claim every key, definition in @entries {
    definition.name.bytes == names.name_of(key.type, none)
      or definition.name.bytes == names.name_of(key.type, key.view)
      or (key.view == :patch and definition.name.bytes == names.name_of(key.type, :input))
  }

  // A patch with no name of its own has its input's.
  claim every key, definition in @entries {
    if key.view == :patch and @entries.get(TypeView { ..key, view: :input }) is some(input) {
      definition.name.bytes == names.name_of(key.type, :patch) or definition.name == input.name
    }
  }

  // Entries that share a name are of the same type, with the same fields and references.
  claim every a, _ in @entries {
    every b, _ in @entries {
      if @entries[a].name == @entries[b].name { are_alike(@entries, a, b) }
    }
  }

// The entry that a type refers to in this view, if it holds a declared type.
pub fn reference_in(type: Type, view: View) -> TypeView? {
  claim every next: TypeView { refers(type, view, next) == identical(result, some(next)) }

  TypeView { type: try type.target(), view: if type.has_list() { view.of_items() } else { view } }
}

fn references_in(body: Body, view: View) -> List<TypeView> {
  claim every next: TypeView { result.has(next) == body_refers(body, view, next) }

  body.fields().filter_map(field => reference_in(field.type, view))
}

// Defines these views of instances, and all that they refer to. `bodies` comes from `instantiate`.
pub fn Definitions.new(
  catalog: Catalog,
  bodies: Map<Type, Body>,
  examples: Examples,
  starts: [TypeView],
) -> Definitions {
  proved require every instance, _ in bodies {
    catalog.is_concrete(instance) and instance is :named(_, _)
  }

  proved require every _, body in bodies { body.is_unambiguous() }
  proved require examples.are_of(catalog, bodies)
  claim every start in starts { result.entries.has(start) }
  claim every key, definition in result.entries {
    bodies.get(key.type) is some(body) and views.is_view_of(definition.body, body, key.view)
  }

  claim every key, definition in result.entries { is_described(catalog, key, definition) }
  claim every key, definition in result.entries {
    is_named_for_a_difference(key, definition, bodies)
  }

  claim every key, definition in result.entries { is_illustrated(catalog, bodies, key, definition) }

  split = Split.new(bodies, has_patch: starts.any(start => start.view == :patch))
  definer = Definer { catalog, bodies, examples, split }
  entries = definer.define_all(starts)
  proof entries_are_sound(definer, entries)
  Definitions { entries }
}

// The instances whose output differs from their input, and those whose patch does.
data Split { outputs: Set<Type>, patches: Set<Type> }

// Only a patch refers to a patch, so a document with none needn't look for their differences.
fn Split.new(bodies: Map<Type, Body>, has_patch: Bool) -> Split {
  Split {
    outputs: splitting.split_instances(bodies, :output),
    patches: if has_patch { splitting.split_instances(bodies, :patch) } else { Set() },
  }
}

// The view that a definition's name gives, which is none if the input and the output share it. A
// patch that doesn't differ has its input's name.
fn Split.named_view(self, key: TypeView) -> View? {
  if key.view == :patch and @patches.has(key.type) { return :patch }
  if not @outputs.has(key.type) { return none }
  if key.view == :output { :output } else { :input }
}

// The view whose example a definition shows. Entries with one name are written once, so the name
// has to decide this. Where the input and the output share it, neither hides anything of this
// instance. It's then the output's example, since only that one is also kept clear of the
// write-only fields of the generic's other instances.
fn example_view(named_view: View?) -> View { named_view else :output }

// All that a definition is made from.
type Definer {
  catalog: read Catalog,
  bodies: read Map<Type, Body>,
  examples: read Examples,
  split: Split,
}

// Follows the references from these views of instances, and defines each view that it meets.
fn Definer.define_all(self, starts: [TypeView]) -> Map<TypeView, Definition> {
  proved require @is_sound()
  proved require starts.all(start => @covers(start.view))
  claim every start in starts { result.has(start) }
  claim has_all_references(result, [])
  claim every key, definition in result { @covers(key.view) and @gives(key, definition) }

  var entries = Map<TypeView, Definition>(), waiting = copy starts
  while waiting.pop() is some(key) {
    invariant every start in starts { entries.has(start) or waiting.has(start) }
    invariant has_all_references(entries, waiting), waiting.all(next => @covers(next.view))
    invariant every done, definition in entries { @covers(done.view) and @gives(done, definition) }

    if entries.has(key) { continue }
    definition = @define(key)
    waiting.append(references_in(definition.body, key.view))
    entries[key] = definition
  }

  entries
}

fn Definer.define(self, key: TypeView) -> Definition {
  proved require @is_sound(), @covers(key.view)
  claim @gives(key, result)

  named_view = @split.named_view(key)
  Definition {
    name: names.definition_name(key.type, named_view),
    description: @catalog.declarations[key.type.head()].description,
    body: views.in_view(@bodies[key.type], key.view),
    example: @examples.in_view(key.type, example_view(named_view)),
  }
}

// Whether a type, in this view, is written with a reference to this entry. This specifies
// `reference_in`.
pub spec fn refers(type: Type, view: View, next: TypeView) -> Bool {
  type.holds(next.type) and next.view == view_inside(type, view)
}

spec fn view_inside(type: Type, view: View) -> View {
  if view == :patch and type.passes_through_list() { :input } else { view }
}

spec fn body_refers(body: Body, view: View, next: TypeView) -> Bool {
  any fields in body.field_lists() {
    any field in fields { refers(field.type, view, next) }
  }
}

spec fn is_named_for_a_difference(
  key: TypeView,
  definition: Definition,
  bodies: Map<Type, Body>,
) -> Bool {
  definition.name.bytes == names.name_of(key.type, none) or any chain: List<Type> {
    chain.has(key.type) and splitting.is_justified(chain, bodies, view_told_apart(key, definition))
  }
}

// The view that a name's suffix says is different from the input. "-Input" says that of the output.
pub spec fn view_told_apart(key: TypeView, definition: Definition) -> View {
  if definition.name.bytes == names.name_of(key.type, :patch) { :patch } else { :output }
}

// Whether the definition is a view of an instance of one of the catalog's declarations.
pub spec fn comes_from(catalog: Catalog, key: TypeView, definition: Definition) -> Bool {
  is_described(catalog, key, definition) and any instantiated: Body {
    instances.is_as_declared(catalog, key.type, instantiated)
      and views.is_view_of(definition.body, instantiated, key.view)
  }
}

spec fn is_described(catalog: Catalog, key: TypeView, definition: Definition) -> Bool {
  catalog.declarations.get(key.type.head()) is some(declaration)
    and definition.description == declaration.description
}

// Whether the definition has an example just if its declaration does, with nothing that it hides.
// An output's also has nothing that another instance's hides.
pub spec fn is_illustrated(
  catalog: Catalog,
  bodies: Map<Type, Body>,
  key: TypeView,
  definition: Definition,
) -> Bool {
  catalog.declarations.get(key.type.head()) is some(declaration) and match definition.example {
    some(example) => declaration.example is not none
      and not has_hidden_field(bodies, example, key.type, key.view)
      and (key.view != :output or keeps_secrets(bodies, example, key.type.head()))
    none => declaration.example is none
  }
}

spec fn are_alike(entries: Map<TypeView, Definition>, a: TypeView, b: TypeView) -> Bool {
  identical(a.type, b.type)
    and entries.get(a) is some(first)
    and entries.get(b) is some(second)
    and identical(first, second)
    and every fields in first.body.field_lists() {
      fields.all(field => names_alike(entries, field.type, a.view, b.view))
    }
}

// Whether a type's reference has the same name in both of these views.
pub spec fn names_alike(entries: Map<TypeView, Definition>, type: Type, a: View, b: View) -> Bool {
  every target: Type {
    if type.holds(target) {
      entries.get(TypeView { type: target, view: view_inside(type, a) })?.name
        == entries.get(TypeView { type: target, view: view_inside(type, b) })?.name
    }
  }
}

spec fn is_fit_for(view: View, body: Body) -> Bool {
  every fields in body.field_lists() {
    every field in fields {
      match view {
        :input => field.access != :read_only
        :output => field.access != :write_only and field.presence is not :defaulted(_)
        :patch =>
          field.access != :read_only and not field.is_create_only and field.presence is :optional
      }
    }
  }
}
