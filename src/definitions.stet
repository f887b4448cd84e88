// Decides which definitions a document has, and what each is called. All that's left after this is
// to write them as JSON.

import ./catalog { Catalog }
import ./declarations { Body }
import ./instances
import ./names
import ./splitting
import ./types { Type }
import ./views { View }

pub data TypeView { type: Type, view: View }
pub data Definition { name: Text, description: Text?, body: Body }

// Each view of an instance has an entry, whose fields refer to entries for the same view, except
// that a patch's lists refer to inputs. Entries with one name are written as one definition.
pub type Definitions { pub readonly entries: Map<TypeView, Definition> }
  // Every reference resolves.
  claim every key, definition in @entries {
    every target: Type {
      if definition.body.holds(target) { @entries.has(TypeView { type: target, view: key.view }) }
    }
  }

  // No output has a write-only field. An output only refers to outputs, so that holds at any depth.
  claim every key, definition in @entries { is_fit_for(key.view, definition.body) }

  // No field or tag can overwrite another when it's written as a member.
  claim every _, definition in @entries { definition.body.is_unambiguous() }

  // A name is its type's, and never mentions the other view.
  claim every key, definition in @entries {
    definition.name.bytes == names.name_of(key.type, none)
      or definition.name.bytes == names.name_of(key.type, key.view)
  }

  // Entries that share a name are of the same type, with the same fields and references.
  claim every a, _ in @entries {
    every b, _ in @entries {
      if @entries[a].name == @entries[b].name { are_alike(@entries, a, b) }
    }
  }

// The entry that a type refers to in this view, if it holds a declared type.
pub fn reference_in(type: Type, view: View) -> TypeView? {
  TypeView { type: try type.target(), view: if type.has_list() { view.of_items() } else { view } }
}

// Defines these views of instances, and all that they refer to. `bodies` comes from `instantiate`.
pub fn Definitions.new(
  catalog: Catalog,
  bodies: Map<Type, Body>,
  starts: [TypeView],
) -> Definitions {
  proved require every instance, _ in bodies { catalog.is_concrete(instance) }
  proved require every _, body in bodies { body.is_unambiguous() }
  claim every start in starts { result.entries.has(start) }
  claim every key, definition in result.entries {
    bodies.get(key.type) is some(body) and views.is_view_of(definition.body, body, key.view)
  }

  claim every key, definition in result.entries { is_described(catalog, key, definition) }
  claim every key, definition in result.entries {
    definition.name.bytes == names.name_of(key.type, none) or any chain: List<Type> {
      chain.has(key.type) and splitting.is_justified(chain, bodies, :output)
    }
  }

  // Only a patch refers to a patch, so a document with none needn't look for their differences.
  has_patch = starts.any(start => start.view == :patch)
  split = Split {
    outputs: splitting.split_instances(bodies, :output),
    patches: if has_patch { splitting.split_instances(bodies, :patch) } else { Set() },
  }

  var entries = Map<TypeView, Definition>(), waiting = copy starts
  while waiting.pop() is some(key) {
    invariant every start in starts { entries.has(start) or waiting.has(start) }
    invariant every done, definition in entries {
      every target: Type {
        next = TypeView { type: target, view: done.view }
        if definition.body.holds(target) { entries.has(next) or waiting.has(next) }
      }
    }

    invariant every done, definition in entries {
      bodies.get(done.type) is some(whole) and views.is_view_of(definition.body, whole, done.view)
    }

    invariant every done, definition in entries { follows_split(done, definition, split, bodies) }
    invariant every _, definition in entries { definition.body.is_unambiguous() }
    invariant every done, definition in entries { is_described(catalog, done, definition) }

    if entries.has(key) { continue }
    body = views.in_view(bodies[key.type], key.view)
    waiting.append(body.fields().filter_map(field => reference_in(field.type, key.view)))
    entries[key] = Definition {
      name: names.definition_name(key.type, named_view(key, split)),
      description: catalog.declarations[key.type.head()].description,
      body,
    }
  }

  proof namesakes_are_alike(catalog, bodies, split, entries)
  Definitions { entries }
}

// The instances whose output differs from their input, and those whose patch does.
data Split { outputs: Set<Type>, patches: Set<Type> }

// The view that a definition's name gives, which is none if the input and the output share it. A
// patch that doesn't differ has its input's name.
fn named_view(key: TypeView, split: Split) -> View? {
  if key.view == :patch and split.patches.has(key.type) { return :patch }
  if not split.outputs.has(key.type) { return none }
  if key.view == :output { :output } else { :input }
}

// Whether the definition is a view of an instance of one of the catalog's declarations.
pub spec fn comes_from(catalog: Catalog, key: TypeView, definition: Definition) -> Bool {
  is_described(catalog, key, definition) and any whole: Body {
    instances.is_as_declared(catalog, key.type, whole)
      and views.is_view_of(definition.body, whole, key.view)
  }
}

spec fn is_described(catalog: Catalog, key: TypeView, definition: Definition) -> Bool {
  catalog.declarations.get(key.type.head()) is some(declaration)
    and definition.description == declaration.description
}

spec fn follows_split(
  key: TypeView,
  definition: Definition,
  split: Split,
  bodies: Map<Type, Body>,
) -> Bool {
  definition.name.bytes == names.name_of(key.type, named_view(key, split))
    and (split.outputs.has(key.type)
      or (bodies.get(key.type) is some(body) and identical(definition.body, body)))
}

spec fn are_alike(entries: Map<TypeView, Definition>, a: TypeView, b: TypeView) -> Bool {
  identical(a.type, b.type)
    and entries.get(a) is some(first)
    and entries.get(b) is some(second)
    and identical(first, second)
    and every type: Type {
      if first.body.holds(type) {
        entries.get(TypeView { type, view: a.view })?.name
          == entries.get(TypeView { type, view: b.view })?.name
      }
    }
}

spec fn is_fit_for(view: View, body: Body) -> Bool {
  every fields in body.field_lists() {
    every field in fields {
      match view {
        :input => field.access != :read_only
        :output => field.access != :write_only and field.presence is not :defaulted(_)
        :patch =>
          field.access != :read_only and not field.is_create_only and field.presence is :optional
      }
    }
  }
}

proof fn namesakes_are_alike(
  catalog: Catalog,
  bodies: Map<Type, Body>,
  split: Split,
  entries: Map<TypeView, Definition>,
) {
  require splitting.covers_differences(split.outputs, bodies, :output)
  require every key, definition in entries {
    catalog.is_concrete(key.type)
      and follows_split(key, definition, split, bodies)
      and is_described(catalog, key, definition)
      and every type: Type {
        if definition.body.holds(type) { entries.has(TypeView { type, view: key.view }) }
      }
  }

  claim every a, _ in entries {
    every b, _ in entries {
      if entries[a].name == entries[b].name { are_alike(entries, a, b) }
    }
  }

  prove every a, _ in entries {
    every b, _ in entries {
      if entries[a].name == entries[b].name {
        identical(a.type, b.type) and (a.view == b.view or not split.outputs.has(a.type))
      }
    }
  } by {
    names.names_are_unique(
      catalog.declarations,
      a.type,
      named_view(a, split),
      b.type,
      named_view(b, split),
    )
  }
}
