// Decides which definitions a document has, and what each is called. All that's left after this is
// to write them as JSON.

import ./catalog { Catalog }
import ./declarations { Body }
import ./names
import ./splitting
import ./types { Type }
import ./views { View }

pub data TypeView { type: Type, view: View }
pub data Definition { name: Text, description: Text?, body: Body }

// Each view of an instance has an entry, whose fields refer to entries for the same view. Two
// entries with one name are written as one definition.
pub type Definitions { pub readonly entries: Map<TypeView, Definition> }
  // Every reference resolves.
  claim every key, definition in @entries {
    every target: Type {
      if definition.body.holds(target) { @entries.has(TypeView { type: target, view: key.view }) }
    }
  }

  // No output has a write-only field. An output only refers to outputs, so that holds at any depth.
  claim every key, definition in @entries { is_fit_for(key.view, definition.body) }

// Defines these views of instances, and all that they refer to. `bodies` comes from `instantiate`.
pub fn Definitions.new(
  catalog: Catalog,
  bodies: Map<Type, Body>,
  starts: [TypeView],
) -> Definitions {
  claim every start in starts { result.entries.has(start) }
  claim every key, definition in result.entries {
    bodies.get(key.type) is some(body) and views.is_view_of(definition.body, body, key.view)
  }

  split = splitting.split_instances(bodies)
  var entries = Map<TypeView, Definition>(), waiting = copy starts
  while waiting.pop() is some(key) {
    invariant every start in starts { entries.has(start) or waiting.has(start) }
    invariant every done, definition in entries {
      every target: Type {
        next = TypeView { type: target, view: done.view }
        if definition.body.holds(target) { entries.has(next) or waiting.has(next) }
      }
    }

    invariant every done, definition in entries {
      bodies.get(done.type) is some(whole) and views.is_view_of(definition.body, whole, done.view)
    }

    if entries.has(key) { continue }
    body = views.in_view(bodies[key.type], key.view)
    waiting.append(body.targets().map(target => TypeView { type: target, view: key.view }))
    entries[key] = Definition {
      name: names.definition_name(key.type, if split.has(key.type) { key.view } else { none }),
      description: catalog.declarations[key.type.head()].description,
      body,
    }
  }

  Definitions { entries }
}

spec fn is_fit_for(view: View, body: Body) -> Bool {
  every fields in body.field_lists() {
    every field in fields {
      match view {
        :input => field.access != :read_only
        :output => field.access != :write_only and field.presence is not :defaulted(_)
      }
    }
  }
}
