// A slow model of what a view shows of a stored value. It goes by the declarations.

import json { Tree }
import schemadoc { Declaration, Field, Type, View }
import ../helpers/lookup

pub fn seen(declared: [Declaration], take value: Tree, type: Type, view: View) -> Tree {
  match (type, copy value) {
    (:nullable(inner), _) => seen(declared, value, inner, view)
    (:list(inner), :list(items)) => :list(
      items.map(item => seen(declared, item, inner, if view == :patch { :input } else { view }))
    )
    (:map(inner), :object(members)) => {
      for at, name in members.names {
        _ = value.put(name, seen(declared, members.values[at], inner, view))
      }

      value
    }
    (:named(name, arguments), :object(_)) => {
      declaration = lookup.declaration_of(declared, name)
      for field in fields_in(declaration, value) {
        member = value.remove(field.name) else continue
        if field.access == (if view == :output { :write_only } else { :read_only }) { continue }
        if view == :patch and field.is_create_only { continue }
        held = lookup.bound(field.type, lookup.bindings_of(declaration, arguments))
        _ = value.put(field.name, seen(declared, member, held, view))
      }

      value
    }
    else => value
  }
}

fn fields_in(declaration: Declaration, value: Tree) -> List<Field> {
  :variant(tag_field, cases) = declaration.body else return declaration.body.fields()
  cases.filter(case => value.at(tag_field).as_text() == case.tag).flat_map(case => case.fields)
}
