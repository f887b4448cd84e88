// A shared definition is written once, from one of its views. It's right for the others too,
// since each of their references has the same name.

part of schemas

// Whether each member was written from some entry with its name.
pub spec fn has_only_entries(by_name: Tree, entries: Map<TypeView, Definition>) -> Bool {
  by_name is :object(_) and every name: Text {
    if by_name.member_named(name) is some(schema) {
      any key, definition in entries {
        definition.name == name
          and Reading { entries, view: key.view }.says_definition(schema, definition)
      }
    }
  }
}

pub proof fn one_view_serves_both(by_name: Tree, definitions: Definitions) {
  spec entries = definitions.entries

  require has_only_entries(by_name, entries)
  require every _, definition in entries { by_name.member_named(definition.name) is not none }

  claim says_entries(by_name, entries)

  prove every a, first in entries {
    every b, second in entries {
      every schema: Tree {
        if first.name == second.name
            and Reading { entries, view: a.view }.says_definition(schema, first) {
          Reading { entries, view: b.view }.says_definition(schema, second)
        }
      }
    }
  } by {
    prove identical(first, second)
    definitions_read_alike(Reading { entries, view: a.view }, b.view, schema, first)
  }
}

spec fn Reading.names_alike(self, view: View, type: Type) -> Bool {
  definitions.names_alike(@entries, type, @view, view)
}

proof fn definitions_read_alike(
  reading: Reading,
  view: View,
  schema: Tree,
  definition: Definition,
) {
  require reading.says_definition(schema, definition)
  require every fields in definition.body.field_lists() {
    fields.all(field => reading.names_alike(view, field.type))
  }

  claim Reading { ..reading, view }.says_definition(schema, definition)

  prove every inner: Tree {
    every type: Type {
      if reading.says_type(inner, type) and reading.names_alike(view, type) {
        Reading { ..reading, view }.says_type(inner, type)
      }
    }
  } by {
    types_read_alike(reading, view, inner, type)
  }
}

proof fn types_read_alike(reading: Reading, view: View, schema: Tree, type: Type) {
  require reading.says_type(schema, type), reading.names_alike(view, type)
  claim Reading { ..reading, view }.says_type(schema, type)

  match type {
    :list(item) => if schema.member_named("items") is some(inner) {
      types_read_alike(reading.of_items(), Reading { ..reading, view }.of_items().view, inner, item)
    }
    :map(value) => if schema.member_named("additionalProperties") is some(inner) {
      types_read_alike(reading, view, inner, value)
    }
    :nullable(present) => if schema.member_named("anyOf") is some(:list([inner, _])) {
      types_read_alike(reading, view, inner, present)
    }
    else => {}
  }
}
