// Wherever a walk from an output goes, its schema is still that of an output.

part of clients

// What `document` and `Document.tree` claim between them.
pub spec fn is_published(
  document: Tree,
  declared: [Declaration],
  entries: Map<TypeView, Definition>,
) -> Bool {
  document.member_named("$defs") is some(by_name)
    and schemas.says_entries(by_name, entries)
    and declared.all_distinct(each => each.name)
    and declared.all(each => each.body.is_unambiguous())
    and every key, definition in entries {
      declared.any(each => rules.defines(definition, key, each))
    }
}

pub proof fn output_exposes_nothing(
  document: Tree,
  declared: [Declaration],
  entries: Map<TypeView, Definition>,
  schema: Tree,
  type: Type,
) {
  require is_published(document, declared, entries), is_output(entries, Place { schema, type })
  claim not exposes_write_only(document, declared, schema, type)

  prove every walk: List<Place> {
    every at, place in walk {
      if is_output(entries, walk[0]) and is_walk(document, declared, walk) {
        not lists_write_only(document, declared, place)
      }
    }
  } by {
    walk_stays_in_output(document, declared, entries, walk, at)
    fields_are_outputs(document, declared, entries, place)
  }
}

pub spec fn is_output(entries: Map<TypeView, Definition>, place: Place) -> Bool {
  Reading { entries, view: :output }.says_type(place.schema, place.type)
}

proof fn walk_stays_in_output(
  document: Tree,
  declared: [Declaration],
  entries: Map<TypeView, Definition>,
  walk: [Place],
  at: Int,
) {
  require 0 <= at < walk.size, is_published(document, declared, entries)
  require is_output(entries, walk[0]), is_walk(document, declared, walk)
  claim is_output(entries, walk[at])

  if at > 0 {
    walk_stays_in_output(document, declared, entries, walk, at - 1)
    fields_are_outputs(document, declared, entries, walk[at - 1])
  }
}

proof fn fields_are_outputs(
  document: Tree,
  declared: [Declaration],
  entries: Map<TypeView, Definition>,
  place: Place,
) {
  require is_published(document, declared, entries), is_output(entries, place)
  claim every declaration in declared {
    every field: Field {
      every property: Tree {
        if lists(document, place, declaration, field, property) {
          is_output_field(entries, place, declaration, field, property)
        }
      }
    }
  } by {
    field_is_output(document, entries, place, declaration, field, property)
  }
}

spec fn is_output_field(
  entries: Map<TypeView, Definition>,
  place: Place,
  declaration: Declaration,
  field: Field,
  property: Tree,
) -> Bool {
  :named(_, arguments) = place.type else return false
  type = field.type.with_arguments(declaration.parameters, arguments)
  field.access != :write_only and is_output(entries, Place { schema: property, type })
}

proof fn field_is_output(
  document: Tree,
  entries: Map<TypeView, Definition>,
  place: Place,
  declaration: Declaration,
  field: Field,
  property: Tree,
) {
  spec key = TypeView { type: place.type, view: :output }

  require lists(document, place, declaration, field, property), declaration.body.is_unambiguous()
  require entries.get(key) is some(definition)
    and rules.defines(definition, key, declaration)
    and follow(document, place.schema) is some(schema)
    and Reading { entries, view: :output }.says_definition(schema, definition)

  claim is_output_field(entries, place, declaration, field, property)
}
