// Wherever a walk from a patch goes, its schema is that of a patch, perhaps with null added, until
// it goes into a list. From there on, it's that of an input.

part of clients

pub proof fn patch_allows_only_its_own(
  document: Tree,
  declared: [Declaration],
  entries: Map<TypeView, Definition>,
  schema: Tree,
  type: Type,
) {
  require is_published(document, declared, entries)
  require Reading { entries, view: :patch }.says_type(schema, type.as_patch())
  claim not patch_allows_too_much(document, declared, schema, type)

  prove every walk: List<Stop> {
    every at, stop in walk {
      if is_in_patch(entries, walk[0]) and is_patch_walk(document, declared, walk) {
        not lists_too_much(document, declared, stop)
      }
    }
  } by {
    walk_stays_in_patch(document, declared, entries, walk, at)
    fields_are_in_patch(document, declared, entries, stop)
  }
}

spec fn is_in_patch(entries: Map<TypeView, Definition>, stop: Stop) -> Bool {
  Place { schema, type } = stop.place
  if stop.is_in_list {
    return Reading { entries, view: :input }.says_type(schema, type)
  }

  reading = Reading { entries, view: :patch }
  reading.says_type(schema, type.as_patch()) or reading.says_type(schema, type.as_patch().or_null())
}

proof fn walk_stays_in_patch(
  document: Tree,
  declared: [Declaration],
  entries: Map<TypeView, Definition>,
  walk: [Stop],
  at: Int,
) {
  require 0 <= at < walk.size, is_published(document, declared, entries)
  require is_in_patch(entries, walk[0]), is_patch_walk(document, declared, walk)
  claim is_in_patch(entries, walk[at])

  if at > 0 {
    walk_stays_in_patch(document, declared, entries, walk, at - 1)
    step_stays_in_patch(document, declared, entries, walk[at - 1], walk[at])
  }
}

proof fn step_stays_in_patch(
  document: Tree,
  declared: [Declaration],
  entries: Map<TypeView, Definition>,
  from: Stop,
  to: Stop,
) {
  require is_published(document, declared, entries)
  require is_in_patch(entries, from), is_patch_step(document, declared, from, to)
  claim is_in_patch(entries, to)

  fields_are_in_patch(document, declared, entries, from)
}

proof fn fields_are_in_patch(
  document: Tree,
  declared: [Declaration],
  entries: Map<TypeView, Definition>,
  stop: Stop,
) {
  require is_published(document, declared, entries), is_in_patch(entries, stop)
  claim every declaration in declared {
    every field: Field {
      every property: Tree {
        if lists(document, stop.place, declaration, field, property) {
          not is_too_much(document, stop, declaration, field, property)
            and is_patch_field(entries, stop, declaration, field, property)
        }
      }
    }
  } by {
    field_is_in_patch(document, entries, stop, declaration, field, property)
    if stop.place.type is :named(_, arguments) {
      type = field.type.with_arguments(declaration.parameters, arguments)
      null_is_rejected(document, Reading { entries, view: stop.view() }, property, stop.shown(type))
    }
  }
}

spec fn Stop.view(self) -> View {
  if @is_in_list { :input } else { :patch }
}

spec fn Stop.shown(self, type: Type) -> Type {
  if @is_in_list { type } else { type.as_patch() }
}

spec fn is_patch_field(
  entries: Map<TypeView, Definition>,
  stop: Stop,
  declaration: Declaration,
  field: Field,
  property: Tree,
) -> Bool {
  :named(_, arguments) = stop.place.type else return false
  type = field.type.with_arguments(declaration.parameters, arguments)
  field.access != :read_only
    and (stop.is_in_list or not field.is_create_only)
    and is_in_patch(entries, Stop { ..stop, place: Place { schema: property, type } })
    and (field.presence is not :required
      or Reading { entries, view: stop.view() }.says_type(property, stop.shown(type)))
}

proof fn field_is_in_patch(
  document: Tree,
  entries: Map<TypeView, Definition>,
  stop: Stop,
  declaration: Declaration,
  field: Field,
  property: Tree,
) {
  spec key = TypeView { type: stop.place.type, view: stop.view() }

  require lists(document, stop.place, declaration, field, property),
    declaration.body.is_unambiguous()
  require entries.get(key) is some(definition)
    and rules.defines(definition, key, declaration)
    and follow(document, stop.place.schema) is some(schema)
    and Reading { entries, view: key.view }.says_definition(schema, definition)

  claim is_patch_field(entries, stop, declaration, field, property)
}

proof fn null_is_rejected(document: Tree, reading: Reading, schema: Tree, type: Type) {
  require document.member_named("$defs") is some(by_name)
    and schemas.says_entries(by_name, reading.entries)
  require reading.base == []
  claim if reading.says_type(schema, type) and not type.takes_null() {
    rejects_null(document, schema)
  }
}
