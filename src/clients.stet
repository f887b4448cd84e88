// What a client must never find when it walks the JSON. These know nothing of how the package
// names, shares or writes definitions. Only claims use this.

part proofs/hiding, proofs/patching, proofs/resolving

import json { Tree }
import ./declarations { Case, Declaration, Field }
import ./definitions { Definition, TypeView }
import ./references { name_in }
import ./rules
import ./schemas { Reading, has_text, property_in }
import ./types { Type }
import ./views { View }

// Whether a schema at any depth of the document has a "$ref" that leads nowhere.
pub spec fn has_broken_reference(document: Tree) -> Bool {
  any path: List<Tree> {
    is_path(document, path) and path.any(schema => dangles(document, schema))
  }
}

spec fn dangles(document: Tree, schema: Tree) -> Bool {
  schema.member_named("$ref") is not none and follow(document, schema) is none
}

spec fn follow(document: Tree, schema: Tree) -> Tree? {
  some(:text(reference)) = schema.member_named("$ref") else return none
  name = try name_in(reference, [])
  if is_utf8(name) { (try document.member_named("$defs")).member_named(name) } else { none }
}

spec fn is_path(document: Tree, path: [Tree]) -> Bool {
  path.first() == some(document)
    and every at in 1..path.size { is_subschema(path[at], path[at - 1]) }
}

// These are the keywords with schemas inside them that the package writes.
spec fn is_subschema(inner: Tree, schema: Tree) -> Bool {
  any keyword: Text {
    schema.member_named(keyword) is some(value) and match keyword {
      "items" | "additionalProperties" | "not" => value == inner
      "anyOf" | "oneOf" => value is :list(choices) and choices.has(inner)
      "properties" | "$defs" => any name: Text { value.member_named(name) == some(inner) }
      else => false
    }
  }
}

// A schema, and the type whose values it describes.
pub spec data Place { schema: Tree, type: Type }

// Whether a client who starts at this schema of this type can get to a field that was declared
// write-only, through any lists, maps, nullables, references and cases.
pub spec fn exposes_write_only(
  document: Tree,
  declared: [Declaration],
  schema: Tree,
  type: Type,
) -> Bool {
  any walk: List<Place> {
    walk.first() == some(Place { schema, type })
      and is_walk(document, declared, walk)
      and walk.any(place => lists_write_only(document, declared, place))
  }
}

spec fn lists_write_only(document: Tree, declared: [Declaration], place: Place) -> Bool {
  declared.any(declaration => any field: Field {
    field.access == :write_only
      and any property: Tree { lists(document, place, declaration, field, property) }
  })
}

spec fn is_walk(document: Tree, declared: [Declaration], walk: [Place]) -> Bool {
  every at in 1..walk.size { is_step(document, declared, walk[at - 1], walk[at]) }
}

spec fn is_step(document: Tree, declared: [Declaration], from: Place, to: Place) -> Bool {
  match from.type {
    :list(inner) | :map(inner) => to.type == inner and is_subschema(to.schema, from.schema)
    :nullable(inner) => to.type == inner
      and from.schema.member_named("anyOf") is some(:list([first, ..]))
      and to.schema == first
    :named(_, arguments) => declared.any(declaration => any field: Field {
      lists(document, from, declaration, field, to.schema)
        and to.type == field.type.with_arguments(declaration.parameters, arguments)
    })
    :boolean | :integer | :number | :text | :anything | :parameter(_) => false
  }
}

// Whether the place refers to a definition of this declaration that has this property for this
// field.
spec fn lists(
  document: Tree,
  place: Place,
  declaration: Declaration,
  field: Field,
  property: Tree,
) -> Bool {
  definition = follow(document, place.schema) else return false
  place.type is :named(name, _) and name == declaration.name and match declaration.body {
    :record(fields) => fields.has(field) and property_in(definition, field.name) == some(property)
    :variant(tag_field, cases) => definition.member_named("oneOf") is some(:list(choices))
      and cases.any(
        case => case.fields.has(field) and choices.any(choice => {
          property_in(choice, tag_field) is some(tag)
            and has_text(tag, "const", case.tag)
            and property_in(choice, field.name) == some(property)
        })
      )
    :enumeration(_) | :formatted_text(_) => false
  }
}

// A place on a walk from a patch, and whether the way there went into a list.
spec data Stop { place: Place, is_in_list: Bool }

// Whether a client who starts at this schema of this type's patch can get to a field that it may
// set or clear, and shouldn't.
pub spec fn patch_allows_too_much(
  document: Tree,
  declared: [Declaration],
  schema: Tree,
  type: Type,
) -> Bool {
  any walk: List<Stop> {
    walk.first() == some(Stop { place: Place { schema, type }, is_in_list: false })
      and is_patch_walk(document, declared, walk)
      and walk.any(stop => lists_too_much(document, declared, stop))
  }
}

spec fn lists_too_much(document: Tree, declared: [Declaration], stop: Stop) -> Bool {
  declared.any(declaration => any field: Field {
    any property: Tree {
      lists(document, stop.place, declaration, field, property)
        and is_too_much(document, stop, declaration, field, property)
    }
  })
}

spec fn is_too_much(
  document: Tree,
  stop: Stop,
  declaration: Declaration,
  field: Field,
  property: Tree,
) -> Bool {
  :named(_, arguments) = stop.place.type else return false
  type = field.type.with_arguments(declaration.parameters, arguments)
  field.access == :read_only
    or (field.is_create_only and not stop.is_in_list)
    or (field.presence is :required
      and type is not :nullable(_) | :anything
      and not rejects_null(document, property))
}

// Whether the schema, or the definition that it refers to, or each of that one's cases, asks for
// some other JSON type.
spec fn rejects_null(document: Tree, schema: Tree) -> Bool {
  if asks_for_a_value(schema) { return true }
  definition = follow(document, schema) else return false
  asks_for_a_value(definition)
    or (schemas.choices_in(definition, "oneOf") is some(choices)
      and choices.all(choice => asks_for_a_value(choice)))
}

spec fn asks_for_a_value(schema: Tree) -> Bool {
  schema.member_named("type") is some(:text(name)) and name != "null"
}

spec fn is_patch_walk(document: Tree, declared: [Declaration], walk: [Stop]) -> Bool {
  every at in 1..walk.size { is_patch_step(document, declared, walk[at - 1], walk[at]) }
}

// A patch may offer null where the declared type doesn't, and the walk then takes the other choice.
spec fn is_patch_step(document: Tree, declared: [Declaration], from: Stop, to: Stop) -> Bool {
  if from.place.type is not :nullable(_)
      and from.place.schema.member_named("anyOf") is some(:list([first, ..])) {
    to.place == Place { ..from.place, schema: first } and to.is_in_list == from.is_in_list
  } else {
    is_step(document, declared, from.place, to.place)
      and to.is_in_list == (from.is_in_list or from.place.type is :list(_))
  }
}
