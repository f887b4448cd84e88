// What a client must never find when it walks the JSON. These know nothing of how the package
// names, shares or writes definitions. Only claims use this.

part proofs/resolving

import json { Tree }
import ./declarations { Case }
import ./definitions { Definition, TypeView }
import ./references { name_in }
import ./schemas { Reading }
import ./types { Type }

// Whether a schema at any depth of the document has a "$ref" that leads nowhere.
pub spec fn has_broken_reference(document: Tree) -> Bool {
  any path: List<Tree> {
    is_path(document, path) and path.any(schema => dangles(document, schema))
  }
}

spec fn dangles(document: Tree, schema: Tree) -> Bool {
  schema.member_named("$ref") is not none and follow(document, schema) is none
}

spec fn follow(document: Tree, schema: Tree) -> Tree? {
  some(:text(reference)) = schema.member_named("$ref") else return none
  name = try name_in(reference, [])
  if is_utf8(name) { (try document.member_named("$defs")).member_named(name) } else { none }
}

spec fn is_path(document: Tree, path: [Tree]) -> Bool {
  path.first() == some(document)
    and every at in 1..path.size { is_subschema(path[at], path[at - 1]) }
}

// These are the keywords with schemas inside them that the package writes.
spec fn is_subschema(inner: Tree, schema: Tree) -> Bool {
  any keyword: Text {
    schema.member_named(keyword) is some(value) and match keyword {
      "items" | "additionalProperties" | "not" => value == inner
      "anyOf" | "oneOf" => value is :list(choices) and choices.has(inner)
      "properties" | "$defs" => any name: Text { value.member_named(name) == some(inner) }
      else => false
    }
  }
}
