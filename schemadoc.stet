// Writes one JSON Schema document from descriptions of records and variants. Each type has an input
// view, an output view and a patch view, which share a definition unless they differ.

pub module

part proved

import json
import ./src/catalog { Catalog, tags_collide }
import ./src/clients { has_broken_reference }
import ./src/declarations
import ./src/defaults
import ./src/definitions { Definitions, TypeView }
import ./src/examples { Examples }
import ./src/instances
import ./src/ordering
import ./src/references { Base }
import ./src/refusals
import ./src/rules { defines, examples_are_sound, needs_its_name }
import ./src/schemas
import ./src/types
import ./src/views
import ./src/writing

pub type Type = types.Type
pub type Declaration = declarations.Declaration
pub type Body = declarations.Body
pub type Case = declarations.Case
pub type Field = declarations.Field
pub type Access = declarations.Access
pub type Presence = declarations.Presence
pub type View = views.View
pub type Root = TypeView
pub type Refusal = refusals.Refusal
pub type Reason = refusals.Reason

pub type Document { definitions: Definitions, roots: Set<Root> }

// Returns the document that describes these roots, and all that they refer to. Every declaration is
// checked even if no root leads to it, apart from its defaults and its example.
pub fn document(declared: [Declaration], roots: [Root]) -> Document fails Refusal {
  claim if any each in declared { tags_collide(each.body) } { fails }
  claim if succeeds {
    declared.all_distinct(each => each.name) and declared.all(each => each.body.is_unambiguous())
  }

  claim if succeeds {
    every root: Root { result.roots.has(root) == roots.has(root) }
  }

  // The roots' own references resolve. Definitions claims the same of all the others.
  claim if succeeds {
    every root in roots {
      every next: TypeView {
        if definitions.refers(root.type, root.view, next) { result.definitions.entries.has(next) }
      }
    }
  }

  // Each definition has all that was declared, apart from the fields that its view hides. Names
  // are distinct, so no output has a field by the name of one that was declared write-only.
  claim if succeeds {
    every key, definition in result.definitions.entries {
      any declaration in declared { defines(definition, key, declaration) }
    }
  }

  // A name has "-Patch" added only if the patch differs from the input, and "-Input" or "-Output"
  // only if the output does.
  claim if succeeds {
    every key, definition in result.definitions.entries {
      needs_its_name(declared, key, definition)
    }
  }

  // Each example fits its type, and each definition shows only what its view may of it.
  claim if succeeds {
    examples_are_sound(result.definitions.entries, declared, roots)
  }

  catalog = Catalog.new(declared)
  published = publish(catalog, ordering.roots_in_order(roots))
  proof rules.definitions_are_as_declared(catalog, declared, published.definitions.entries)
  published
}

// Both arguments are sorted, so nothing here can depend on the author's order. It has no list of
// declarations either, so its claims are about any list that gives this catalog.
fn publish(catalog: Catalog, roots: [Root]) -> Document fails Refusal {
  claim if succeeds { roots.all(root => catalog.is_concrete(root.type)) }
  claim if succeeds {
    every root: Root { result.roots.has(root) == roots.has(root) }
  }

  claim if succeeds {
    every key, definition in result.definitions.entries {
      definitions.comes_from(catalog, key, definition)
    }
  }

  claim if succeeds {
    every declared: List<Declaration> {
      if catalog.is_catalog_of(declared) {
        every key, definition in result.definitions.entries {
          needs_its_name(declared, key, definition)
        }
      }
    }
  }

  claim if succeeds {
    every declared: List<Declaration> {
      if catalog.is_catalog_of(declared) {
        examples_are_sound(result.definitions.entries, declared, roots)
      }
    }
  }

  catalog.check_roots(roots.map(root => root.type))

  starts = roots.filter_map(root => definitions.reference_in(root.type, root.view))
  proof instances.targets_are_concrete(catalog)
  bodies = instances.instantiate(catalog, starts.map(start => start.type))
  proof rules.all_differences_are_declared(catalog, bodies, :output)
  proof rules.all_differences_are_declared(catalog, bodies, :patch)
  defaults.check(bodies)
  examples = Examples.new(catalog, bodies)
  defined = Definitions.new(catalog, bodies, examples, starts)
  prove every declared: List<Declaration> {
    if catalog.is_catalog_of(declared) {
      rules.examples_are_sound_in(bodies, defined.entries, declared, roots)
    }
  }

  Document { definitions: defined, roots: Set.of(roots) }
}

// The document as indented JSON.
pub fn Document.json(self) -> Text { json.pretty(@tree().json()) }

// The document as a value that you can add to, such as with an "$id" or a "title".
pub fn Document.tree(self) -> json.Tree {
  claim schemas.says_document(result, @definitions.entries, @roots.keys())
  claim not has_broken_reference(result) by {
    clients.document_resolves(result, @definitions.entries, @roots.keys())
  }

  writing.document(@definitions, @roots.keys())
}

// The schema of one root, such as {"$ref": "#/$defs/User-Input"}, or none if it isn't one of this
// document's roots. To use it in another file, give this document's URI as `base`. It's also
// none if anything follows the first "#" of `base`, since the reference would lead nowhere.
pub fn Document.schema_of(self, root: Root, base: Str = "") -> json.Tree? {
  claim (result is not none)
    == (@roots.has(root) and every at, byte in base.bytes { byte != '#' or at == base.size - 1 })
  claim if result is some(schema) { schemas.says_root(schema, @definitions.entries, root, base) }

  if @roots.has(root) { writing.root_schema(@definitions, root, try Base.of(base)) } else { none }
}

// A type as callers send it to the service.
pub fn input(take type: Type) -> Root { Root { type, view: :input } }

// A type as the service sends it back.
pub fn output(take type: Type) -> Root { Root { type, view: :output } }

// A change to part of a value, in the style of JSON Merge Patch. The document can't know what's
// stored, so the service has to check the value that results.
pub fn patch(take type: Type) -> Root { Root { type, view: :patch } }

// The input and the output of each declaration that isn't generic.
pub fn all_roots(declared: [Declaration]) -> List<Root> {
  declared
    .filter(each => each.parameters.is_empty())
    .flat_map(each => [input(named(each.name)), output(named(each.name))])
}

// An object with these fields, and no others.
pub fn record(name: Str, take fields: List<Field>) -> Declaration {
  Declaration { name, body: :record(fields) }
}

// An object whose member `tag_field` says which case it is, as in {"kind": "card", "last4":
// "4242"}.
pub fn variant(name: Str, tag_field: Str, take cases: List<Case>) -> Declaration {
  Declaration { name, body: :variant(tag_field, cases) }
}

// One of these tags, written as a bare string.
pub fn enumeration(name: Str, take tags: List<Text>) -> Declaration {
  Declaration { name, body: :enumeration(tags) }
}

// A string in one of JSON Schema's formats, such as "date-time" or "email".
pub fn formatted_text(name: Str, format: Str) -> Declaration {
  Declaration { name, body: :formatted_text(format) }
}

pub fn case(tag: Str, take fields: List<Field> = []) -> Case { Case { tag, fields } }

// A field that the service both accepts and sends back. Any field is required until you call its
// `optional` or `defaulted`.
pub fn field(name: Str, take type: Type) -> Field { Field { name, type } }

// A field that the service sends back and never accepts, such as an id.
pub fn read_only(name: Str, take type: Type) -> Field { Field { name, type, access: :read_only } }

// A field that the service accepts and never sends back, such as a password.
pub fn write_only(name: Str, take type: Type) -> Field { Field { name, type, access: :write_only } }

// Refers to a declaration. A generic one needs an argument for each of its parameters.
pub fn named(name: Str, take arguments: List<Type> = []) -> Type { :named(name, arguments) }
