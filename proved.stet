// The rules that span several calls, such as `document` and then `tree`. A rule about one call is a
// claim on that function. This is a part of schemadoc, since two of the proofs look inside a
// Document, and so that callers' own proofs can use them.

part of schemadoc

// A client that walks the JSON from an output never meets a field that was declared write-only.
pub proof fn outputs_hide_write_only(declared: [Declaration], roots: [Root], type: Type) {
  claim if document(declared, roots) returns published
      and published.schema_of(output(type)) returns some(schema) {
    not clients.exposes_write_only(published.tree(), declared, schema, type)
  } by {
    published = document(declared, roots)
    if published.schema_of(output(type)) is some(schema) {
      entries = published.definitions.entries
      clients.output_exposes_nothing(published.tree(), declared, entries, schema, type)
    }
  }
}

// A client that walks the JSON from a patch never meets a read-only field, a create-only one
// outside a list, or a required one that accepts null though its type doesn't.
pub proof fn patches_protect_fields(declared: [Declaration], roots: [Root], type: Type) {
  claim if document(declared, roots) returns published
      and published.schema_of(patch(type)) returns some(schema) {
    not clients.patch_allows_too_much(published.tree(), declared, schema, type)
  } by {
    published = document(declared, roots)
    if published.schema_of(patch(type)) is some(schema) {
      entries = published.definitions.entries
      clients.patch_allows_only_its_own(published.tree(), declared, entries, schema, type)
    }
  }
}

// Reordering the declarations, or their cases, tags and fields, gives the very same document. Since
// a and b can be swapped, one order is refused only if every order is.
pub proof fn declaration_order_is_ignored(a: [Declaration], b: [Declaration], roots: [Root]) {
  require ordering.is_reordering(a, b)
  claim if document(a, roots) returns first { identical(first, document(b, roots)) } by {
    ordering.declarations_sort_alike(a, b, ordering.in_order(a), ordering.in_order(b))
  }

  claim if document(a, roots) returns first { first.json() == document(b, roots).json() }
}

// The same goes for the roots. Their sort returns unless it runs out of memory.
pub proof fn root_order_is_ignored(declared: [Declaration], a: [Root], b: [Root]) {
  require is_permutation(a, b)
  claim if document(declared, a) returns first and ordering.roots_in_order(b) returns _ {
    identical(first, document(declared, b))
  } by {
    ordering.roots_sort_alike(
      Catalog.new(declared),
      ordering.roots_in_order(a),
      ordering.roots_in_order(b),
    )
  }
}
