// The rules that compare two calls of `document`.

import ./schemadoc { Declaration, Root, document }
import ./src/catalog { Catalog }
import ./src/ordering { in_order, is_reordering, roots_in_order }

// Reordering the declarations, or their cases, tags and fields, gives the very same document. Since
// a and b can be swapped, one order is refused only if every order is.
pub proof fn declaration_order_is_ignored(a: [Declaration], b: [Declaration], roots: [Root]) {
  require is_reordering(a, b)
  claim if document(a, roots) returns first { identical(first, document(b, roots)) } by {
    ordering.declarations_sort_alike(a, b, in_order(a), in_order(b))
  }

  claim if document(a, roots) returns first { first.json() == document(b, roots).json() }
}

// The same goes for the roots. Their sort returns unless it runs out of memory.
pub proof fn root_order_is_ignored(declared: [Declaration], a: [Root], b: [Root]) {
  require is_permutation(a, b)
  claim if document(declared, a) returns first and roots_in_order(b) returns _ {
    identical(first, document(declared, b))
  } by {
    ordering.roots_sort_alike(Catalog.new(declared), roots_in_order(a), roots_in_order(b))
  }
}
