// Every schema inside one that the package wrote is of a kind that it writes too, and no such kind
// has a broken reference.

part of clients

pub proof fn document_resolves(
  document: Tree,
  entries: Map<TypeView, Definition>,
  roots: [TypeView],
) {
  require schemas.says_document(document, entries, roots)
  claim not has_broken_reference(document)

  prove every path: List<Tree> {
    every at in 1..path.size {
      if is_path(document, path) { not dangles(document, path[at]) }
    }
  } by {
    top_is_written(document, entries, roots, path[1])
    path_is_written(entries, document, path, at)
    schema_resolves(entries, document, path[at])
  }
}

spec fn is_written(entries: Map<TypeView, Definition>, schema: Tree) -> Bool {
  any view: View { is_written_for(Reading { entries, view }, schema) }
}

spec fn is_written_for(reading: Reading, schema: Tree) -> Bool {
  schema is :bool(_)
    or schemas.has_only(schema, ["const", "type"])
    or (any type: Type { reading.says_type(schema, type) })
    or (any definition: Definition { reading.says_definition(schema, definition) })
    or any case: Case {
      any tag_field: Text { reading.says_case(schema, tag_field, case) }
    }
}

proof fn top_is_written(
  document: Tree,
  entries: Map<TypeView, Definition>,
  roots: [TypeView],
  inner: Tree,
) {
  require schemas.says_document(document, entries, roots), is_subschema(inner, document)
  claim is_written(entries, inner)

  // The prover finds these by itself, but only after a long search.
  prove every root in roots {
    if schemas.says_root(inner, entries, root, []) { is_written(entries, inner) }
  }

  prove every key, definition in entries {
    if Reading { entries, view: key.view }.says_definition(inner, definition) {
      is_written(entries, inner)
    }
  }

  prove if schemas.has_only(inner, []) { is_written_for(Reading { entries, view: :input }, inner) }
}

proof fn path_is_written(
  entries: Map<TypeView, Definition>,
  document: Tree,
  path: [Tree],
  at: Int,
) {
  require 1 <= at < path.size, is_path(document, path), is_written(entries, path[1])
  claim is_written(entries, path[at])

  if at > 1 {
    path_is_written(entries, document, path, at - 1)
    prove every view: View {
      if is_written_for(Reading { entries, view }, path[at - 1]) { is_written(entries, path[at]) }
    } by {
      subschema_is_written(Reading { entries, view }, path[at - 1], path[at])
    }
  }
}

proof fn subschema_is_written(reading: Reading, schema: Tree, inner: Tree) {
  require is_written_for(reading, schema), is_subschema(inner, schema)
  claim is_written_for(reading, inner) or is_written_for(reading.of_items(), inner)
}

proof fn schema_resolves(entries: Map<TypeView, Definition>, document: Tree, schema: Tree) {
  require document.member_named("$defs") is some(by_name) and schemas.says_entries(by_name, entries)
  require is_written(entries, schema)
  claim not dangles(document, schema)
}
