// Every schema inside one that the package wrote is of a kind that it writes too, and no such kind
// has a broken reference.

part of clients

pub proof fn document_resolves(
  document: Tree,
  entries: Map<TypeView, Definition>,
  roots: [TypeView],
) {
  require schemas.says_document(document, entries, roots)
  claim not has_broken_reference(document)

  prove every path: List<Tree> {
    every at in 1..path.size {
      if is_path(document, path) { not dangles(document, path[at]) }
    }
  } by {
    top_is_written(document, entries, roots, path[1])
    input = Reading { entries, view: :input }
    reading = if is_written(input, path[1]) { input } else { Reading { entries, view: :output } }
    path_is_written(reading, document, path, at)
    schema_resolves(reading, document, path[at])
  }
}

spec fn is_written(reading: Reading, schema: Tree) -> Bool {
  schema is :bool(_)
    or schemas.has_only(schema, ["const", "type"])
    or (any type: Type { reading.says_type(schema, type) })
    or (any definition: Definition { reading.says_definition(schema, definition) })
    or any case: Case {
      any tag_field: Text { reading.says_case(schema, tag_field, case) }
    }
}

proof fn top_is_written(
  document: Tree,
  entries: Map<TypeView, Definition>,
  roots: [TypeView],
  inner: Tree,
) {
  require schemas.says_document(document, entries, roots), is_subschema(inner, document)
  claim is_written(Reading { entries, view: :input }, inner)
    or is_written(Reading { entries, view: :output }, inner)
}

proof fn path_is_written(reading: Reading, document: Tree, path: [Tree], at: Int) {
  require 1 <= at < path.size, is_path(document, path), is_written(reading, path[1])
  claim is_written(reading, path[at])

  if at > 1 {
    path_is_written(reading, document, path, at - 1)
    subschema_is_written(reading, path[at - 1], path[at])
  }
}

proof fn subschema_is_written(reading: Reading, schema: Tree, inner: Tree) {
  require is_written(reading, schema), is_subschema(inner, schema)
  claim is_written(reading, inner)
}

proof fn schema_resolves(reading: Reading, document: Tree, schema: Tree) {
  require document.member_named("$defs") is some(by_name)
    and schemas.says_entries(by_name, reading.entries)
  require reading.base == [], is_written(reading, schema)
  claim not dangles(document, schema)
}
