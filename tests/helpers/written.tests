// Picks out the parts of a document that tests compare.

import json { Tree }
import schemadoc { Declaration, Document, Root }

pub fn schema_of(published: Document, root: Root) -> Tree {
  published.schema_of(root) else panic("{root} is a root")
}

pub fn names_in(published: Document) -> List<Text> {
  published.tree().at("$defs").entries().map(member => copy member.name)
}

pub fn definitions_of(declared: [Declaration], roots: [Root]) -> Tree {
  schemadoc.document(declared, roots).tree().at("$defs").tree()
}

// Each definition that has examples, and their JSON.
pub fn examples_in(declared: [Declaration], roots: [Root]) -> List<Text> {
  definitions_of(declared, roots)
    .root()
    .entries()
    .list()
    .filter_map(each => "{each.name} {(try each.value.get("examples")).json()}")
}
