// Gives declarations their defaults and examples from JSON text.

import json { Tree }
import schemadoc { Declaration, Field }

pub fn parsed(source: Str) -> Tree { Tree.read_json(source) else panic("{source} is JSON") }

pub fn defaulting(given: Field, source: Str) -> Field { given.defaulted(parsed(source)) }

// The same declarations, with this example for the one that has this name.
pub fn giving(name: Str, source: Str, earlier: [Declaration]) -> List<Declaration> {
  earlier.map(each => if each.name == name { each.with_example(parsed(source)) } else { each })
}
