// A validator for the keywords that the package writes.

import json { Tree }
import ./reader

pub fn accepts(document: Tree, schema: Tree, value: Tree) -> Bool {
  :object(keywords) = schema else return schema == :bool(true)
  for at, keyword in keywords.names {
    is_met = match (keyword[..], keywords.values[at], value) {
      ("$ref", :text(reference), _) => accepts(document, reader.follow(document, reference), value)
      ("type", :text(name), _) => has_json_type(value, name)
      ("const", constant, _) => value == constant
      ("enum", :list(choices), _) => choices.has(value)
      ("not", inner, _) => not accepts(document, inner, value)
      ("anyOf", :list(choices), _) => choices.any(choice => accepts(document, choice, value))
      ("oneOf", :list(choices), _) => choices.count(choice => accepts(document, choice, value)) == 1
      ("items", inner, :list(items)) => items.all(item => accepts(document, inner, item))
      ("required", :list(names), :object(members)) =>
        names.all(name => name is :text(text) and members.names.has(text))
      ("additionalProperties", others, :object(members)) => members.names.all(name => {
        accepts(document, schema.get("properties")?.get(name) else others, value.at(name).tree())
      })
      else => true
    }

    if not is_met { return false }
  }

  true
}

fn has_json_type(value: Tree, name: Str) -> Bool {
  match value {
    :null => name == "null"
    :bool(_) => name == "boolean"
    :number(number) =>
      name == "number" or (name == "integer" and number.float() is some(x) and x == x.floor())
    :text(_) => name == "string"
    :list(_) => name == "array"
    :object(_) => name == "object"
  }
}
