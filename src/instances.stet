// Instantiates generic declarations. An instance is a declared type with all of its arguments, such
// as Page<User>, or just User.

import ./catalog { Catalog }
import ./declarations { Body, Field }
import ./types { Type }

// Returns the body of each of these instances, and of every instance that they lead to in either
// view. There are finitely many, since a Catalog refuses endless expansion.
pub fn instantiate(catalog: Catalog, starts: [Type]) -> Map<Type, Body> {
  var bodies = Map<Type, Body>(), waiting = copy starts
  while waiting.pop() is some(instance) {
    if bodies.has(instance) { continue }
    body = body_of(catalog, instance)
    waiting.append(body.targets())
    bodies[instance] = body
  }

  bodies
}

pub fn body_of(catalog: Catalog, instance: Type) -> Body {
  :named(name, arguments) = instance else panic("only a declared type has a body")
  declaration = catalog.declarations[name]
  declaration.body.map_fields(fields => fields.map(field => Field {
    ..field,
    type: field.type.substituted(declaration.parameters, arguments),
  }))
}
