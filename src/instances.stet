// Instantiates generic declarations. An instance is a declared type with all of its arguments, such
// as Page<User>, or just User.

import ./catalog { Catalog }
import ./declarations { Body, Declaration, Field, is_well_formed }
import ./types { Type }

// Returns the body of each of these instances, and of every instance that they lead to in any
// view. There are finitely many, since a Catalog refuses endless expansion.
pub fn instantiate(catalog: Catalog, starts: [Type]) -> Map<Type, Body> {
  proved require every start in starts { catalog.is_concrete(start) }
  claim every instance, _ in result { catalog.is_concrete(instance) }
  claim every instance, body in result { is_as_declared(catalog, instance, body) }
  claim every _, body in result { body.is_unambiguous() }
  claim starts.all(start => result.has(start)), is_closed(result)

  var bodies = Map<Type, Body>(), waiting = copy starts
  while waiting.pop() is some(instance) {
    invariant every next in waiting { catalog.is_concrete(next) }
    invariant every done, _ in bodies { catalog.is_concrete(done) }
    invariant every done, its_body in bodies { is_as_declared(catalog, done, its_body) }
    invariant every _, its_body in bodies { its_body.is_unambiguous() }
    invariant every start in starts { bodies.has(start) or waiting.has(start) }
    invariant every _, its_body in bodies {
      every next: Type {
        if its_body.holds(next) { bodies.has(next) or waiting.has(next) }
      }
    }

    if bodies.has(instance) { continue }
    body = body_of(catalog, instance)
    waiting.append(body.targets())
    bodies[instance] = body
    proof targets_are_concrete(catalog)
  }

  bodies
}

fn body_of(catalog: Catalog, instance: Type) -> Body {
  claim if catalog.is_concrete(instance) { result.is_well_formed(catalog.declarations, []) }
  claim is_as_declared(catalog, instance, result)
  claim result.is_unambiguous()

  :named(name, arguments) = instance else panic("only a declared type has a body")
  declaration = catalog.declarations[name]
  declaration.body.map_fields(fields => fields.map(field => Field {
    ..field,
    type: substitute(field.type, declaration.parameters, arguments),
  }))
}

// Replaces each parameter with the argument at the same position.
fn substitute(type: Type, parameters: [Text], arguments: [Type]) -> Type {
  claim identical(result, type.with_arguments(parameters, arguments))
  claim every declared: Map<Text, Declaration> {
    if is_well_formed(type, declared, parameters)
        and every each in arguments { is_well_formed(each, declared, []) } {
      is_well_formed(result, declared, [])
    }
  }

  match type {
    :boolean | :integer | :number | :text | :anything => type
    :list(inner) => :list(substitute(inner, parameters, arguments))
    :map(inner) => :map(substitute(inner, parameters, arguments))
    :nullable(inner) => :nullable(substitute(inner, parameters, arguments))
    :named(name, inner) => :named(name, inner.map(each => substitute(each, parameters, arguments)))
    :parameter(name) => arguments[parameters.find(name) else panic("a Catalog checks parameters")]
  }
}

// Whether each instance that a body holds has a body too.
pub spec fn is_closed(bodies: Map<Type, Body>) -> Bool {
  every _, body in bodies {
    every next: Type {
      if body.holds(next) { bodies.has(next) }
    }
  }
}

// Whether the body is its declaration's, with each parameter replaced by the instance's argument.
pub spec fn is_as_declared(catalog: Catalog, instance: Type, body: Body) -> Bool {
  :named(name, arguments) = instance else return false
  declaration = catalog.declarations.get(name) else return false
  is_instantiated_from(body, declaration.body, declaration.parameters, arguments)
}

pub spec fn is_instantiated_from(
  body: Body,
  declared: Body,
  parameters: [Text],
  arguments: [Type],
) -> Bool {
  body.has_outline_of(declared)
    and body.field_lists().size == declared.field_lists().size
    and every at, fields in body.field_lists() {
      are_instantiated_from(fields, declared.field_lists()[at], parameters, arguments)
    }
}

pub spec fn are_instantiated_from(
  fields: [Field],
  declared: [Field],
  parameters: [Text],
  arguments: [Type],
) -> Bool {
  fields.size == declared.size and every at, field in declared {
    identical(fields[at], Field { ..field, type: field.type.with_arguments(parameters, arguments) })
  }
}

pub proof fn targets_are_concrete(catalog: Catalog) {
  claim every type: Type {
    every target: Type {
      if catalog.is_concrete(type) and type.holds(target) { catalog.is_concrete(target) }
    }
  } by {
    target_is_concrete(catalog, type)
  }
}

proof fn target_is_concrete(catalog: Catalog, type: Type) {
  claim every target: Type {
    if catalog.is_concrete(type) and type.holds(target) { catalog.is_concrete(target) }
  }

  if type is :list(inner) | :map(inner) | :nullable(inner) { target_is_concrete(catalog, inner) }
}
