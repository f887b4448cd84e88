// Looks up declarations and binds their parameters, so that the generators and models needn't use
// the package's own code for that.

import schemadoc { Declaration, Type }

pub fn declaration_of(declared: [Declaration], name: Str) -> Declaration {
  declared.first_where(each => each.name == name) else panic("{name} is declared")
}

pub fn bindings_of(declaration: Declaration, arguments: [Type]) -> Map<Text, Type> {
  var bindings = Map<Text, Type>()
  for at, parameter in declaration.parameters { bindings[parameter] = arguments[at] }
  bindings
}

pub fn bound(type: Type, bindings: Map<Text, Type>) -> Type {
  match type {
    :parameter(name) => bindings[name]
    :list(inner) => :list(bound(inner, bindings))
    :map(inner) => :map(bound(inner, bindings))
    :nullable(inner) => :nullable(bound(inner, bindings))
    :named(name, arguments) => :named(name, arguments.map(each => bound(each, bindings)))
    else => type
  }
}
