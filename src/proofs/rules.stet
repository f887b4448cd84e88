// Joins the claims of the steps. A declaration is `given`, then `sorted`, then `instantiated`,
// and then `shown` in a view.

part of rules

pub proof fn definitions_are_as_declared(
  catalog: Catalog,
  declared: [Declaration],
  entries: Map<TypeView, Definition>,
) {
  require catalog.is_catalog_of(declared)
  require every key, definition in entries { definitions.comes_from(catalog, key, definition) }
  claim every key, _ in entries { declared.any(given => key.type.head() == given.name) }
  claim every key, definition in entries {
    every given in declared {
      if key.type.head() == given.name { defines(definition, key, given) }
    }
  } by {
    definition_is_as_declared(catalog, given, key, definition)
  }
}

proof fn definition_is_as_declared(
  catalog: Catalog,
  given: Declaration,
  key: TypeView,
  definition: Definition,
) {
  require catalog.declarations.get(given.name) is some(sorted)
    and ordering.is_same_declaration(given, sorted)
  require key.type.head() == given.name, definitions.comes_from(catalog, key, definition)
  claim defines(definition, key, given)

  if key.type is :named(_, arguments) {
    scope = Scope { parameters: given.parameters, arguments, view: key.view }
    sorted = catalog.declarations[given.name].body
    prove every instantiated: Body {
      if instances.is_as_declared(catalog, key.type, instantiated)
          and views.is_view_of(definition.body, instantiated, key.view) {
        scope.shows_body(definition.body, given.body)
      }
    } by {
      body_is_shown(scope, given.body, sorted, instantiated, definition.body)
    }
  }
}

proof fn body_is_shown(scope: Scope, given: Body, sorted: Body, instantiated: Body, shown: Body) {
  require ordering.is_same_body(given, sorted)
  require instances.is_instantiated_from(instantiated, sorted, scope.parameters, scope.arguments)
  require views.is_view_of(shown, instantiated, scope.view)
  claim scope.shows_body(shown, given)

  match (given, sorted, instantiated, shown) {
    (:record(a), :record(b), :record(c), :record(d)) => fields_are_shown(scope, a, b, c, d)
    (:variant(_, a), :variant(_, b), :variant(_, c), :variant(_, d)) => {
      prove every case in a {
        every at in 0..b.size {
          if ordering.is_same_case(case, b[at]) { scope.shows_case(d[at], case) }
        }
      }
    }
    else => {}
  }
}

proof fn fields_are_shown(
  scope: Scope,
  given: [Field],
  sorted: [Field],
  instantiated: [Field],
  shown: [Field],
) {
  require is_permutation(given, sorted)
  require instances.are_instantiated_from(instantiated, sorted, scope.parameters, scope.arguments)
  require views.are_view_of(shown, instantiated, scope.view)
  claim scope.shows_fields(shown, given)
}

pub proof fn all_differences_are_declared(catalog: Catalog, bodies: Map<Type, Body>, view: View) {
  require every instance, body in bodies { instances.is_as_declared(catalog, instance, body) }
  claim every declared: List<Declaration> {
    every chain: List<Type> {
      if catalog.is_catalog_of(declared) and splitting.is_justified(chain, bodies, view) {
        every instance in chain { differs_from_input(declared, instance, view) }
      }
    }
  } by {
    differences_are_declared(catalog, declared, bodies, chain, view)
  }
}

proof fn differences_are_declared(
  catalog: Catalog,
  declared: [Declaration],
  bodies: Map<Type, Body>,
  chain: List<Type>,
  view: View,
) {
  require catalog.is_catalog_of(declared), splitting.is_justified(chain, bodies, view)
  require every instance, body in bodies { instances.is_as_declared(catalog, instance, body) }
  claim every instance in chain { differs_from_input(declared, instance, view) }

  prove every at, link in chain {
    every given in declared {
      if link.head() == given.name { is_link(given, link, chain[..at], view) }
    }
  } by {
    link_is_declared(
      given,
      catalog.declarations[given.name].body,
      bodies[link],
      link,
      chain[..at],
      view,
    )
  }

  prove is_chain_of_differences(declared, chain, view)
}

proof fn link_is_declared(
  given: Declaration,
  sorted: Body,
  instantiated: Body,
  link: Type,
  earlier: [Type],
  view: View,
) {
  require ordering.is_same_body(given.body, sorted)
  require link is :named(name, arguments)
    and name == given.name
    and instances.is_instantiated_from(instantiated, sorted, given.parameters, arguments)
  require not views.is_like_input(instantiated, view)
    or earlier.any(other => views.inherits(instantiated, view, other))
  claim is_link(given, link, earlier, view)

  // The field that differs is in the sorted body, so it's among those that the author gave.
  ordering.sorting_adds_no_field(given.body, sorted)
  prove is_link(Declaration { ..given, body: sorted }, link, earlier, view)
}
