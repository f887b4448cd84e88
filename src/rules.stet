// The terms in which `document` claims that its definitions follow from the declarations. They
// tie each one to the list that the author gave, and not to the package's sorted catalog.

part proofs/rules

import ./catalog { Catalog }
import ./declarations { Body, Case, Declaration, Field }
import ./definitions { Definition, TypeView }
import ./example_terms
import ./instances
import ./names { name_of }
import ./ordering
import ./splitting
import ./types { Type }
import ./views { View }

// Whether the definition is this view of this instance of the declaration, in any order.
pub spec fn defines(definition: Definition, key: TypeView, declaration: Declaration) -> Bool {
  key.type is :named(name, arguments)
    and name == declaration.name
    and definition.description == declaration.description
    and Scope { parameters: declaration.parameters, arguments, view: key.view }.shows_body(
      definition.body, declaration.body,
    )
}

spec data Scope { parameters: List<Text>, arguments: List<Type>, view: View }

spec fn Scope.shows_body(self, shown: Body, declared: Body) -> Bool {
  match declared {
    :record(fields) => shown is :record(kept) and @shows_fields(kept, fields)
    :variant(tag_field, cases) => shown is :variant(member, kept)
      and member == tag_field
      and kept.all(each => cases.any(case => @shows_case(each, case)))
      and cases.all(case => kept.any(each => @shows_case(each, case)))
    :enumeration(tags) => shown is :enumeration(kept) and is_permutation(tags, kept)
    :formatted_text(_) => identical(shown, declared)
  }
}

spec fn Scope.shows_case(self, shown: Case, declared: Case) -> Bool {
  shown.tag == declared.tag
    and shown.description == declared.description
    and @shows_fields(shown.fields, declared.fields)
}

// No field is added, and only those that the view hides are lost.
spec fn Scope.shows_fields(self, shown: [Field], declared: [Field]) -> Bool {
  shown.all(kept => declared.any(field => not @hides(field) and @shows_field(kept, field)))
    and declared.all(field => @hides(field) or shown.any(kept => @shows_field(kept, field)))
}

spec fn Scope.hides(self, field: Field) -> Bool {
  (@view, field.access) is (:input | :patch, :read_only) | (:output, :write_only)
    or (@view == :patch and field.is_create_only)
}

spec fn Scope.shows_field(self, shown: Field, declared: Field) -> Bool {
  type = declared.type.with_arguments(@parameters, @arguments)
  identical(shown, match (@view, declared.presence) {
    (:patch, :required) => Field { ..declared, type: type.as_patch(), presence: :optional }
    (:patch, _) => Field { ..declared, type: type.as_patch().or_null(), presence: :optional }
    (:output, :defaulted(_)) => Field { ..declared, type, presence: :required }
    else => Field { ..declared, type }
  })
}

// Whether each example that the roots lead to is a stored value of its type, in each instance, and
// each of the type's definitions has one, with no field that its view hides at any depth. An
// output's also has no field that another instance of its generic marks write-only.
pub spec fn examples_are_sound(
  entries: Map<TypeView, Definition>,
  declared: [Declaration],
  roots: [TypeView],
) -> Bool {
  any bodies: Map<Type, Body> { examples_are_sound_in(bodies, entries, declared, roots) }
}

// The same, given the bodies of the instances.
pub spec fn examples_are_sound_in(
  bodies: Map<Type, Body>,
  entries: Map<TypeView, Definition>,
  declared: [Declaration],
  roots: [TypeView],
) -> Bool {
  are_bodies_for(bodies, declared, roots)
    and examples_fit(bodies, declared)
    and examples_are_shown(entries, bodies, declared)
    and examples_keep_secrets(entries, bodies)
}

// Whether these are the declared bodies of instances, in any order, and include all that the roots
// lead to through the fields of any view.
spec fn are_bodies_for(
  bodies: Map<Type, Body>,
  declared: [Declaration],
  roots: [TypeView],
) -> Bool {
  (every root in roots {
    every next: Type {
      if root.type.holds(next) { bodies.has(next) }
    }
  })
    and instances.is_closed(bodies)
    and every instance, body in bodies { declared.any(given => is_body_of(body, instance, given)) }
}

spec fn is_body_of(body: Body, instance: Type, given: Declaration) -> Bool {
  instance is :named(name, arguments) and name == given.name and any sorted: Body {
    ordering.is_same_body(given.body, sorted)
      and instances.is_instantiated_from(body, sorted, given.parameters, arguments)
  }
}

spec fn examples_fit(bodies: Map<Type, Body>, declared: [Declaration]) -> Bool {
  every instance, _ in bodies {
    every given in declared {
      if given.name == instance.head() and given.example is some(example) {
        example_terms.is_stored(bodies, example, instance)
      }
    }
  }
}

// Whether each definition has an example just if its declaration does, and none has a field that
// its view hides.
spec fn examples_are_shown(
  entries: Map<TypeView, Definition>,
  bodies: Map<Type, Body>,
  declared: [Declaration],
) -> Bool {
  every key, definition in entries {
    is_given = declared.any(given => given.name == key.type.head() and given.example is not none)
    bodies.has(key.type) and match definition.example {
      some(example) =>
        is_given and not example_terms.has_hidden_field(bodies, example, key.type, key.view)
      none => not is_given
    }
  }
}

// Whether no output's example has a field that's write-only in any instance of its declaration.
spec fn examples_keep_secrets(entries: Map<TypeView, Definition>, bodies: Map<Type, Body>) -> Bool {
  every key, definition in entries {
    if key.view == :output and definition.example is some(example) {
      example_terms.keeps_secrets(bodies, example, key.type.head())
    }
  }
}

// Whether a name has no suffix, or has one that tells two different views apart.
pub spec fn needs_its_name(declared: [Declaration], key: TypeView, definition: Definition) -> Bool {
  definition.name.bytes == name_of(key.type, none)
    or differs_from_input(declared, key.type, definitions.view_told_apart(key, definition))
}

// Whether a chain of fields leads from the instance to a field that differs between this view and
// the input. Each link rests on an earlier one, so a cycle of references isn't a difference.
pub spec fn differs_from_input(declared: [Declaration], instance: Type, view: View) -> Bool {
  any chain: List<Type> {
    chain.has(instance) and is_chain_of_differences(declared, chain, view)
  }
}

spec fn is_chain_of_differences(declared: [Declaration], chain: [Type], view: View) -> Bool {
  every at, link in chain {
    declared.any(declaration => is_link(declaration, link, chain[..at], view))
  }
}

spec fn is_link(declaration: Declaration, link: Type, earlier: [Type], view: View) -> Bool {
  link is :named(name, arguments)
    and name == declaration.name
    and declaration.body.field_lists().any(fields => fields.any(field => {
      type = field.type.with_arguments(declaration.parameters, arguments)
      is_difference(Field { ..field, type }, earlier, view)
    }))
}

spec fn is_difference(field: Field, earlier: [Type], view: View) -> Bool {
  holds_earlier = earlier.any(other => field.type.holds(other))
  if view == :patch {
    field.access != :read_only
      and (field.is_create_only
        or field.presence is :required | :defaulted(_)
        or not identical(field.type.as_patch().or_null(), field.type)
        or (holds_earlier and not field.type.passes_through_list()))
  } else {
    field.access != :read_write or field.presence is :defaulted(_) or holds_earlier
  }
}
