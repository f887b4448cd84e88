// What a body looks like on its way into a service, on its way out, and in a patch that changes
// part of it.
//
// As in types.stet, most functions are followed by the spec function that they're proved against.

import ./declarations { Access, Body, Case, Field }
import ./types { Type }

pub type View = input | output | patch

// The view of a list's items. A patch replaces a list whole, so it has to give each item in full.
pub fn View.of_items(self) -> View {
  if self == :patch { :input } else { self }
}

// Whether the view has a field with these marks.
pub table shows(view: View, access: Access, is_create_only: Bool) -> Bool {
  :input or :patch | :read_only  | _    => false
  :output          | :write_only | _    => false
  :patch           | _           | true => false
  _                | _           | _    => true
}

// Specifies `shows`, of which it's the opposite.
pub spec fn is_hidden(field: Field, view: View) -> Bool {
  match view {
    :input => field.access == :read_only
    :output => field.access == :write_only
    :patch => field.access == :read_only or field.is_create_only
  }
}

// Leaves out the fields that the view hides, and gives the others as it has them.
pub fn in_view(body: Body, view: View) -> Body {
  claim is_view_of(result, body, view)
  claim if is_like_input(body, view) { identical(result, input_of(body)) }
  claim if body.is_unambiguous() { result.is_unambiguous() }

  body.map_fields(fields => fields_in_view(fields, view))
}

// Specifies `in_view`. A record, or each case of a variant, has the fields that belong in the view
// and no others. All the rest is unchanged, such as a variant's tags and its tag member.
pub spec fn is_view_of(shown: Body, body: Body, view: View) -> Bool {
  shown.has_outline_of(body)
    and shown.field_lists().size == body.field_lists().size
    and every at, fields in body.field_lists() {
      are_view_of(shown.field_lists()[at], fields, view)
    }
}

pub fn fields_in_view(fields: [Field], view: View) -> List<Field> {
  claim are_view_of(result, fields, view)
  claim if fields.all(field => is_as_in_input(field, view)) {
    identical(result, input_fields(fields))
  }

  claim if fields.all_distinct(field => field.name) { result.all_distinct(field => field.name) }

  fields
    .filter(field => shows(view, field.access, field.is_create_only))
    .map(field => field_in_view(field, view))
}

// Specifies `fields_in_view`.
pub spec fn are_view_of(shown: [Field], fields: [Field], view: View) -> Bool {
  (every kept in shown {
    not is_hidden(kept, view) and any field in fields { stands_for(kept, field, view) }
  })
    and every field in fields {
      is_hidden(field, view) or any kept in shown { stands_for(kept, field, view) }
    }
}

fn field_in_view(field: Field, view: View) -> Field {
  match (view, field.presence) {
    (:input, _) | (:output, :required | :optional) => field

    // The service has filled the default in. Its value goes, since it may hold a write-only field.
    (:output, :defaulted(_)) => Field { ..field, presence: :required }
    (:patch, :required) => Field { ..field, type: field.type.patch(), presence: :optional }

    // Null removes an optional field, and resets a defaulted one.
    (:patch, :optional | :defaulted(_)) => Field {
      ..field,
      type: field.type.patch().with_null(),
      presence: :optional,
    }
  }
}

// Specifies `field_in_view`.
spec fn stands_for(kept: Field, field: Field, view: View) -> Bool {
  is_filled_in = view == :output and field.presence is :defaulted(_)
  kept.name == field.name
    and identical(kept.type, if view == :patch { type_in_patch(field) } else { field.type })
    and kept.access == field.access
    and kept.is_create_only == field.is_create_only
    and kept.description == field.description
    and if view == :patch {
      kept.presence is :optional
    } else if is_filled_in {
      kept.presence is :required
    } else {
      identical(kept.presence, field.presence)
    }
}

spec fn type_in_patch(field: Field) -> Type {
  if field.presence is :required { field.type.as_patch() } else { field.type.as_patch().or_null() }
}

// Whether the body's own fields differ between this view and the input, whatever the types that
// they hold do.
pub fn differs_itself(body: Body, view: View) -> Bool {
  claim result == not is_like_input(body, view)

  body.any_field(field => match view {
    :input => false
    :output => field.access != :read_write or field.presence is :defaulted(_)
    :patch => field.access != :read_only
      and (field.is_create_only
        or field.presence is not :optional
        or field.type.patch().with_null() != field.type)
  })
}

// Specifies `differs_itself`, of which it's the opposite.
pub spec fn is_like_input(body: Body, view: View) -> Bool {
  every fields in body.field_lists() {
    every field in fields { is_as_in_input(field, view) }
  }
}

spec fn is_as_in_input(field: Field, view: View) -> Bool {
  match view {
    :input => true
    :output => field.access is :read_write and field.presence is :required | :optional
    :patch => field.access is :read_only
      or (not field.is_create_only
        and field.presence is :optional
        and identical(type_in_patch(field), field.type))
  }
}

// The declared types that make this view of the body differ from its input, if their own do. A
// patch has no read-only fields, and its lists hold inputs, so it never has the patches of those
// types.
pub fn sources_of_differences(body: Body, view: View) -> List<Type> {
  claim every source: Type { result.has(source) == inherits(body, view, source) }

  body.fields().filter_map(field => {
    if view == :patch and (field.access == :read_only or field.type.has_list()) { return none }
    field.type.target()
  })
}

// Specifies `sources_of_differences`.
pub spec fn inherits(body: Body, view: View, source: Type) -> Bool {
  any fields in body.field_lists() {
    any field in fields {
      field.type.holds(source)
        and (view != :patch
          or (field.access != :read_only and not field.type.passes_through_list()))
    }
  }
}

// The body without its read-only fields. It's what `in_view` gives for any view that's like the
// input.
pub spec fn input_of(body: Body) -> Body {
  match body {
    :record(fields) => :record(input_fields(fields))
    :variant(tag_field, cases) =>
      :variant(tag_field, cases.map(case => Case { ..case, fields: input_fields(case.fields) }))
    :enumeration(_) | :formatted_text(_) => body
  }
}

spec fn input_fields(fields: [Field]) -> [Field] {
  fields.filter(field => field.access != :read_only)
}

// A body that isn't like its input really does have a different view.
pub proof fn views_differ(body: Body, view: View, input: Body, other: Body) {
  require not is_like_input(body, view),
    is_view_of(input, body, :input),
    is_view_of(other, body, view)
  require view != :patch or body.is_unambiguous()
  claim not identical(input, other)
}
