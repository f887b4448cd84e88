// What a body looks like on its way into a service, on its way out, and in a patch that changes
// part of it.

import ./declarations { Access, Body, Field }
import ./types { Type }

pub type View = input | output | patch

table shows(view: View, access: Access, is_create_only: Bool) -> Bool {
  :input or :patch | :read_only  | _    => false
  :output          | :write_only | _    => false
  :patch           | _           | true => false
  _                | _           | _    => true
}

// Leaves out the fields that the view hides, and gives the others as it has them.
pub fn in_view(body: Body, view: View) -> Body {
  claim is_view_of(result, body, view)
  claim if view != :patch and is_uniform(body) { identical(result, body) }
  claim if body.is_unambiguous() { result.is_unambiguous() }

  body.map_fields(fields => fields_in_view(fields, view))
}

pub fn fields_in_view(fields: [Field], view: View) -> List<Field> {
  claim are_view_of(result, fields, view)
  claim if view != :patch and every field in fields { is_same_in_both(field) } {
    identical(result, fields)
  }

  claim if fields.all_distinct(field => field.name) { result.all_distinct(field => field.name) }

  fields
    .filter(field => shows(view, field.access, field.is_create_only))
    .map(field => field_in_view(field, view))
}

fn field_in_view(field: Field, view: View) -> Field {
  match (view, field.presence) {
    (:input, _) | (:output, :required | :optional) => field

    // The service has filled the default in. Its value goes, since it may hold a write-only field.
    (:output, :defaulted(_)) => Field { ..field, presence: :required }
    (:patch, :required) => Field { ..field, type: field.type.patch(), presence: :optional }

    // Null removes an optional field, and resets a defaulted one.
    (:patch, :optional | :defaulted(_)) => Field {
      ..field,
      type: field.type.patch().with_null(),
      presence: :optional,
    }
  }
}

// Whether the body's own fields differ between the views, whatever the types that they hold do.
pub fn differs_itself(body: Body) -> Bool {
  claim result == not is_uniform(body)

  body.any_field(field => field.access != :read_write or field.presence is :defaulted(_))
}

pub spec fn is_uniform(body: Body) -> Bool {
  every fields in body.field_lists() {
    every field in fields { is_same_in_both(field) }
  }
}

spec fn is_same_in_both(field: Field) -> Bool {
  field.access is :read_write and field.presence is :required | :optional
}

// Whether a record, or each case of a variant, has the fields that belong in the view and no
// others. All the rest is unchanged, such as a variant's tags and its tag member.
pub spec fn is_view_of(shown: Body, body: Body, view: View) -> Bool {
  shown.has_outline_of(body)
    and shown.field_lists().size == body.field_lists().size
    and every at, fields in body.field_lists() {
      are_view_of(shown.field_lists()[at], fields, view)
    }
}

pub spec fn are_view_of(shown: [Field], fields: [Field], view: View) -> Bool {
  (every kept in shown {
    not is_hidden(kept, view) and any field in fields { stands_for(kept, field, view) }
  })
    and every field in fields {
      is_hidden(field, view) or any kept in shown { stands_for(kept, field, view) }
    }
}

spec fn is_hidden(field: Field, view: View) -> Bool {
  match view {
    :input => field.access == :read_only
    :output => field.access == :write_only
    :patch => field.access == :read_only or field.is_create_only
  }
}

spec fn stands_for(kept: Field, field: Field, view: View) -> Bool {
  is_filled_in = view == :output and field.presence is :defaulted(_)
  kept.name == field.name
    and identical(kept.type, if view == :patch { type_in_patch(field) } else { field.type })
    and kept.access == field.access
    and kept.is_create_only == field.is_create_only
    and kept.description == field.description
    and if view == :patch {
      kept.presence is :optional
    } else if is_filled_in {
      kept.presence is :required
    } else {
      identical(kept.presence, field.presence)
    }
}

spec fn type_in_patch(field: Field) -> Type {
  if field.presence is :required { field.type.as_patch() } else { field.type.as_patch().or_null() }
}

// A body that isn't uniform really does have two different views.
pub proof fn views_differ(body: Body, input: Body, output: Body) {
  require not is_uniform(body), is_view_of(input, body, :input), is_view_of(output, body, :output)
  claim not identical(input, output)
}
