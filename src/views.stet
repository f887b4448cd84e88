// What a body looks like on its way into a service, and on its way out.

import ./declarations { Access, Body, Field }

pub type View = input | output

table shows(view: View, access: Access) -> Bool {
  :input  | :read_only  => false
  :output | :write_only => false
  _       | _           => true
}

// Leaves out the fields that the view hides. In an output, the service has filled in each default,
// so those fields are required. Their default values go too, since one may hold a write-only field.
pub fn in_view(body: Body, view: View) -> Body {
  claim is_view_of(result, body, view)
  claim if is_uniform(body) { identical(result, body) }
  claim if body.is_unambiguous() { result.is_unambiguous() }

  body.map_fields(fields => fields_in_view(fields, view))
}

pub fn fields_in_view(fields: [Field], view: View) -> List<Field> {
  claim are_view_of(result, fields, view)
  claim if every field in fields { is_same_in_both(field) } { identical(result, fields) }
  claim if fields.all_distinct(field => field.name) { result.all_distinct(field => field.name) }

  fields.filter(field => shows(view, field.access)).map(field => field_in_view(field, view))
}

fn field_in_view(field: Field, view: View) -> Field {
  if view == :output and field.presence is :defaulted(_) {
    Field { ..field, presence: :required }
  } else {
    field
  }
}

// Whether the body's own fields differ between the views, whatever the types that they hold do.
pub fn differs_itself(body: Body) -> Bool {
  claim result == not is_uniform(body)

  body.any_field(field => field.access != :read_write or field.presence is :defaulted(_))
}

pub spec fn is_uniform(body: Body) -> Bool {
  every fields in body.field_lists() {
    every field in fields { is_same_in_both(field) }
  }
}

spec fn is_same_in_both(field: Field) -> Bool {
  field.access is :read_write and field.presence is :required | :optional
}

// Whether a record, or each case of a variant, has the fields that belong in the view and no
// others. All the rest is unchanged, such as a variant's tags and its tag member.
pub spec fn is_view_of(shown: Body, body: Body, view: View) -> Bool {
  shown.has_outline_of(body)
    and shown.field_lists().size == body.field_lists().size
    and every at, fields in body.field_lists() {
      are_view_of(shown.field_lists()[at], fields, view)
    }
}

pub spec fn are_view_of(shown: [Field], fields: [Field], view: View) -> Bool {
  hidden: Access = if view == :input { :read_only } else { :write_only }
  (every kept in shown {
    kept.access != hidden and any field in fields { stands_for(kept, field, view) }
  })
    and every field in fields {
      field.access == hidden or any kept in shown { stands_for(kept, field, view) }
    }
}

spec fn stands_for(kept: Field, field: Field, view: View) -> Bool {
  is_filled_in = view == :output and field.presence is :defaulted(_)
  kept.name == field.name
    and identical(kept.type, field.type)
    and kept.access == field.access
    and kept.is_create_only == field.is_create_only
    and kept.description == field.description
    and if is_filled_in {
      kept.presence is :required
    } else {
      identical(kept.presence, field.presence)
    }
}

// A body that isn't uniform really does have two different views.
pub proof fn views_differ(body: Body, input: Body, output: Body) {
  require not is_uniform(body), is_view_of(input, body, :input), is_view_of(output, body, :output)
  claim not identical(input, output)
}
