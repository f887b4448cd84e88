// A definition that a view shares with the input has the input's example. That's safe, since the
// view then hides no more than the input does, at any depth.

part of values

pub proof fn shared_view_hides_no_more(
  bodies: Map<Type, Body>,
  split: Set<Type>,
  value: Tree,
  type: Type,
  view: View,
) {
  require splitting.covers_differences(split, bodies, view)
  require (view == :patch and type.passes_through_list()) or every target: Type {
    if type.holds(target) { not split.has(target) }
  }

  require has_hidden_field(bodies, value, type, view)
  claim has_hidden_field(bodies, value, type, :input)

  match (type, value) {
    (:nullable(inner), _) => shared_view_hides_no_more(bodies, split, value, inner, view)
    (:list(inner), :list(items)) if view != :patch => {
      prove every item in items {
        if has_hidden_field(bodies, item, inner, view) {
          has_hidden_field(bodies, item, inner, :input)
        }
      } by {
        shared_view_hides_no_more(bodies, split, item, inner, view)
      }
    }
    (:map(inner), :object(members)) => {
      prove every member in members.values {
        if has_hidden_field(bodies, member, inner, view) {
          has_hidden_field(bodies, member, inner, :input)
        }
      } by {
        shared_view_hides_no_more(bodies, split, member, inner, view)
      }
    }
    (:named(_, _), :object(members)) => {
      prove every member in members.values {
        every field: Field {
          if bodies[type].field_lists().any(fields => fields.has(field))
              and field.access != :read_only
              and has_hidden_field(bodies, member, field.type, view) {
            has_hidden_field(bodies, member, field.type, :input)
          }
        }
      } by {
        shared_view_hides_no_more(bodies, split, member, field.type, view)
      }
    }
    else => {}
  }
}
