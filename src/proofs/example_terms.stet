// A patch that shares its input's definition has the input's example, and an input that shares its
// output's has the output's. That's safe, since the view then hides no more than the other does, at
// any depth.

part of example_terms

pub proof fn shared_view_hides_no_more(
  bodies: Map<Type, Body>,
  split: Set<Type>,
  value: Tree,
  type: Type,
  view: View,
  other: View,
) {
  require (view, other) is (:patch, :input) | (:input, :output)
  require splitting.covers_differences(split, bodies, if view == :patch { :patch } else { :output })
  require (view == :patch and type.passes_through_list()) or every target: Type {
    if type.holds(target) { not split.has(target) }
  }

  require has_hidden_field(bodies, value, type, view)
  claim has_hidden_field(bodies, value, type, other)

  match (type, value) {
    (:nullable(inner), _) => shared_view_hides_no_more(bodies, split, value, inner, view, other)
    (:list(inner), :list(items)) if view != :patch => {
      prove every item in items {
        if has_hidden_field(bodies, item, inner, view) {
          has_hidden_field(bodies, item, inner, other)
        }
      } by {
        shared_view_hides_no_more(bodies, split, item, inner, view, other)
      }
    }
    (:map(inner), :object(members)) => {
      prove every member in members.values {
        if has_hidden_field(bodies, member, inner, view) {
          has_hidden_field(bodies, member, inner, other)
        }
      } by {
        shared_view_hides_no_more(bodies, split, member, inner, view, other)
      }
    }
    (:named(_, _), :object(members)) => {
      prove every member in members.values {
        every field: Field {
          if bodies[type].field_lists().any(fields => fields.has(field))
              and field.access != :read_only
              and has_hidden_field(bodies, member, field.type, view) {
            has_hidden_field(bodies, member, field.type, other)
          }
        }
      } by {
        shared_view_hides_no_more(bodies, split, member, field.type, view, other)
      }
    }
    else => {}
  }
}
