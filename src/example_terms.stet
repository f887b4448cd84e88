// What an example has to be, and what a view mustn't show of it. Only claims use this.

part proofs/example_terms

import json { Tree }
import ./declarations { Body, Field }
import ./format_grammar { is_in_format }
import ./schemas { has_text }
import ./splitting
import ./types { Type }
import ./views { View, is_hidden }

// Whether the value is of this type as a service stores it, with the fields of every view, to any
// depth. This specifies `shapes.fits`.
pub spec fn is_stored(bodies: Map<Type, Body>, value: Tree, type: Type) -> Bool {
  match type {
    :boolean => value is :bool(_)
    :integer => value is :number(number) and is_in_digits(number.source)
    :number => value is :number(_)
    :text => value is :text(_)
    :anything => true
    :list(inner) => value is :list(items) and every item in items { is_stored(bodies, item, inner) }
    :map(inner) => value is :object(members)
      and every member in members.values { is_stored(bodies, member, inner) }
    :nullable(inner) => value is :null or is_stored(bodies, value, inner)
    :named(_, _) => bodies.get(type) is some(body) and match body {
      :record(fields) => is_stored_object(bodies, value, fields, none)
      :variant(tag_field, cases) => any case in cases {
        has_text(value, tag_field, case.tag)
          and is_stored_object(bodies, value, case.fields, some(tag_field))
      }
      :enumeration(tags) => value is :text(tag) and tags.has(tag)
      :formatted_text(format) => value is :text(text) and is_in_format(text, format)
    }
    :parameter(_) => false
  }
}

spec fn is_in_digits(number: Str) -> Bool {
  every at, byte in number.bytes { byte is '0'..='9' or (at == 0 and byte == '-') }
}

pub spec fn is_stored_object(
  bodies: Map<Type, Body>,
  value: Tree,
  fields: [Field],
  tag_field: Text?,
) -> Bool {
  :object(members) = value else return false
  fields.all(field => field.presence is :optional or value.member_named(field.name) is not none)
    and every at, name in members.names {
      tag_field == name or any field in fields {
        field.name == name and is_stored(bodies, members.values[at], field.type)
      }
    }
}

// Whether the value, at any depth, has a member for a field that the view hides.
pub spec fn has_hidden_field(bodies: Map<Type, Body>, value: Tree, type: Type, view: View) -> Bool {
  match type {
    :boolean | :integer | :number | :text | :anything | :parameter(_) => false
    :list(inner) => value is :list(items) and any item in items {
      has_hidden_field(bodies, item, inner, if view == :patch { :input } else { view })
    }
    :map(inner) => value is :object(members)
      and any member in members.values { has_hidden_field(bodies, member, inner, view) }
    :nullable(inner) => value is not :null and has_hidden_field(bodies, value, inner, view)
    :named(_, _) => bodies.get(type) is some(body) and match body {
      :record(fields) => has_hidden_member(bodies, value, fields, view)
      :variant(tag_field, cases) => any case in cases {
        has_text(value, tag_field, case.tag) and has_hidden_member(bodies, value, case.fields, view)
      }
      :enumeration(_) | :formatted_text(_) => false
    }
  }
}

// Whether the value has no write-only field, whichever instance of this declaration it's read as.
pub spec fn keeps_secrets(bodies: Map<Type, Body>, value: Tree, name: Str) -> Bool {
  every instance, _ in bodies {
    if instance.head() == name { not has_hidden_field(bodies, value, instance, :output) }
  }
}

pub spec fn has_hidden_member(
  bodies: Map<Type, Body>,
  value: Tree,
  fields: [Field],
  view: View,
) -> Bool {
  value is :object(members) and any at, name in members.names {
    any field in fields {
      field.name == name
        and (is_hidden(field, view)
          or has_hidden_field(bodies, members.values[at], field.type, view))
    }
  }
}
