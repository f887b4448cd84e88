// What an example has to be, and what a view mustn't show of it. Only claims use this.

part proofs/values

import json { Tree }
import ./declarations { Body, Field }
import ./schemas { has_text }
import ./splitting
import ./types { Type }
import ./views { View, is_hidden }

// Whether the value is of this type, with the fields of every view, to any depth.
pub spec fn is_whole(bodies: Map<Type, Body>, value: Tree, type: Type) -> Bool {
  match type {
    :boolean => value is :bool(_)
    :integer => value is :number(number) and is_in_digits(number.source)
    :number => value is :number(_)
    :text => value is :text(_)
    :anything => true
    :list(inner) => value is :list(items) and every item in items { is_whole(bodies, item, inner) }
    :map(inner) => value is :object(members)
      and every member in members.values { is_whole(bodies, member, inner) }
    :nullable(inner) => value is :null or is_whole(bodies, value, inner)
    :named(_, _) => bodies.get(type) is some(body) and match body {
      :record(fields) => is_whole_object(bodies, value, fields, none)
      :variant(tag_field, cases) => any case in cases {
        has_text(value, tag_field, case.tag)
          and is_whole_object(bodies, value, case.fields, some(tag_field))
      }
      :enumeration(tags) => value is :text(tag) and tags.has(tag)
      :formatted_text(format) => value is :text(text) and is_in_format(text, format)
    }
    :parameter(_) => false
  }
}

spec fn is_in_digits(number: Str) -> Bool {
  every at, byte in number.bytes { byte is '0'..='9' or (at == 0 and byte == '-') }
}

pub spec fn is_in_format(text: [u8], format: Str) -> Bool {
  match format {
    "date" => is_date(text)
    "date-time" => is_date_time(text)
    "uuid" => text.size == 36 and every at, byte in text {
      if at is 8 | 13 | 18 | 23 { byte == '-' } else { byte is '0'..='9' | 'a'..='f' | 'A'..='F' }
    }
    else => true
  }
}

spec fn is_date(text: [u8]) -> Bool {
  if text.size != 10 or text[4] != '-' or text[7] != '-' { return false }
  (some(century), some(year)) = (two_digits(text, 0), two_digits(text, 2)) else return false
  (some(month), some(day)) = (two_digits(text, 5), two_digits(text, 8)) else return false
  is_leap_year = (if year == 0 { century } else { year }) % 4 == 0
  1 <= month <= 12
    and 1 <= day <= match month {
      2 => if is_leap_year { 29 } else { 28 }
      4 | 6 | 9 | 11 => 30
      else => 31
    }
}

pub spec fn is_date_time(text: [u8]) -> Bool {
  text.size > 19
    and is_date(text[..10])
    and text[10] is 'T' | 't'
    and has_hours_and_minutes(text, 11)
    and text[16] == ':'
    and two_digits(text, 17) is some(0..=60)
    and any end in 19..text.size { has_fraction_to(text, end) and has_offset_from(text, end) }
}

spec fn has_fraction_to(text: [u8], end: Int) -> Bool {
  end == 19
    or (20 < end <= text.size and text[19] == '.' and every at in 20..end { text[at] is '0'..='9' })
}

spec fn has_offset_from(text: [u8], at: Int) -> Bool {
  match text.get(at) {
    some('Z' | 'z') => text.size == at + 1
    some('+' | '-') => text.size == at + 6 and has_hours_and_minutes(text, at + 1)
    else => false
  }
}

spec fn has_hours_and_minutes(text: [u8], at: Int) -> Bool {
  two_digits(text, at) is some(0..=23)
    and text.get(at + 2) == some(':')
    and two_digits(text, at + 3) is some(0..=59)
}

spec fn two_digits(text: [u8], at: Int) -> Int? {
  (tens, ones) = (try text.get(at), try text.get(at + 1))
  if tens is '0'..='9' and ones is '0'..='9' {
    10 * Int(tens - '0') + Int(ones - '0')
  } else {
    none
  }
}

pub spec fn is_whole_object(
  bodies: Map<Type, Body>,
  value: Tree,
  fields: [Field],
  tag_field: Text?,
) -> Bool {
  :object(members) = value else return false
  fields.all(field => field.presence is :optional or value.member_named(field.name) is not none)
    and every at, name in members.names {
      tag_field == name or any field in fields {
        field.name == name and is_whole(bodies, members.values[at], field.type)
      }
    }
}

// Whether the value, at any depth, has a member for a field that the view hides.
pub spec fn has_hidden_field(bodies: Map<Type, Body>, value: Tree, type: Type, view: View) -> Bool {
  match type {
    :boolean | :integer | :number | :text | :anything | :parameter(_) => false
    :list(inner) => value is :list(items) and any item in items {
      has_hidden_field(bodies, item, inner, if view == :patch { :input } else { view })
    }
    :map(inner) => value is :object(members)
      and any member in members.values { has_hidden_field(bodies, member, inner, view) }
    :nullable(inner) => value is not :null and has_hidden_field(bodies, value, inner, view)
    :named(_, _) => bodies.get(type) is some(body) and match body {
      :record(fields) => has_hidden_member(bodies, value, fields, view)
      :variant(tag_field, cases) => any case in cases {
        has_text(value, tag_field, case.tag) and has_hidden_member(bodies, value, case.fields, view)
      }
      :enumeration(_) | :formatted_text(_) => false
    }
  }
}

// Whether the value has no write-only field, whichever instance of this declaration it's read as.
pub spec fn keeps_secrets(bodies: Map<Type, Body>, value: Tree, name: Str) -> Bool {
  every instance, _ in bodies {
    if instance.head() == name { not has_hidden_field(bodies, value, instance, :output) }
  }
}

pub spec fn has_hidden_member(
  bodies: Map<Type, Body>,
  value: Tree,
  fields: [Field],
  view: View,
) -> Bool {
  value is :object(members) and any at, name in members.names {
    any field in fields {
      field.name == name
        and (is_hidden(field, view)
          or has_hidden_field(bodies, members.values[at], field.type, view))
    }
  }
}
