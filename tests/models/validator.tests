// A validator for the keywords that the package writes.

import json { Tree }
import ./reader

pub fn accepts(document: Tree, schema: Tree, value: Tree) -> Bool {
  :object(keywords) = schema else return schema == :bool(true)
  for at, keyword in keywords.names {
    is_met = match (keyword[..], keywords.values[at], value) {
      ("$ref", :text(reference), _) => accepts(document, reader.follow(document, reference), value)
      ("type", :text(name), _) => has_json_type(value, name)
      ("format", :text(format), :text(text)) => has_format(text, format)
      ("const", constant, _) => value == constant
      ("enum", :list(choices), _) => choices.has(value)
      ("not", inner, _) => not accepts(document, inner, value)
      ("anyOf", :list(choices), _) => choices.any(choice => accepts(document, choice, value))
      ("oneOf", :list(choices), _) => choices.count(choice => accepts(document, choice, value)) == 1
      ("items", inner, :list(items)) => items.all(item => accepts(document, inner, item))
      ("required", :list(names), :object(members)) =>
        names.all(name => name is :text(text) and members.names.has(text))
      ("additionalProperties", others, :object(members)) => members.names.all(name => {
        accepts(document, schema.get("properties")?.get(name) else others, value.at(name).tree())
      })
      else => true
    }

    if not is_met { return false }
  }

  true
}

fn has_json_type(value: Tree, name: Str) -> Bool {
  match value {
    :null => name == "null"
    :bool(_) => name == "boolean"
    :number(number) =>
      name == "number" or (name == "integer" and number.float() is some(x) and x == x.floor())
    :text(_) => name == "string"
    :list(_) => name == "array"
    :object(_) => name == "object"
  }
}

pub fn has_format(text: [u8], format: Str) -> Bool {
  match format {
    "date" => follows(text, "9999-99-99") and is_real_day(text)
    "date-time" => text.size > 10 and has_format(text[..10], "date") and is_time(text[10..])
    "uuid" => follows(text, "ffffffff-ffff-ffff-ffff-ffffffffffff")
    else => true
  }
}

// In a pattern, 9 is a digit and f is a hexadecimal one. A letter may be in either case.
fn follows(text: [u8], pattern: [u8]) -> Bool {
  lower = text.lower_ascii()
  text.size == pattern.size
    and List
      .filled_by(text.size, at => match pattern[at] {
        '9' => lower[at] is '0'..='9'
        'f' => lower[at] is '0'..='9' | 'a'..='f'
        else => lower[at] == pattern[at]
      })
      .all(is_met => is_met)
}

fn number(digits: [u8]) -> Int { digits.parse_digits(10) else panic("they follow a pattern") }

fn is_real_day(date: [u8]) -> Bool {
  (year, month, day) = (number(date[..4]), number(date[5..7]), number(date[8..]))
  february = if year % 400 == 0 or (year % 4 == 0 and year % 100 != 0) { 29 } else { 28 }
  lengths = [31, february, 31, 30, 31, 30, 31, 31, 30, 31, 30, 31]
  lengths.get(month - 1) is some(length) and 1 <= day <= length
}

fn is_time(text: [u8]) -> Bool {
  fractions =
    List.filled_by(text.size, count => if count == 0 { "" } else { ".{"9".repeat(count)}" })
  offsets: List<Text> = ["z", "+99:99", "-99:99"]
  if not fractions.any(part => offsets.any(offset => follows(text, "t99:99:99{part}{offset}"))) {
    return false
  }

  is_on_clock(text[1..6])
    and number(text[7..9]) <= 60
    and (text.last() is some('Z' | 'z') or is_on_clock(text.last_items(5)))
}

fn is_on_clock(time: [u8]) -> Bool { number(time[..2]) <= 23 and number(time[3..]) <= 59 }
