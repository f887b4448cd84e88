// Judges whether a string is in one of JSON Schema's formats. format_grammar.stet specifies it.

import time
import uuid
import ./format_grammar

const digits = ascii_set("0123456789")

// Only three formats are checked, and any other takes every string.
pub fn has_format(text: [u8], format: Str) -> Bool {
  claim result == format_grammar.is_in_format(text, format)

  match format {
    "date" => time.Date.parse(text) is not none
    "date-time" => is_date_time(text)
    "uuid" => uuid.parse(text) is not none
    else => true
  }
}

// `time.parse` won't do. It takes a space for the T and an offset such as +0530, which validators
// reject, and it allows a 60th second on only two days of the year.
fn is_date_time(text: [u8]) -> Bool {
  claim result == format_grammar.is_date_time(text)

  if text.size < 20 { return false }
  has_fraction = text[19] == '.' and text.get(20) is some('0'..='9')
  offset_at = if has_fraction { text.skip(20, digits) } else { 19 }
  time.Date.parse(text[..10]) is not none
    and text[10] is 'T' | 't'
    and is_hours_and_minutes(text[11..16])
    and text[16] == ':'
    and is_at_most(text[17..19], 60)
    and is_offset(text[offset_at..])
}

fn is_offset(text: [u8]) -> Bool {
  text is ['Z' | 'z'] or (text is ['+' | '-', ..] and is_hours_and_minutes(text[1..]))
}

fn is_hours_and_minutes(text: [u8]) -> Bool {
  text is [_, _, ':', _, _] and is_at_most(text[..2], 23) and is_at_most(text[3..], 59)
}

fn is_at_most(text: [u8], most: Int) -> Bool { text.parse_digits(10) is some(n) and n <= most }
