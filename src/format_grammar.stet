// The grammar of dates, date-times and uuids, byte by byte. It specifies formats.stet, and shares
// no code with it. Only claims use this.

pub spec fn is_in_format(text: [u8], format: Str) -> Bool {
  match format {
    "date" => is_date(text)
    "date-time" => is_date_time(text)
    "uuid" => text.size == 36 and every at, byte in text {
      if at is 8 | 13 | 18 | 23 { byte == '-' } else { byte is '0'..='9' | 'a'..='f' | 'A'..='F' }
    }
    else => true
  }
}

spec fn is_date(text: [u8]) -> Bool {
  if text.size != 10 or text[4] != '-' or text[7] != '-' { return false }
  (some(century), some(year)) = (two_digits(text, 0), two_digits(text, 2)) else return false
  (some(month), some(day)) = (two_digits(text, 5), two_digits(text, 8)) else return false
  is_leap_year = (if year == 0 { century } else { year }) % 4 == 0
  1 <= month <= 12
    and 1 <= day <= match month {
      2 => if is_leap_year { 29 } else { 28 }
      4 | 6 | 9 | 11 => 30
      else => 31
    }
}

pub spec fn is_date_time(text: [u8]) -> Bool {
  text.size > 19
    and is_date(text[..10])
    and text[10] is 'T' | 't'
    and has_hours_and_minutes(text, 11)
    and text[16] == ':'
    and two_digits(text, 17) is some(0..=60)
    and any end in 19..text.size { has_fraction_to(text, end) and has_offset_from(text, end) }
}

spec fn has_fraction_to(text: [u8], end: Int) -> Bool {
  end == 19
    or (20 < end <= text.size and text[19] == '.' and every at in 20..end { text[at] is '0'..='9' })
}

spec fn has_offset_from(text: [u8], at: Int) -> Bool {
  match text.get(at) {
    some('Z' | 'z') => text.size == at + 1
    some('+' | '-') => text.size == at + 6 and has_hours_and_minutes(text, at + 1)
    else => false
  }
}

spec fn has_hours_and_minutes(text: [u8], at: Int) -> Bool {
  two_digits(text, at) is some(0..=23)
    and text.get(at + 2) == some(':')
    and two_digits(text, at + 3) is some(0..=59)
}

spec fn two_digits(text: [u8], at: Int) -> Int? {
  (tens, ones) = (try text.get(at), try text.get(at + 1))
  if tens is '0'..='9' and ones is '0'..='9' {
    10 * Int(tens - '0') + Int(ones - '0')
  } else {
    none
  }
}
