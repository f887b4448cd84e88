// Which strings an example or a default may give for a formatted text.

import json { Tree }
import random
import schemadoc {
  Declaration, Field, document, field, formatted_text, named, output, read_only, record,
}
import ./generators/typos { mistype }
import ./helpers/refused { invalid_default, invalid_example, refusal_of }
import ./models/validator { has_format }

fn trip_with(format: Str, days: Field) -> List<Declaration> {
  [formatted_text("Day", format), record("Trip", [days])]
}

// Whether the format takes the text, which is the same in an example and in a default, and at any
// depth.
fn takes(format: Str, text: Str) -> Bool {
  own = refusal_of(
    [formatted_text("Day", format).with_example(:text(text))],
    [output(named("Day"))],
  )

  days = field("days", :list(:map(:nullable(named("Day")))))
  value = Tree.list([json.from_members([("first", :null), ("second", :text(text))])])
  roots = [output(named("Trip"))]
  as_default = refusal_of(trip_with(format, days.defaulted(value)), roots)

  var declared = trip_with(format, days)
  declared[1].example = json.from_members([("days", value)])
  refusals = [own, as_default, refusal_of(declared, roots)].filter_map(refusal => refusal)
  expect refusals.is_empty()
    or refusals == [invalid_example("Day"), invalid_default("Trip.days"), invalid_example("Trip")]
  refusals.is_empty()
}

test "a date is a real day" {
  expect takes("date", each("2028-02-29", "2000-02-29", "0000-01-01", "0000-02-29", "9999-12-31"))
  expect not takes(
    "date",
    each(
      "2027-02-29",
      "1900-02-29",
      "2027-04-31",
      "2027-1-8",
      "08/01/2027",
      "2027-01-08T10:00:00Z",
      "2027-01-08\n",
      "٢٠٢٧-01-08",
      "",
    ),
  )
}

test "a date-time has a T, seconds and an offset" {
  expect takes(
    "date-time",
    each(
      "2027-01-08T10:00:00Z",
      "2016-12-31t23:59:60.5-05:30",
      "2027-01-08T10:00:60.123456789012345678901234567890z",
      "0000-01-01T00:00:00+23:59",
      "9999-12-31T23:59:60-23:59",
    ),
  )

  expect not takes(
    "date-time",
    each(
      "2027-01-08 10:00:00",
      "2027-01-08 10:00:00Z",
      "2027-01-08T10:00:00",
      "2027-01-08T10:00Z",
      "2027-01-08T24:00:00Z",
      "2027-01-08T10:00:00.Z",
      "2027-01-08T10:00:00+0530",
      "2027-01-08T10:00:00+24:00",
      "2027-02-29T10:00:00Z",
      "2027-01-0é10:00:00Z",
      "2027-01-08",
    ),
  )
}

test "a uuid has five groups of hexadecimal digits" {
  expect takes("uuid", "123e4567-E89B-12d3-a456-426614174000")
  expect not takes(
    "uuid",
    each("123e4567e89b12d3a456426614174000", "42", `{123e4567-e89b-12d3-a456-426614174000}`),
  )
}

test "any other format takes any string" {
  expect takes(each("email", "time", "Date", ""), "banana")
}

test "a default's dates are checked, unless its field is read-only" {
  (type, value) = (schemadoc.Type.list(named("Day")), json.parse(`["2027-01-08", "banana"]`).tree())
  roots = [output(named("Trip"))]
  expect refusal_of(trip_with("date", field("days", type).defaulted(value)), roots)
    == invalid_default("Trip.days")
  expect document(trip_with("date", read_only("days", type).defaulted(value)), roots) succeeds
}

test "a mistyped text is allowed exactly when a validator that checks formats accepts it" {
  (format, start) = each(
    ("date", "2000-02-29"),
    ("date", "2027-10-31"),
    ("date-time", "2016-12-31T23:59:60.5-23:30"),
    ("date-time", "2027-01-08t10:00:00Z"),
    ("uuid", "123e4567-E89B-12d3-a456-426614174000"),
  )

  var allowed = 0, refused = 0
  for seed in 0..1000 {
    var rng = random.new(seed), typed = start.char_list()
    for _ in 0..=rng.below(2) { mistype(edit typed, edit rng) }
    text = typed.map(each => "{each}").join("")
    expect takes(format, text) == has_format(text, format)
    if has_format(text, format) { allowed += 1 } else { refused += 1 }
  }

  expect allowed >= 100 and refused >= 100
}
