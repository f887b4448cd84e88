test "a field stays write-only whatever else is said about it" {
  expect write_only("pin", :text).optional().described("Four digits") == Field {
    name: "pin",
    type: :text,
    access: :write_only,
    presence: :optional,
    description: "Four digits",
  }

  expect write_only("pin", :text).defaulted(:text("0000")).access == :write_only
}
