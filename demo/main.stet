// Prints the schema document of a small shop's API.

import json
import schemadoc {
  Declaration, case, enumeration, field, formatted_text, input, named, output, patch, read_only,
  record, variant, write_only,
}

// A stored value, of which each view shows its own fields.
const example_customer = `
  {
    "id": 7, "email": "ann@example.com", "password": "made-up", "plan": "plus", "address": null,
    "wallet": {"methods": [{"kind": "card", "number": "4242424242424242", "last4": "4242"}]}
  }
  `

fn shop_types() -> List<Declaration> {
  [
    // These look the same in both directions, so each is defined once.
    formatted_text("Email", "email").with_example(:text("ann@example.com")),
    enumeration("Plan", ["free", "plus"]),
    record("Address", [field("city", :text), field("postcode", :text).optional()]),

    // These have fields that differ, so each has an input and an output version.
    record("Customer", [
      read_only("id", :integer),
      field("email", named("Email")).create_only(),
      write_only("password", :text),
      field("plan", named("Plan")).defaulted(:text("free")),
      field("address", :nullable(named("Address"))),
      field("wallet", named("Wallet")).optional(),
    ])
      .described("Someone who has an account at the shop")
      .with_example(json.parse(example_customer).tree()),
    variant("Payment", "kind", [
      case("cash"),
      case("card", [write_only("number", :text), read_only("last4", :text)]),
    ]),

    // This is split only because it holds a Payment.
    record("Wallet", [
      field("methods", :list(named("Payment"))),
      field("fallback", named("Wallet")).optional(),
    ]),

    // This is defined once for each argument that it's used with.
    record("Page", [field("items", :list(:parameter("T"))), field("next", :nullable(:text))])
      .generic(["T"]),
  ]
}

fn main() {
  published = schemadoc.document(shop_types(), [
    input(named("Customer")),
    patch(named("Customer")),
    output(named("Page", [named("Customer")])),
    output(named("Page", [named("Address")])),
  ])

  Console.print(published.json())
}
