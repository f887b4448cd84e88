import json

test "a field stays write-only whatever else is said about it" {
  expect write_only("pin", :text).optional().described("Four digits") == Field {
    name: "pin",
    type: :text,
    access: :write_only,
    presence: :optional,
    description: "Four digits",
  }

  expect write_only("pin", :text).defaulted(:text("0000")).access == :write_only
}

test "create-only combines with the other marks in any order" {
  pin = write_only("pin", :text)
  expect pin.create_only() == Field { ..pin, is_create_only: true }
  expect pin.create_only().optional() == pin.optional().create_only()
  expect pin.create_only().defaulted(:text("0")) == pin.defaulted(:text("0")).create_only()
}

// One definition, from the document that has every root.
fn definition(name: Str, declared: [Declaration]) -> Text {
  document(declared, all_roots(declared)).tree().at("$defs").at(name).json()
}

fn one_line(text: Str) -> Text { json.parse(text).json() }

test "a type whose views agree is defined once" {
  declared = [record("Node", [field("next", named("Node")).optional()]).described("A link")]
  expect document(declared, all_roots(declared)).json() == json.pretty(one_line(`
    {
      "$schema": "https://json-schema.org/draft/2020-12/schema",
      "anyOf": [{"$ref": "#/$defs/Node"}],
      "$defs": {
        "Node": {
          "description": "A link",
          "type": "object",
          "properties": {"next": {"$ref": "#/$defs/Node"}},
          "additionalProperties": false
        }
      }
    }
    `))
}

test "each view of a split record has its own fields and references" {
  user = record("User", [
    read_only("id", :integer),
    write_only("password", :text).described("Never shown"),
    field("active", :boolean).defaulted(:bool(true)),
    field("boss", named("User")).optional(),
  ])

  expect definition("User-Input", [user]) == one_line(`
    {
      "type": "object",
      "properties": {
        "active": {"type": "boolean", "default": true},
        "boss": {"$ref": "#/$defs/User-Input"},
        "password": {"type": "string", "description": "Never shown", "writeOnly": true}
      },
      "required": ["password"],
      "additionalProperties": false
    }
    `)

  expect definition("User-Output", [user]) == one_line(`
    {
      "type": "object",
      "properties": {
        "active": {"type": "boolean"},
        "boss": {"$ref": "#/$defs/User-Output"},
        "id": {"type": "integer", "readOnly": true}
      },
      "required": ["active", "id"],
      "additionalProperties": false
    }
    `)
}

test "each case of a variant requires its tag" {
  cases = [case("cash").described("At the till"), case("card", [field("fee", :number)])]
  expect definition("Payment", [variant("Payment", "kind", cases)]) == one_line(`
    {"oneOf": [
      {
        "type": "object",
        "properties": {"kind": {"const": "card"}, "fee": {"type": "number"}},
        "required": ["kind", "fee"],
        "additionalProperties": false
      },
      {
        "description": "At the till",
        "type": "object",
        "properties": {"kind": {"const": "cash"}},
        "required": ["kind"],
        "additionalProperties": false
      }
    ]}
    `)
}

test "enumerations and formats are strings" {
  expect definition("Role", [enumeration("Role", ["member", "admin"])])
    == `{"type":"string","enum":["admin","member"]}`
  expect definition("Day", [formatted_text("Day", "date")]) == `{"type":"string","format":"date"}`
}

test "a variant with no cases accepts nothing, and nor does a document with no roots" {
  expect definition("Never", [variant("Never", "kind", [])]) == `{"not":{}}`
  expect definition("Never", [enumeration("Never", [])]) == `{"type":"string","not":{}}`
  expect document([], []).tree().json().ends_with(`/schema","not":{},"$defs":{}}`)
}

test "a root needn't be a declared type" {
  root = output(:map(:list(:nullable(:anything))))
  expect document([], [root]).schema_of(root)?.json() == one_line(`
    {
      "type": "object",
      "additionalProperties": {"type": "array", "items": {"anyOf": [{}, {"type": "null"}]}}
    }
    `)
}

test "a reference escapes its name, and can be used from another file" {
  name = "a/b~1 %é"
  published = document([record(name, [])], [input(named(name))])
  expect published.tree().at("$defs").get(name) is not none
  expect published.schema_of(input(named(name)), "types.json")?.json()
    == `{"$ref":"types.json#/$defs/a~1b~01%20%25%C3%A9"}`
  expect published.schema_of(output(named(name))) is none
}

test "a reference from another file resolves even if the document's URI ends with a #" {
  root = input(named("User"))
  base = "https://shop.example/types.json#"
  expect document([record("User", [])], [root]).schema_of(root, base)?.json()
    == `{"$ref":"https://shop.example/types.json#/$defs/User"}`
}

test "a generic type may link to a larger instance of itself, if the link doesn't hold one" {
  item = Type.parameter("T")
  declared = [
    record("Link", [field("href", :text)]).generic(["T"]),
    record("Page", [
      field("items", :list(item)),
      field("grouped", named("Link", [named("Page", [:list(item)])])),
    ]).generic(["T"]),
  ]

  tree = document(declared, [output(named("Page", [:text]))]).tree()
  expect tree.at("$defs").entries().map(member => copy member.name)
    == ["Link-Page-list-text", "Page-text"]
}

test "a root is checked as a field's type is" {
  box = record("Box", []).generic(["T"])
  expect document([box], [input(:list(named("Bag")))]) fails Refusal {
    place: "list<Bag>",
    reason: :unknown_type("Bag"),
  }

  expect document([box], [input(named("Box"))]) fails Refusal {
    place: "Box",
    reason: :wrong_argument_count("Box", 1, 0),
  }

  expect document([box], [input(named("Box", [:parameter("T")]))]) fails Refusal {
    place: "Box<T>",
    reason: :unknown_parameter("T"),
  }
}

test "a write-only field stays out of an output, even inside a default value" {
  declared = [
    record("Login", [write_only("password", :text)]),
    record("Box", [field("item", :map(:parameter("T")))]).generic(["T"]),
    variant("Event", "kind", [
      case("nested", [read_only("inner", named("Box", [:list(named("Event"))]))]),
      case("login", [
        field("login", named("Login")).defaulted(json.parse(`{"password": ""}`).tree()),
      ]),
    ]),
  ]

  boxed = named("Box", [named("Box", [:nullable(named("Event"))])])
  expect document(declared, [input(boxed)]).json().contains("password")
  expect not document(declared, [output(boxed)]).json().contains("password")
}

test "a base with anything after its first # gives no schema" {
  user = record("User", [field("login", :text), write_only("password", :text)])
  root = input(each(named("User"), Type.text))
  base = each(
    "api.json#/components/types",
    "#/components/types",
    "types.json#/$defs",
    "types.json#top",
    "types.json##",
  )

  expect document([user], [root]).schema_of(root, base) is none
}

test "an empty fragment in a base is as good as none" {
  root = input(named("User"))
  published = document([record("User", [write_only("password", :text)])], [root])
  expect published.schema_of(root, each("types.json", "types.json#"))?.json()
    == `{"$ref":"types.json#/$defs/User-Input"}`
  expect published.schema_of(root, "#")?.json() == `{"$ref":"#/$defs/User-Input"}`
}

test "of optional and defaulted, the last one that's called wins" {
  (size, one) = (field("size", :integer), json.parse("1").tree())
  roots = [input(named("Cup")), output(named("Cup"))]
  expect document([record("Cup", [size.optional().defaulted(one)])], roots)
      .tree()
      .at("$defs")
      .json()
    == one_line(`
      {
        "Cup-Input": {
          "type": "object",
          "properties": {"size": {"type": "integer", "default": 1}},
          "additionalProperties": false
        },
        "Cup-Output": {
          "type": "object",
          "properties": {"size": {"type": "integer"}},
          "required": ["size"],
          "additionalProperties": false
        }
      }
      `)

  expect document([record("Cup", [size.defaulted(one).optional()])], roots)
      .tree()
      .at("$defs")
      .json()
    == one_line(`
      {
        "Cup": {
          "type": "object",
          "properties": {"size": {"type": "integer"}},
          "additionalProperties": false
        }
      }
      `)
}

test "two types that look alike keep their own definitions" {
  declared = [record("Cat", [field("name", :text)]), record("Dog", [field("name", :text)])]
  tree = document(declared, all_roots(declared)).tree()
  expect tree.at("$defs").entries().map(member => copy member.name) == ["Cat", "Dog"]
}
