// Why a set of declarations can't be published.

pub data Refusal {
  // A declaration, and the case and field in it if there are any, as in "Payment.card.number".
  // Defaults and examples are checked in each instance, so their places begin with one, as in
  // "Box<text>.item". An example that leaks spans instances, so its place is the generic's name.
  // For a root, it's the root's type.
  place: Text,
  reason: Reason,
}

pub type Reason =
  | invalid_name
  | duplicate_declaration
  | duplicate_parameter(Text)
  | duplicate_field(Text)
  | duplicate_tag(Text)
  | field_hides_tag(Text)
  | unknown_type(Text)
  | unknown_parameter(Text)
  | wrong_argument_count(name: Text, expected: Int, given: Int)
  | endless_expansion
  | invalid_default
  | endless_default
  | invalid_example
  | leaking_example

pub Refusal is Shown {
  fn text(self) -> Text { "{@place}: {explain(@reason)}" }
}

fn explain(reason: Reason) -> Text {
  match reason {
    :invalid_name => "a type's name can't be empty, have a hyphen or be that of a built-in type"
    :duplicate_declaration => "two declarations have this name"
    :duplicate_parameter(name) => "two parameters are named \"{name}\""
    :duplicate_field(name) => "two fields are named \"{name}\""
    :duplicate_tag(tag) => "two cases have the tag \"{tag}\""
    :field_hides_tag(name) => "a field is named \"{name}\", which is where the tag goes"
    :unknown_type(name) => "no type is named \"{name}\""
    :unknown_parameter(name) => "no parameter is named \"{name}\" here"
    :wrong_argument_count(name, expected, given) =>
      "{name} takes {expected.with_noun("argument", "arguments")}, but was given {given}"
    :endless_expansion =>
      "it refers to itself with ever larger arguments, so its instances never end"
    :invalid_default => "its default isn't a value that a caller could send for it"
    :endless_default => "its default never ends"
    :invalid_example => "its example isn't a value of its type"
    :leaking_example => "its example would show a write-only field in an output"
  }
}
