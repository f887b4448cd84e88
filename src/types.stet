// Type expressions, which say what a field holds.

pub type Type =
  | boolean
  | integer
  | number
  | text
  | anything  // Any JSON value
  | list(Type)
  | map(Type)  // An object with any member names, whose values all have this type
  | nullable(Type)
  | named(Text, List<Type>)  // A declared type, with an argument for each of its parameters
  | parameter(Text)          // A parameter of the generic declaration that this is in

// As in "Pair<text, list<User>>".
pub Type is Shown {
  fn text(self) -> Text {
    arguments = @arguments()
    if arguments.is_empty() { return @head() }
    "{@head()}<{arguments.map(argument => argument.text()).join(", ")}>"
  }
}

// The word that a type begins with.
pub fn Type.head(self) -> Str {
  match self {
    :boolean => "boolean"
    :integer => "integer"
    :number => "number"
    :text => "text"
    :anything => "anything"
    :list(_) => "list"
    :map(_) => "map"
    :nullable(_) => "nullable"
    :named(name, _) | :parameter(name) => name
  }
}

pub fn Type.arguments(self) -> List<Type> {
  match self {
    :boolean | :integer | :number | :text | :anything | :parameter(_) => []
    :list(inner) | :map(inner) | :nullable(inner) => [inner]
    :named(_, arguments) => arguments
  }
}

expect Type.named("Pair", [:text, :list(:parameter("T"))]).text() == "Pair<text, list<T>>"
