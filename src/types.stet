// Type expressions, which say what a field holds.
//
// Several functions are followed by the spec function that they're proved against. The two are kept
// apart even where they read alike, so that one slip can't change both.

pub type Type =
  | boolean
  | integer
  | number
  | text
  | anything  // Any JSON value
  | list(Type)
  | map(Type)  // An object with any member names, whose values all have this type
  | nullable(Type)
  | named(Text, List<Type>)  // A declared type, with an argument for each of its parameters
  | parameter(Text)          // A parameter of the generic declaration that this is in

// As in "Pair<text, list<User>>".
pub Type is Shown {
  fn text(self) -> Text {
    arguments = @arguments()
    if arguments.is_empty() { return @head() }
    "{@head()}<{arguments.map(argument => argument.text()).join(", ")}>"
  }
}

// The word that a type begins with.
pub fn Type.head(self) -> Str {
  match self {
    :boolean => "boolean"
    :integer => "integer"
    :number => "number"
    :text => "text"
    :anything => "anything"
    :list(_) => "list"
    :map(_) => "map"
    :nullable(_) => "nullable"
    :named(name, _) | :parameter(name) => name
  }
}

// The types that are written inside this one. A list, a map and a nullable have one each.
pub fn Type.arguments(self) -> List<Type> {
  match self {
    :boolean | :integer | :number | :text | :anything | :parameter(_) => []
    :list(inner) | :map(inner) | :nullable(inner) => [inner]
    :named(_, arguments) => arguments
  }
}

// The declared type that a value of this type holds, inside any lists, maps and nullables. That
// type's own arguments don't count, since its fields may never use them.
pub fn Type.target(self) -> Type? {
  claim every other: Type { @holds(other) == identical(result, some(other)) }

  match self {
    :boolean | :integer | :number | :text | :anything | :parameter(_) => none
    :list(inner) | :map(inner) | :nullable(inner) => inner.target()
    :named(_, _) => self
  }
}

// Specifies `target`.
pub spec fn Type.holds(self, target: Type) -> Bool {
  match self {
    :boolean | :integer | :number | :text | :anything | :parameter(_) => false
    :list(inner) | :map(inner) | :nullable(inner) => inner.holds(target)
    :named(_, _) => identical(self, target)
  }
}

// Whether what the type holds is inside a list. As in `target`, arguments don't count.
pub fn Type.has_list(self) -> Bool {
  claim result == @passes_through_list()

  match self {
    :list(_) => true
    :map(inner) | :nullable(inner) => inner.has_list()
    :boolean | :integer | :number | :text | :anything | :named(_, _) | :parameter(_) => false
  }
}

// Specifies `has_list`.
pub spec fn Type.passes_through_list(self) -> Bool {
  self is :list(_) or (self is :map(inner) | :nullable(inner) and inner.passes_through_list())
}

// What a patch of this type holds. A map's values may be null, which removes their keys. A list is
// replaced whole, and a declared type's patch is up to its definition, so neither changes here.
pub fn Type.patch(self) -> Type {
  claim identical(result, @as_patch())

  match self {
    :map(value) => :map(value.patch().with_null())
    :nullable(inner) => :nullable(inner.patch())
    :boolean | :integer | :number | :text | :anything | :list(_) => self
    :named(_, _) | :parameter(_) => self
  }
}

// Specifies `patch`.
pub spec fn Type.as_patch(self) -> Type {
  match self {
    :map(value) => :map(value.as_patch().or_null())
    :nullable(inner) => :nullable(inner.as_patch())
    :boolean | :integer | :number | :text | :anything | :list(_) => self
    :named(_, _) | :parameter(_) => self
  }
}

// The type made nullable, unless it takes null already.
pub fn Type.with_null(take self) -> Type {
  claim identical(result, (old self).or_null())

  if self is :nullable(_) | :anything { self } else { :nullable(self) }
}

// Specifies `with_null`.
pub spec fn Type.or_null(self) -> Type {
  if @takes_null() { self } else { :nullable(self) }
}

pub spec fn Type.takes_null(self) -> Bool { self is :nullable(_) | :anything }

// Whether a declaration may have this name. A definition's name is the heads of its type, joined by
// hyphens, so a name that had one or was a built-in type's could make two types read alike.
pub fn is_valid_name(name: Str) -> Bool {
  not name.is_empty()
    and not name.has('-')
    and name is not "boolean" | "integer" | "number" | "text" | "anything"
    and name is not "list" | "map" | "nullable"
}

// What a type that's written in a generic declaration means in one of its instances. This
// specifies `substitute`, in instances.stet.
pub spec fn Type.with_arguments(self, parameters: [Text], arguments: [Type]) -> Type {
  match self {
    :boolean | :integer | :number | :text | :anything => self
    :list(inner) => :list(inner.with_arguments(parameters, arguments))
    :map(inner) => :map(inner.with_arguments(parameters, arguments))
    :nullable(inner) => :nullable(inner.with_arguments(parameters, arguments))
    :named(name, inner) =>
      :named(name, inner.map(each => each.with_arguments(parameters, arguments)))
    :parameter(name) => {
      at = parameters.find_where(each => each == name) else return self
      arguments.get(at) else self
    }
  }
}

expect Type.named("Pair", [:text, :list(:parameter("T"))]).text() == "Pair<text, list<T>>"
