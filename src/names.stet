// Names the definitions. A name lists the heads of its type from left to right, and then the view
// if the type is split, so the output of Pair<list<User>, text> is "Pair-list-User-text-Output".
//
// Each head takes a fixed number of arguments, so a name has only one reading even without
// brackets. No counter is needed to keep names apart, and adding a type never renames another.

import ./declarations { Declaration, has_valid_names, is_well_formed }
import ./types { Type }
import ./views { View }

// The view is none for a definition that the input and the output share.
pub fn definition_name(instance: Type, view: View?) -> Text {
  claim result.bytes == name_of(instance, view)

  var name = ""
  add_type(edit name, instance)
  match view {
    none => {}
    some(:input) => name.add("-Input")
    some(:output) => name.add("-Output")
    some(:patch) => name.add("-Patch")
  }

  name
}

fn add_type(edit name: Text, type: Type) {
  claim name.bytes == (old name).bytes + spelling(type)

  name.add(type.head())
  match type {
    :boolean | :integer | :number | :text | :anything | :parameter(_) => {}
    :list(inner) | :map(inner) | :nullable(inner) => {
      name.push('-')
      add_type(edit name, inner)
    }
    :named(_, arguments) => for at, argument in arguments {
      invariant name.bytes + spelling_of_arguments(arguments, at)
        == (old name).bytes + spelling(type)

      name.push('-')
      add_type(edit name, argument)
    }
  }
}

pub spec fn name_of(instance: Type, view: View?) -> [u8] { spelling(instance) + suffix(view) }

spec fn suffix(view: View?) -> [u8] {
  match view {
    none => []
    some(:input) => "-Input".bytes
    some(:output) => "-Output".bytes
    some(:patch) => "-Patch".bytes
  }
}

spec fn spelling(type: Type) -> [u8] { type.head().bytes + after_head(type) }

spec fn after_head(type: Type) -> [u8] {
  claim ends_a_word(result)

  match type {
    :boolean | :integer | :number | :text | :anything | :parameter(_) => []
    :list(inner) | :map(inner) | :nullable(inner) => ['-'] + spelling(inner)
    :named(_, arguments) => spelling_of_arguments(arguments, 0)
  }
}

spec fn spelling_of_arguments(arguments: [Type], from: Int) -> [u8] {
  claim ends_a_word(result)

  if not 0 <= from < arguments.size { return [] }
  ['-'] + spelling(arguments[from]) + spelling_of_arguments(arguments, from + 1)
}

spec fn ends_a_word(rest: [u8]) -> Bool { rest.size == 0 or rest[0] == '-' }

// A name has only one reading, as a type and a view.
pub proof fn names_are_unique(
  declared: Map<Text, Declaration>,
  a: Type,
  a_view: View?,
  b: Type,
  b_view: View?,
) {
  require has_valid_names(declared)
  require is_well_formed(a, declared, []), is_well_formed(b, declared, [])
  require name_of(a, a_view) == name_of(b, b_view)
  claim identical(a, b) and a_view == b_view

  reads_one_type(declared, a, suffix(a_view), b, suffix(b_view))
}

proof fn reads_one_type(
  declared: Map<Text, Declaration>,
  a: Type,
  a_rest: [u8],
  b: Type,
  b_rest: [u8],
) {
  require has_valid_names(declared)
  require is_well_formed(a, declared, []), is_well_formed(b, declared, [])
  require ends_a_word(a_rest), ends_a_word(b_rest)
  require spelling(a) + a_rest == spelling(b) + b_rest
  claim identical(a, b) and a_rest == b_rest

  reads_one_word(a.head().bytes, after_head(a) + a_rest, b.head().bytes, after_head(b) + b_rest)
  match a {
    :list(x) | :map(x) | :nullable(x) => if b is :list(y) | :map(y) | :nullable(y) {
      prove spelling(x) + a_rest == (after_head(a) + a_rest)[1..]
      reads_one_type(declared, x, a_rest, y, b_rest)
    }
    :named(_, xs) => if b is :named(_, ys) { reads_arguments(declared, 0, xs, a_rest, ys, b_rest) }
    else => {}
  }
}

proof fn reads_arguments(
  declared: Map<Text, Declaration>,
  from: Int,
  a: [Type],
  a_rest: [u8],
  b: [Type],
  b_rest: [u8],
) {
  require has_valid_names(declared), 0 <= from <= a.size, a.size == b.size
  require every type in a { is_well_formed(type, declared, []) }
  require every type in b { is_well_formed(type, declared, []) }
  require ends_a_word(a_rest), ends_a_word(b_rest)
  require spelling_of_arguments(a, from) + a_rest == spelling_of_arguments(b, from) + b_rest
  claim a_rest == b_rest and every at in from..a.size { identical(a[at], b[at]) }

  if from < a.size {
    a_after = spelling_of_arguments(a, from + 1) + a_rest
    b_after = spelling_of_arguments(b, from + 1) + b_rest
    reads_one_type(declared, a[from], a_after, b[from], b_after)
    reads_arguments(declared, from + 1, a, a_rest, b, b_rest)
  }
}

proof fn reads_one_word(a: [u8], a_rest: [u8], b: [u8], b_rest: [u8]) {
  require not a.has('-'), not b.has('-'), ends_a_word(a_rest), ends_a_word(b_rest)
  require a + a_rest == b + b_rest
  claim a == b and a_rest == b_rest
}
