// Checks a list of declarations, and looks them up by name.

import ./declarations { Body, Declaration, Field, has_valid_names, is_well_formed }
import ./expansion
import ./ordering
import ./refusals { Refusal }
import ./types { Type }

pub type Catalog { pub readonly declarations: Map<Text, Declaration> }
  claim has_valid_names(@declarations)
  claim every _, each in @declarations { each.body.is_well_formed(@declarations, each.parameters) }
  claim every _, each in @declarations { each.body.is_unambiguous() }

// Everything is sorted first, so the order of the declarations doesn't even decide which of several
// mistakes is reported.
pub fn Catalog.new(declared: [Declaration]) -> Catalog fails Refusal {
  claim if succeeds {
    every declaration in declared { not tags_collide(declaration.body) }
  }

  claim if succeeds {
    declared.all_distinct(each => each.name) and declared.all(each => each.body.is_unambiguous())
  }

  claim if succeeds { result.is_catalog_of(declared) }

  in_order = ordering.in_order(declared)
  catalog = Catalog.of_sorted(in_order)
  proof permutation_distinct(
    declared.map(each => each.name),
    in_order.map(each => each.name),
    name => name,
  )
  prove every given in declared { given.body.is_unambiguous() } by {
    ordering.sorting_keeps_repeats(given.body, catalog.declarations[given.name].body)
  }

  catalog
}

fn Catalog.of_sorted(in_order: [Declaration]) -> Catalog fails Refusal {
  claim if succeeds {
    in_order.all_distinct(each => each.name) and in_order.all(each => each.body.is_unambiguous())
  }

  claim if succeeds {
    in_order.all(each => identical(result.declarations.get(each.name), some(each)))
  }

  claim if succeeds {
    every name, _ in result.declarations { in_order.any(each => each.name == name) }
  }

  if first_duplicate(in_order.map(each => each.name)) is some(name) {
    fail Refusal { place: name, reason: :duplicate_declaration }
  }

  declared = Map.of(in_order, each => (each.name, each))
  for declaration in in_order { check_declaration(declared, declaration) }
  if expansion.first_endless(in_order) is some(name) {
    fail Refusal { place: name, reason: :endless_expansion }
  }

  Catalog { declarations: declared }
}

// Whether the catalog has just these declarations, each under its own name.
pub spec fn Catalog.is_catalog_of(self, declared: [Declaration]) -> Bool {
  (every given in declared {
    @declarations.get(given.name) is some(kept) and ordering.is_same_declaration(given, kept)
  }) and every name, _ in @declarations { declared.any(given => given.name == name) }
}

// Fails unless each type can stand by itself, outside any declaration. Different types may print
// alike, so it's the whole refusal that decides which is reported, and not just its place.
pub fn Catalog.check_roots(self, roots: [Type]) fails Refusal {
  claim succeeds == every type in roots { @is_concrete(type) }

  mistakes = roots.filter_map(type => @mistake_in_root(type))
  if mistakes.min_by(each => (each.place, "{each}")) is some(refusal) { fail refusal }
}

fn Catalog.mistake_in_root(self, type: Type) -> Refusal? {
  claim (result is none) == @is_concrete(type)

  check_type(@declarations, "{type}", type, []) catch refusal { return refusal }
  none
}

pub spec fn Catalog.is_concrete(self, type: Type) -> Bool {
  is_well_formed(type, @declarations, [])
}

// Whether a reader could mistake one case for another, or a case's field for its tag.
pub spec fn tags_collide(body: Body) -> Bool {
  match body {
    :variant(tag_field, cases) => (any i in 0..cases.size {
      any j in 0..i { cases[i].tag == cases[j].tag }
    })
      or any case in cases {
        any field in case.fields { field.name == tag_field }
      }
    :enumeration(tags) => any i in 0..tags.size {
      any j in 0..i { tags[i] == tags[j] }
    }
    :record(_) | :formatted_text(_) => false
  }
}

fn check_declaration(declared: Map<Text, Declaration>, declaration: Declaration) fails Refusal {
  claim if succeeds {
    declaration.body.is_unambiguous() and types.is_valid_name(declaration.name)
  }

  claim if succeeds {
    declaration.body.is_well_formed(declared, declaration.parameters)
  }

  Declaration { name, body, parameters, .. } = declaration
  if not types.is_valid_name(name) { fail Refusal { place: name, reason: :invalid_name } }
  if first_duplicate(parameters) is some(parameter) {
    fail Refusal { place: name, reason: :duplicate_parameter(parameter) }
  }

  check_tags(name, body)
  match body {
    :record(fields) => check_fields(declared, name, fields, parameters)
    :variant(_, cases) => for case in cases {
      check_fields(declared, "{name}.{case.tag}", case.fields, parameters)
    }
    :enumeration(_) | :formatted_text(_) => {}
  }
}

fn check_tags(place: Str, body: Body) fails Refusal {
  claim fails == tags_collide(body)

  if first_duplicate(body.tags()) is some(tag) {
    fail Refusal { place, reason: :duplicate_tag(tag) }
  }

  :variant(tag_field, cases) = body else return
  if cases.any(case => case.fields.any(field => field.name == tag_field)) {
    fail Refusal { place, reason: :field_hides_tag(tag_field) }
  }
}

fn check_fields(declared: Map<Text, Declaration>, place: Str, fields: [Field], parameters: [Text])
    fails Refusal {
  claim if succeeds { fields.all_distinct(field => field.name) }
  claim if succeeds {
    every field in fields { is_well_formed(field.type, declared, parameters) }
  }

  if first_duplicate(fields.map(field => field.name)) is some(name) {
    fail Refusal { place, reason: :duplicate_field(name) }
  }

  for field in fields {
    check_type(declared, "{place}.{field.name}", field.type, parameters)
  }
}

fn check_type(declared: Map<Text, Declaration>, place: Str, type: Type, parameters: [Text])
    fails Refusal {
  claim succeeds == is_well_formed(type, declared, parameters)

  if type is :parameter(name) and not parameters.has(name) {
    fail Refusal { place, reason: :unknown_parameter(name) }
  }

  if type is :named(name, arguments) {
    declaration = declared.get(name) else fail Refusal { place, reason: :unknown_type(name) }
    expected = declaration.parameters.size
    if arguments.size != expected {
      fail Refusal { place, reason: :wrong_argument_count(name, expected, arguments.size) }
    }
  }

  for argument in type.arguments() { check_type(declared, place, argument, parameters) }
}

// Of the names that appear more than once, the one that sorts first.
fn first_duplicate(names: [Text]) -> Text? {
  claim (result is none) == are_distinct(names)

  var seen = Set<Text>(), repeated = List<Text>()
  for at, name in names {
    invariant every other: Text { seen.has(other) == names[..at].has(other) }
    invariant repeated.is_empty() == are_distinct(names[..at])

    if not seen.add(name) { repeated.push(name) }
  }

  repeated.min()
}

spec fn are_distinct(names: [Text]) -> Bool {
  every i in 0..names.size {
    every j in 0..i { names[i] != names[j] }
  }
}
