// Checks a list of declarations, and looks them up by name.

import ./declarations { Body, Case, Declaration, Field }
import ./expansion
import ./refusals { Refusal }
import ./types { Type }

pub type Catalog { pub readonly declarations: Map<Text, Declaration> }

// Everything is checked in order of its name, so that the order of the declarations doesn't decide
// which of several mistakes is reported.
pub fn Catalog.new(declarations: [Declaration]) -> Catalog fails Refusal {
  claim if succeeds {
    every declaration in declarations { not tags_collide(declaration.body) }
  }

  if least_repeated(declarations.map(each => each.name)) is some(name) {
    fail Refusal { place: name, reason: :duplicate_declaration }
  }

  in_order = declarations.sorted_by(each => each.name[..])
  catalog = Catalog { declarations: Map.of(in_order, each => (each.name, each)) }
  for declaration in in_order { catalog.check_declaration(declaration) }
  if expansion.first_endless(in_order) is some(name) {
    fail Refusal { place: name, reason: :endless_expansion }
  }

  catalog
}

// Whether a reader could mistake one case for another, or a case's field for its tag.
pub spec fn tags_collide(body: Body) -> Bool {
  match body {
    :variant(tag_field, cases) => (any i in 0..cases.size {
      any j in 0..i { cases[i].tag == cases[j].tag }
    })
      or any case in cases {
        any field in case.fields { field.name == tag_field }
      }
    :enumeration(tags) => any i in 0..tags.size {
      any j in 0..i { tags[i] == tags[j] }
    }
    :record(_) | :formatted_text(_) => false
  }
}

fn Catalog.check_declaration(self, declaration: Declaration) fails Refusal {
  claim if succeeds { not tags_collide(declaration.body) }

  Declaration { name, body, parameters, .. } = declaration
  if not types.is_valid_name(name) { fail Refusal { place: name, reason: :invalid_name } }
  if least_repeated(parameters) is some(parameter) {
    fail Refusal { place: name, reason: :duplicate_parameter(parameter) }
  }

  check_tags(name, body)
  match body {
    :record(fields) => @check_fields(name, fields, parameters)
    :variant(_, cases) => for case in cases.sorted_by(case => case.tag[..]) {
      @check_fields("{name}.{case.tag}", case.fields, parameters)
    }
    :enumeration(_) | :formatted_text(_) => {}
  }
}

fn check_tags(place: Str, body: Body) fails Refusal {
  claim fails == tags_collide(body)

  if least_repeated(body.tags()) is some(tag) {
    fail Refusal { place, reason: :duplicate_tag(tag) }
  }

  :variant(tag_field, cases) = body else return
  if cases.any(case => case.fields.any(field => field.name == tag_field)) {
    fail Refusal { place, reason: :field_hides_tag(tag_field) }
  }
}

fn Catalog.check_fields(self, place: Str, fields: [Field], parameters: [Text]) fails Refusal {
  if least_repeated(fields.map(field => field.name)) is some(name) {
    fail Refusal { place, reason: :duplicate_field(name) }
  }

  for field in fields.sorted_by(field => field.name[..]) {
    @check_type("{place}.{field.name}", field.type, parameters)
  }
}

// Fails unless the type is made of built-in types, these parameters, and declared types that have
// the right number of arguments.
pub fn Catalog.check_type(self, place: Str, type: Type, parameters: [Text]) fails Refusal {
  if type is :parameter(name) and not parameters.has(name) {
    fail Refusal { place, reason: :unknown_parameter(name) }
  }

  if type is :named(name, arguments) {
    declaration = @declarations.get(name) else fail Refusal { place, reason: :unknown_type(name) }
    expected = declaration.parameters.size
    if arguments.size != expected {
      fail Refusal { place, reason: :wrong_argument_count(name, expected, arguments.size) }
    }
  }

  for argument in type.arguments() { @check_type(place, argument, parameters) }
}

fn least_repeated(names: [Text]) -> Text? {
  claim (result is none) == are_distinct(names)

  var seen = Set<Text>(), repeated = List<Text>()
  for at, name in names {
    invariant every other: Text { seen.has(other) == names[..at].has(other) }
    invariant repeated.is_empty() == are_distinct(names[..at])

    if not seen.add(name) { repeated.push(name) }
  }

  repeated.min()
}

spec fn are_distinct(names: [Text]) -> Bool {
  every i in 0..names.size {
    every j in 0..i { names[i] != names[j] }
  }
}
