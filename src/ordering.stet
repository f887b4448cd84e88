// Sorts all that an author lists. The later steps see only the sorted declarations, so none of them
// can let the author's order change the document.

part proofs/ordering

import ./catalog { Catalog }
import ./declarations { Body, Case, Declaration, Field }
import ./definitions { TypeView }
import ./names { name_of }

pub fn in_order(declared: [Declaration]) -> List<Declaration> {
  claim is_reordering(declared, result), is_in_order(result)

  declared
    .map(each => Declaration { ..each, body: body_in_order(each.body) })
    .sorted_by(each => each.name[..])
}

fn body_in_order(body: Body) -> Body {
  claim is_same_body(body, result), is_body_in_order(result)

  match body {
    :record(fields) => :record(fields_in_order(fields))
    :variant(tag_field, cases) => :variant(tag_field, cases_in_order(cases))
    :enumeration(tags) => :enumeration(tags.sorted())
    :formatted_text(_) => body
  }
}

fn cases_in_order(cases: [Case]) -> List<Case> {
  claim are_same_cases(cases, result), are_cases_in_order(result)

  cases
    .map(case => Case { ..case, fields: fields_in_order(case.fields) })
    .sorted_by(case => case.tag[..])
}

fn fields_in_order(fields: [Field]) -> List<Field> {
  claim is_permutation(fields, result), are_fields_in_order(result)

  fields.sorted_by(field => field.name[..])
}

pub fn roots_in_order(roots: [TypeView]) -> List<TypeView> {
  claim is_permutation(roots, result), are_roots_in_order(result)

  roots.sorted_by(root => names.definition_name(root.type, root.view))
}

// Whether two lists differ only in the order of their declarations, cases, tags and fields.
pub spec fn is_reordering(a: [Declaration], b: [Declaration]) -> Bool {
  is_permutation(a.map(each => each.name), b.map(each => each.name))
    and a.all(x => b.any(y => is_same_declaration(x, y)))
    and b.all(y => a.any(x => is_same_declaration(x, y)))
}

pub spec fn is_same_declaration(a: Declaration, b: Declaration) -> Bool {
  a.name == b.name
    and a.parameters == b.parameters
    and a.description == b.description
    and identical(a.example, b.example)
    and is_same_body(a.body, b.body)
}

pub spec fn is_same_body(a: Body, b: Body) -> Bool {
  match a {
    :record(fields) => b is :record(others) and is_permutation(fields, others)
    :variant(tag_field, cases) =>
      b is :variant(member, others) and member == tag_field and are_same_cases(cases, others)
    :enumeration(tags) => b is :enumeration(others) and is_permutation(tags, others)
    :formatted_text(_) => identical(a, b)
  }
}

spec fn are_same_cases(a: [Case], b: [Case]) -> Bool {
  is_permutation(a.map(case => case.tag), b.map(case => case.tag))
    and a.all(x => b.any(y => is_same_case(x, y)))
    and b.all(y => a.any(x => is_same_case(x, y)))
}

pub spec fn is_same_case(a: Case, b: Case) -> Bool {
  a.tag == b.tag and a.description == b.description and is_permutation(a.fields, b.fields)
}

pub spec fn is_in_order(declared: [Declaration]) -> Bool {
  declared.sorted((a, b) => a.name < b.name) and declared.all(each => is_body_in_order(each.body))
}

spec fn is_body_in_order(body: Body) -> Bool {
  match body {
    :record(fields) => are_fields_in_order(fields)
    :variant(_, cases) => are_cases_in_order(cases)
    :enumeration(tags) => tags.sorted((a, b) => a < b)
    :formatted_text(_) => true
  }
}

spec fn are_cases_in_order(cases: [Case]) -> Bool {
  cases.sorted((a, b) => a.tag < b.tag) and cases.all(case => are_fields_in_order(case.fields))
}

spec fn are_fields_in_order(fields: [Field]) -> Bool { fields.sorted((a, b) => a.name < b.name) }

pub spec fn are_roots_in_order(roots: [TypeView]) -> Bool {
  roots.sorted((a, b) => name_of(a.type, a.view) < name_of(b.type, b.view))
}
