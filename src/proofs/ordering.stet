// If no name is repeated, there's only one sorted order. In each lemma, a and b are two authors'
// lists, and `first` and `second` are those lists once they're sorted.

part of ordering

pub proof fn declarations_sort_alike(
  a: [Declaration],
  b: [Declaration],
  first: [Declaration],
  second: [Declaration],
) {
  require is_reordering(a, b), is_reordering(a, first), is_reordering(b, second)
  require is_in_order(first), is_in_order(second)
  require first.all_distinct(each => each.name), first.all(each => each.body.is_unambiguous())
  claim identical(first, second)

  names_sort_alike(
    a.map(each => each.name),
    b.map(each => each.name),
    first.map(each => each.name),
    second.map(each => each.name),
  )
  prove every at in 0..first.size {
    every x in a {
      every y in b {
        if is_same_declaration(x, y)
            and is_same_declaration(x, first[at])
            and is_same_declaration(y, second[at]) {
          identical(first[at], second[at])
        }
      }
    }
  } by {
    bodies_sort_alike(x.body, y.body, first[at].body, second[at].body)
  }
}

proof fn bodies_sort_alike(a: Body, b: Body, first: Body, second: Body) {
  require is_same_body(a, b), is_same_body(a, first), is_same_body(b, second)
  require is_body_in_order(first), is_body_in_order(second), first.is_unambiguous()
  claim identical(first, second)

  if (a, b, first, second) is (:variant(_, w), :variant(_, x), :variant(_, y), :variant(_, z)) {
    cases_sort_alike(w, x, y, z)
  }
}

proof fn cases_sort_alike(a: [Case], b: [Case], first: [Case], second: [Case]) {
  require are_same_cases(a, b), are_same_cases(a, first), are_same_cases(b, second)
  require are_cases_in_order(first), are_cases_in_order(second)
  require first.all_distinct(case => case.tag)
  require first.all(case => case.fields.all_distinct(field => field.name))
  claim identical(first, second)

  names_sort_alike(
    a.map(case => case.tag),
    b.map(case => case.tag),
    first.map(case => case.tag),
    second.map(case => case.tag),
  )
  prove every at in 0..first.size {
    every x in a {
      every y in b {
        if is_same_case(x, y) and is_same_case(x, first[at]) and is_same_case(y, second[at]) {
          identical(first[at], second[at])
        }
      }
    }
  } by {
    fields_sort_alike(x.fields, y.fields, first[at].fields, second[at].fields)
  }
}

proof fn fields_sort_alike(a: [Field], b: [Field], first: [Field], second: [Field]) {
  require is_permutation(a, b), is_permutation(a, first), is_permutation(b, second)
  require are_fields_in_order(first), are_fields_in_order(second)
  require first.all_distinct(field => field.name)
  claim identical(first, second)
}

proof fn names_sort_alike(a: [Text], b: [Text], first: [Text], second: [Text]) {
  require is_permutation(a, b), is_permutation(a, first), is_permutation(b, second)
  require first.sorted((x, y) => x < y), second.sorted((x, y) => x < y)
  claim identical(first, second)
}

pub proof fn sorting_keeps_repeats(body: Body, sorted: Body) {
  require is_same_body(body, sorted), sorted.is_unambiguous()
  claim body.is_unambiguous()

  if body is :variant(_, a) and sorted is :variant(_, b) {
    permutation_distinct(a.map(case => case.tag), b.map(case => case.tag), tag => tag)
  }
}

pub proof fn roots_sort_alike(catalog: Catalog, first: [TypeView], second: [TypeView]) {
  require is_permutation(second, first), are_roots_in_order(first), are_roots_in_order(second)
  require first.all(root => catalog.is_concrete(root.type))
  claim identical(first, second)

  prove every a in first {
    every b in first {
      if name_of(a.type, a.view) == name_of(b.type, b.view) { identical(a, b) }
    }
  } by {
    names.names_are_unique(catalog.declarations, a.type, a.view, b.type, b.view)
  }
}

pub proof fn sorting_adds_no_field(body: Body, sorted: Body) {
  require is_same_body(body, sorted)
  claim every kept in sorted.field_lists() {
    body.field_lists().any(fields => is_permutation(fields, kept))
  }
}
