// A slow model of endless expansion. The package looks for cycles among the parameters, whereas
// this just keeps instantiating, and sees whether the arguments outgrow what a finite set allows.

import schemadoc { Declaration, Type, named }
import ../helpers/lookup

// A type, whose parts are given by their numbers since its size can double at each step. Only an
// instance has a name. A list, a map and a nullable are alike here, and so are all the leaves.
data Term { name: Text?, parts: List<Int>, height: Int }

data Terms { all: List<Term> = [], numbers: Map<Term, Int> = Map() }

pub fn is_endless(declared: [Declaration], name: Str) -> Bool {
  // To get taller than this, an argument has to come back to some parameter taller than it left.
  tallest = declared.flat_map(each => field_types(each).map(type => height(type))).max()
  limit = (declared.sum(each => each.parameters.size) + 2) * (tallest else 1)

  start = named(name, lookup.declaration_of(declared, name).parameters.map(_ => Type.text))
  var terms = Terms {}, seen = Set<Int>()
  var waiting: List<Int> = [terms.number_of(start, Map())]
  while waiting.pop() is some(number) {
    if not seen.add(number) { continue }
    term = copy terms.all[number]
    if term.height > limit { return true }
    if term.name is some(head) {
      declaration = lookup.declaration_of(declared, head)
      var bindings = Map<Text, Int>()
      for at, parameter in declaration.parameters { bindings[parameter] = term.parts[at] }
      for type in field_types(declaration) { waiting.push(terms.number_of(type, bindings)) }
    } else {
      waiting.extend(term.parts)
    }
  }

  false
}

fn Terms.number_of(edit self, type: Type, bindings: Map<Text, Int>) -> Int {
  if type is :parameter(parameter) { return bindings[parameter] }
  parts = parts_of(type).map(part => @number_of(part, bindings))
  term = Term {
    name: if type is :named(name, _) { name } else { none },
    parts,
    height: 1 + (parts.map(part => @all[part].height).max() else 0),
  }

  number = @numbers.get_or_insert(term, @all.size)
  if number == @all.size { @all.push(term) }
  number
}

fn field_types(declaration: Declaration) -> List<Type> {
  match declaration.body {
    :record(fields) => fields.map(each => each.type)
    :variant(_, cases) => cases.flat_map(case => case.fields.map(each => each.type))
    :enumeration(_) | :formatted_text(_) => []
  }
}

fn parts_of(type: Type) -> List<Type> {
  match type {
    :list(inner) | :map(inner) | :nullable(inner) => [inner]
    :named(_, arguments) => arguments
    else => []
  }
}

fn height(type: Type) -> Int { 1 + (parts_of(type).map(part => height(part)).max() else 0) }
