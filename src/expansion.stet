// Finds generic declarations that would have endlessly many instances, as Nest<T> does if it holds
// a Nest<list<T>>. No finite document describes one.
//
// Arguments flow from each parameter to the parameters that it's passed to. They grow without end
// if some cycle of that flow wraps its argument on the way round, so no depth limit is needed.

import graph
import ./declarations { Declaration }
import ./types { Type }

data Parameter { declaration: Text, position: Int }
data Flow { from: Parameter, to: Parameter, is_wrapped: Bool }

// A field's type or a part of one, and the position of the declaration that it's written in.
data Mention { owner: Int, type: Type }

// Returns the first name, in sorted order, of a declaration that wraps an argument on such a cycle.
pub fn first_endless(declarations: [Declaration]) -> Text? {
  flows = held_instances(declarations)
    .flat_map(mention => flows_into(mention.type, declarations[mention.owner]))

  edges = flows.map(flow => (flow.from, flow.to))
  nodes = Set.of(flows.map(flow => flow.from) + flows.map(flow => flow.to)).keys()
  var component_of = Map<Parameter, Int>()
  for component, members in graph.strongly_connected_components(nodes, edges) {
    for parameter in members { component_of[parameter] = component }
  }

  flows
    .filter(flow => flow.is_wrapped and component_of[flow.from] == component_of[flow.to])
    .map(flow => flow.from.declaration)
    .min()
}

// The declared types that get instantiated. One that's an argument only does if a field holds the
// parameter that it's passed to, so a Link<T> with just an address never instantiates its T.
fn held_instances(declarations: [Declaration]) -> List<Mention> {
  var waiting = List<Mention>()
  for owner, declaration in declarations {
    for field in declaration.body.fields() { waiting.push(Mention { owner, type: field.type }) }
  }

  // An argument is set aside until its parameter turns out to be held.
  var held = Set<Parameter>(), set_aside = Map<Parameter, List<Mention>>()
  var instances = List<Mention>()
  while waiting.pop() is some(mention) {
    owner = mention.owner
    match mention.type {
      :boolean | :integer | :number | :text | :anything => {}
      :list(inner) | :map(inner) | :nullable(inner) => waiting.push(Mention { owner, type: inner })
      :parameter(name) => {
        declaration = declarations[owner]
        position = declaration.parameters.find(name) else panic("a Catalog checks parameters")
        parameter = Parameter { declaration: declaration.name, position }
        held.add(parameter)
        if set_aside.swap_remove(parameter) is some(arguments) { waiting.append(arguments) }
      }
      :named(target, arguments) => {
        for position, type in arguments {
          parameter = Parameter { declaration: target, position }
          edit queue = if held.has(parameter) {
            waiting
          } else {
            set_aside.get_or_insert(parameter, [])
          }

          queue.push(Mention { owner, type })
        }

        instances.push(mention)
      }
    }
  }

  instances
}

fn flows_into(instance: Type, owner: Declaration) -> List<Flow> {
  :named(target, arguments) = instance else panic("only a declared type has parameters")
  var flows = List<Flow>()
  for target_position, argument in arguments {
    for position, parameter in owner.parameters {
      if not has_parameter(argument, parameter) { continue }
      flows.push(Flow {
        from: Parameter { declaration: owner.name, position },
        to: Parameter { declaration: target, position: target_position },
        is_wrapped: argument is not :parameter(_),
      })
    }
  }

  flows
}

fn has_parameter(type: Type, name: Str) -> Bool {
  match type {
    :boolean | :integer | :number | :text | :anything => false
    :list(inner) | :map(inner) | :nullable(inner) => has_parameter(inner, name)
    :named(_, arguments) => arguments.any(argument => has_parameter(argument, name))
    :parameter(found) => found == name
  }
}
