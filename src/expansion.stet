// Finds generic declarations that would have endlessly many instances, as Nest<T> does if it holds
// a Nest<list<T>>. No finite document describes one.
//
// Arguments flow from each parameter to the parameters that it's passed to. They grow without end
// if some cycle of that flow wraps its argument on the way round, so no depth limit is needed.

import graph
import ./declarations { Declaration }
import ./types { Type }

data Parameter { declaration: Text, position: Int }
data Flow { from: Parameter, to: Parameter, is_wrapped: Bool }

// Returns the name of the first declaration that wraps an argument on such a cycle.
pub fn first_endless(declarations: [Declaration]) -> Text? {
  flows = declarations.flat_map(
    declaration => declaration.body.fields().flat_map(field => flows_in(field.type, declaration))
  )

  edges = flows.map(flow => (flow.from, flow.to))
  nodes = Set.of(flows.map(flow => flow.from) + flows.map(flow => flow.to)).keys()
  var component_of = Map<Parameter, Int>()
  for component, members in graph.strongly_connected_components(nodes, edges) {
    for parameter in members { component_of[parameter] = component }
  }

  endless = try flows.first_where(
    flow => flow.is_wrapped and component_of[flow.from] == component_of[flow.to]
  )
  endless.from.declaration
}

fn flows_in(type: Type, owner: Declaration) -> List<Flow> {
  var flows = type.arguments().flat_map(argument => flows_in(argument, owner))
  :named(target, arguments) = type else return flows
  for target_position, argument in arguments {
    for position, parameter in owner.parameters {
      if not has_parameter(argument, parameter) { continue }
      flows.push(Flow {
        from: Parameter { declaration: owner.name, position },
        to: Parameter { declaration: target, position: target_position },
        is_wrapped: argument is not :parameter(_),
      })
    }
  }

  flows
}

fn has_parameter(type: Type, name: Str) -> Bool {
  match type {
    :boolean | :integer | :number | :text | :anything => false
    :list(inner) | :map(inner) | :nullable(inner) => has_parameter(inner, name)
    :named(_, arguments) => arguments.any(argument => has_parameter(argument, name))
    :parameter(found) => found == name
  }
}
