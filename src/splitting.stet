// Traces the differences between a view and the input through references, to find which instances
// need a definition for each of the two.

import graph
import ./declarations { Body }
import ./types { Type }
import ./views { View }

// An instance is split if its own fields differ, or if it holds one that's split. The search goes
// backward from those that differ, so a cycle of references can't split itself.
pub fn split_instances(bodies: Map<Type, Body>, view: View) -> Set<Type> {
  claim covers_differences(result, bodies, view)
  claim is_justified(result.keys(), bodies, view)

  holders = holders_of(bodies, view)
  different = bodies.keys().filter(instance => views.differs_itself(bodies[instance], view))
  graph.reachable(different, instance => holders.get(instance) else [])
}

// For each instance, the instances that are split if it is, because their fields hold it.
fn holders_of(bodies: Map<Type, Body>, view: View) -> Map<Type, List<Type>> {
  claim every holder, body in bodies { is_listed(result, holder, body, view) }
  claim every target, found in result {
    every holder in found {
      bodies.has(holder) and views.inherits(bodies[holder], view, target)
    }
  }

  var holders = Map<Type, List<Type>>()
  for holder, body in bodies {
    invariant every done, its_body in bodies {
      _rest.has(done) or is_listed(holders, done, its_body, view)
    }

    spec before = holders
    targets = views.sources_of_differences(body, view)
    for at, target in targets {
      invariant every done in targets[..at] { has_pair(holders, done, holder) }
      invariant every a: Type {
        every b: Type {
          if has_pair(before, a, b) { has_pair(holders, a, b) }
        }
      }

      holders.get_or_insert(target, []).push(holder)
    }
  }

  holders
}

spec fn is_listed(holders: Map<Type, List<Type>>, holder: Type, body: Body, view: View) -> Bool {
  every target: Type {
    if views.inherits(body, view, target) { has_pair(holders, target, holder) }
  }
}

spec fn has_pair(holders: Map<Type, List<Type>>, target: Type, holder: Type) -> Bool {
  holders.get(target) is some(found) and found.has(holder)
}

// Whether each instance that isn't split looks the same in this view as in the input, to any depth.
pub spec fn covers_differences(split: Set<Type>, bodies: Map<Type, Body>, view: View) -> Bool {
  every instance, body in bodies {
    split.has(instance)
      or (views.is_like_input(body, view) and every target: Type {
        if views.inherits(body, view, target) { not split.has(target) }
      })
  }
}

// Whether nothing is split needlessly: each has a chain of references that ends at a real
// difference.
pub spec fn is_justified(split: [Type], bodies: Map<Type, Body>, view: View) -> Bool {
  every at, instance in split {
    bodies.get(instance) is some(body)
      and (not views.is_like_input(body, view)
        or any earlier in 0..at { views.inherits(body, view, split[earlier]) })
  }
}
