// Finds which of some numbered things can never be finished, given the others that each one needs.

import graph { Graph }

// The numbers from `start`, up to but not including `end`.
pub data Run { start: Int, end: Int }

// For each number, whether its needs lead to a cycle.
//
// Many things may each need the same long run, so an edge for each need could take quadratic time.
// Instead the numbers are the leaves of a segment tree, in which a few nodes cover any run. Number
// n is node `needs.size + n`, and an earlier node k leads to 2k and 2k + 1. Node 0 is unused.
pub fn endless(needs: [List<Run>]) -> List<Bool> {
  count = needs.size
  tree = Graph.filled_by(2 * count, (edges, node) => {
    if node >= count {
      for run in needs[node - count] { edges.add_all(covering(count + run.start, count + run.end)) }
    } else if node > 0 {
      edges.add_all([2 * node, 2 * node + 1])
    }
  })

  copy tree.ancestors(tree.cycles().map(cycle => cycle is not none))[count..]
}

// Nodes that between them lead to just the leaves from `start`, up to but not including `end`.
fn covering(start: Int, end: Int) -> List<Int> {
  var nodes = List<Int>(), low = start, high = end
  while low < high {
    if low % 2 == 1 { nodes.push(low) }
    if high % 2 == 1 { nodes.push(high - 1) }
    low = (low + 1) / 2
    high /= 2
  }

  nodes
}
