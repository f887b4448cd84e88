// Finds the items that can never be finished, because the items that they need lead to a cycle.

import graph { Graph }

// Items come in groups. Both numbers count from 0.
pub data Item { group: Int, position: Int }

// A need for each item of a group, apart from those at these positions. It's as large as its
// exceptions, however large the group is.
pub data Need { group: Int, except: List<Int> }

// The items whose needs lead to a cycle. `sizes` says how many items each group has.
pub fn find(sizes: [Int], needs_of: fn(Item) -> List<Need>) -> List<Item> {
  // The items are numbered a group at a time, so that a few runs of numbers cover any need.
  var items = List<Item>(), groups = List<Run>()
  for group, size in sizes {
    groups.push(Run { start: items.size, end: items.size + size })
    for position in 0..size { items.push(Item { group, position }) }
  }

  runs = items.map(item => needs_of(item).flat_map(need => groups[need.group].without(need.except)))
  is_endless = leads_to_cycle(runs)
  items.filter(item => is_endless[groups[item.group].start + item.position])
}

// The numbers from `start`, up to but not including `end`.
data Run { start: Int, end: Int }

// What's left of the run without the numbers at these positions in it.
fn Run.without(self, positions: [Int]) -> List<Run> {
  var runs = List<Run>(), start = @start
  for position in positions.sorted() {
    runs.push(Run { start, end: @start + position })
    start = @start + position + 1
  }

  runs.push(Run { start, end: @end })
  runs
}

// For each number, whether it leads to a cycle, given the runs of numbers that each one needs.
//
// Many numbers may each need the same long run, so an edge for each need could take quadratic time.
// Instead the numbers are the leaves of a segment tree, in which a few nodes cover any run. Number
// n is node `needs.size + n`, and an earlier node k leads to 2k and 2k + 1. Node 0 is unused.
fn leads_to_cycle(needs: [List<Run>]) -> List<Bool> {
  count = needs.size
  tree = Graph.filled_by(2 * count, (edges, node) => {
    if node >= count {
      for run in needs[node - count] { edges.add_all(covering(count + run.start, count + run.end)) }
    } else if node > 0 {
      edges.add_all([2 * node, 2 * node + 1])
    }
  })

  copy tree.ancestors(tree.cycles().map(cycle => cycle is not none))[count..]
}

// Nodes that between them lead to just the leaves from `start`, up to but not including `end`.
fn covering(start: Int, end: Int) -> List<Int> {
  var nodes = List<Int>(), low = start, high = end
  while low < high {
    if low % 2 == 1 { nodes.push(low) }
    if high % 2 == 1 { nodes.push(high - 1) }
    low = (low + 1) / 2
    high /= 2
  }

  nodes
}
