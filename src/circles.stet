// Finds the transfers that wait for each other in a circle.

import graph { Graph }
import ./moves { Transfer }

// A Graph panics if it's given more nodes than this.
const graph_limit = 1 << 30

type Limit = Int where 0 <= it <= graph_limit

// Says, for each transfer, whether it waits for a chain of others that leads back to it. Any other
// transfer comes free as a whole, sooner or later, so it never has to be split.
//
// If there are too many to search, it lets every transfer be split, which can only cost more steps.
pub fn may_split(transfers: [Transfer], limit: Limit = graph_limit) -> List<Bool> {
  claim result.size == transfers.size

  if transfers.size > limit { return List.filled(transfers.size, true) }
  reads = read_graph(transfers)
  components = reads.strongly_connected_components()
  var flags = List.filled(transfers.size, false)
  for node in 0..transfers.size { flags[node] = reads.is_on_cycle(components, node) }
  flags
}

// Returns a graph that leads from each transfer to the others whose destinations it reads.
fn read_graph(transfers: [Transfer]) -> Graph {
  proved require transfers.size <= graph_limit
  claim result.node_count == transfers.size

  // A search panics, in `Graph.checked`, unless every edge leads to a node.
  claim result.targets.all(owner => owner < transfers.size)

  var reads = Graph()
  for reader, t in transfers {
    invariant reads.node_count == reader
    invariant reads.targets.all(owner => owner < transfers.size)

    first = transfers.partition_point(other => other.to + other.size <= t.from)
    for owner in first..transfers.size {
      if transfers[owner].to >= t.from + t.size { break }
      if owner != reader { reads.add(owner) }
    }

    reads.end_node()
  }

  reads
}
