// Finds the transfers that wait for each other in a circle.
//
// A circle is of whole ranges, and a cycle is of single bytes. Every cycle through several
// transfers lies on a circle, but a circle may have no cycle, and then splitting its transfers is
// enough. Only a cycle needs a duplicate or scratch.

import graph { Graph }
import ./moves { Transfer }

// A Graph panics if it's given more than 2^30 nodes, and some of them are needed for groups.
const graph_limit = 1 << 29
const group_size = 8

type TransferCount = Int where 0 <= it <= graph_limit

pub data Circles {
  // Whether each transfer waits for a chain of others that leads back to it. Any other transfer
  // comes free as a whole, sooner or later, so it never has to be split.
  may_split: List<Bool>,

  // The transfers' indexes. Each comes before those that it waits for, unless they share a circle.
  last_to_first: List<Size>,
}

// If there are too many to search, it lets every transfer be split, which can only cost more steps.
pub fn find(transfers: [Transfer], limit: TransferCount = graph_limit) -> Circles {
  claim result.may_split.size == transfers.size
  claim every owner in result.last_to_first { owner < transfers.size }

  count = transfers.size
  if count > limit {
    return Circles {
      may_split: List.filled(count, true),
      last_to_first: List.filled_by(count, owner => Size(owner)),
    }
  }

  reads = read_graph(transfers)
  components = reads.strongly_connected_components()
  Circles {
    may_split: List.filled_by(count, node => reads.is_on_cycle(components, node)),
    last_to_first: components.order.filter(node => node < count).map(node => Size(node)),
  }
}

// Returns a graph that leads from each transfer to the others whose destinations it reads.
//
// An edge for each such pair could take gigabytes. So the nodes after the transfers' each lead to a
// group of neighboring nodes, which may be groups themselves, and a few edges reach a long range.
fn read_graph(transfers: [Transfer]) -> Graph {
  spec node_count = transfers.size + transfers.size / (group_size - 1)

  proved require transfers.size <= graph_limit
  claim result.node_count == node_count

  // A search panics, in `Graph.checked`, unless every edge leads to a node.
  claim result.targets.all(node => node < node_count)

  count = transfers.size
  var reads = Graph()
  for reader, t in transfers {
    first = transfers.partition_point(other => other.to + other.size <= t.from)

    // Most sources are short, so a walk misses the cache less than a second search would.
    var end = first
    while end < count and transfers[end].to < t.from + t.size { end += 1 }
    add_edges(edit reads, first, min(end, reader), count)
    add_edges(edit reads, max(first, reader + 1), end, count)
    reads.end_node()
  }

  for group in 0..count / (group_size - 1) {
    for member in 0..group_size { reads.add(group * group_size + member) }
    reads.end_node()
  }

  reads
}

// Adds edges that lead to the transfers in `first..end`, of which there are `count` in all.
fn add_edges(edit reads: Graph, first: Size, end: Size, count: TransferCount) {
  spec node_count = count + count / (group_size - 1)

  proved require end <= count and reads.targets.all(node => node < node_count)
  claim reads.node_count == old reads.node_count and reads.targets.all(node => node < node_count)

  var low = first, high = end
  while low < high {
    invariant high <= node_count and reads.node_count == old reads.node_count
    decreases high - low

    if low % group_size != 0 {
      reads.add(low)
      low += 1
    } else if high % group_size != 0 {
      high -= 1
      reads.add(high)
    } else {
      low = count + low / group_size
      high = count + high / group_size
    }
  }
}
