// Goes up through the addresses, and counts the transfers that read each one.

import ./moves { Transfer }

// A place where a source starts or ends.
data Edge { address: Int, is_start: Bool }

fn Edge.change(self) -> Int {
  if @is_start { 1 } else { -1 }
}

// How many sources have started and not yet ended at an address.
spec fn depth(edges: [Edge], at: Int) -> Int {
  edges.sum(edge => if edge.address <= at { edge.change() } else { 0 })
}

pub spec fn reader_count(transfers: [Transfer], at: Int) -> Int {
  transfers.count(t => t.reads(at))
}

spec fn are_edges_of(edges: [Edge], transfers: [Transfer]) -> Bool {
  (every at: Int { depth(edges, at) == reader_count(transfers, at) })
    and (every t in transfers {
      any edge in edges { edge.address == t.from }
    })
    and every t in transfers {
      any edge in edges { edge.address == t.from + t.size }
    }
}

pub type Sweep {
  pub readonly transfers: ProofOnly<List<Transfer>>,
  pub readonly readers: Int = 0,
  edges: List<Edge>,
  passed: Size = 0,  // How many of the edges it has gone by.
}
  claim are_edges_of(@edges, @transfers)
  claim every j in 0..@edges.size {
    every i in 0..j { @edges[i].address <= @edges[j].address }
  }
  claim @passed <= @edges.size and @readers == @edges[..@passed].sum(edge => edge.change())
  claim -@passed <= @readers <= @passed

pub spec fn Sweep.can_reach(self, address: Int) -> Bool {
  @passed == 0 or @edges[@passed - 1].address <= address
}

pub fn Sweep.new(transfers: [Transfer]) -> Sweep {
  claim result.transfers == transfers and result.can_reach(0)

  var edges = List<Edge>()
  for done, t in transfers {
    invariant are_edges_of(edges, transfers[..done])

    edges.push(Edge { address: t.from, is_start: true })
    edges.push(Edge { address: t.from + t.size, is_start: false })
  }

  edges.sort_by_int(edge => edge.address)
  Sweep { transfers: proof_only(transfers), edges }
}

// Counts the readers of this address, and returns the next address at which they may change.
pub fn Sweep.advance_to(edit self, address: Size) -> Int {
  proved require @can_reach(address)
  claim @transfers == old @transfers and @can_reach(address)
  claim address < result
  claim every at in address..result { @readers == reader_count(@transfers, at) }
  claim every t in @transfers {
    every at in address..result { t.reads(at) == t.reads(address) }
  }

  while @edges.get(@passed) is some(edge) and edge.address <= address {
    @readers += edge.change()
    @passed += 1
  }

  end = @edges.get(@passed)?.address else Int.max_value()
  prove every at in address..end { @readers == depth(@edges, at) } by {
    depth_between(@edges, @passed, at)
  }

  end
}

proof fn depth_between(edges: [Edge], passed: Size, at: Int) {
  require passed <= edges.size, every i, edge in edges { (edge.address <= at) == (i < passed) }
  claim depth(edges, at) == edges[..passed].sum(edge => edge.change())
}
