// The two orders in which room may be made for the transfers, by saving to scratch. Either gives a
// correct plan, and `Scheduler.saving_order` picks one.
//
// A transfer that slides over itself takes one step if it gets a gap as wide as its slide, and very
// many if it gets a narrower one. The widest slide's gap often does for all the others, but a small
// field's may leave a table to creep.

import ./moves { Transfer }
import ./pending { Pending }

// A transfer that slides is a table unless an unfinished one is over this many times as long.
const table_ratio = 8

// These are the transfers' indexes, and none is left out.
pub spec fn is_order_of(owners: [Size], transfers: [Transfer]) -> Bool {
  (every owner in owners { owner < transfers.size })
    and every owner, _ in transfers { owners.has(owner) }
}

// The transfers that slide come first, from the widest slide down. The rest follow, longest first.
pub fn widest_first(transfers: [Transfer]) -> List<Size> {
  claim is_order_of(result, transfers)

  var by_slide = List<Ranked>(), by_size = List<Ranked>()
  for owner, t in transfers {
    invariant every ranked in by_slide + by_size { ranked.owner < owner }
    invariant every done in 0..owner {
      (any ranked in by_slide { ranked.owner == done })
        or any ranked in by_size { ranked.owner == done }
    }

    if t.slides() {
      by_slide.push(Ranked { owner, measure: t.shift().abs() })
    } else {
      by_size.push(Ranked { owner, measure: t.size })
    }
  }

  largest_first(by_slide) + largest_first(by_size)
}

data Ranked { owner: Size, measure: Size }

fn largest_first(take all: List<Ranked>) -> List<Size> {
  claim every owner: Size {
    result.has(owner) == any ranked in old all { ranked.owner == owner }
  }

  all.sort_by_int(ranked => -ranked.measure)
  all.map(ranked => ranked.owner)
}

// Moves the tables to the front, and otherwise keeps the order.
pub fn tables_first(order: [Size], pending: Pending) -> List<Size> {
  proved require is_order_of(order, pending.transfers)
  claim is_order_of(result, pending.transfers)

  least_size = longest_unfinished_slider(pending).ceil_div(table_ratio)
  order.filter(owner => is_table(pending.transfers[owner], least_size))
    + order.filter(owner => not is_table(pending.transfers[owner], least_size))
}

fn is_table(t: Transfer, least_size: Int) -> Bool { t.slides() and t.size >= least_size }

// Returns the size of the longest unfinished transfer that slides, or 0 if there's none.
fn longest_unfinished_slider(pending: Pending) -> Size {
  var longest: Size = 0
  for owner, t in pending.transfers {
    if t.slides() and not pending.is_finished(owner) { longest = max(longest, t.size) }
  }

  longest
}
