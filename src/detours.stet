// Old bytes that are read from somewhere else, so that their own place can be overwritten.

import sorted { SortedMap }
import ./moves { Shift, Transfer, max_address }
import ./plans { Source, Step }

// The old bytes of `start..end` are to be read from another place.
pub data Detour { start: Size, end: Size, place: Place }

pub type Place =
  | duplicate(Shift)  // They lie this far away in the memory.
  | scratch

// Returns the step that carries out a transfer whose source lies within the detour.
pub fn Detour.step_for(self, transfer: Transfer) -> Step {
  proved require @fits(max_address, max_address) and @has(transfer.from)

  match @place {
    :duplicate(shift) => :direct(Transfer { ..transfer, from: transfer.from + shift })
    :scratch => :restore(Transfer { ..transfer, from: transfer.from - @start })
  }
}

pub spec fn Detour.has(self, at: Int) -> Bool { @start <= at < @end }

pub spec fn Detour.location(self, at: Int) -> Source {
  match @place {
    :duplicate(shift) => :memory(at + shift)
    :scratch => :scratch(at - @start)
  }
}

pub spec fn Detour.fits(self, memory_size: Size, scratch_size: Size) -> Bool {
  @start < @end and match @place {
    :duplicate(shift) => 0 <= @start + shift and @end + shift <= memory_size
    :scratch => @end - @start <= scratch_size
  }
}

// Whether the detour starts where `lower` ends, and so does the duplicate that it leads to.
fn Detour.continues(self, lower: Detour) -> Bool {
  @start == lower.end and @place == lower.place and @place is :duplicate(_)
}

pub type Detours { by_end: SortedMap<Int, Detour> }
  claim is_orderly(@by_end)

// No detour is empty, and no two overlap.
spec fn is_orderly(by_end: SortedMap<Int, Detour>) -> Bool {
  opaque

  entries = by_end.entries()
  by_end.is_valid()
    and (every a in entries {
      a.key == a.value.end and a.value.fits(max_address, max_address)
    })
    and every a in entries {
      every b in entries { a.key >= b.key or a.key <= b.value.start }
    }
}

// Where a detour leads from this address, if one does.
pub spec fn Detours.at(self, at: Int) -> Source? {
  opaque

  index = @by_end.entries().find_where(entry => entry.value.has(at)) else return none
  @by_end.entries()[index].value.location(at)
}

pub spec fn Detours.has(self, at: Int) -> Bool { @at(at) is not none }

pub spec fn Detours.is_empty(self) -> Bool {
  every at: Int { not @has(at) }
}

// Where the old byte at this address is to be read.
pub spec fn Detours.location(self, at: Int) -> Source { @at(at) else :memory(at) }

pub spec fn Detours.holds(self, detour: Detour) -> Bool {
  detour.fits(max_address, max_address)
    and every at in detour.start..detour.end { @at(at) == detour.location(at) }
}

pub spec fn Detours.has_added(self, before: Detours, detour: Detour) -> Bool {
  every at: Int {
    @at(at) == if detour.has(at) { detour.location(at) } else { before.at(at) }
  }
}

pub spec fn Detours.has_added_all(self, before: Detours, added: [Detour]) -> Bool {
  (every detour in added { @holds(detour) }) and every at: Int {
    @at(at) == before.at(at) or (not before.has(at) and any detour in added { detour.has(at) })
  }
}

proof fn Detours.entries_are_held(self) {
  spec entries = @by_end.entries()

  claim @by_end.is_valid()
  claim every entry in entries { entry.key == entry.value.end and @holds(entry.value) }
  claim every at: Int {
    @has(at) == any entry in entries { entry.value.has(at) }
  }
}

pub fn Detours.new() -> Detours {
  claim result.is_empty()

  Detours { by_end: SortedMap() }
}

pub fn Detours.clear(edit self) {
  claim @is_empty()

  @by_end.clear()
}

// Returns the first detour that has a byte at or above the address.
pub fn Detours.first_from(self, address: Size) -> Detour? {
  claim if result is some(detour) { @holds(detour) and address < detour.end }
  claim if result is some(detour) { @by_end.get(detour.end) == detour }
  claim every at: Int {
    if address <= at and @has(at) { result is some(detour) and detour.start <= at }
  }

  proof @entries_are_held()
  var above = @by_end.iter().greater_than(address)
  (try above.next()).value
}

// Neighbors that lead to one duplicate become one detour. Otherwise each of many readers would take
// a step for each of them, and those steps would fill the memory before they were joined.
pub fn Detours.add(edit self, detour: Detour) {
  proved require detour.fits(max_address, max_address)
  proved require every at in detour.start..detour.end { not @has(at) }
  claim @has_added(old self, detour)

  var whole = detour
  if detour.place is :duplicate(_) {
    if @first_from(whole.end) is some(upper) and upper.continues(whole) {
      @remove(upper)
      whole.end = upper.end
    }

    proof @entries_are_held()
    if @by_end.get(whole.start) is some(lower) and whole.continues(lower) {
      whole = Detour { ..lower, end: whole.end }
      @remove(lower)
    }
  }

  @insert(whole)
}

pub fn Detours.add_all(edit self, added: [Detour]) {
  proved require every detour in added { detour.fits(max_address, max_address) }
  proved require every j in 0..added.size {
    every i in 0..j { added[j].end <= added[i].start }
  }

  proved require every at: Int {
    not (@has(at) and any detour in added { detour.has(at) })
  }

  claim @has_added_all(old self, added)

  for done, detour in added {
    invariant @has_added_all(old self, added[..done])

    @add(detour)
  }
}

fn Detours.insert(edit self, detour: Detour) {
  proved require detour.fits(max_address, max_address)
  proved require every at in detour.start..detour.end { not @has(at) }
  claim @has_added(old self, detour)

  proof @entries_are_held()
  prove not @has(detour.start)
  _ = @by_end.put(detour.end, detour)
}

fn Detours.remove(edit self, detour: Detour) {
  proved require @by_end.is_valid() and @by_end.get(detour.end) == detour
  claim every at: Int {
    @at(at) == if detour.has(at) { none } else { (old self).at(at) }
  }

  proof @entries_are_held()
  _ = @by_end.remove(detour.end)
  proof @entries_are_held()
}
