// Old bytes that are read from somewhere else, so that their own place can be overwritten.

import ./moves { Shift, Transfer, max_address }
import ./plans { Source, Step }
import ./range_map { Range, RangeMap }

// The old bytes of `start..end` are to be read from another place.
pub data Detour { start: Size, end: Size, place: Place }

pub type Place =
  | duplicate(Shift)  // They lie this far away in the memory.
  | scratch

// Returns the step that carries out a transfer whose source lies within the detour.
pub fn Detour.step_for(self, transfer: Transfer) -> Step {
  proved require @fits(max_address, max_address) and @has(transfer.from)

  match @place {
    :duplicate(shift) => :direct(Transfer { ..transfer, from: transfer.from + shift })
    :scratch => :restore(Transfer { ..transfer, from: transfer.from - @start })
  }
}

pub spec fn Detour.has(self, at: Int) -> Bool { @start <= at < @end }

pub spec fn Detour.location(self, at: Int) -> Source {
  match @place {
    :duplicate(shift) => :memory(at + shift)
    :scratch => :scratch(at - @start)
  }
}

pub spec fn Detour.fits(self, memory_size: Size, scratch_size: Size) -> Bool {
  @start < @end and match @place {
    :duplicate(shift) => 0 <= @start + shift and @end + shift <= memory_size
    :scratch => @end - @start <= scratch_size
  }
}

// Whether the detour starts where `lower` ends, and so does the duplicate that it leads to.
fn Detour.continues(self, lower: Detour) -> Bool {
  @start == lower.end and @place == lower.place and @place is :duplicate(_)
}

pub type Detours { ranges: RangeMap<Place> }
  claim every at: Int {
    if @ranges.at(at) is some(range) { detour_of(range).fits(max_address, max_address) }
  }

fn detour_of(range: Range<Place>) -> Detour {
  Detour { start: range.start, end: range.end, place: range.value }
}

// Where a detour leads from this address, if one does.
pub spec fn Detours.at(self, at: Int) -> Source? {
  opaque

  detour_of(try @ranges.at(at)).location(at)
}

pub spec fn Detours.has(self, at: Int) -> Bool { @at(at) is not none }

pub spec fn Detours.is_empty(self) -> Bool {
  every at: Int { not @has(at) }
}

// Where the old byte at this address is to be read.
pub spec fn Detours.location(self, at: Int) -> Source { @at(at) else :memory(at) }

pub spec fn Detours.holds(self, detour: Detour) -> Bool {
  detour.fits(max_address, max_address)
    and every at in detour.start..detour.end { @at(at) == detour.location(at) }
}

pub spec fn Detours.has_added(self, before: Detours, detour: Detour) -> Bool {
  every at: Int {
    @at(at) == if detour.has(at) { detour.location(at) } else { before.at(at) }
  }
}

pub spec fn Detours.has_added_all(self, before: Detours, added: [Detour]) -> Bool {
  (every detour in added { @holds(detour) }) and every at: Int {
    @at(at) == before.at(at) or (not before.has(at) and any detour in added { detour.has(at) })
  }
}

pub fn Detours.new() -> Detours {
  claim result.is_empty()

  Detours { ranges: RangeMap() }
}

pub fn Detours.clear(edit self) {
  claim @is_empty()

  @ranges.clear()
}

// Returns the first detour that has a byte at or above the address.
pub fn Detours.first_from(self, address: Size) -> Detour? {
  claim if result is some(detour) { @holds(detour) and address < detour.end }
  claim every at: Int {
    if address <= at and @has(at) { result is some(detour) and detour.start <= at }
  }

  detour_of(try @ranges.first_from(address))
}

// Neighbors that lead to one duplicate become one detour. Otherwise each of many readers would take
// a step for each of them, and those steps would fill the memory before they were joined.
pub fn Detours.add(edit self, detour: Detour) {
  proved require detour.fits(max_address, max_address)
  proved require every at in detour.start..detour.end { not @has(at) }
  claim @has_added(old self, detour)

  var whole = detour
  if detour.place is :duplicate(_) {
    if @ranges.first_from(whole.end) is some(upper) and detour_of(upper).continues(whole) {
      whole.end = @ranges.remove(upper.end).end
    }

    if @ranges.ending_at(whole.start) is some(lower) and whole.continues(detour_of(lower)) {
      whole.start = @ranges.remove(lower.end).start
    }
  }

  @ranges.add(Range { start: whole.start, end: whole.end, value: whole.place })
}

pub fn Detours.add_all(edit self, added: [Detour]) {
  proved require every detour in added { detour.fits(max_address, max_address) }
  proved require every j in 0..added.size {
    every i in 0..j { added[j].end <= added[i].start }
  }

  proved require every at: Int {
    not (@has(at) and any detour in added { detour.has(at) })
  }

  claim @has_added_all(old self, added)

  for detour in added { @add(detour) }
}
