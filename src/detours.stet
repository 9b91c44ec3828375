// Old bytes that are read from somewhere else, so that their own place can be overwritten.

import ./moves { Transfer }
import ./plans { Source, Step }

// The old bytes of `start..end` are to be read from another place.
pub data Detour { start: Size, end: Size, place: Place }
pub type Place = duplicate(Size) | scratch

// Returns the step that carries out a transfer whose source lies within the detour.
pub fn Detour.step_for(self, transfer: Transfer) -> Step {
  proved require @fits(1 << 56, 1 << 56) and @has(transfer.from)

  offset = transfer.from - @start
  match @place {
    :duplicate(address) => :direct(Transfer { ..transfer, from: address + offset })
    :scratch => :restore(Transfer { ..transfer, from: offset })
  }
}

pub spec fn Detour.has(self, at: Int) -> Bool { @start <= at < @end }

pub spec fn Detour.location(self, at: Int) -> Source {
  match @place {
    :duplicate(address) => :memory(address + at - @start)
    :scratch => :scratch(at - @start)
  }
}

pub spec fn Detour.fits(self, memory_size: Size, scratch_size: Size) -> Bool {
  @start < @end and match @place {
    :duplicate(address) => address + @end - @start <= memory_size
    :scratch => @end - @start <= scratch_size
  }
}

pub spec fn are_disjoint(detours: [Detour]) -> Bool {
  (every detour in detours { detour.start < detour.end }) and every j in 0..detours.size {
    every i in 0..j {
      detours[i].end <= detours[j].start or detours[j].end <= detours[i].start
    }
  }
}

pub spec fn are_in_order(detours: [Detour]) -> Bool {
  every j in 0..detours.size {
    every i in 0..j { detours[i].end <= detours[j].start }
  }
}

pub spec fn is_detoured(detours: [Detour], at: Int) -> Bool {
  any detour in detours { detour.has(at) }
}

// Where the old byte at this address is to be read.
pub spec fn location(detours: [Detour], at: Int) -> Source {
  opaque

  claim if is_detoured(detours, at) {
    any detour in detours { detour.has(at) and result == detour.location(at) }
  } else {
    result == :memory(at)
  }

  index = detours.find_where(detour => detour.has(at)) else return :memory(at)
  detours[index].location(at)
}

pub fn add_disjoint(edit detours: List<Detour>, detour: Detour) {
  proved require are_disjoint(detours) and detour.start < detour.end
  proved require every at in detour.start..detour.end { not is_detoured(detours, at) }
  claim are_disjoint(detours) and detours == old detours + [detour]
  claim every at: Int {
    is_detoured(detours, at) == (is_detoured(old detours, at) or detour.has(at))
  }

  prove every other in detours { not (other.has(detour.start) or detour.has(other.start)) }

  detours.push(detour)
}

pub fn sort_by_start(edit detours: List<Detour>) {
  proved require are_disjoint(detours)
  claim are_in_order(detours) and are_the_same(detours, old detours)

  detours.sort_by_int(detour => detour.start)
}

pub spec fn are_the_same(a: [Detour], b: [Detour]) -> Bool {
  (every detour in a { b.has(detour) })
    and every at: Int { is_detoured(a, at) == is_detoured(b, at) }
}
