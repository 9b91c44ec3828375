// Finds the first or the last of a list of spans that overlaps a range. It keeps the addresses that
// each block of spans covers, so that a search only looks inside one block.

import ./addresses { Addresses, Span, is_in }

// A search tries each block and then each span in one. Blocks are large, since trying one misses
// the cache, and so costs as much as trying a hundred spans.
const block_size = 4096

pub type SpanIndex { pub readonly spans: List<Span>, blocks: List<Addresses> }
  claim @blocks.size == @spans.size.ceil_div(block_size)
  claim every block, covered in @blocks {
    every at: Int { covered.has(at) == is_in(spans_in(@spans, block), at) }
  }

pub fn SpanIndex.new(take spans: List<Span>) -> SpanIndex {
  blocks =
    List.filled_by(spans.size.ceil_div(block_size), block => Addresses(spans_in(spans, block)))
  SpanIndex { spans, blocks }
}

pub fn SpanIndex.find_first(self, start: Int, end: Int) -> Size? {
  claim if result is some(index) { index < @spans.size and @spans[index].overlaps(start, end) }
  claim every index, span in @spans {
    if span.overlaps(start, end) { result is some(first) and first <= index }
  }

  proof @overlaps_show_in_blocks(start, end)
  block = try @blocks.find_where(covered => covered.overlaps(start, end))
  offset = spans_in(@spans, block).find_where(span => span.overlaps(start, end)) else never
  block * block_size + offset
}

pub fn SpanIndex.find_last(self, start: Int, end: Int) -> Size? {
  claim if result is some(index) { index < @spans.size and @spans[index].overlaps(start, end) }
  claim every index, span in @spans {
    if span.overlaps(start, end) { result is some(last) and index <= last }
  }

  proof @overlaps_show_in_blocks(start, end)
  block = try @blocks.find_last_where(covered => covered.overlaps(start, end))
  offset = spans_in(@spans, block).find_last_where(span => span.overlaps(start, end)) else never
  block * block_size + offset
}

fn spans_in(spans: [Span], block: Size) -> [Span] {
  require block < spans.size.ceil_div(block_size)

  spans[block * block_size..].first_items(block_size)
}

proof fn SpanIndex.overlaps_show_in_blocks(self, start: Int, end: Int) {
  claim every index, span in @spans {
    if max(span.start, start) < min(span.end, end) {
      @blocks[index / block_size].has(max(span.start, start))
    }
  }
}
