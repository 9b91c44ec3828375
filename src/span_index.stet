// Finds the first or the last of a list of spans that overlaps a range. It keeps the addresses that
// each block of spans covers, so that a search only looks inside one block.

import ./addresses { Addresses, Span }

// A search tries each block and then each span in one. Blocks are large, since trying one misses
// the cache, and so costs as much as trying a hundred spans.
const block_size = 4096

pub type SpanIndex { spans: List<Span>, blocks: List<Addresses> }

pub fn SpanIndex.new(take spans: List<Span>) -> SpanIndex {
  blocks =
    List.filled_by(spans.size.ceil_div(block_size), block => Addresses(spans_in(spans, block)))
  SpanIndex { spans, blocks }
}

pub fn SpanIndex.find_first(self, start: Int, end: Int) -> Size? {
  block = try @blocks.find_where(addresses => addresses.overlaps(start, end))
  offset = spans_in(@spans, block).find_where(span => span.overlaps(start, end)) else never
  block * block_size + offset
}

pub fn SpanIndex.find_last(self, start: Int, end: Int) -> Size? {
  block = try @blocks.find_last_where(addresses => addresses.overlaps(start, end))
  offset = spans_in(@spans, block).find_last_where(span => span.overlaps(start, end)) else never
  block * block_size + offset
}

fn spans_in(spans: [Span], block: Size) -> [Span] {
  spans[block * block_size..].first_items(block_size)
}
