// The words that claims use for a region's layout. None of this is compiled.
//
// A layout is a list of spans in document order. The first and the last are markers of no size, at
// the two ends of the region, and the rest are fragments.

import ./directory { Span }

// The spans are in order, from a marker at 0 to one at the end of the region.
pub spec fn is_layout(spans: [Span], capacity: Int) -> Bool {
  spans.size >= 2
    and is_ordered(spans)
    and end_of(spans[0]) == 0
    and spans[spans.size - 1].offset == capacity
    and spans[spans.size - 1].size == 0
}

// Each span ends before any later one begins.
pub spec fn is_ordered(spans: [Span]) -> Bool {
  opaque

  every k, span in spans {
    every j in 0..k { end_of(spans[j]) <= span.offset }
  }
}

pub spec fn end_of(span: Span) -> Int { span.offset + span.size }

// The bytes from the end of one span to the start of a later one, and how many they are.
pub spec fn between(spans: [Span], left: Int, right: Int) -> Span {
  require 0 <= left < right < spans.size

  offset = min(end_of(spans[left]), spans[right].offset)
  Span { offset, size: spans[right].offset - offset }
}

pub spec fn distance(spans: [Span], left: Int, right: Int) -> Int {
  require 0 <= left < right < spans.size

  spans[right].offset - end_of(spans[left])
}

pub spec fn bytes_at(bytes: [u8], span: Span) -> [u8] {
  if end_of(span) <= bytes.size { bytes[span.offset..end_of(span)] } else { [] }
}

// The bytes of each span.
pub spec fn contents_of(spans: [Span], bytes: [u8]) -> [List<u8>] {
  opaque

  claim result.size == spans.size
    and every k, contents in result { contents == bytes_at(bytes, spans[k]) }

  spans.map(span => bytes_at(bytes, span))
}

// The contents at the positions in `first..end`, one after another.
pub spec fn joined(contents: [List<u8>], first: Int, end: Int) -> [u8] {
  decreases max(end, 0)

  if 0 <= first < end <= contents.size {
    joined(contents, first, end - 1) + contents[end - 1]
  } else {
    []
  }
}

pub spec fn size_of(spans: [Span], first: Int, end: Int) -> Int {
  require 0 <= first <= end <= spans.size

  spans[first..end].sum(span => span.size)
}

// The total weight of the spans in `first..end`. An empty one weighs a byte.
pub spec fn weight_of(spans: [Span], first: Int, end: Int) -> Int {
  weight_before(spans, end) - weight_before(spans, first)
}

pub spec fn weight_before(spans: [Span], end: Int) -> Int {
  opaque

  if 0 < end <= spans.size {
    weight_before(spans, end - 1) + max(spans[end - 1].size, 1)
  } else {
    0
  }
}

// No byte outside the span has changed, though the region may have grown.
pub spec fn differ_only_in(span: Span, before: [u8], after: [u8]) -> Bool {
  after.size >= before.size
    and every i in 0..before.size { span.offset <= i < end_of(span) or after[i] == before[i] }
}

pub spec fn have_same_sizes(before: [Span], after: [Span]) -> Bool {
  after.size == before.size and every k, span in after { span.size == before[k].size }
}

// Only the spans between the walls have moved, and none has changed its size.
pub spec fn moves_only_between(
  left_wall: Int,
  right_wall: Int,
  before: [Span],
  after: [Span],
) -> Bool {
  after.size == before.size and every k, span in after {
    span.size == before[k].size and (left_wall < k < right_wall or span == before[k])
  }
}

pub spec fn inserted<T: Exact>(items: [T], k: Int, item: T) -> [T] {
  require 0 <= k <= items.size

  items[..k] + [item] + items[k..]
}

// The items, with a run of others put in at position `k`.
pub spec fn spliced<T: Exact>(items: [T], k: Int, run: [T]) -> [T] {
  require 0 <= k <= items.size

  items[..k] + run + items[k..]
}

// The items, without those at the positions in `first..end`.
pub spec fn cut<T: Exact>(items: [T], first: Int, end: Int) -> [T] {
  require 0 <= first <= end <= items.size

  items[..first] + items[end..]
}

pub spec fn with_offset(spans: [Span], k: Int, offset: Size) -> [Span] {
  require 0 <= k < spans.size

  spans.with_item_at(k, Span { offset, size: spans[k].size })
}

// A fragment can be rewritten anywhere between its neighbors, and no other is harmed.
pub proof fn write_keeps_others(spans: [Span], k: Int, span: Span, before: [u8], after: [u8]) {
  require is_layout(spans, before.size), 0 < k < spans.size - 1
  require end_of(spans[k - 1]) <= span.offset, end_of(span) <= spans[k + 1].offset
  require after.size == before.size, differ_only_in(span, before, after)

  spec changed = spans.with_item_at(k, span)

  claim is_layout(changed, after.size)
  claim contents_of(changed, after)
    == contents_of(spans, before).with_item_at(k, bytes_at(after, span))
}

// A fragment can be written anywhere in a gap, and no other is harmed.
pub proof fn insert_keeps_others(spans: [Span], k: Int, span: Span, before: [u8], after: [u8]) {
  require is_layout(spans, before.size), 0 < k < spans.size
  require end_of(spans[k - 1]) <= span.offset, end_of(span) <= spans[k].offset
  require after.size == before.size, differ_only_in(span, before, after)

  spec changed = inserted(spans, k, span)

  claim is_layout(changed, after.size)
  claim contents_of(changed, after)
    == inserted(contents_of(spans, before), k, bytes_at(after, span))
}

pub proof fn joined_in_two(contents: [List<u8>], first: Int, middle: Int, end: Int) {
  require 0 <= first <= middle <= end <= contents.size

  claim joined(contents, first, end)
    == joined(contents, first, middle) + joined(contents, middle, end)
}

pub proof fn joined_size(spans: [Span], bytes: [u8], first: Int, end: Int) {
  require is_layout(spans, bytes.size), 0 <= first <= end <= spans.size
  decreases end

  claim joined(contents_of(spans, bytes), first, end).size == size_of(spans, first, end)

  if first < end { joined_size(spans, bytes, first, end - 1) }
}

// A run of spans is no bigger than the part of the region up to its end.
pub proof fn sizes_fit(spans: [Span], first: Int, end: Int) {
  require is_ordered(spans), 0 <= first < end <= spans.size
  decreases end

  claim size_of(spans, first, end) <= end_of(spans[end - 1])

  if first < end - 1 { sizes_fit(spans, first, end - 1) }
}

pub proof fn contents_fit(spans: [Span], bytes: [u8]) {
  require is_layout(spans, bytes.size)

  claim contents_of(spans, bytes).sum(contents => contents.size) <= bytes.size

  sizes_fit(spans, 0, spans.size)
}

pub proof fn weight_of_one(spans: [Span], k: Int) {
  require 0 <= k < spans.size

  claim weight_of(spans, k, k + 1) == max(spans[k].size, 1)
}

pub proof fn weight_is_at_least_count(spans: [Span], first: Int, end: Int) {
  require 0 <= first <= end <= spans.size
  decreases end

  about weight_before(spans, first), weight_before(spans, end)

  claim weight_of(spans, first, end) >= end - first

  if first < end { weight_is_at_least_count(spans, first, end - 1) }
}

pub proof fn weight_is_near_size(spans: [Span], first: Int, end: Int) {
  require 0 <= first <= end <= spans.size
  decreases end

  claim weight_of(spans, first, end) <= size_of(spans, first, end) + end - first

  if first < end { weight_is_near_size(spans, first, end - 1) }
}

pub proof fn weights_go_by_sizes(before: [Span], after: [Span]) {
  require have_same_sizes(before, after)

  claim every end in 0..=after.size { weight_before(after, end) == weight_before(before, end) }
}

pub proof fn weights_fit(spans: [Span], end: Int) {
  require is_ordered(spans), 0 <= end <= spans.size
  decreases end

  claim 0 <= weight_before(spans, end) <= if end == 0 { 0 } else { end_of(spans[end - 1]) + end }

  if end > 0 { weights_fit(spans, end - 1) }
}
