// The words that claims use for a region's layout. None of this is compiled.
//
// A layout is a list of spans in document order. The first and the last are markers of no size, at
// the two ends of the region, and the rest are fragments.

import ./density { meets_threshold }
import ./directory { Span }

pub spec fn inserted<T: Exact>(items: [T], k: Int, item: T) -> [T] {
  require 0 <= k <= items.size

  items[..k] + [item] + items[k..]
}

pub spec fn with_offset(spans: [Span], k: Int, offset: Size) -> [Span] {
  require 0 <= k < spans.size

  spans.with_item_at(k, Span { offset, size: spans[k].size })
}

pub spec fn end_of(span: Span) -> Int { span.offset + span.size }

// Each span ends before any later one begins.
pub spec fn is_ordered(spans: [Span]) -> Bool {
  opaque

  every k, span in spans {
    every j in 0..k { end_of(spans[j]) <= span.offset }
  }
}

// The number of bytes from the end of one span to the start of a later one.
pub spec fn distance(spans: [Span], left: Int, right: Int) -> Int {
  require 0 <= left < right < spans.size

  spans[right].offset - end_of(spans[left])
}

pub spec fn between(spans: [Span], left: Int, right: Int) -> Span {
  require 0 <= left < right < spans.size

  offset = min(end_of(spans[left]), spans[right].offset)
  Span { offset, size: spans[right].offset - offset }
}

pub spec fn size_of(spans: [Span], first: Int, end: Int) -> Int {
  require 0 <= first <= end <= spans.size

  spans[first..end].sum(span => span.size)
}

// The total weight of the spans in `first..end`.
pub spec fn weight_of(spans: [Span], first: Int, end: Int) -> Int {
  weight_before(spans, end) - weight_before(spans, first)
}

pub spec fn weight_before(spans: [Span], end: Int) -> Int {
  opaque

  if 0 < end <= spans.size {
    weight_before(spans, end - 1) + max(spans[end - 1].size, 1)
  } else {
    0
  }
}

pub proof fn weight_of_one(spans: [Span], k: Int) {
  require 0 <= k < spans.size

  claim weight_of(spans, k, k + 1) == max(spans[k].size, 1)
}

pub proof fn weight_is_at_least_count(spans: [Span], first: Int, end: Int) {
  require 0 <= first <= end <= spans.size
  decreases end

  about weight_before(spans, first), weight_before(spans, end)

  claim weight_of(spans, first, end) >= end - first

  if first < end {
    weight_is_at_least_count(spans, first, end - 1)
    weight_of_one(spans, end - 1)
  }
}

// A spot where `needed` more bytes have to go, after the span at position `left`.
pub spec data Spot { spans: List<Span>, left: Int, needed: Int }

// The window between these two walls takes in all that it can on each side of the spot, up to a
// weight of `reach`.
pub spec fn Spot.has_window(self, reach: Int, left_wall: Int, right_wall: Int) -> Bool {
  middle = @left + 1
  0 <= left_wall < middle <= right_wall < @spans.size
    and weight_of(@spans, left_wall + 1, middle) <= reach
    and weight_of(@spans, middle, right_wall) <= reach
    and (left_wall == 0 or weight_of(@spans, left_wall, middle) > reach)
    and (right_wall == @spans.size - 1 or weight_of(@spans, middle, right_wall + 1) > reach)
}

pub spec fn Spot.load(self, left_wall: Int, right_wall: Int) -> Int {
  weight_of(@spans, left_wall + 1, right_wall) + @needed
}

pub spec fn Spot.is_sparse(self, left_wall: Int, right_wall: Int) -> Bool {
  0 <= left_wall < right_wall < @spans.size
    and meets_threshold(
      @load(left_wall, right_wall),
      distance(@spans, left_wall, right_wall),
      @spans[@spans.size - 1].offset,
    )
}

// The windows' reaches are the powers of two from 16 on. All of those below 2^level are too dense.
pub spec fn Spot.is_dense_below(self, level: Int) -> Bool {
  opaque

  every lower in 4..level {
    every left_wall in 0..@spans.size {
      every right_wall in 0..@spans.size {
        if @has_window(reach_at(lower), left_wall, right_wall) {
          not @is_sparse(left_wall, right_wall)
        }
      }
    }
  }
}

pub spec fn reach_at(level: Int) -> Int {
  require level >= 0

  1 << level
}

// The window is the smallest that's sparse enough, or there's none and it has all the fragments.
pub spec fn Spot.calls_for(self, left_wall: Int, right_wall: Int) -> Bool {
  opaque

  (@is_sparse(left_wall, right_wall) or (left_wall == 0 and right_wall == @spans.size - 1))
    and any level in 4..64 {
      @has_window(reach_at(level), left_wall, right_wall) and @is_dense_below(level)
    }
}

// If a window is too dense, so is each level up to `wider` that has the same one.
pub proof fn stays_dense(spot: Spot, level: Int, wider: Int, left_wall: Int, right_wall: Int) {
  require level >= 4, spot.is_dense_below(level), not spot.is_sparse(left_wall, right_wall)
  require every same in level..wider { spot.has_window(reach_at(same), left_wall, right_wall) }

  claim spot.is_dense_below(wider)
}

// The spans are in order, from a marker at 0 to one at the end of the region.
pub spec fn is_layout(spans: [Span], capacity: Int) -> Bool {
  spans.size >= 2
    and is_ordered(spans)
    and end_of(spans[0]) == 0
    and spans[spans.size - 1].offset == capacity
    and spans[spans.size - 1].size == 0
}

pub spec fn bytes_at(bytes: [u8], span: Span) -> [u8] {
  if end_of(span) <= bytes.size { bytes[span.offset..end_of(span)] } else { [] }
}

// The bytes of each span.
pub spec fn contents_of(spans: [Span], bytes: [u8]) -> [List<u8>] {
  opaque

  claim result.size == spans.size
    and every k, contents in result { contents == bytes_at(bytes, spans[k]) }

  spans.map(span => bytes_at(bytes, span))
}

// No byte outside the span has changed, though the region may have grown.
pub spec fn differ_only_in(span: Span, before: [u8], after: [u8]) -> Bool {
  after.size >= before.size
    and every i in 0..before.size { span.offset <= i < end_of(span) or after[i] == before[i] }
}

// Only the spans between the walls have moved, and none has changed its size.
pub spec fn moves_only_between(
  left_wall: Int,
  right_wall: Int,
  before: [Span],
  after: [Span],
) -> Bool {
  after.size == before.size and every k, span in after {
    span.size == before[k].size and (left_wall < k < right_wall or span == before[k])
  }
}

// A fragment can be rewritten anywhere between its neighbors, and no other is harmed.
pub proof fn write_keeps_others(spans: [Span], k: Int, span: Span, before: [u8], after: [u8]) {
  require is_layout(spans, before.size), 0 < k < spans.size - 1
  require end_of(spans[k - 1]) <= span.offset, end_of(span) <= spans[k + 1].offset
  require after.size == before.size, differ_only_in(span, before, after)

  spec changed = spans.with_item_at(k, span)

  claim is_layout(changed, after.size)
  claim contents_of(changed, after)
    == contents_of(spans, before).with_item_at(k, bytes_at(after, span))

  prove every j, other in spans { j == k or bytes_at(after, other) == bytes_at(before, other) }
}

pub spec fn Spot.gap(self) -> Span {
  require 0 <= @left < @spans.size - 1

  between(@spans, @left, @left + 1)
}

// `window` is the one that the spot calls for, and in `spans`, everything outside it has the offset
// that it had. Only if no window is sparse enough has the region grown, to three times its load.
pub spec fn Spot.is_respaced(self, window: Span, spans: [Span]) -> Bool {
  opaque

  any right_wall in 0..@spans.size {
    any left_wall in 0..right_wall { @is_respaced_between(left_wall, right_wall, window, spans) }
  }
}

pub spec fn Spot.is_respaced_between(
  self,
  left_wall: Int,
  right_wall: Int,
  window: Span,
  spans: [Span],
) -> Bool {
  require 0 <= left_wall < right_wall < @spans.size

  @calls_for(left_wall, right_wall)
    and spans.size == @spans.size
    and if @is_sparse(left_wall, right_wall) {
      window == between(@spans, left_wall, right_wall) and every k, span in spans {
        left_wall < k < right_wall or span.offset == @spans[k].offset
      }
    } else {
      window.offset == 0
        and window.size == spans[right_wall].offset == 3 * @load(left_wall, right_wall)
    }
}

// A fragment can be written anywhere in a gap, and no other is harmed.
pub proof fn insert_keeps_others(spans: [Span], k: Int, span: Span, before: [u8], after: [u8]) {
  require is_layout(spans, before.size), 0 < k < spans.size
  require end_of(spans[k - 1]) <= span.offset, end_of(span) <= spans[k].offset
  require after.size == before.size, differ_only_in(span, before, after)

  spec changed = inserted(spans, k, span)

  claim is_layout(changed, after.size)
  claim contents_of(changed, after)
    == inserted(contents_of(spans, before), k, bytes_at(after, span))

  prove every other in spans { bytes_at(after, other) == bytes_at(before, other) }
}

pub proof fn weights_go_by_sizes(before: [Span], after: [Span]) {
  require have_same_sizes(before, after)

  claim every end in 0..=after.size { weight_before(after, end) == weight_before(before, end) }
}

// An empty fragment at the spot is too light to be a wall.
proof fn Spot.takes_in_empty(self, left_wall: Int, right_wall: Int) {
  require @calls_for(left_wall, right_wall)

  about @calls_for(left_wall, right_wall)

  claim 0 <= left_wall <= @left < right_wall < @spans.size
  claim if @left > 0 and @spans[@left].size == 0 { left_wall < @left }

  weight_of_one(@spans, @left)
}

// The window has the gap at the spot, and if the fragment there is empty, its other gap too.
pub proof fn Spot.window_has_gaps(self, window: Span, spans: [Span]) {
  require @is_respaced(window, spans), is_ordered(spans), have_same_sizes(@spans, spans)

  claim 0 <= @left < spans.size - 1
  claim window.offset <= end_of(spans[@left]) and spans[@left + 1].offset <= end_of(window)
  claim if @left > 0 and @spans[@left].size == 0 { window.offset <= end_of(spans[@left - 1]) }
}

// It's still a respacing of that window if the fragment at the spot then grows, or is put somewhere
// else after being emptied.
pub proof fn Spot.may_be_filled(self, window: Span, spans: [Span], filled: Span) {
  require @is_respaced(window, spans), 0 < @left < min(spans.size, @spans.size)
  require filled.offset == spans[@left].offset or @spans[@left].size == 0

  claim @is_respaced(window, spans.with_item_at(@left, filled))

  prove every right_wall in 0..@spans.size {
    every left_wall in 0..right_wall {
      if @is_respaced_between(left_wall, right_wall, window, spans) {
        @is_respaced_between(left_wall, right_wall, window, spans.with_item_at(@left, filled))
      }
    }
  }
}

pub spec fn have_same_sizes(before: [Span], after: [Span]) -> Bool {
  after.size == before.size and every k, span in after { span.size == before[k].size }
}

// The contents at the positions in `first..end`, one after another.
pub spec fn joined(contents: [List<u8>], first: Int, end: Int) -> [u8] {
  decreases max(end, 0)

  if 0 <= first < end <= contents.size {
    joined(contents, first, end - 1) + contents[end - 1]
  } else {
    []
  }
}

pub proof fn joined_in_two(contents: [List<u8>], first: Int, middle: Int, end: Int) {
  require 0 <= first <= middle <= end <= contents.size

  claim joined(contents, first, end)
    == joined(contents, first, middle) + joined(contents, middle, end)
}

pub proof fn joined_size(spans: [Span], bytes: [u8], first: Int, end: Int) {
  require is_layout(spans, bytes.size), 0 <= first <= end <= spans.size
  decreases end

  claim joined(contents_of(spans, bytes), first, end).size == size_of(spans, first, end)

  if first < end { joined_size(spans, bytes, first, end - 1) }
}

// A run of spans is no bigger than the part of the region up to its end.
pub proof fn sizes_fit(spans: [Span], first: Int, end: Int) {
  require is_ordered(spans), 0 <= first < end <= spans.size
  decreases end

  claim size_of(spans, first, end) <= end_of(spans[end - 1])

  if first < end - 1 { sizes_fit(spans, first, end - 1) }
}

pub proof fn contents_fit(spans: [Span], bytes: [u8]) {
  require is_layout(spans, bytes.size)

  claim contents_of(spans, bytes).sum(contents => contents.size) <= bytes.size

  sizes_fit(spans, 0, spans.size)
}

pub proof fn weights_fit(spans: [Span], end: Int) {
  require is_ordered(spans), 0 <= end <= spans.size
  decreases end

  claim 0 <= weight_before(spans, end) <= if end == 0 { 0 } else { end_of(spans[end - 1]) + end }

  if end > 0 {
    weights_fit(spans, end - 1)
    weight_of_one(spans, end - 1)
  }
}
