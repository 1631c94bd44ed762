// The rule for which window a crowded spot calls for, and what respacing it may change. It shares
// nothing with the search in window.stet, and none of it is compiled.

import ./density { meets_threshold }
import ./directory { Span }
import ./layout { between, distance, end_of, have_same_sizes, is_ordered, weight_of, weight_of_one }

// A spot where `needed` more bytes have to go, after the span at position `left`.
pub spec data Spot { spans: List<Span>, left: Int, needed: Int }

pub spec fn Spot.gap(self) -> Span {
  require 0 <= @left < @spans.size - 1

  between(@spans, @left, @left + 1)
}

// `window` is the one that the spot calls for, and in `spans`, everything outside it has the offset
// that it had. Only if no window is sparse enough has the region grown, to three times its load.
pub spec fn Spot.is_respaced(self, window: Span, spans: [Span]) -> Bool {
  opaque

  any right_wall in 0..@spans.size {
    any left_wall in 0..right_wall { @is_respaced_between(left_wall, right_wall, window, spans) }
  }
}

pub spec fn Spot.is_respaced_between(
  self,
  left_wall: Int,
  right_wall: Int,
  window: Span,
  spans: [Span],
) -> Bool {
  require 0 <= left_wall < right_wall < @spans.size

  @calls_for(left_wall, right_wall)
    and spans.size == @spans.size
    and if @is_sparse(left_wall, right_wall) {
      window == between(@spans, left_wall, right_wall) and every k, span in spans {
        left_wall < k < right_wall or span.offset == @spans[k].offset
      }
    } else {
      window.offset == 0
        and window.size == spans[right_wall].offset == 3 * @load(left_wall, right_wall)
    }
}

// The window is the smallest that's sparse enough, or there's none and it has all the fragments.
pub spec fn Spot.calls_for(self, left_wall: Int, right_wall: Int) -> Bool {
  opaque

  (@is_sparse(left_wall, right_wall) or (left_wall == 0 and right_wall == @spans.size - 1))
    and any level in 4..64 {
      @has_window(reach_at(level), left_wall, right_wall) and @is_dense_below(level)
    }
}

// The windows' reaches are the powers of two from 16 on. All of those below 2^level are too dense.
pub spec fn Spot.is_dense_below(self, level: Int) -> Bool {
  opaque

  every lower in 4..level {
    every left_wall in 0..@spans.size {
      every right_wall in 0..@spans.size {
        if @has_window(reach_at(lower), left_wall, right_wall) {
          not @is_sparse(left_wall, right_wall)
        }
      }
    }
  }
}

pub spec fn reach_at(level: Int) -> Int {
  require level >= 0

  1 << level
}

// The window between these two walls takes in all that it can on each side of the spot, up to a
// weight of `reach`.
pub spec fn Spot.has_window(self, reach: Int, left_wall: Int, right_wall: Int) -> Bool {
  middle = @left + 1
  0 <= left_wall < middle <= right_wall < @spans.size
    and weight_of(@spans, left_wall + 1, middle) <= reach
    and weight_of(@spans, middle, right_wall) <= reach
    and (left_wall == 0 or weight_of(@spans, left_wall, middle) > reach)
    and (right_wall == @spans.size - 1 or weight_of(@spans, middle, right_wall + 1) > reach)
}

pub spec fn Spot.is_sparse(self, left_wall: Int, right_wall: Int) -> Bool {
  0 <= left_wall < right_wall < @spans.size
    and meets_threshold(
      @load(left_wall, right_wall),
      distance(@spans, left_wall, right_wall),
      @spans[@spans.size - 1].offset,
    )
}

pub spec fn Spot.load(self, left_wall: Int, right_wall: Int) -> Int {
  weight_of(@spans, left_wall + 1, right_wall) + @needed
}

// If a window is too dense, so is each level up to `wider` that has the same one.
pub proof fn Spot.stays_dense(self, level: Int, wider: Int, left_wall: Int, right_wall: Int) {
  require level >= 4, @is_dense_below(level), not @is_sparse(left_wall, right_wall)
  require every same in level..wider { @has_window(reach_at(same), left_wall, right_wall) }

  claim @is_dense_below(wider)
}

// An empty fragment at the spot is too light to be a wall.
proof fn Spot.takes_in_empty(self, left_wall: Int, right_wall: Int) {
  require @calls_for(left_wall, right_wall)

  about @calls_for(left_wall, right_wall)

  claim 0 <= left_wall <= @left < right_wall < @spans.size
  claim if @left > 0 and @spans[@left].size == 0 { left_wall < @left }
}

// The window has the gap at the spot, and if the fragment there is empty, its other gap too.
pub proof fn Spot.window_has_gaps(self, window: Span, spans: [Span]) {
  require @is_respaced(window, spans), is_ordered(spans), have_same_sizes(@spans, spans)

  claim 0 <= @left < spans.size - 1
  claim window.offset <= end_of(spans[@left]) and spans[@left + 1].offset <= end_of(window)
  claim if @left > 0 and @spans[@left].size == 0 { window.offset <= end_of(spans[@left - 1]) }
}

// It's still a respacing of that window if the fragment at the spot then grows, or is put somewhere
// else after being emptied.
pub proof fn Spot.may_be_filled(self, window: Span, spans: [Span], filled: Span) {
  require @is_respaced(window, spans), 0 < @left < min(spans.size, @spans.size)
  require filled.offset == spans[@left].offset or @spans[@left].size == 0

  claim @is_respaced(window, spans.with_item_at(@left, filled))
}
