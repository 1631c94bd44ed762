// Finds the window to respace around a crowded spot, and moves its fragments.
//
// Windows are centered on the spot, and not aligned to powers of two as in the usual packed memory
// array. A long fragment would straddle aligned ones, and could be moved for a few bytes' sake.

import ./cache { cache_line }
import ./copying { block_size }
import ./crowding { Spot, reach_at }
import ./density { Extra, Load, NarrowSpread, Plan, Spread, weight }
import ./directory { Cursor, Directory, Span, Visited }
import ./layout {
  bytes_at, contents_of, differ_only_in, distance, end_of, is_layout, is_ordered,
  moves_only_between, weight_of, weight_of_one,
}
import ./limits

part window_model

// How much weight the smallest window may take in on each side. It doubles for each wider one.
const first_reach = 16

// A run of neighboring fragments, with the gaps between them and at both ends.
pub data Window {
  // The entries just outside the window, which stay where they are.
  left_wall: Cursor,
  right_wall: Cursor,
  load: Load,
}

// Returns the smallest window that's sparse enough to take `needed` more bytes after `left`. If
// there's none, it returns the window of all the fragments, and the region has to grow. It starts
// fetching the window's fragments from `bytes`, since they're about to be moved.
pub inline fn Window.around(
  directory: Directory,
  bytes: [u8],
  left: Cursor,
  needed: Size,
) -> Window {
  spec spot = Spot { spans: directory.spans(), left: directory.position(left), needed }
  proved require directory.is_valid() and 0 <= spot.left < spot.spans.size - 1
  proved require 1 <= needed <= limits.max_capacity
  proved require is_layout(spot.spans, bytes.size) and bytes.size <= limits.max_capacity

  claim never panics
  claim terminates
  claim result.is_around(directory, spot.left) and result.load.needed == needed
  claim spot.calls_for(directory.position(result.left_wall), directory.position(result.right_wall))

  prove every k in 0..=spot.spans.size { 0 <= layout.weight_before(spot.spans, k) <= 1 << 49 } by {
    layout.weights_fit(spot.spans, k)
  }

  capacity = directory.capacity()
  (start, end) = (directory.start_marker(), directory.end_marker())
  var before = Side.new(directory, left, start, 0)
  var after = Side.new(directory, directory.next(left), end, 0)
  var reach = first_reach
  spec var level = 4
  loop {
    invariant 4 <= level < 64 and reach == reach_at(level) and spot.is_dense_below(level)
    invariant before.is_left_of(directory, spot.left, reach)
      and after.is_right_of(directory, spot.left, reach)

    prove reach < out_of_reach
    while before.with_wall <= reach {
      invariant before.is_left_of(directory, spot.left, reach)

      before.prefetch_wall(bytes)
      before = Side.new(directory, directory.previous(before.wall), start, before.with_wall)
    }

    while after.with_wall <= reach {
      invariant after.is_right_of(directory, spot.left, reach)

      after.prefetch_wall(bytes)
      after = Side.new(directory, directory.next(after.wall), end, after.with_wall)
    }

    spec left_wall = directory.position(before.wall)
    spec right_wall = directory.position(after.wall)
    prove spot.has_window(reach_at(level), left_wall, right_wall)

    load = Load { before: before.weight, needed, after: after.weight }
    width = after.wall_span.offset - before.wall_span.end()
    lighter = min(before.with_wall, after.with_wall)
    if density.is_sparse_enough(load.total(), width, capacity) or lighter == out_of_reach {
      return Window { left_wall: before.wall, right_wall: after.wall, load }
    }

    // Any reach short of this would give the same window again.
    reach = 1 << (lighter - 1).bit_width()

    spec wider = (lighter - 1).bit_width()
    prove level < wider
      and every lower in level..wider { reach_at(level) <= reach_at(lower) < lighter }
    proof spot.stays_dense(level, wider, left_wall, right_wall)
    spec level = wider
  }
}

// The part of a window on one side of the crowded spot. `with_wall` is what it would weigh if it
// took in its wall, so a long fragment is left alone until the window is as big as it is.
data Side { weight: Size, wall: Cursor, wall_span: Span, with_wall: Int }

const out_of_reach = Int.max_value()

inline fn Side.new(directory: Directory, wall: Cursor, marker: Cursor, inside: Size) -> Side {
  spec k = directory.position(wall)
  proved require directory.holds(wall) and directory.holds(marker)

  claim result.weight == inside and result.wall == wall and result.wall_span == directory.spans()[k]
  claim if k == directory.position(marker) {
    result.with_wall == out_of_reach
  } else {
    result.with_wall == inside + weight_of(directory.spans(), k, k + 1) < out_of_reach
  }

  wall_span = directory.span(wall)
  with_wall = if wall == marker { out_of_reach } else { inside + weight(wall_span.size) }
  Side { weight: inside, wall, wall_span, with_wall }
}

inline fn Side.prefetch_wall(self, bytes: [u8]) {
  bytes.prefetch(@wall_span.offset)
  bytes.prefetch(@wall_span.offset + cache_line)
}

pub inline fn Window.is_sparse_enough(self, directory: Directory) -> Bool {
  proved require @is_in(directory) and 1 <= @load.needed and @load.total() <= 1 << 56

  density.is_sparse_enough(@load.total(), @span(directory).size, directory.capacity())
}

// The bytes between the walls.
pub inline fn Window.span(self, directory: Directory) -> Span {
  proved require @is_in(directory)

  directory.between(@left_wall, @right_wall)
}

// The bytes of the fragments that got a new offset, and all the bytes that were copied to get them
// there.
pub data Work { moved: Size, copied: Size }

// Spreads out the window's fragments, with the extra room set aside. `draft` is scratch space.
pub inline fn Window.respace(
  self,
  edit directory: Directory,
  edit bytes: [u8],
  edit draft: List<u8>,
  extra: Extra,
) -> Work {
  spec before = (old directory).spans()
  spec left = (old directory).position(@left_wall)
  spec right = (old directory).position(@right_wall)
  proved require directory.is_valid()
    and is_layout(before, bytes.size)
    and 0 <= left < right < before.size
  proved require @load.before + @load.after == weight_of(before, left + 1, right)
  proved require Plan { load: @load, extra, width: distance(before, left, right) }.fits()
  proved require bytes.size <= limits.max_capacity

  claim never panics
  claim terminates
  claim directory.keeps_pages(old directory) and is_layout(directory.spans(), bytes.size)
  claim contents_of(directory.spans(), bytes) == contents_of(before, old bytes)
  claim moves_only_between(left, right, before, directory.spans())
  claim differ_only_in(layout.between(before, left, right), old bytes, bytes)
  claim every spot in left..right {
    if @is_around(old directory, spot) {
      distance(directory.spans(), spot, spot + 1) >= @load.needed
    }
  }

  // Copying is in proportion to the window's load, however wide its gaps are.
  claim result.moved <= result.copied <= 5 * (@load.before + @load.needed + @load.after) + 384

  span = @span(directory)
  spec respacing = @respacing(directory, extra, span.size)
  prove every k in left..right {
    end_of(respacing.goal(k)) + respacing.room_before(k + 1) <= respacing.goal(k + 1).offset
  } by {
    respacing.leaves_room(k)
  }

  if not @suits_draft(span, bytes.size) {
    moved = @spread_over(edit directory, edit bytes, span, extra)
    return Work { moved, copied: moved }
  }

  draft.grow_to(span.size + block_size, 0)
  moved = @draw_up(edit directory, bytes, edit draft, span, extra)
  bytes[span.offset..span.end()].copy_from(draft[..span.size])
  prove every k, moved_span in directory.spans() {
    bytes_at(bytes, moved_span) == bytes_at(old bytes, before[k])
  } by {
    cases left < k < right
  }

  Work { moved, copied: @load.before + @load.after + span.size }
}

// A draft is copied back with its gaps, so a window can't have one if it's mostly gaps, or copying
// wouldn't be in proportion to its load. A few blocks' worth cost next to nothing.
inline fn Window.suits_draft(self, span: Span, capacity: Size) -> Bool {
  span.size <= min(4 * (@load.total() + block_size), density.widest_narrow)
    and span.end() + block_size <= capacity
}

// Lays out the window's fragments in `draft`, and records their new offsets. That's quicker than
// moving them in place, as it takes one pass, and each copy may spill over what comes next.
simd fn Window.draw_up(
  self,
  edit directory: Directory,
  bytes: [u8],
  edit draft: [u8],
  window: Span,
  extra: Extra,
) -> Size {
  spec respacing = @respacing(old directory, extra, window.size)
  spec before = respacing.spans
  proved require directory.is_valid() and respacing.is_sound() and is_layout(before, bytes.size)
  proved require window == layout.between(before, respacing.left, respacing.right)
  proved require window.size <= min(density.widest_narrow, draft.size - block_size)
  proved require end_of(window) + block_size <= bytes.size <= limits.max_capacity

  claim never panics
  claim terminates
  claim directory.keeps_pages(old directory) and respacing.gives(directory.spans())
  claim result <= @load.before + @load.after
  claim respacing.is_drafted(respacing.right, bytes, draft)

  spread = NarrowSpread.new(@load, extra, window.size)
  var preceding = 0, moved = 0
  var done: Visited = proof_only(before[..respacing.left + 1])
  directory.move_each(@left_wall, @right_wall, edit done, span => {
    invariant respacing.left < done.size <= respacing.right
    invariant moved <= preceding == respacing.preceding(done.size)
    invariant every k, placed in done { placed == respacing.goal(k) }
    invariant respacing.is_drafted(done.size, bytes, draft)

    proof weight_of_one(before, done.size)
    prove span == before[done.size]
    prove window.offset + spread.plan.offset(preceding, span.size)
      == respacing.goal(done.size).offset
    prove preceding >= 0
      and 0 <= spread.plan.offset(preceding, span.size) <= window.size - span.size
    prove end_of(span) <= end_of(window)
    position = spread.offset(preceding, span.size)
    copying.spill(edit draft, position, bytes, span.offset, span.size)
    preceding += weight(span.size)
    target = window.offset + position
    moved += if target == span.offset { 0 } else { span.size }
    target
  })

  moved
}

// Fragments that go left are moved first to last, and then those that go right last to first. So
// each is copied at most once, and never onto one that has yet to move.
simd fn Window.spread_over(
  self,
  edit directory: Directory,
  edit bytes: [u8],
  window: Span,
  extra: Extra,
) -> Size {
  spec respacing = @respacing(old directory, extra, window.size)
  spec before = respacing.spans
  proved require directory.is_valid() and respacing.is_sound() and is_layout(before, bytes.size)
  proved require window == layout.between(before, respacing.left, respacing.right)
  proved require bytes.size <= limits.max_capacity

  claim never panics
  claim terminates
  claim directory.keeps_pages(old directory) and respacing.gives(directory.spans())
  claim result <= @load.before + @load.after
  claim contents_of(directory.spans(), bytes) == contents_of(before, old bytes)
  claim differ_only_in(window, old bytes, bytes)

  spread = Spread.new(@load, extra, window.size)
  var at = @left_wall, preceding = 0, moved = 0
  while preceding < @load.before + @load.after {
    spec k = directory.position(at) + 1

    invariant directory.keeps_pages(old directory) and respacing.left < k <= respacing.right
    invariant preceding == respacing.preceding(k)

    // Of the fragments so far, those that go left have gone.
    invariant respacing.has_reached(k, respacing.right, directory.spans())

    // Each fragment has its own bytes, whether or not it has moved yet.
    invariant contents_of(directory.spans(), bytes) == contents_of(before, old bytes)
    invariant moved == respacing.going_left(k)

    proof weight_of_one(before, k)

    // The fragments are still in order partway through, so this one has room to move.
    proof respacing.stays_ordered(k, respacing.right, directory.spans())
    at = directory.next(at)
    span = directory.span(at)
    target = window.offset + spread.offset(preceding, span.size)
    prove k < respacing.right and target == respacing.goal(k).offset
    if target < span.offset { moved += move(edit directory, edit bytes, at, target) }
    preceding += weight(span.size)
  }

  while preceding > 0 {
    spec k = directory.position(at)

    invariant directory.keeps_pages(old directory) and respacing.left <= k < respacing.right
    invariant preceding == respacing.preceding(k + 1)
    invariant respacing.has_reached(respacing.right, k + 1, directory.spans())
    invariant contents_of(directory.spans(), bytes) == contents_of(before, old bytes)
    invariant moved <= respacing.going_left(k + 1) + weight_of(before, k + 1, respacing.right)

    proof weight_of_one(before, k)
    proof respacing.stays_ordered(respacing.right, k + 1, directory.spans())
    span = directory.span(at)
    preceding -= weight(span.size)
    target = window.offset + spread.offset(preceding, span.size)
    prove k > respacing.left and target == respacing.goal(k).offset
    if target > span.offset { moved += move(edit directory, edit bytes, at, target) }
    at = directory.previous(at)
  }

  moved
}

// Returns how many bytes it moved.
inline fn move(edit directory: Directory, edit bytes: [u8], at: Cursor, target: Size) -> Size {
  spec before = (old directory).spans()
  spec k = (old directory).position(at)
  proved require directory.is_valid() and is_layout(before, bytes.size) and 0 < k < before.size - 1
  proved require end_of(before[k - 1]) <= target <= before[k + 1].offset - before[k].size
  proved require bytes.size <= limits.max_capacity

  claim never panics
  claim directory.keeps_pages(old directory)
    and directory.spans() == layout.with_offset(before, k, target)
  claim contents_of(directory.spans(), bytes) == contents_of(before, old bytes)
  claim differ_only_in(directory.spans()[k], old bytes, bytes) and result == before[k].size

  span = directory.span(at)
  bytes.copy_items(span.offset, target, span.size)
  directory.set_offset(at, target)
  span.size
}
