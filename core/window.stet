// Finds the window to respace around a crowded spot, and moves its fragments.
//
// Windows are centered on the spot, and not aligned to powers of two as in the usual packed memory
// array. A long fragment would straddle aligned ones, and could be moved for a few bytes' sake.

import ./density { Load, Spread, weight }
import ./directory { Cursor, Directory, Span }

// How much weight the smallest window may take in on each side. It doubles for each wider one.
const first_reach = 16

// A run of neighboring fragments, with the gaps between them and at both ends.
pub data Window {
  // The entries just outside the window, which stay where they are.
  left_wall: Cursor,
  right_wall: Cursor,
  load: Load,
}

// Returns the smallest window that's sparse enough to take `needed` more bytes after `left`. If
// there's none, it returns the window of all the fragments, and the region has to grow.
pub fn Window.around(directory: Directory, left: Cursor, needed: Size) -> Window {
  var window = Window {
    left_wall: left,
    right_wall: directory.next(left),
    load: Load { before: 0, needed, after: 0 },
  }

  var reach = first_reach
  loop {
    window.widen(directory, reach)
    if window.is_sparse_enough(directory) or window.is_whole(directory) { return window }
    reach *= 2
  }
}

// Takes in fragments on each side for as long as that side's weight stays within reach. A long
// fragment is therefore left alone until the window is as big as it is.
fn Window.widen(edit self, directory: Directory, reach: Int) {
  while not directory.is_marker(@left_wall) {
    widened = @load.before + weight(directory.span(@left_wall).size)
    if widened > reach { break }
    @load.before = widened
    @left_wall = directory.previous(@left_wall)
  }

  while not directory.is_marker(@right_wall) {
    widened = @load.after + weight(directory.span(@right_wall).size)
    if widened > reach { break }
    @load.after = widened
    @right_wall = directory.next(@right_wall)
  }
}

fn Window.is_whole(self, directory: Directory) -> Bool {
  directory.is_marker(@left_wall) and directory.is_marker(@right_wall)
}

pub fn Window.is_sparse_enough(self, directory: Directory) -> Bool {
  density.is_sparse_enough(@load.total(), @span(directory).size, directory.capacity())
}

// The bytes between the walls.
pub fn Window.span(self, directory: Directory) -> Span {
  directory.between(@left_wall, @right_wall)
}

// Spreads out the window's fragments, with `extra` bytes set aside for the crowded spot, and
// returns how many bytes it moved.
pub fn Window.respace(self, edit directory: Directory, edit bytes: [u8], extra: Size) -> Size {
  spec inside = @span(old directory)

  tested claim every i in 0..bytes.size {
    if not inside.offset <= i < inside.end() { bytes[i] == (old bytes)[i] }
  }

  span = @span(directory)
  @spread_over(edit directory, edit bytes[span.offset..span.end()], span.offset, extra)
}

// `room` is the window's bytes, which begin at `start` in the region.
//
// Fragments that go left are moved first to last, and then those that go right last to first. So
// each is copied at most once, and never onto one that has yet to move.
fn Window.spread_over(
  self,
  edit directory: Directory,
  edit room: [u8],
  start: Size,
  extra: Size,
) -> Size {
  spread = Spread.new(@load, extra, room.size)
  var at = @left_wall, preceding = 0, moved = 0
  while preceding < @load.before + @load.after {
    at = directory.next(at)
    var span = directory.span(at)
    target = start + spread.offset(preceding, span.size)
    if target < span.offset { moved += move(edit room, start, edit span, target) }
    directory.set_offset(at, span.offset)
    preceding += weight(span.size)
  }

  while preceding > 0 {
    var span = directory.span(at)
    preceding -= weight(span.size)
    target = start + spread.offset(preceding, span.size)
    if target > span.offset { moved += move(edit room, start, edit span, target) }
    directory.set_offset(at, span.offset)
    at = directory.previous(at)
  }

  moved
}

// Returns how many bytes it moved.
fn move(edit room: [u8], start: Size, edit span: Span, target: Size) -> Size {
  tested claim room[target - start..target - start + span.size]
    == (old room)[old span.offset - start..old span.offset - start + span.size]
  tested claim span == Span { offset: target, size: old span.size }

  room.copy_items(span.offset - start, target - start, span.size)
  span.offset = target
  span.size
}
