// Lays out fragments that arrive together in one gap, whether they're new or have been moved.

import ./copying
import ./density { weight }
import ./directory { Cursor, Directory, Handle, Span }
import ./limits

// What the fragments come to. They need `size` bytes of a gap, and add `weight` to a window's load.
pub data Cargo { size: Size, weight: Size }

pub fn Cargo.of(fragments: [[u8]]) -> Cargo {
  var cargo = Cargo { size: 0, weight: 0 }
  for fragment in fragments {
    total = limits.capacity(cargo.weight + weight(fragment.size))
    cargo = Cargo { size: cargo.size + fragment.size, weight: total }
  }

  cargo
}

// The part of a gap that a cargo takes. It starts at `offset`, and has `padding` free bytes among
// its fragments, so that editing one doesn't at once move all the others.
pub data Berth { cargo: Cargo, offset: Size, padding: Size }

// Takes one end of the gap, and leaves most of a wide one for whatever comes next.
pub fn Berth.new(cargo: Cargo, gap: Span, keep_left: Bool) -> Berth {
  spare = gap.size - cargo.size
  padding = min(spare, cargo.weight / 2)
  Berth { cargo, offset: gap.offset + if keep_left { 0 } else { spare - padding }, padding }
}

// Each fragment gets a share of the padding in proportion to its weight, half on each side. This
// is how much of it comes before a point, which is given in halves of a byte of weight.
fn Berth.padding_before(self, halves: Size) -> Size {
  Int(i128(@padding) * halves / (2 * @cargo.weight))
}

// The credit that the first and the last of the fragments get.
pub data Credits { first: u32, last: u32 }

// Credit follows a run of arrivals, so it goes to the end where the next is expected. That's the
// one away from the neighbor that had more, or both if there's no telling.
pub fn Credits.new(credit: u32, left_had: u32, right_had: u32) -> Credits {
  first = if left_had > right_had { 0 } else if left_had < right_had { credit } else { credit / 2 }
  Credits { first, last: credit - first }
}

fn Credits.at(self, n: Size, count: Size) -> u32 {
  density.earn(if n == 0 { @first } else { 0 }, if n == count - 1 { @last } else { 0 })
}

// Writes the fragments into the berth, and gives their loose handles entries after `left`.
pub simd fn Berth.fill(
  self,
  edit directory: Directory,
  edit bytes: [u8],
  left: Cursor,
  handles: [Handle],
  fragments: [[u8]],
  credits: Credits,
) {
  var at = left, filled = 0, preceding = 0
  for n, fragment in fragments {
    padding = @padding_before(2 * preceding + weight(fragment.size))
    span = Span { offset: @offset + filled + padding, size: fragment.size }
    at = directory.put_after(at, handles[n], span, credits.at(n, fragments.size))
    copying.write(edit bytes[span.offset..span.end()], fragment)
    filled += fragment.size
    preceding += weight(fragment.size)
  }
}
