// Lays out fragments that arrive together in one gap, whether they're new or have been moved.

import ./copying
import ./credit { Shares }
import ./density { weight }
import ./directory { Cursor, Directory, Handle, Span, lead_to }
import ./layout { contents_of, cut, differ_only_in, end_of, inserted, is_layout, spliced }
import ./limits

// What the fragments come to. They need `size` bytes of a gap, and add `weight` to a window's load.
pub data Cargo { size: Size, weight: Size }

pub fn Cargo.of(fragments: [[u8]]) -> Cargo {
  claim never panics except [limits.too_many_bytes]
  claim before limits.too_many_bytes() { total_weight(fragments) >= 1 << 48 }
  claim result.size == total_size(fragments) and result.weight == total_weight(fragments)
  claim result.size <= result.weight <= limits.max_capacity and result.weight >= fragments.size

  var cargo = Cargo { size: 0, weight: 0 }
  for _done, fragment in fragments {
    invariant cargo.size == total_size(fragments[.._done])
    invariant cargo.weight == total_weight(fragments[.._done])

    total = limits.capacity(cargo.weight + weight(fragment.size))
    cargo = Cargo { size: cargo.size + fragment.size, weight: total }
  }

  cargo
}

// The part of a gap that a cargo takes. It starts at `offset`, and has `padding` free bytes among
// its fragments, so that editing one doesn't at once move all the others.
pub data Berth { cargo: Cargo, offset: Size, padding: Size }

// Takes one end of the gap, and leaves most of a wide one for whatever comes next.
pub fn Berth.new(cargo: Cargo, gap: Span, keep_left: Bool) -> Berth {
  proved require cargo.size <= gap.size and end_of(gap) <= limits.max_capacity
  claim never panics
  claim result.cargo == cargo and result.is_inside(gap)

  slack = gap.size - cargo.size
  padding = min(slack, cargo.weight / 2)
  Berth { cargo, offset: gap.offset + if keep_left { 0 } else { slack - padding }, padding }
}

// Each fragment gets a share of the padding in proportion to its weight, half on each side. This
// is how much of it comes before a point, which is given in halves of a byte of weight.
fn Berth.padding_before(self, halves: Size) -> Size {
  proved require @cargo.weight > 0 and halves <= 2 * @cargo.weight
  claim never panics
  claim result == @share(halves)

  Int(i128(@padding) * halves / (2 * @cargo.weight))
}

// Writes the fragments into the berth, and gives their loose handles entries after `left`.
pub simd fn Berth.fill(
  self,
  edit directory: Directory,
  edit bytes: [u8],
  left: Cursor,
  handles: [Handle],
  fragments: [[u8]],
  shares: Shares,
) {
  spec before = (old directory).spans()
  spec k = (old directory).position(left) + 1
  spec gap = layout.between(before, k - 1, k)
  proved require directory.is_valid() and is_layout(before, bytes.size) and 0 < k < before.size
  proved require bytes.size <= limits.max_capacity and @is_inside(gap)
  proved require handles.size == fragments.size and directory.has_loose(handles)
  proved require @cargo.size == total_size(fragments) and @cargo.weight == total_weight(fragments)
  proved require @cargo.weight <= limits.max_capacity

  claim never panics except [limits.too_many_fragments]
  claim directory.is_valid() and directory.label == old directory.label
  claim directory.handles() == spliced((old directory).handles(), k, listed(handles))
  claim is_layout(directory.spans(), bytes.size)
    and directory.spans().size == before.size + fragments.size
  claim cut(directory.spans(), k, k + fragments.size) == before
  claim contents_of(directory.spans(), bytes)
    == spliced(contents_of(before, old bytes), k, owned(fragments))
  claim differ_only_in(gap, old bytes, bytes)
  claim every other: Handle {
    if directory.may_issue(other) { (old directory).may_issue(other) or lead_to(handles, other) }
  }

  var at = left, filled = 0, preceding = 0
  for n, fragment in fragments {
    invariant directory.is_valid() and directory.label == old directory.label
    invariant directory.position(at) == k + n - 1 and directory.has_loose(handles[n..])
    invariant filled == total_size(fragments[..n]) and preceding == total_weight(fragments[..n])
    invariant directory.handles() == spliced((old directory).handles(), k, listed(handles)[..n])
    invariant is_layout(directory.spans(), bytes.size) and directory.spans().size == before.size + n
    invariant cut(directory.spans(), k, k + n) == before
    invariant contents_of(directory.spans(), bytes)
      == spliced(contents_of(before, old bytes), k, owned(fragments)[..n])
    invariant differ_only_in(gap, old bytes, bytes)
    invariant end_of(directory.spans()[k + n - 1]) <= @offset + filled + @share(2 * preceding)
    invariant every other: Handle {
      if directory.may_issue(other) { (old directory).may_issue(other) or lead_to(handles, other) }
    }

    prove 0 <= filled and filled + fragment.size <= @cargo.size
    prove 0 <= preceding and preceding + weight(fragment.size) <= @cargo.weight
    proof @shares_grow(2 * preceding, 2 * preceding + weight(fragment.size))
    proof @shares_grow(
      2 * preceding + weight(fragment.size),
      2 * (preceding + weight(fragment.size)),
    )
    spec (spans_before, bytes_before) = (directory.spans(), bytes)
    padding = @padding_before(2 * preceding + weight(fragment.size))
    span = Span { offset: @offset + filled + padding, size: fragment.size }
    at = directory.put_after(at, handles[n], span, shares.at(n, fragments.size))
    copying.write(edit bytes[span.offset..span.end()], fragment)
    proof layout.insert_keeps_others(spans_before, k + n, span, bytes_before, bytes)
    filled += fragment.size
    preceding += weight(fragment.size)
  }
}

// The claims above are written in terms of these definitions, which are never compiled.

pub spec fn total_size(fragments: [[u8]]) -> Int { fragments.sum(fragment => fragment.size) }

pub spec fn total_weight(fragments: [[u8]]) -> Int {
  fragments.sum(fragment => max(fragment.size, 1))
}

// Handles and contents, as they appear in a region's lists of them.
pub spec fn listed(handles: [Handle]) -> [Handle?] {
  opaque

  claim result.size == handles.size and every n, handle in result { handle == handles[n] }

  handles.map(handle => some(handle))
}

pub spec fn owned(fragments: [[u8]]) -> [List<u8>] {
  opaque

  claim result.size == fragments.size and every n, contents in result { contents == fragments[n] }

  fragments.map(fragment => fragment)
}

pub spec fn Berth.is_inside(self, gap: Span) -> Bool {
  gap.offset <= @offset and @offset + @cargo.size + @padding <= end_of(gap)
}

spec fn Berth.share(self, halves: Int) -> Int {
  opaque

  claim if halves == 0 { result == 0 }

  if @cargo.weight > 0 { @padding * halves / (2 * @cargo.weight) } else { 0 }
}

proof fn Berth.shares_grow(self, fewer: Int, more: Int) {
  require 0 <= fewer <= more <= 2 * @cargo.weight

  claim 0 <= @share(fewer) <= @share(more) <= @padding
}
