// Keeps fragments of any length in one region of bytes, in the order that the caller chooses, with
// gaps between them.
//
// A new fragment goes into the gap at its place. If that's too small, the smallest window around it
// that's sparse enough is respaced, as in a packed memory array. Handles survive the moves, and
// reading the whole document is one forward sweep of the region.

pub module

import ./core/copying
import ./core/density
import ./core/directory { Cursor, Directory, Stretch }
import ./core/joining
import ./core/page { cache_line }
import ./core/window { Window }

// Refers to a fragment, wherever it has moved to. Use it only with the region that it came from.
pub type Handle = directory.Handle

// A run of bytes in the region, from `offset` to `end()`.
pub type Span = directory.Span

// Where a new fragment goes in the document.
pub type Place = first | last | before(Handle) | after(Handle)

// The handle's fragment has been removed.
pub data NoSuchFragment {}

NoSuchFragment is Shown {
  fn text(self) -> Text { "the handle doesn't refer to a fragment in this region" }
}

pub type Region {
  bytes: List<u8>,
  directory: Directory,

  // Scratch space for respacing.
  draft: List<u8> = [],

  // The number of fragments.
  pub readonly count: Size = 0,

  // The total size of the fragments, without the gaps.
  pub readonly size: Size = 0,

  // How many bytes of fragments respacing has moved so far.
  pub readonly bytes_moved: Size = 0,

  // How many bytes it has copied to do that. A small window is laid out in scratch space, and then
  // copied back with its gaps.
  pub readonly bytes_copied: Size = 0,

  // The window that was respaced most recently.
  pub readonly last_window: Span? = none,
}

// The region grows as it needs to. It won't need to until it's about half full.
pub fn Region.new(capacity: Size = 0) -> Region {
  Region { bytes: List.filled(capacity, u8(0)), directory: Directory.new(capacity) }
}

// The size of the region, with the gaps.
pub fn Region.capacity(self) -> Size { @bytes.size }

pub fn Region.has(self, handle: Handle) -> Bool { @directory.find(handle) is not none }

// Returns where a fragment is now. The next edit may move it.
pub fn Region.span(self, handle: Handle) -> Span? { @directory.span(try @directory.find(handle)) }

// Returns a fragment's own bytes and not a copy, so "if edit region.get(handle) is some(bytes)" can
// change them in place.
pub fn Region.get(self, handle: Handle) -> edit [u8]? {
  span = try @span(handle)
  @bytes[span.offset..span.end()]
}

// These four walk the document. They return none past either end, or for a removed fragment.
pub fn Region.first(self) -> Handle? {
  @directory.handle(@directory.next(@directory.start_marker()))
}

pub fn Region.last(self) -> Handle? {
  @directory.handle(@directory.previous(@directory.end_marker()))
}

pub fn Region.next(self, handle: Handle) -> Handle? {
  @directory.handle(@directory.next(try @directory.find(handle)))
}

pub fn Region.previous(self, handle: Handle) -> Handle? {
  @directory.handle(@directory.previous(try @directory.find(handle)))
}

// Adds a fragment, and returns a handle that this region has never returned before.
pub simd fn Region.insert(edit self, place: Place, contents: [u8]) -> Handle fails NoSuchFragment {
  claim fails == match place {
    :first | :last => false
    :before(neighbor) | :after(neighbor) => not (old self).has(neighbor)
  }

  claim if fails { identical(self, old self) }
  claim if succeeds {
    gap = (old self).gap_after((old self).left_of(place))
    if contents.size <= gap.size { differ_only_in(gap, old @bytes, @bytes) }
  }

  left = @left_of(place)

  // The new fragment takes over its neighbors' credit, so that credit follows a run of insertions.
  left_credit = @directory.replace_credit(left, 0)
  right_credit = @directory.replace_credit(@directory.next(left), 0)
  credit = density.earn(left_credit, Int(right_credit) + contents.size)
  unspent = @make_room(left, contents.size, credit)

  span = placed(@gap_after(left), contents.size, keep_left: left_credit >= right_credit)
  handle = @directory.insert_after(left, span, unspent)
  copying.write(edit @bytes[span.offset..span.end()], contents)
  @count += 1
  @size += contents.size
  handle
}

// Cuts a fragment short, or adds zeros to its end. Nothing moves if the gap after it is big enough.
pub simd fn Region.resize(edit self, handle: Handle, size: Size) fails NoSuchFragment {
  claim fails == not (old self).has(handle)
  claim if fails { identical(self, old self) }
  claim if (old @directory).find(handle) is some(found) {
    gap = (old self).gap_after(found)
    if size <= (old @directory).span(found).size + gap.size {
      differ_only_in(gap, old @bytes, @bytes)
    }
  }

  at = @locate(handle)
  @directory.focus(at)
  growth = size - @directory.size(at)
  if growth > 0 {
    @make_room_to_grow(at, growth, needed: growth)
    end = @directory.span(at).end()
    @bytes[end..end + growth].fill(0)
  }

  @directory.set_span(at, Span { offset: @directory.offset(at), size })
  @size += growth
}

// Gives a fragment new contents, of any size. No other fragment moves if they fit between its
// neighbors, and it keeps its own offset if they fit from there.
pub simd fn Region.replace(edit self, handle: Handle, contents: [u8]) fails NoSuchFragment {
  claim fails == not (old self).has(handle)
  claim if fails { identical(self, old self) }

  at = @locate(handle)
  @directory.focus(at)
  previous = @directory.previous(at)
  growth = contents.size - @directory.size(at)
  var span = Span { offset: @directory.offset(at), size: contents.size }
  if growth > @gap_after(at).size {
    // The old contents aren't worth moving. Emptying the fragment also joins its two gaps.
    @directory.set_span(at, Span { offset: @directory.span(previous).end(), size: 0 })
    @make_room_to_grow(at, growth, needed: contents.size)
    span = placed(@directory.between(previous, @directory.next(at)), contents.size, keep_left: true)
  }

  @directory.set_span(at, span)
  copying.write(edit @bytes[span.offset..span.end()], contents)
  @size += growth
}

// Removes a fragment. Its bytes join the gaps on either side, and nothing moves.
pub simd fn Region.remove(edit self, handle: Handle) fails NoSuchFragment {
  claim fails == not (old self).has(handle)
  claim if fails { identical(self, old self) }
  claim @bytes == old @bytes

  at = @locate(handle)
  @count -= 1
  @size -= @directory.size(at)
  @directory.remove(at)
}

// Calls `write` with each fragment in document order, which is also the order of their addresses.
// It stops at the first call that fails.
pub fn Region.sweep<E>(self, write: fn([u8]) fails E) fails E {
  @directory.sweep(Stretch.whole(), @bytes, span => write(@bytes[span.offset..span.end()]))
}

// Returns the whole document, without the gaps.
pub fn Region.to_bytes(self) -> List<u8> {
  var document = List.filled(@size, u8(0))
  joining.join(@directory, Stretch.whole(), @bytes, edit document)
  document
}

// Replaces a buffer's contents with the whole document. A large one is copied on all cores, since
// one core can use only a part of the memory's bandwidth.
pub fn Region.copy_into(self, edit buffer: List<u8>) {
  buffer.truncate(@size)
  buffer.grow_to(@size, 0)
  joining.join_in_parallel(@directory, joining.pages_per_stretch, @bytes, edit buffer)
}

// Finds a fragment for an edit, and starts fetching the bytes around it.
inline fn Region.locate(self, handle: Handle) -> Cursor {
  at = @directory.find(handle) else fail NoSuchFragment {}
  offset = @directory.offset(at)
  for line in -2..4 { @bytes.prefetch(offset + line * cache_line) }
  at
}

// Returns the entry that a fragment inserted at `place` would follow.
inline fn Region.left_of(self, place: Place) -> Cursor {
  match place {
    :first => @directory.start_marker()
    :last => @directory.previous(@directory.end_marker())
    :before(neighbor) => @directory.previous(@locate(neighbor))
    :after(neighbor) => @locate(neighbor)
  }
}

inline fn Region.gap_after(self, left: Cursor) -> Span {
  @directory.between(left, @directory.next(left))
}

// Sees that the gap after `left` has at least `needed` bytes, and returns what's left of the
// credit. Nothing else moves a fragment's neighbors.
inline fn Region.make_room(edit self, left: Cursor, needed: Size, credit: u32) -> u32 {
  claim if (old self).gap_after(left).size >= needed { identical(self, old self) }

  if @gap_after(left).size >= needed { credit } else { @respace(left, needed, credit) }
}

simd fn Region.respace(edit self, left: Cursor, needed: Size, credit: u32) -> u32 {
  proved require @directory.is_valid()
    and 0 <= @directory.position(left) < @directory.spans().size - 1

  crowded = Window.around(@directory, @bytes, left, needed)
  if not crowded.is_sparse_enough(@directory) { @grow(density.capacity_for(crowded.load.total())) }
  span = crowded.span(@directory)
  var unspent = credit
  extra = density.buy_extra_room(edit unspent, crowded.load, span.size)
  work = crowded.respace(edit @directory, edit @bytes, edit @draft, extra)
  @bytes_moved += work.moved
  @bytes_copied += work.copied
  @last_window = span
  unspent
}

inline fn Region.make_room_to_grow(edit self, at: Cursor, growth: Size, needed: Size) {
  unspent = @make_room(at, needed, density.earn(@directory.credit(at), growth))
  _ = @directory.replace_credit(at, unspent)
}

fn Region.grow(edit self, capacity: Size) {
  @bytes.reserve_exact(capacity - @bytes.size)
  @bytes.grow_to(capacity, 0)
  @directory.set_capacity(capacity)
}

// Puts a fragment near one end of a gap, leaving most of a wide one for whatever comes next. It
// stops a little short of its neighbor, so that a run of insertions has gaps of its own.
fn placed(gap: Span, size: Size, keep_left: Bool) -> Span {
  require size <= gap.size

  claim gap.offset <= result.offset and result.end() <= gap.end() and result.size == size

  spare = gap.size - size
  margin = min(spare, size) / 2
  Span { offset: gap.offset + if keep_left { margin } else { spare - margin }, size }
}

spec fn differ_only_in(gap: Span, before: [u8], after: [u8]) -> Bool {
  after.size == before.size and every i in 0..after.size {
    gap.offset <= i < gap.offset + gap.size or after[i] == before[i]
  }
}
