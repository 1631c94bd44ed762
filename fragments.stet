// Keeps fragments of any length in one region of bytes, in the order that the caller chooses, with
// gaps between them.
//
// A new fragment goes into the gap at its place. If that's too small, the smallest window around it
// that's sparse enough is respaced, as in a packed memory array. Handles survive the moves, and
// reading the whole document is one forward sweep of the region.

pub module

import ./core/arrival { Berth, Cargo, listed, owned, total_size, total_weight }
import ./core/cache { cache_line, prefetch_past }
import ./core/copying
import ./core/credit { Ledger }
import ./core/crowding { Spot }
import ./core/density
import ./core/directory { Cursor, Directory, Stretch, lead_to }
import ./core/joining
import ./core/layout {
  bytes_at, contents_of, cut, differ_only_in, end_of, inserted, is_layout, joined, spliced,
}
import ./core/limits
import ./core/window { Window, Work }

part sections

// Refers to a fragment, wherever it has moved to. A region with another label refuses it, but one
// with the same label can't tell it from its own.
pub type Handle = directory.Handle

// A run of bytes in the region, from `offset` to `end()`.
pub type Span = directory.Span

// Where a new fragment goes in the document.
pub type Place = first | last | before(Handle) | after(Handle)

// The handle's fragment has been removed, or the handle belongs to another label.
pub data NoSuchFragment {}

NoSuchFragment is Shown {
  fn text(self) -> Text { "the handle doesn't refer to a fragment in this region" }
}

pub type Region {
  bytes: List<u8>,
  directory: Directory,

  // Scratch space for respacing.
  draft: List<u8> = [],

  ledger: Ledger,

  // The number of fragments.
  pub readonly count: Size = 0,

  // The total size of the fragments, without the gaps.
  pub readonly size: Size = 0,

  // How many bytes of fragments respacing has moved since the region was made or last cleared.
  pub readonly bytes_moved: Int = 0,

  // How many bytes it has copied to do that. A small window is laid out in scratch space, and then
  // copied back with its gaps.
  pub readonly bytes_copied: Int = 0,

  // The window that was respaced most recently.
  pub readonly last_window: Span? = none,
}
  claim @directory.is_valid() and @bytes.size <= limits.max_capacity

  // The fragments lie inside the region, in document order, and never overlap.
  claim is_layout(@directory.spans(), @bytes.size)
  claim @count == @directory.spans().size - 2
  claim @size == contents_of(@directory.spans(), @bytes).sum(contents => contents.size)

  claim every method except [get] { @label() == (old self).label() }

  // A removed fragment's handle never finds anything again.
  claim every method except [get] {
    every handle: Handle {
      if (old self).has_retired(handle) { @has_retired(handle) }
    }
  }

// The region grows as it needs to. It won't need to until it's about half full.
//
// Give each region its own label, such as a page's number, and it refuses the others' handles.
pub fn Region.new(capacity: Size = 0, label: u32 = 0) -> Region {
  claim terminates
  claim result.count == 0 and result.capacity() == capacity and result.label() == label

  Region {
    bytes: List.filled(capacity, u8(0)),
    directory: Directory.new(limits.capacity(capacity), label),
    ledger: Ledger.new(),
  }
}

// The size of the region, with the gaps.
pub fn Region.capacity(self) -> Size { @bytes.size }

// The label that the region was made with. A copy has the same one.
pub fn Region.label(self) -> u32 { @directory.label }

pub fn Region.has(self, handle: Handle) -> Bool {
  claim result == @handles().has(handle)

  @directory.find(handle) is not none
}

// Returns where a fragment is now. The next edit may move it.
pub fn Region.span(self, handle: Handle) -> Span? {
  claim result == if @handles().has(handle) { some(@spans()[@position(handle)]) } else { none }

  @directory.span(try @directory.find(handle))
}

// Returns a fragment's own bytes and not a copy, so "if edit region.get(handle) is some(bytes)" can
// change them in place.
pub fn Region.get(self, handle: Handle) -> edit [u8]? {
  span = try @span(handle)

  // proved.stet shows that this can't happen. But a caller's own check sees this function, without
  // the claims, and would report the range as unproved.
  if span.end() > @bytes.size { panic("a fragment lies outside its region") }
  @bytes[span.offset..span.end()]
}

// These four walk the document. They return none past either end, or if `has` is false.
pub fn Region.first(self) -> Handle? {
  claim result == @handles()[1]

  @directory.handle(@directory.next(@directory.start_marker()))
}

pub fn Region.last(self) -> Handle? {
  claim result == @handles()[@count]

  @directory.handle(@directory.previous(@directory.end_marker()))
}

pub fn Region.next(self, handle: Handle) -> Handle? {
  claim result == if @handles().has(handle) { @handles()[@position(handle) + 1] } else { none }

  @directory.handle(@directory.next(try @directory.find(handle)))
}

pub fn Region.previous(self, handle: Handle) -> Handle? {
  claim result == if @handles().has(handle) { @handles()[@position(handle) - 1] } else { none }

  @directory.handle(@directory.previous(try @directory.find(handle)))
}

// Adds a fragment, and returns a handle that this region has never returned before.
pub simd fn Region.insert(edit self, place: Place, contents: [u8]) -> Handle fails NoSuchFragment {
  spec k = (old self).position_for(place)
  spec spot = Spot { spans: (old self).spans(), left: k - 1, needed: contents.size }

  claim never panics except [
    limits.too_many_bytes,
    limits.too_many_fragments,
    limits.too_much_copying,
  ]
  claim before limits.too_many_bytes() { (old self).nears_byte_limit(contents.size) }
  claim before limits.too_much_copying() { (old self).nears_copying_limit() }
  claim terminates
  claim fails == match place {
    :first | :last => false
    :before(neighbor) | :after(neighbor) => not (old self).has(neighbor)
  }

  claim if fails { identical(self, old self) }
  claim if succeeds {
    @handles() == inserted((old self).handles(), k, some(result))
  }

  claim if succeeds { @contents() == inserted((old self).contents(), k, contents) }
  claim if succeeds {
    not (old self).handles().has(result) and not (old self).has_retired(result)
  }

  claim if succeeds {
    if contents.size <= spot.gap().size {
      @spans().without(k) == spot.spans and @has_only_written(spot.gap(), old self)
    } else {
      @has_respaced(spot, @spans().without(k), old self)
    }
  }

  left = @left_of(place)
  takeover = @ledger.earn_by_arriving(edit @directory, left, contents.size)
  unspent = @make_room(left, contents.size, takeover.credit)

  spec roomy = self
  proof if contents.size > spot.gap().size and @last_window is some(chosen) {
    spot.window_has_gaps(chosen, @spans())
  }

  span = placed(@gap_after(left), contents.size, keep_left: takeover.keeps_left())
  handle = @directory.insert_after(left, span, unspent)
  copying.write(edit @bytes[span.offset..span.end()], contents)
  proof layout.insert_keeps_others(roomy.spans(), k, span, roomy.bytes, @bytes)
  prove @directory.spans().without(k) == roomy.spans()
  proof layout.contents_fit(@directory.spans(), @bytes)
  @count += 1
  @size += contents.size
  handle
}

// Cuts a fragment short, or adds zeros to its end. Nothing moves if the gap after it is big enough.
pub simd fn Region.resize(edit self, handle: Handle, size: Size) fails NoSuchFragment {
  spec k = (old self).position(handle)
  spec was = (old self).spans()[k]
  spec spot = Spot { spans: (old self).spans(), left: k, needed: size - was.size }

  claim never panics except [limits.too_many_bytes, limits.too_much_copying]
  claim before limits.too_many_bytes() { (old self).nears_byte_limit(size) }
  claim before limits.too_much_copying() { (old self).nears_copying_limit() }
  claim terminates
  claim fails == not (old self).has(handle)
  claim if fails { identical(self, old self) }
  claim @handles() == (old self).handles()
  claim if succeeds {
    @contents() == (old self).contents().with_item_at(k, resized((old self).contents()[k], size))
  }

  claim if succeeds {
    if spot.needed <= spot.gap().size {
      @spans() == spot.spans.with_item_at(k, Span { ..was, size })
        and @has_only_written(spot.gap(), old self)
    } else {
      @has_respaced(spot, @spans(), old self)
    }
  }

  at = @locate(handle)
  @directory.focus(at)
  growth = size - @directory.size(at)
  spec var roomy = self
  if growth > 0 {
    @make_room_to_grow(at, growth, needed: growth)
    spec roomy = self
    proof if growth > spot.gap().size and @last_window is some(chosen) {
      spot.window_has_gaps(chosen, @spans())
      spot.may_be_filled(chosen, @spans(), Span { ..@spans()[k], size })
    }

    end = @directory.span(at).end()
    @bytes[end..end + growth].fill(0)
  }

  @directory.set_span(at, Span { offset: @directory.offset(at), size })
  proof layout.write_keeps_others(roomy.spans(), k, @directory.spans()[k], roomy.bytes, @bytes)
  proof zeros_resize(roomy.spans()[k], size, roomy.bytes, @bytes)
  proof layout.contents_fit(@directory.spans(), @bytes)
  @size += growth
}

// Gives a fragment new contents, of any size. No other fragment moves if they fit between its
// neighbors, and it keeps its own offset if they fit from there.
pub simd fn Region.replace(edit self, handle: Handle, contents: [u8]) fails NoSuchFragment {
  spec k = (old self).position(handle)
  spec before = (old self).spans()

  claim never panics except [limits.too_many_bytes, limits.too_much_copying]
  claim before limits.too_many_bytes() { (old self).nears_byte_limit(contents.size) }
  claim before limits.too_much_copying() { (old self).nears_copying_limit() }
  claim terminates
  claim fails == not (old self).has(handle)
  claim if fails { identical(self, old self) }
  claim @handles() == (old self).handles()
  claim if succeeds {
    @contents() == (old self).contents().with_item_at(k, contents)
  }

  claim if succeeds and before[k].offset + contents.size <= before[k + 1].offset {
    @spans()[k].offset == before[k].offset
  }

  claim if succeeds {
    room = layout.between(before, k - 1, k + 1)
    emptied = before.with_item_at(k, Span { ..room, size: 0 })
    if contents.size <= room.size {
      @spans().without(k) == before.without(k) and @has_only_written(room, old self)
    } else {
      @has_respaced(Spot { spans: emptied, left: k, needed: contents.size }, @spans(), old self)
    }
  }

  at = @locate(handle)
  @directory.focus(at)
  previous = @directory.previous(at)
  growth = contents.size - @directory.size(at)
  var offset = @directory.offset(at)
  if growth > @gap_after(at).size {
    // The old contents aren't worth moving. Emptying the fragment also joins its two gaps.
    @rewrite(at, @directory.span(previous).end(), [])
    spec spot = Spot { spans: @spans(), left: k, needed: contents.size }
    @make_room_to_grow(at, growth, needed: contents.size)
    gap = @directory.between(previous, @directory.next(at))
    offset = placed(gap, contents.size, keep_left: true).offset
    proof if contents.size > spot.gap().size and @last_window is some(chosen) {
      spot.window_has_gaps(chosen, @spans())
      spot.may_be_filled(chosen, @spans(), Span { offset, size: contents.size })
    }
  } else {
    @ledger.earn_in_place(max(growth, 0))
  }

  @rewrite(at, offset, contents)
}

// Removes a fragment. Its bytes join the gaps on either side, and nothing moves.
pub simd fn Region.remove(edit self, handle: Handle) fails NoSuchFragment {
  spec k = (old self).position(handle)

  claim never panics
  claim terminates
  claim fails == not (old self).has(handle)
  claim if fails { identical(self, old self) }
  claim if succeeds {
    @handles() == (old self).handles().without(k) and @has_retired(handle)
  }

  claim if succeeds { @contents() == (old self).contents().without(k) }
  claim if succeeds { @spans() == (old self).spans().without(k) }
  claim @bytes == old @bytes and @last_window == old @last_window
  claim @bytes_moved == old @bytes_moved and @bytes_copied == old @bytes_copied

  _ = @take_out(@locate(handle))
  @directory.retire(handle)
}

// Removes every fragment, and resets the counts of copying. Later edits go as they would in a new
// region of this capacity, but the old handles never find anything again. Its time doesn't depend
// on the page or the capacity, and the old bytes aren't wiped.
pub fn Region.clear(edit self) {
  claim never panics
  claim terminates

  // Growing a list, or freeing one, would take a time that goes by what the region has held.
  claim never allocates
  claim never frees

  claim @count == 0 and @size == 0 and @capacity() == (old self).capacity()
  claim @bytes_moved == 0 and @bytes_copied == 0 and @last_window is none
  claim every handle: Handle {
    if (old self).handles().has(handle) { @has_retired(handle) }
  }

  @directory.clear()
  @ledger = Ledger.new()
  @count = 0
  @size = 0
  @bytes_moved = 0
  @bytes_copied = 0
  @last_window = none
}

// Calls `write` with each fragment in document order, which is also the order of their addresses.
// It stops at the first call that fails.
pub fn Region.sweep<E>(self, write: fn([u8]) fails E) fails E {
  claim before emit(fragment, _) {
    emit.calls.size < @count and fragment == @contents()[emit.calls.size + 1]
  } except [write]

  claim if succeeds { emit.calls.size == @count } except [write]
  claim before emit(_, _) { not emit failed _ } except [write]
  claim fails == (emit failed _) except [write]

  var sweep = @directory.sweep(Stretch.whole())
  while @directory.advance(edit sweep) is some(span) {
    invariant @directory.is_sweeping(Stretch.whole(), sweep)
    invariant @directory.progress(sweep) == emit.calls.size + 1
    decreases @count + 1 - @directory.progress(sweep)

    prefetch_past(span.offset, @bytes)
    emit(@bytes[span.offset..span.end()], write)
  }
}

// A claim can't name the calls of a closure, so a sweep makes them through this. proved.stet shows
// that it's just one call.
internal inline fn emit<E>(fragment: [u8], write: fn([u8]) fails E) fails E { write(fragment) }

// Returns the whole document, without the gaps.
pub fn Region.to_bytes(self) -> List<u8> {
  claim result == @document()

  prove @document().size == @size
  var document = List.filled(@size, u8(0))
  joining.join(@directory, Stretch.whole(), @bytes, edit document)
  document
}

// Replaces a buffer's contents with the whole document. If it has many fragments, it's copied on
// all cores, since one core can use only a part of the memory's bandwidth.
pub fn Region.copy_into(self, edit buffer: List<u8>) {
  claim buffer == @document()

  prove @document().size == @size
  buffer.truncate(@size)
  buffer.grow_to(@size, 0)
  joining.join_in_parallel(@directory, joining.pages_per_stretch, @bytes, edit buffer)
}

// Finds a fragment for an edit, and starts fetching the bytes around it.
inline fn Region.locate(self, handle: Handle) -> Cursor {
  claim fails == not @handles().has(handle)
  claim if succeeds {
    1 <= @position(handle) <= @count and @directory.position(result) == @position(handle)
  }

  at = @directory.find(handle) else fail NoSuchFragment {}
  offset = @directory.offset(at)
  for line in -2..4 { @bytes.prefetch(offset + line * cache_line) }
  at
}

// Returns the entry that a fragment inserted at `place` would follow.
inline fn Region.left_of(self, place: Place) -> Cursor {
  match place {
    :first => @directory.start_marker()
    :last => @directory.previous(@directory.end_marker())
    :before(neighbor) => @directory.previous(@locate(neighbor))
    :after(neighbor) => @locate(neighbor)
  }
}

inline fn Region.gap_after(self, left: Cursor) -> Span {
  proved require 0 <= @directory.position(left) <= @count

  @directory.between(left, @directory.next(left))
}

// Takes a fragment out of the document, and returns its size. Its handle is left loose, to be
// retired or put down somewhere else.
inline fn Region.take_out(edit self, at: Cursor) -> Size {
  spec k = (old @directory).position(at)
  proved require 1 <= k <= @count

  claim never panics
  claim @has_cut(k, k + 1, old self) and result == (old self).contents()[k].size
  claim (old self).handles()[k] is some(taken) and @directory.has_loosened(taken, old @directory)

  size = @directory.size(at)
  @count -= 1
  @size -= size
  @directory.take_out(at)
  prove contents_of(@directory.spans(), @bytes) == (old self).contents().without(k)
  size
}

// Gives a fragment new contents, at an offset where they fit between its neighbors.
inline fn Region.rewrite(edit self, at: Cursor, offset: Size, contents: [u8]) {
  spec k = (old @directory).position(at)
  spec before = (old self).spans()
  proved require 1 <= k <= @count
  proved require end_of(before[k - 1]) <= offset <= before[k + 1].offset - contents.size

  claim never panics
  claim @directory.keeps_pages(old @directory)
  claim @spans() == before.with_item_at(k, Span { offset, size: contents.size })
  claim @contents() == (old self).contents().with_item_at(k, contents)
  claim @has_only_written(@spans()[k], old self)

  span = Span { offset, size: contents.size }
  growth = contents.size - @directory.size(at)
  @directory.set_span(at, span)
  copying.write(edit @bytes[offset..span.end()], contents)
  proof layout.write_keeps_others(before, k, span, old @bytes, @bytes)
  proof layout.contents_fit(@directory.spans(), @bytes)
  @size += growth
}

// Sees that the gap after `left` has at least `needed` bytes, and returns what's left of the
// credit. Nothing else moves a fragment's neighbors.
inline fn Region.make_room(edit self, left: Cursor, needed: Size, credit: u32) -> u32 {
  spec spot = Spot { spans: (old self).spans(), left: (old @directory).position(left), needed }
  proved require 0 <= spot.left <= @count
  claim never panics except [limits.too_many_bytes, limits.too_much_copying]
  claim terminates
  claim @has_made_room(spot, old self)

  if @gap_after(left).size >= needed { credit } else { @respace(left, needed, credit) }
}

simd fn Region.respace(edit self, left: Cursor, needed: Size, credit: u32) -> u32 {
  spec spot = Spot { spans: (old self).spans(), left: (old @directory).position(left), needed }
  proved require 0 <= spot.left <= @count and needed > 0

  claim never panics except [limits.too_many_bytes, limits.too_much_copying]
  claim before limits.too_many_bytes() { (old self).nears_byte_limit(needed) }
  claim before limits.too_much_copying() { (old self).nears_copying_limit() }
  claim terminates
  claim @has_room_at(spot, old self) and @has_respaced(spot, @spans(), old self)
  claim result <= credit

  crowded = Window.around(@directory, @bytes, left, limits.capacity(needed))
  if not crowded.is_sparse_enough(@directory) {
    proof layout.weight_is_near_size(@spans(), 1, @count + 1)
    @grow(limits.capacity(density.capacity_for(crowded.load.total())))
  }

  span = crowded.span(@directory)
  right = @directory.next(left)
  offset = @directory.offset(right)
  var unspent = credit, work = Work { moved: 0, copied: 0 }
  @ledger.with_extra_room(edit unspent, offset, crowded.load, span.size, @bytes.size, extra => {
    work = crowded.respace(edit @directory, edit @bytes, edit @draft, extra)
    @directory.offset(right)
  })

  limits.add(edit @bytes_moved, work.moved)
  limits.add(edit @bytes_copied, work.copied)
  @last_window = span
  prove spot.is_respaced_between(
    @directory.position(crowded.left_wall),
    @directory.position(crowded.right_wall),
    span,
    @directory.spans(),
  )
  unspent
}

inline fn Region.make_room_to_grow(edit self, at: Cursor, growth: Size, needed: Size) {
  spec spot = Spot { spans: (old self).spans(), left: (old @directory).position(at), needed }
  proved require 0 <= spot.left <= @count
  claim never panics except [limits.too_many_bytes, limits.too_much_copying]
  claim terminates
  claim @has_made_room(spot, old self)

  credit = @ledger.earn_by_growing(@directory.credit(at), growth)
  unspent = @make_room(at, needed, credit)
  _ = @directory.replace_credit(at, unspent)
}

fn Region.grow(edit self, capacity: Size) {
  proved require @bytes.size <= capacity <= limits.max_capacity
  claim never panics
  claim @directory.keeps_pages(old @directory) and @contents() == (old self).contents()
  claim @spans() == layout.with_offset((old self).spans(), old @count + 1, capacity)
  claim every end in 0..=@spans().size {
    layout.weight_before(@spans(), end) == layout.weight_before((old self).spans(), end)
  }

  @bytes.reserve_exact(capacity - @bytes.size)
  @bytes.grow_to(capacity, 0)
  @directory.set_capacity(capacity)
  proof layout.weights_go_by_sizes((old self).spans(), @directory.spans())
  prove contents_of(@directory.spans(), @bytes) == (old self).contents()
}

// Puts a fragment near one end of a gap, leaving most of a wide one for whatever comes next. It
// stops a little short of its neighbor, so that a run of insertions has gaps of its own.
fn placed(gap: Span, size: Size, keep_left: Bool) -> Span {
  require size <= gap.size
  proved require end_of(gap) <= limits.max_capacity

  claim gap.offset <= result.offset and result.end() <= gap.end() and result.size == size

  slack = gap.size - size
  margin = min(slack, size) / 2
  Span { offset: gap.offset + if keep_left { margin } else { slack - margin }, size }
}

// The claims above are written in terms of these definitions, which are never compiled.

// Each fragment's handle, span and bytes, in document order. Fragments have the positions from 1 to
// `count`, between two empty markers for the ends of the region.
pub spec fn Region.handles(self) -> [Handle?] { @directory.handles() }

pub spec fn Region.spans(self) -> [Span] { @directory.spans() }

pub spec fn Region.contents(self) -> [List<u8>] { contents_of(@spans(), @bytes) }

// All the fragments' bytes, in document order.
pub spec fn Region.document(self) -> [u8] {
  claim result.size == @size

  proof layout.joined_size(@spans(), @bytes, 1, @count + 1)

  layout.joined(@contents(), 1, @count + 1)
}

// This is 0 if the region doesn't have the fragment.
pub spec fn Region.position(self, handle: Handle) -> Int {
  @handles().find_where(listed => listed == handle) else 0
}

// The position that a fragment gets if it's inserted at `place`.
pub spec fn Region.position_for(self, place: Place) -> Int {
  match place {
    :first => 1
    :last => @count + 1
    :before(neighbor) => @position(neighbor)
    :after(neighbor) => @position(neighbor) + 1
  }
}

// The handle finds nothing, and won't be given out.
pub spec fn Region.has_retired(self, handle: Handle) -> Bool {
  not @handles().has(handle) and not @directory.may_issue(handle)
}

// With this much added, the region might have to grow to 2^48 bytes.
pub spec fn Region.nears_byte_limit(self, added: Int) -> Bool {
  3 * (@size + @count + added) >= 1 << 48
}

pub spec fn Region.nears_copying_limit(self) -> Bool { max(@bytes_moved, @bytes_copied) >= 1 << 62 }

// Since `before`, nothing has been respaced, and no byte outside the gap has changed.
spec fn Region.has_only_written(self, gap: Span, before: Region) -> Bool {
  @bytes.size == before.bytes.size
    and differ_only_in(gap, before.bytes, @bytes)
    and @last_window == before.last_window
    and @bytes_moved == before.bytes_moved
    and @bytes_copied == before.bytes_copied
}

// Since `before`, the spot's fragments have got the offsets in `spans`. `last_window` is the
// smallest window that was sparse enough, and no offset or byte outside it has changed.
spec fn Region.has_respaced(self, spot: Spot, spans: [Span], before: Region) -> Bool {
  @last_window is some(chosen)
    and spot.is_respaced(chosen, spans)
    and differ_only_in(chosen, before.bytes, @bytes)
}

// The spot has the room that it needs, and each fragment has the handle and the bytes that it had.
spec fn Region.has_room_at(self, spot: Spot, before: Region) -> Bool {
  @directory.keeps_pages(before.directory)
    and @contents() == before.contents()
    and layout.have_same_sizes(spot.spans, @spans())
    and 0 <= spot.left < @spans().size - 1
    and layout.distance(@spans(), spot.left, spot.left + 1) >= spot.needed
}

spec fn Region.has_made_room(self, spot: Spot, before: Region) -> Bool {
  @has_room_at(spot, before)
    and if spot.needed <= spot.gap().size {
      @spans() == spot.spans and @has_only_written(Span { offset: 0, size: 0 }, before)
    } else {
      @has_respaced(spot, @spans(), before)
    }
}

spec fn resized(contents: [u8], size: Size) -> [u8] {
  if size <= contents.size {
    contents[..size]
  } else {
    contents + repeated_byte(0, size - contents.size)
  }
}

// A fragment is resized if any bytes that it gains are zeroed, and no others change.
proof fn zeros_resize(span: Span, size: Size, before: [u8], after: [u8]) {
  require after.size == before.size, span.offset + max(span.size, size) <= before.size
  require every i in span.offset..span.offset + size {
    after[i] == if i < end_of(span) { before[i] } else { 0 }
  }

  claim bytes_at(after, Span { ..span, size }) == resized(bytes_at(before, span), size)
}
