// The calls that work on a whole section of the document at once.

part of fragments

// Two fragments, and all that lie between them at the time of a call. They may be the same one.
pub data Section { first: Handle, last: Handle }

// The number of fragments in a section, and their total size, without the gaps.
pub data Extent { count: Size, size: Size }

// The section's last fragment comes before its first.
pub data BackwardSection {}

BackwardSection is Shown {
  fn text(self) -> Text { "the section's last fragment comes before its first" }
}

// The place of a move lies between two of the section's own fragments.
pub data PlaceInsideSection {}

PlaceInsideSection is Shown {
  fn text(self) -> Text { "the place is inside the section that's being moved" }
}

pub fn Region.measure(self, section: Section) -> Extent fails NoSuchFragment | BackwardSection {
  spec start = @start(section)
  spec end = @end(section)

  claim never panics
  claim terminates
  claim (fails NoSuchFragment) == not @has_ends(section)
  claim (fails BackwardSection) == @is_backward(section)
  claim if succeeds {
    result.count == end - start and result.size == joined(@contents(), start, end).size
  }

  var count = 0, size = 0
  for at in @walk(section) {
    invariant _rest.covers(@directory, start + count, end) and 0 <= count
    invariant size == layout.size_of(@spans(), start, start + count)

    proof layout.sizes_fit(@spans(), start, start + count + 1)
    count += 1
    size += @directory.size(at)
  }

  proof layout.joined_size(@spans(), @bytes, start, end)
  Extent { count, size }
}

// Calls `write` with each of a section's fragments in order, and stops at the first call that
// fails. If the section is refused, it's never called.
pub fn Region.sweep_section<E>(self, section: Section, write: fn([u8]) fails E)
    fails E | NoSuchFragment | BackwardSection {
  spec start = @start(section)
  spec end = @end(section)

  claim (fails NoSuchFragment) == not @has_ends(section)
  claim (fails BackwardSection) == @is_backward(section)
  claim before emit(fragment, _) {
    @has_section(section)
      and start + emit.calls.size < end
      and fragment == @contents()[start + emit.calls.size]
  } except [write]

  claim if succeeds { emit.calls.size == end - start } except [write]
  claim before emit(_, _) { not emit failed _ } except [write]
  claim fails == (not @has_section(section) or emit failed _) except [write]

  for at in @walk(section) {
    invariant _rest.covers(@directory, start + emit.calls.size, end)

    span = @directory.span(at)
    prefetch_past(span.offset, @bytes)
    emit(@bytes[span.offset..span.end()], write)
  }
}

// Returns a section's bytes, without the gaps.
pub fn Region.section_bytes(self, section: Section) -> List<u8>
    fails NoSuchFragment | BackwardSection {
  spec start = @start(section)
  spec end = @end(section)

  claim never panics
  claim terminates
  claim (fails NoSuchFragment) == not @has_ends(section)
  claim (fails BackwardSection) == @is_backward(section)
  claim if succeeds { result == joined(@contents(), start, end) }

  var output = List<u8>()
  output.reserve(@measure(section).size)
  for at in @walk(section) {
    spec k = @directory.position(_rest.left) + 1

    invariant start <= k and _rest.covers(@directory, k, end)
    invariant output == joined(@contents(), start, k)

    span = @directory.span(at)
    prefetch_past(span.offset, @bytes)
    output.extend(@bytes[span.offset..span.end()])
  }

  output
}

// Adds several fragments at one place, and returns their handles in order. It makes room once, for
// all of them together.
pub fn Region.insert_all(edit self, place: Place, fragments: [[u8]]) -> List<Handle>
    fails NoSuchFragment {
  spec k = (old self).position_for(place)

  claim never panics except [
    limits.too_many_bytes,
    limits.too_many_fragments,
    limits.too_much_copying,
  ]
  claim before limits.too_many_bytes() {
    (old self).nears_byte_limit(total_size(fragments) + fragments.size)
  }

  claim before limits.too_much_copying() { (old self).nears_copying_limit() }
  claim terminates
  claim fails == not (old self).has_place(place)
  claim if fails or fragments.is_empty() { identical(self, old self) }
  claim if succeeds {
    result.size == fragments.size and @handles() == spliced((old self).handles(), k, listed(result))
  }

  claim if succeeds {
    @contents() == spliced((old self).contents(), k, owned(fragments))
  }

  claim if succeeds {
    every handle in result {
      not (old self).handles().has(handle) and not (old self).has_retired(handle)
    }
  }

  claim if succeeds {
    @has_taken_in((old self).spans(), k, owned(fragments), old self)
  }

  left = @left_of(place)
  if fragments.is_empty() { return [] }
  handles = @directory.issue_all(fragments.size)
  put_down(edit self, left, handles, fragments)
  handles
}

// Moves a section to another place. Its fragments keep their order, bytes and handles. It makes
// room as `insert_all` does, and the room that the section leaves counts as free.
pub fn Region.move_section(edit self, section: Section, place: Place)
    fails NoSuchFragment | BackwardSection | PlaceInsideSection {
  spec start = (old self).start(section)
  spec end = (old self).end(section)
  spec k = (old self).position_for(place)
  spec is_found = (old self).has_ends(section) and (old self).has_place(place)

  // Where the section starts afterward.
  spec target = if k < start { k } else if k > end { k - (end - start) } else { start }

  claim never panics except [
    limits.too_many_bytes,
    limits.too_many_fragments,
    limits.too_much_copying,
  ]
  claim before limits.too_many_bytes() { (old self).nears_byte_limit(0) }
  claim before limits.too_much_copying() { (old self).nears_copying_limit() }
  claim terminates
  claim (fails NoSuchFragment) == not is_found
  claim (fails BackwardSection) == (is_found and (old self).is_backward(section))
  claim (fails PlaceInsideSection) == (is_found and start < k < end)
  claim if fails or target == start { identical(self, old self) }
  claim if succeeds {
    @handles() == moved((old self).handles(), start, end, target)
  }

  claim if succeeds {
    @contents() == moved((old self).contents(), start, end, target)
  }

  claim if succeeds and target != start {
    @has_taken_in(
      cut((old self).spans(), start, end),
      target,
      (old self).contents()[start..end],
      old self,
    )
  }

  left = @left_of(place)
  walk = @walk(section)
  proof directory.cursors_are_unique(@directory, left, walk.left)
  proof directory.cursors_are_unique(@directory, left, walk.last)
  if left == walk.left or left == walk.last { return }

  // Offsets can't tell where an empty fragment is, short of walking all the way to it.
  handles = @handles_in(walk)
  if @directory.handle(left) is some(neighbor) and handles.has(neighbor) {
    fail PlaceInsideSection {}
  }

  // Respacing may overwrite the section's old room, so its bytes wait outside the region.
  prove k < start or k > end
  saved = @section_bytes(section)
  fragments = @lift(handles, saved)
  prove total_size(fragments) == (old self).contents()[start..end].sum(contents => contents.size)
  prove @has_place(place) and @position_for(place) == target
  put_down(edit self, @left_of(place), handles, fragments)
}

// Removes a section's fragments. Their bytes join the gaps on either side, and nothing moves.
pub fn Region.remove_section(edit self, section: Section) fails NoSuchFragment | BackwardSection {
  spec start = (old self).start(section)
  spec end = (old self).end(section)

  claim never panics
  claim terminates
  claim (fails NoSuchFragment) == not (old self).has_ends(section)
  claim (fails BackwardSection) == (old self).is_backward(section)
  claim if fails { identical(self, old self) }
  claim if succeeds { @has_cut(start, end, old self) }
  claim if succeeds {
    every k in start..end {
      (old self).handles()[k] is some(removed) and @has_retired(removed)
    }
  }

  handles = @handles_in(@walk(section))
  for _done, handle in handles {
    invariant @has_cut(start, start + _done, old self) and @label() == (old self).label()
    invariant every n in 0.._done { @has_retired(handles[n]) }

    proof @is_only_at(handle, start)
    @remove(handle)
  }
}

// Goes through a section's entries, which are those after `left`, up to and including `last`.
type Walk { directory: read Directory, left: Cursor, last: Cursor }
  claim @directory.holds(@left) and @directory.holds(@last)
  claim @directory.position(@left) <= @directory.position(@last)

Walk is Iterator {
  inline fn next(edit self) -> Cursor? {
    proof directory.cursors_are_unique(@directory, @left, @last)
    if @left == @last { return none }
    @left = @directory.next(@left)
    @left
  }
}

fn Region.walk(self, section: Section) -> Walk {
  claim never panics
  claim terminates
  claim (fails NoSuchFragment) == not @has_ends(section)
  claim (fails BackwardSection) == @is_backward(section)
  claim if succeeds {
    1 <= @start(section) < @end(section) <= @count + 1
      and result.covers(@directory, @start(section), @end(section))
  }

  first = @directory.find(section.first) else fail NoSuchFragment {}
  last = @directory.find(section.last) else fail NoSuchFragment {}
  prove @handles()[@directory.position(first)] == section.first
  prove @handles()[@directory.position(last)] == section.last
  if not @directory.is_in_order(first, last) { fail BackwardSection {} }
  Walk { directory: @directory, left: @directory.previous(first), last }
}

inline fn Region.handles_in(self, walk: Walk) -> List<Handle> {
  spec start = @directory.position(walk.left) + 1
  spec end = @directory.position(walk.last) + 1
  proved require 1 <= start < end <= @count + 1 and walk.covers(@directory, start, end)

  claim never panics
  claim terminates
  claim listed(result) == @handles()[start..end]

  var handles = List<Handle>()
  for at in walk {
    invariant _rest.covers(@directory, start + handles.size, end)
    invariant every n, handle in handles { @handles()[start + n] == handle }

    handles.push(@directory.handle(at) else panic("a section has no markers"))
  }

  handles
}

// Takes a section's fragments out of the region, and leaves their handles loose. `saved` has their
// bytes, joined, and it returns each one's part of that.
fn Region.lift(edit self, handles: [Handle], saved: [u8]) -> List<[u8]> {
  spec start = (old self).position(handles[0])
  spec end = start + handles.size
  spec contents = (old self).contents()
  proved require handles.size > 0 and 1 <= start and end <= @count + 1
  proved require listed(handles) == @handles()[start..end] and saved == joined(contents, start, end)

  claim never panics
  claim @has_cut(start, end, old self) and @directory.has_loose(handles)
  claim owned(result) == contents[start..end]

  var fragments = List<[u8]>(), filled = 0
  fragments.reserve(handles.size)
  for _done, handle in handles {
    invariant @has_cut(start, start + _done, old self) and @label() == (old self).label()
    invariant fragments.size == _done
      and every n, fragment in fragments { fragment == contents[start + n] }
    invariant filled == joined(contents, start, start + _done).size

    // Nothing else can claim the slots of the fragments that are out.
    invariant @directory.has_loose(handles[.._done])

    prove @handles()[start] == handle
    proof layout.joined_in_two(contents, start, start + _done + 1, end)
    at = @directory.find(handle) else panic("a section's handle has lost its fragment")
    size = @take_out(at)
    fragments.push(saved[filled..filled + size])
    filled += size
  }

  fragments
}

// Makes room after `left` for all the fragments at once, and puts them there under their handles,
// which are loose. It isn't a method, since no method may bring back a handle that finds nothing,
// and this does that for the second half of a move.
fn put_down(edit region: Region, left: Cursor, handles: [Handle], fragments: [[u8]]) {
  spec k = (old region).directory.position(left) + 1
  spec spot = Spot { spans: (old region).spans(), left: k - 1, needed: total_weight(fragments) }
  proved require 1 <= k <= region.count + 1
  proved require handles.size == fragments.size and region.directory.has_loose(handles)

  claim never panics except [
    limits.too_many_bytes,
    limits.too_many_fragments,
    limits.too_much_copying,
  ]
  claim before limits.too_many_bytes() {
    (old region).nears_byte_limit(total_size(fragments) + fragments.size)
  }

  claim before limits.too_much_copying() { (old region).nears_copying_limit() }
  claim terminates
  claim region.label() == (old region).label()
  claim region.handles() == spliced((old region).handles(), k, listed(handles))
  claim region.contents() == spliced((old region).contents(), k, owned(fragments))
  claim region.has_taken_in(spot.spans, k, owned(fragments), old region)
  claim every other: Handle {
    if (old region).has_retired(other) { region.has_retired(other) or lead_to(handles, other) }
  }

  prove total_weight(fragments) <= total_size(fragments) + fragments.size
  cargo = Cargo.of(fragments)
  var takeover = region.ledger.earn_by_arriving(edit region.directory, left, cargo.size)
  if region.gap_after(left).size < cargo.size {
    takeover.credit = region.respace(left, cargo.weight, takeover.credit)
  }

  spec roomy = region
  prove region.directory.has_loose(handles)
  proof if cargo.size > spot.gap().size and region.last_window is some(chosen) {
    spot.window_has_gaps(chosen, region.spans())
  }

  berth = Berth.new(cargo, region.gap_after(left), keep_left: takeover.keeps_left())
  berth.fill(edit region.directory, edit region.bytes, left, handles, fragments, takeover.shares())
  prove cut(region.directory.spans(), k, k + fragments.size) == roomy.spans()
  proof layout.contents_fit(region.directory.spans(), region.bytes)
  region.count += fragments.size
  region.size += cargo.size
}

// The claims above are written in terms of these definitions, which are never compiled.

pub spec fn Region.has_place(self, place: Place) -> Bool {
  match place {
    :first | :last => true
    :before(neighbor) | :after(neighbor) => @handles().has(neighbor)
  }
}

pub spec fn Region.has_ends(self, section: Section) -> Bool {
  @handles().has(section.first) and @handles().has(section.last)
}

pub spec fn Region.is_backward(self, section: Section) -> Bool {
  @has_ends(section) and @position(section.last) < @position(section.first)
}

pub spec fn Region.has_section(self, section: Section) -> Bool {
  @has_ends(section) and not @is_backward(section)
}

// A section has the fragments at the positions from its `start` up to its `end`.
pub spec fn Region.start(self, section: Section) -> Int { @position(section.first) }

pub spec fn Region.end(self, section: Section) -> Int { @position(section.last) + 1 }

// The walk has the entries at the positions in `start..end` left.
spec fn Walk.covers(self, owner: Directory, start: Int, end: Int) -> Bool {
  identical(@directory, owner)
    and owner.position(@left) == start - 1
    and owner.position(@last) == end - 1
}

// Since `before`, the fragments at the positions in `start..end` have gone, and nothing else has
// changed.
spec fn Region.has_cut(self, start: Int, end: Int, before: Region) -> Bool {
  1 <= start <= end <= before.count + 1
    and @handles() == cut(before.handles(), start, end)
    and @contents() == cut(before.contents(), start, end)
    and @spans() == cut(before.spans(), start, end)
    and @bytes == before.bytes
    and @last_window == before.last_window
    and @bytes_moved == before.bytes_moved
    and @bytes_copied == before.bytes_copied
}

// The region that had only the spans in `others` now has these fragments at position `k`. If the
// gap there held their bytes, nothing else has moved. Otherwise one window was respaced for all.
spec fn Region.has_taken_in(
  self,
  others: [Span],
  k: Int,
  fragments: [List<u8>],
  before: Region,
) -> Bool {
  spot = Spot {
    spans: others,
    left: k - 1,
    needed: fragments.sum(fragment => max(fragment.size, 1)),
  }

  0 < k < others.size
    and @spans().size == others.size + fragments.size
    and if fragments.sum(fragment => fragment.size) <= spot.gap().size {
      cut(@spans(), k, k + fragments.size) == others and @has_only_written(spot.gap(), before)
    } else {
      @has_respaced(spot, cut(@spans(), k, k + fragments.size), before)
    }
}

// The items, with those in `start..end` taken out, and put back so that they start at `target`.
spec fn moved<T: Exact>(items: [T], start: Int, end: Int, target: Int) -> [T] {
  require 0 <= start <= end <= items.size, 0 <= target <= items.size - (end - start)

  spliced(cut(items, start, end), target, items[start..end])
}

// No handle is listed twice.
internal proof fn Region.is_only_at(self, handle: Handle, k: Int) {
  require 0 <= k < @handles().size, @handles()[k] == handle

  claim @handles().has(handle) and @position(handle) == k and 1 <= k <= @count
}
