// The calls that work on a whole section of the document at once.

part of fragments

// Two fragments, and all that lie between them at the time of a call. They may be the same one.
pub data Section { first: Handle, last: Handle }

// The number of fragments in a section, and their total size, without the gaps.
pub data Extent { count: Size, size: Size }

// The section's last fragment comes before its first.
pub data BackwardSection {}

BackwardSection is Shown {
  fn text(self) -> Text { "the section's last fragment comes before its first" }
}

// The place of a move lies between two of the section's own fragments.
pub data PlaceInsideSection {}

PlaceInsideSection is Shown {
  fn text(self) -> Text { "the place is inside the section that's being moved" }
}

pub fn Region.measure(self, section: Section) -> Extent fails NoSuchFragment | BackwardSection {
  bounds = @bounds_of(section)
  var at = bounds.left, count = 0, size = 0
  while at != bounds.last {
    at = @directory.next(at)
    count += 1
    size += @directory.size(at)
  }

  Extent { count, size }
}

// Calls `write` with each of a section's fragments in order, and stops at the first call that
// fails. If the section is refused, it's never called.
pub fn Region.sweep_section<E>(self, section: Section, write: fn([u8]) fails E)
    fails E | NoSuchFragment | BackwardSection {
  bounds = @bounds_of(section)
  var at = bounds.left
  while at != bounds.last {
    at = @directory.next(at)
    span = @directory.span(at)
    prefetch_past(span, @bytes)
    emit(@bytes[span.offset..span.end()], write)
  }
}

// Returns a section's bytes, without the gaps.
pub fn Region.section_bytes(self, section: Section) -> List<u8>
    fails NoSuchFragment | BackwardSection {
  var joined = List<u8>()
  joined.reserve(@measure(section).size)
  @sweep_section(section, fragment => joined.extend(fragment))
  joined
}

// Adds several fragments at one place, and returns their handles in order. It makes room once, for
// all of them together.
pub fn Region.insert_all(edit self, place: Place, fragments: [[u8]]) -> List<Handle>
    fails NoSuchFragment {
  left = @left_of(place)
  if fragments.is_empty() { return [] }
  var handles = List<Handle>()
  handles.reserve(fragments.size)
  for _ in fragments { handles.push(@directory.issue()) }
  put_down(edit self, left, handles, fragments)
  handles
}

// Moves a section to another place. Its fragments keep their order, bytes and handles. It makes
// room as `insert_all` does, and the room that the section leaves counts as free.
pub fn Region.move_section(edit self, section: Section, place: Place)
    fails NoSuchFragment | BackwardSection | PlaceInsideSection {
  left = @left_of(place)
  bounds = @bounds_of(section)
  if left == bounds.left or left == bounds.last { return }

  // Offsets can't tell where an empty fragment is, short of walking all the way to it.
  handles = @handles_in(bounds)
  if @directory.handle(left) is some(neighbor) and handles.has(neighbor) {
    fail PlaceInsideSection {}
  }

  // Respacing may overwrite the section's old room, so its bytes wait outside the region.
  saved = @section_bytes(section)
  var fragments = List<[u8]>(), end = 0
  fragments.reserve(handles.size)
  for handle in handles {
    at = @locate(handle)
    size = @directory.size(at)
    fragments.push(saved[end..end + size])
    end += size
    @directory.take_out(at)
    @count -= 1
    @size -= size
  }

  put_down(edit self, @left_of(place), handles, fragments)
}

// Removes a section's fragments. Their bytes join the gaps on either side, and nothing moves.
pub fn Region.remove_section(edit self, section: Section) fails NoSuchFragment | BackwardSection {
  for handle in @handles_in(@bounds_of(section)) { @remove(handle) }
}

// A section has the entries after `left`, up to and including `last`.
data Bounds { left: Cursor, last: Cursor }

fn Region.bounds_of(self, section: Section) -> Bounds {
  first = @directory.find(section.first) else fail NoSuchFragment {}
  last = @directory.find(section.last) else fail NoSuchFragment {}
  if not @directory.is_in_order(first, last) { fail BackwardSection {} }
  Bounds { left: @directory.previous(first), last }
}

fn Region.handles_in(self, bounds: Bounds) -> List<Handle> {
  var at = bounds.left, handles = List<Handle>()
  while at != bounds.last {
    at = @directory.next(at)
    handles.push(@directory.handle(at) else panic("a section has no markers"))
  }

  handles
}

// Makes room after `left` for all the fragments at once, and puts them there under their handles,
// which are loose.
fn put_down(edit region: Region, left: Cursor, handles: [Handle], fragments: [[u8]]) {
  cargo = Cargo.of(fragments)
  left_credit = region.directory.replace_credit(left, 0)
  right_credit = region.directory.replace_credit(region.directory.next(left), 0)
  var credit = density.earn(left_credit, Int(right_credit) + cargo.size)
  if region.gap_after(left).size < cargo.size {
    credit = region.respace(left, cargo.weight, credit)
  }

  berth = Berth.new(cargo, region.gap_after(left), keep_left: left_credit >= right_credit)
  credits = Credits.new(credit, left_credit, right_credit)
  berth.fill(edit region.directory, edit region.bytes, left, handles, fragments, credits)
  region.count += fragments.size
  region.size += cargo.size
}
