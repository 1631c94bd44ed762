// A region, and the steps that the patterns are made of, which count the bytes that they add.

part of patterns

const filler = List.filled(256 << 10, u8('x'))

// `handles` has every fragment, and `bytes_added` is the total by which edits have grown them.
pub type Session {
  pub readonly region: Region,
  pub readonly bytes_added: Size = 0,
  handles: List<Handle> = [],
  rng: random.Rng,

  // Which of the handles a pattern starts at, if it has a cursor.
  start: Size = 0,

  // What the averages leave out.
  moved_earlier: Int = 0,
  copied_earlier: Int = 0,
}

pub fn Session.new() -> Session { Session { region: Region.new(), rng: random.new(1) } }

pub fn Session.moves_per_byte(self) -> F64 {
  F64(@region.bytes_moved - @moved_earlier) / F64(@bytes_added)
}

pub fn Session.copies_per_byte(self) -> F64 {
  F64(@region.bytes_copied - @copied_earlier) / F64(@bytes_added)
}

fn Session.build_document(edit self, count: Size) {
  _ = @add(:first)
  for _ in 0..count { _ = @add(:after(@any_handle())) }
  @start = @rng.below(@handles.size)
}

fn Session.restart_averages(edit self) {
  (@bytes_added, @moved_earlier, @copied_earlier) = (0, @region.bytes_moved, @region.bytes_copied)
}

fn Session.word_size(edit self) -> Size { 1 + @rng.below(63) }

fn Session.starting_handle(self) -> Handle { @handles[@start] }

fn Session.any_handle(edit self) -> Handle { @handles[@rng.below(@handles.size)] }

fn Session.first(self) -> Handle { @region.first() else panic("the document is never empty") }

fn Session.last(self) -> Handle { @region.last() else panic("the document is never empty") }

fn Session.either_side(edit self, handle: Handle) -> Place {
  if @rng.below(2) == 0 { :before(handle) } else { :after(handle) }
}

fn Session.size_of(self, handle: Handle) -> Size {
  @region.span(handle)?.size else panic("a session only keeps handles that are in use")
}

fn Session.near(edit self, handle: Handle, farthest: Size = 10) -> Handle {
  var found = handle
  goes_forward = @rng.below(2) == 0
  for _ in 0..@rng.below(farthest + 1) {
    found = (if goes_forward { @region.next(found) } else { @region.previous(found) }) else break
  }

  found
}

fn Session.gap_after(self, handle: Handle) -> Int {
  span = @region.span(handle) else panic("a session only keeps handles that are in use")
  next = @region.next(handle) else return @region.capacity() - span.end()
  (@region.span(next)?.offset else panic("a neighbor has a span")) - span.end()
}

// It's shorter than that if the document ends first.
fn Session.section_from(self, first: Handle, length: Size) -> Section {
  var last = first
  for _ in 1..length { last = @region.next(last) else break }
  Section { first, last }
}

fn Session.add(edit self, place: Place) -> Handle { @add_sized(place, @word_size()) }

fn Session.add_sized(edit self, place: Place, size: Size) -> Handle {
  handle = @region.insert(place, filler[..size])
  @handles.push(handle)
  @bytes_added += size
  handle
}

fn Session.resize(edit self, handle: Handle, size: Size) {
  @bytes_added += max(size - @size_of(handle), 0)
  @region.resize(handle, size)
}

// A moved section counts as bytes added. A place that falls inside it is just skipped.
fn Session.move(edit self, section: Section, place: Place) {
  @region.move_section(section, place) catch PlaceInsideSection(_) { return }
  @bytes_added += @region.measure(section).size
}
