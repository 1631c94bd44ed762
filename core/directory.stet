// Lists where each fragment is, in document order, and finds a fragment's entry from its handle.
//
// The entries are kept in a ring of small pages, so that going from one to the next seldom leaves
// the cache, and adding one shifts only its own page. A handle leads to a page, which is searched.
// That way, moving a fragment changes its entry and nothing else.

import ./layout { inserted, size_of, with_offset }
import ./limits
import ./page { Entry, Index, Page, page_size }

part directory/model, directory/ring, directory/spans, directory/sweeping

// A slot that gets this far is retired, since starting again at 0 would revive its old handles.
const last_generation: u32 = 0xffff_ffff

// Refers to a fragment, wherever it has moved to. Every directory numbers its slots and generations
// in the same way, so only the label tells whose it is.
pub type Handle { slot: u32, generation: u32, label: u32 }
  claim @slot >= marker_count

pub Handle is Equal

// A slot that no entry has, and the generation that it will give out next. It isn't kept as a
// Handle, since the label would take memory in every one.
type Spare { slot: u32, generation: u32 }
  claim @slot >= marker_count

// The first and last entries are markers of no size, for the two ends of the region, so every
// fragment has a neighbor on each side. They have the first two slots, and no handles.
pub type Directory {
  pub readonly label: u32,

  // The pages past the last link have been cleared. They still hold their old entries, which
  // nothing finds, until their room or their slots are needed.
  pages: List<Page>,
  links: List<Link>,

  // The page that has each slot's entry, or last had it.
  slot_pages: List<u32>,

  // The sizes that don't fit in their entries, by slot. It stays empty until there is one. A Map
  // would be smaller, but its lookup would be inlined in every loop that reads a span.
  long_sizes: List<Size> = [],

  // Edits tend to come near each other, so this page is searched first. That saves looking in
  // `slot_pages`, where neighbors are far apart and seldom in the cache.
  focused_page: u32 = 0,

  unused_pages: List<u32> = [],
  spares: List<Spare> = [],

  model: ProofOnly<Model>,
}

const marker_count = 2

// Copying this into a new directory is quicker than building a page there.
const blank_page = Page {}

// Puts the markers on page 0, which has to be blank, and makes it a ring of its own.
inline fn Directory.lay_out_markers(edit self, capacity: Size) {
  proved require capacity <= limits.max_capacity

  edit page = @pages[0]
  (page.slots[1], page.spans[1]) = (1, u64(capacity) << size_bits)
  @links[0] = Link { count: marker_count, previous: 0, next: 0 }
}

// Clearing needs page 0 for the markers and can't allocate, so this page is kept out of the ring,
// to take page 0's entries. It's then a cleared page like any other, until the next handle is
// issued.
const standby_page = 1

fn Directory.has_standby_page(self) -> Bool { @links.size > standby_page }

pub fn Directory.new(capacity: Size, label: u32 = 0) -> Directory {
  proved require capacity <= limits.max_capacity

  claim result.is_valid() and result.label == label
  claim result.spans() == [Span { offset: 0, size: 0 }, Span { offset: capacity, size: 0 }]

  var directory = Directory {
    label,
    pages: List.filled(standby_page + 1, blank_page),
    links: List.filled(standby_page + 1, Link {}),
    slot_pages: List.filled(marker_count, u32(0)),
    model: proof_only(Model { ..Model.of_markers(capacity, [none, none]), starts: [0, -1] }),
  }

  directory.lay_out_markers(capacity)
  directory
}

// Removes every entry but the markers, in a time that doesn't depend on how many there are. Slots
// keep their generations, since starting afresh would revive the old handles.
pub fn Directory.clear(edit self) {
  proved require @is_valid() and @capacity() <= limits.max_capacity

  claim never panics
  claim terminates
  claim @is_valid() and @label == old @label
  claim @spans() == [Span { offset: 0, size: 0 }, Span { offset: (old self).capacity(), size: 0 }]
  claim every handle: Handle {
    if @may_issue(handle) {
      (old self).may_issue(handle) and not (old self).handles().has(handle)
    }
  }

  capacity = @capacity()
  prove @list()[0].slot + @list()[@list().size - 1].slot == 1
  prove @vacancies()[0] is none and @vacancies()[1] is none
  @model = proof_only(Model.of_markers(capacity, vacated(@vacancies(), @list())))
  prove @vacancies()[0] is none and @vacancies()[1] is none
  proof markers_are_counted(@vacancies())

  // Without a standby page, no handle has been issued since the last clearing.
  if @has_standby_page() { @pages[standby_page] = @pages[0] }
  @pages[0] = Page {}
  @slot_pages[..marker_count].fill(0)
  @links.truncate(1)
  @lay_out_markers(capacity)
  @unused_pages.clear()
  @focused_page = 0
}

// Empties a page whose entries have been cleared, and releases their slots.
fn Directory.reclaim(edit self, id: Size) {
  proved require @is_valid() and @links.size <= id < @pages.size
  claim never panics
  claim @is_valid() and @pages == (old @pages).with_item_at(id, Page {})

  for row in 0..page_size {
    invariant are_spare(@spares, @vacancies())
    invariant every spare in @spares {
      (old @spares).has(spare) or @pages[id].slots[..row].has(spare.slot)
    }

    entry = @pages[id].get(row)
    if entry.slot >= marker_count { @release(entry.slot, entry.generation) }
  }

  @pages[id] = Page {}
}

pub fn Directory.start_marker(self) -> Cursor {
  proved require @is_valid()
  claim @position(result) == 0

  Cursor { page: 0, index: 0 }
}

pub inline fn Directory.end_marker(self) -> Cursor {
  proved require @is_valid()
  claim @position(result) == @spans().size - 1

  @last_of(@links[0].previous)
}

pub fn Directory.capacity(self) -> Size {
  proved require @is_valid()
  claim result == @spans()[@spans().size - 1].offset

  @offset(@end_marker())
}

pub fn Directory.set_capacity(edit self, capacity: Size) {
  proved require @is_valid()
  proved require capacity <= limits.max_capacity
  claim @keeps_pages(old self)
  claim @spans() == with_offset((old self).spans(), (old self).spans().size - 1, capacity)

  @set_offset(@end_marker(), capacity)
}

fn Directory.is_marker(self, at: Cursor) -> Bool { @slot(at) < marker_count }

fn Directory.slot(self, at: Cursor) -> u32 { @pages[at.page].slots[at.index] }

pub fn Directory.credit(self, at: Cursor) -> u32 { @pages[at.page].credits[at.index] }

// Returns the credit that the entry had.
pub inline fn Directory.replace_credit(edit self, at: Cursor, credit: u32) -> u32 {
  proved require @holds(at)
  claim @keeps_pages(old self) and @spans() == (old self).spans()

  replace(edit @pages[at.page].credits[at.index], credit)
}

pub inline fn Directory.find(self, handle: Handle) -> Cursor? {
  proved require @is_valid()
  claim if result is some(at) { 0 < @position(at) < @spans().size - 1 }
  claim every k, listed in @handles() {
    (listed == handle) == (result is some(at) and @position(at) == k)
  }

  if handle.label != @label { return none }
  if @pages[@focused_page].find(handle.slot, handle.generation) is some(index) {
    return Cursor { page: @focused_page, index }
  }

  id = try @slot_pages.get(handle.slot)
  if id >= @links.size { return none }
  @links.prefetch(id)
  @pages[id].prefetch()
  Cursor { page: id, index: try @pages[id].find(handle.slot, handle.generation) }
}

// Makes the entries near this one quicker to find.
pub fn Directory.focus(edit self, at: Cursor) {
  proved require @holds(at)
  claim @keeps_pages(old self) and @spans() == (old self).spans()

  @focused_page = at.page
}

// Returns none for a marker.
pub inline fn Directory.handle(self, at: Cursor) -> Handle? {
  proved require @holds(at)
  claim result == @handles()[@position(at)]

  if @is_marker(at) { return none }
  Handle { slot: @slot(at), generation: @pages[at.page].generations[at.index], label: @label }
}

// Adds an entry after `left`, which can't be the end marker.
pub inline fn Directory.insert_after(
  edit self,
  left: Cursor,
  span: Span,
  credit: u32 = 0,
) -> Handle {
  spec k = (old self).position(left) + 1
  proved require @holds(left) and @position(left) < @spans().size - 1
  proved require span.offset <= limits.max_capacity

  claim never panics except [limits.too_many_fragments]
  claim @is_valid()
  claim @spans() == inserted((old self).spans(), k, span)
  claim @handles() == inserted((old self).handles(), k, some(result))
  claim not (old self).handles().has(result)
  claim (old self).may_issue(result) and not @may_issue(result)
  claim every other: Handle {
    if @may_issue(other) { (old self).may_issue(other) }
  }

  handle = @issue()
  _ = @put_after(left, handle, span, credit)
  handle
}

// Returns a new handle. It's loose, which means that it finds nothing until it's given an entry.
fn Directory.issue(edit self) -> Handle {
  proved require @is_valid()
  claim never panics except [limits.too_many_fragments]
  claim @keeps_cursors(old self) and @has_loosened(result, old self)
  claim every other: Handle {
    if @may_issue(other) or result.leads_to(other) { (old self).may_issue(other) }
  }

  if not @has_standby_page() { _ = @add_page() }
  if @spares.is_empty() and @links.size < @pages.size { @drop_cleared_pages() }
  if @spares.pop() is some(spare) {
    @model = proof_only(@model.with_vacancy(spare.slot, none))
    return Handle { slot: spare.slot, generation: spare.generation, label: @label }
  }

  slot = limits.next_id(@slot_pages.size)
  @slot_pages.push(0)
  @model = proof_only(Model { ..@model, vacancies: @vacancies() + [none] })
  Handle { slot, generation: 0, label: @label }
}

// Drops cleared pages from the end, until there's a spare slot or they run out. Many may be empty,
// and dropping them means that no later document has to pass over them again.
fn Directory.drop_cleared_pages(edit self) {
  proved require @is_valid()
  claim never panics
  claim terminates
  claim @keeps_cursors(old self) and @vacancies() == (old self).vacancies()

  while @spares.is_empty() and @links.size < @pages.size {
    decreases @pages.size

    @reclaim(@pages.size - 1)
    @pages.pop()
  }
}

pub fn Directory.issue_all(edit self, count: Size) -> List<Handle> {
  proved require @is_valid()
  claim never panics except [limits.too_many_fragments]
  claim @keeps_cursors(old self) and result.size == count and @has_loose(result)
  claim every other: Handle {
    if @may_issue(other) or lead_to(result, other) { (old self).may_issue(other) }
  }

  var handles = List<Handle>()
  handles.reserve(count)
  for _ in 0..count { handles.push(@issue()) }
  handles
}

// Gives a loose handle an entry after `left`, which can't be the end marker, and returns its place.
pub inline fn Directory.put_after(
  edit self,
  left: Cursor,
  handle: Handle,
  span: Span,
  credit: u32,
) -> Cursor {
  spec k = (old self).position(left) + 1
  proved require @holds(left) and @position(left) < @spans().size - 1
  proved require span.offset <= limits.max_capacity
  proved require @is_loose(handle) and @loose_count() > 0

  claim never panics except [limits.too_many_fragments]
  claim @is_valid() and @label == old @label and @position(result) == k
  claim @spans() == inserted((old self).spans(), k, span)
  claim @handles() == inserted((old self).handles(), k, some(handle))
  claim @loose_count() == (old self).loose_count() - 1
  claim every other: Handle {
    if (old self).is_loose(other) and not other.shares_slot(handle) { @is_loose(other) }
  }

  claim every other: Handle {
    if @may_issue(other) {
      (old self).may_issue(other) or (handle.leads_to(other) and other != handle)
    }
  }

  at = if @links[left.page].count == page_size { @relieve_page(left) } else { left }
  (id, index) = (at.page, at.index + 1)
  proof pages_are_apart(self, -1, id)
  @slot_pages[handle.slot] = id
  packed = @pack(span, handle.slot)
  entry = Entry { span: packed, slot: handle.slot, generation: handle.generation, credit }
  @pages[id].insert(index, entry)
  @links[id].count += 1
  @focused_page = id

  spec added = Listing { slot: handle.slot, generation: handle.generation, span }
  @model = proof_only(@model.with_list(id, inserted(@list(), k, added)))
  prove is_ring(@links, @model.starts) and are_unused(@unused_pages, @model.starts)
  prove are_tiled(@links, @model.starts, @list().size, -1)
  prove have_rows(@pages, @links, @model.starts, @list(), @slot_pages)
  prove lead_to_pages(@slot_pages, @links, @model.starts, @list())
  prove have_own_slots(@list(), @slot_pages.size)
  Cursor { page: id, index }
}

// Gives up a loose handle for good, so that its slot can give out the next.
pub inline fn Directory.retire(edit self, handle: Handle) {
  proved require @is_valid() and @is_loose(handle) and @loose_count() > 0

  claim never panics
  claim @keeps_cursors(old self) and not @may_issue(handle)
  claim every other: Handle {
    if @may_issue(other) {
      (old self).may_issue(other) or (handle.leads_to(other) and other != handle)
    }
  }

  @release(handle.slot, handle.generation)
  @model = proof_only(@model.with_vacancy(handle.slot, handle.generation + 1))
}

// Makes a slot spare, unless it has run out of generations. `generation` is the last that it gave.
inline fn Directory.release(edit self, slot: u32, generation: u32) {
  proved require slot >= marker_count

  if generation < last_generation { @spares.push(Spare { slot, generation: generation + 1 }) }
}

// Removes an entry, which can't be a marker, and leaves its handle loose.
pub inline fn Directory.take_out(edit self, at: Cursor) {
  spec k = (old self).position(at)
  proved require @is_valid() and 0 < @position(at) < @spans().size - 1

  claim never panics
  claim @is_valid() and @label == old @label
  claim @spans() == (old self).spans().without(k) and @handles() == (old self).handles().without(k)
  claim (old self).handles()[k] is some(taken) and @has_loosened(taken, old self)
  claim every other: Handle {
    if @may_issue(other) { (old self).may_issue(other) }
  }

  proof pages_are_apart(self, -1, at.page)

  @pages[at.page].remove(at.index)
  @links[at.page].count -= 1
  @focused_page = at.page
  @model = proof_only(@model.with_list(at.page, @list().without(k)))
  if @links[at.page].count <= thin_page { @merge_thin_page(at.page) }
}
