// Lists where each fragment is, in document order, and finds a fragment's entry from its handle.
//
// The entries are kept in a ring of small pages, so that going from one to the next seldom leaves
// the cache, and adding one shifts only its own page. A handle leads to a page, which is searched.
// That way, moving a fragment changes its entry and nothing else.
//
// This file makes a directory, and adds and removes its entries. The parts have the rest.

import ./layout { inserted, size_of, with_offset }
import ./limits
import ./page { Entry, Index, Page, page_size }

part directory/ring      // The ring of pages, and cursors.
part directory/handles   // Handles and their slots.
part directory/spans     // Offsets and sizes.
part directory/clearing  // Cleared entries.
part directory/sweeping  // Passes for output.
part directory/model     // What the claims are written in.

// The first and last entries are markers of no size, for the two ends of the region, so every
// fragment has a neighbor on each side. They have the first two slots, and no handles.
pub type Directory {
  pub readonly label: u32,

  // The pages past the last link have been cleared.
  pages: List<Page>,
  links: List<Link>,

  // The page that has each slot's entry, or last had it.
  slot_pages: List<u32>,

  // The sizes that don't fit in their entries, by slot. It stays empty until there is one. A Map
  // would be smaller, but its lookup would be inlined in every loop that reads a span.
  long_sizes: List<Size> = [],

  // Edits tend to come near each other, so this page is searched first. That saves looking in
  // `slot_pages`, where neighbors are far apart and seldom in the cache.
  focused_page: u32 = 0,

  unused_pages: List<u32> = [],
  spares: List<Spare> = [],

  model: ProofOnly<Model>,
}

const marker_count = 2

// Copying this into a new directory is quicker than building a page there.
const blank_page = Page {}

pub fn Directory.new(capacity: Size, label: u32 = 0) -> Directory {
  proved require capacity <= limits.max_capacity

  claim result.is_valid() and result.label == label
  claim result.spans() == [Span { offset: 0, size: 0 }, Span { offset: capacity, size: 0 }]

  var directory = Directory {
    label,
    pages: List.filled(standby_page + 1, blank_page),
    links: List.filled(standby_page + 1, Link {}),
    slot_pages: List.filled(marker_count, u32(0)),
    model: proof_only(Model { ..Model.of_markers(capacity, [none, none]), starts: [0, -1] }),
  }

  directory.lay_out_markers(capacity)
  directory
}

// Puts the markers on page 0, which has to be blank, and makes it a ring of its own.
inline fn Directory.lay_out_markers(edit self, capacity: Size) {
  proved require capacity <= limits.max_capacity

  edit page = @pages[0]
  (page.slots[1], page.spans[1]) = (1, u64(capacity) << size_bits)
  @links[0] = Link { count: marker_count, previous: 0, next: 0 }
}

pub fn Directory.start_marker(self) -> Cursor {
  proved require @is_valid()
  claim @position(result) == 0

  Cursor { page: 0, index: 0 }
}

pub inline fn Directory.end_marker(self) -> Cursor {
  proved require @is_valid()
  claim @position(result) == @spans().size - 1

  @last_of(@links[0].previous)
}

pub fn Directory.capacity(self) -> Size {
  proved require @is_valid()
  claim result == @spans()[@spans().size - 1].offset

  @offset(@end_marker())
}

pub fn Directory.set_capacity(edit self, capacity: Size) {
  proved require @is_valid()
  proved require capacity <= limits.max_capacity
  claim @keeps_pages(old self)
  claim @spans() == with_offset((old self).spans(), (old self).spans().size - 1, capacity)

  @set_offset(@end_marker(), capacity)
}

fn Directory.is_marker(self, at: Cursor) -> Bool { @slot(at) < marker_count }

pub fn Directory.credit(self, at: Cursor) -> u32 { @pages[at.page].credits[at.index] }

// Returns the credit that the entry had.
pub inline fn Directory.replace_credit(edit self, at: Cursor, credit: u32) -> u32 {
  proved require @holds(at)
  claim @keeps_pages(old self) and @spans() == (old self).spans()

  replace(edit @pages[at.page].credits[at.index], credit)
}

// Adds an entry after `left`, which can't be the end marker.
pub inline fn Directory.insert_after(
  edit self,
  left: Cursor,
  span: Span,
  credit: u32 = 0,
) -> Handle {
  spec k = (old self).position(left) + 1
  proved require @holds(left) and @position(left) < @spans().size - 1
  proved require span.offset <= limits.max_capacity

  claim never panics except [limits.too_many_fragments]
  claim @is_valid()
  claim @spans() == inserted((old self).spans(), k, span)
  claim @handles() == inserted((old self).handles(), k, some(result))
  claim not (old self).handles().has(result)
  claim (old self).may_issue(result) and not @may_issue(result)
  claim every other: Handle {
    if @may_issue(other) { (old self).may_issue(other) }
  }

  handle = @issue()
  _ = @put_after(left, handle, span, credit)
  handle
}

// Gives a loose handle an entry after `left`, which can't be the end marker, and returns its place.
pub inline fn Directory.put_after(
  edit self,
  left: Cursor,
  handle: Handle,
  span: Span,
  credit: u32,
) -> Cursor {
  spec k = (old self).position(left) + 1
  proved require @holds(left) and @position(left) < @spans().size - 1
  proved require span.offset <= limits.max_capacity
  proved require @is_loose(handle) and @loose_count() > 0

  claim never panics except [limits.too_many_fragments]
  claim @is_valid() and @label == old @label and @position(result) == k
  claim @spans() == inserted((old self).spans(), k, span)
  claim @handles() == inserted((old self).handles(), k, some(handle))
  claim @loose_count() == (old self).loose_count() - 1
  claim every other: Handle {
    if (old self).is_loose(other) and not other.shares_slot(handle) { @is_loose(other) }
  }

  claim every other: Handle {
    if @may_issue(other) {
      (old self).may_issue(other) or (handle.leads_to(other) and other != handle)
    }
  }

  at = if @links[left.page].count == page_size { @relieve_page(left) } else { left }
  (id, index) = (at.page, at.index + 1)
  proof pages_are_apart(self, -1, id)
  @slot_pages[handle.slot] = id
  packed = @pack(span, handle.slot)
  entry = Entry { span: packed, slot: handle.slot, generation: handle.generation, credit }
  @pages[id].insert(index, entry)
  @links[id].count += 1
  @focused_page = id

  spec added = Listing { slot: handle.slot, generation: handle.generation, span }
  @model = proof_only(@model.with_list(id, inserted(@list(), k, added)))
  prove is_ring(@links, @model.starts) and are_unused(@unused_pages, @model.starts)
  prove are_tiled(@links, @model.starts, @list().size, -1)
  prove have_rows(@pages, @links, @model.starts, @list(), @slot_pages)
  prove lead_to_pages(@slot_pages, @links, @model.starts, @list())
  prove have_own_slots(@list(), @slot_pages.size)
  Cursor { page: id, index }
}

// Removes an entry, which can't be a marker, and leaves its handle loose.
pub inline fn Directory.take_out(edit self, at: Cursor) {
  spec k = (old self).position(at)
  proved require @is_valid() and 0 < @position(at) < @spans().size - 1

  claim never panics
  claim @is_valid() and @label == old @label
  claim @spans() == (old self).spans().without(k) and @handles() == (old self).handles().without(k)
  claim (old self).handles()[k] is some(taken) and @has_loosened(taken, old self)
  claim every other: Handle {
    if @may_issue(other) { (old self).may_issue(other) }
  }

  proof pages_are_apart(self, -1, at.page)

  @pages[at.page].remove(at.index)
  @links[at.page].count -= 1
  @focused_page = at.page
  @model = proof_only(@model.with_list(at.page, @list().without(k)))
  if @links[at.page].count <= thin_page { @merge_thin_page(at.page) }
}
