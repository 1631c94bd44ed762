// What a Directory stands for, which is a plain list of entries, and what ties its pages to that
// list. None of this is compiled.

part of directory

// An entry, as proofs see it.
spec data Listing { slot: u32, generation: u32, span: Span }

spec fn Listing.handle(self, label: u32) -> Handle? {
  if @slot < marker_count { none } else { Handle { slot: @slot, generation: @generation, label } }
}

pub spec fn Handle.belongs_to(self, label: u32) -> Bool { @label == label }

// `list` has the entries in order, with the markers. `starts` has the position there of each page's
// first entry, or -1 if it's out of the ring. `vacancies` has the next generation of each slot
// that's spare or is waiting on a cleared page, so it stays the same when a page is reclaimed.
spec data Model { list: List<Listing>, starts: List<Int>, vacancies: List<Int?> }

spec fn Model.with_span(self, k: Int, span: Span) -> Model {
  require 0 <= k < @list.size

  Model { ..self, list: @list.with_item_at(k, Listing { ..@list[k], span }) }
}

spec fn Model.with_start(self, id: Int, start: Int) -> Model {
  require 0 <= id < @starts.size

  Model { ..self, starts: @starts.with_item_at(id, start) }
}

// The model once page `id` has gained or lost entries, which makes the list `list`.
spec fn Model.with_list(self, id: Int, list: [Listing]) -> Model {
  require 0 <= id < @starts.size

  growth = list.size - @list.size
  Model {
    ..self,
    list,
    starts: @starts.map(start => if start > @starts[id] { start + growth } else { start }),
  }
}

spec fn Model.with_vacancy(self, slot: Int, generation: Int?) -> Model {
  require 0 <= slot < @vacancies.size

  Model { ..self, vacancies: @vacancies.with_item_at(slot, generation) }
}

// The model of a directory that has only its markers.
spec fn Model.of_markers(capacity: Size, vacancies: [Int?]) -> Model {
  start = Listing { slot: 0, generation: 0, span: Span { offset: 0, size: 0 } }
  end = Listing { slot: 1, generation: 0, span: Span { offset: capacity, size: 0 } }
  Model { list: [start, end], starts: [0], vacancies }
}

// The vacancies once every fragment in the list has gone.
spec fn vacated(vacancies: [Int?], list: [Listing]) -> [Int?] {
  opaque

  require have_own_slots(list, vacancies.size)

  claim result.size == vacancies.size
  claim every listing in list {
    if listing.slot >= marker_count { result[listing.slot] == listing.generation + 1 }
  }

  claim every slot, vacancy in result {
    vacancy == vacancies[slot]
      or (slot >= marker_count and any listing in list { listing.slot == slot })
  }

  range_list(0, vacancies.size).map(slot => {
    if slot >= marker_count and list.find_where(listing => listing.slot == slot) is some(k) {
      some(list[k].generation + 1)
    } else {
      vacancies[slot]
    }
  })
}

spec fn Directory.list(self) -> [Listing] { @model.list }

spec fn Directory.vacancies(self) -> [Int?] { @model.vacancies }

// Each entry's span and handle, by position. The markers are first and last, and have no handles.
pub spec fn Directory.spans(self) -> [Span] { spans_of(@list()) }

pub spec fn Directory.handles(self) -> [Handle?] { handles_of(@list(), @label) }

spec fn spans_of(list: [Listing]) -> [Span] {
  opaque

  claim result.size == list.size and every k, span in result { span == list[k].span }

  list.map(listing => listing.span)
}

spec fn handles_of(list: [Listing], label: u32) -> [Handle?] {
  opaque

  claim result.size == list.size and every k, handle in result { handle == list[k].handle(label) }

  list.map(listing => listing.handle(label))
}

// Where a cursor's entry is in the list, or -1 if there's no such entry.
pub spec fn Directory.position(self, at: Cursor) -> Int {
  is_used = at.page < @links.size and at.index < @links[at.page].count
  if is_used and at.page < @model.starts.size { @model.starts[at.page] + at.index } else { -1 }
}

pub spec fn Directory.holds(self, at: Cursor) -> Bool {
  @is_valid() and 0 <= @position(at) < @list().size
}

spec fn Directory.is_in_ring(self, id: Int) -> Bool {
  0 <= id < @model.starts.size and @model.starts[id] >= 0
}

// The handle has yet to be given out. Once this is false, it stays so.
pub spec fn Directory.may_issue(self, handle: Handle) -> Bool {
  if handle.label != @label { return false }
  handle.slot >= @vacancies().size
    or (@vacancies()[handle.slot] is some(next) and next <= handle.generation)
    or any listing in @list() {
      listing.slot == handle.slot and listing.generation < handle.generation
    }
}

// The other is this handle, or one that its slot may give out later.
pub spec fn Handle.leads_to(self, other: Handle) -> Bool {
  @label == other.label and @slot == other.slot and @generation <= other.generation
}

pub spec fn lead_to(handles: [Handle], other: Handle) -> Bool {
  any handle in handles { handle.leads_to(other) }
}

pub spec fn Handle.shares_slot(self, other: Handle) -> Bool { @slot == other.slot }

// The handle's slot has no entry, and isn't vacant.
pub spec fn Directory.is_loose(self, handle: Handle) -> Bool {
  handle.label == @label
    and handle.slot < @vacancies().size
    and @vacancies()[handle.slot] is none
    and every listing in @list() { listing.slot != handle.slot }
}

// The number of slots that are loose.
pub spec fn Directory.loose_count(self) -> Int { taken_slots(@vacancies()) - @list().size }

spec fn taken_slots(vacancies: [Int?]) -> Int { vacancies.count(vacancy => vacancy is none) }

// Each of the handles can be given an entry.
pub spec fn Directory.has_loose(self, handles: [Handle]) -> Bool {
  handles.size <= @loose_count() and every n, handle in handles {
    @is_loose(handle) and every m in 0..n { not handles[m].shares_slot(handle) }
  }
}

// Since `before`, the handle has become loose, and those that were loose still are.
pub spec fn Directory.has_loosened(self, handle: Handle, before: Directory) -> Bool {
  @is_loose(handle) and @loose_count() == before.loose_count() + 1 and every other: Handle {
    if before.is_loose(other) { @is_loose(other) and not other.shares_slot(handle) }
  }
}

// Cursors that were good in the other still are, and lead to the same entries.
pub spec fn Directory.keeps_cursors(self, other: Directory) -> Bool {
  @is_valid()
    and @label == other.label
    and @list() == other.list()
    and other.links.size == other.model.starts.size <= @links.size
    and @links[..other.links.size] == other.links
    and @model.starts[..other.links.size] == other.model.starts
}

pub spec fn Directory.is_valid(self) -> Bool { @is_valid_but_for(-1) }

// Partway through an edit, one page in the ring may be empty.
spec fn Directory.is_valid_but_for(self, emptied: Int) -> Bool {
  (list, starts) = (@model.list, @model.starts)
  @pages.size >= @links.size == starts.size
    and @focused_page < @links.size
    and marker_count <= list.size <= taken_slots(@vacancies())
    and @vacancies().size == @slot_pages.size <= 1 << 32
    and is_ring(@links, starts)
    and are_tiled(@links, starts, list.size, emptied)
    and are_unused(@unused_pages, starts)
    and have_rows(@pages, @links, starts, list, @slot_pages)
    and lead_to_pages(@slot_pages, @links, starts, list)
    and have_long_sizes(@long_sizes, list)
    and have_own_slots(list, @slot_pages.size)
    and are_taken(list, @vacancies())
    and are_spare(@spares, @vacancies())
    and are_cleared(@pages, @links.size, @slot_pages, @vacancies())
    and are_unreclaimed(@links.size, @pages, @spares)
}

// The pages that are in use are linked to each other, both ways.
spec fn is_ring(links: [Link], starts: [Int]) -> Bool {
  opaque

  require starts.size == links.size

  every id, link in links {
    link.next < links.size
      and link.previous < links.size
      and if starts[id] >= 0 {
        starts[link.next] >= 0
          and links[link.next].previous == id
          and starts[link.previous] >= 0
          and links[link.previous].next == id
      }
  }
}

// From page 0 on, each page takes up the list where the one before it left off.
spec fn are_tiled(links: [Link], starts: [Int], total: Int, emptied: Int) -> Bool {
  opaque

  require 0 < starts.size == links.size

  starts[0] == 0 and links[0].count > 0 and every id, link in links {
    end = starts[id] + link.count
    link.count <= page_size
      and link.next < links.size
      and if starts[id] < 0 {
        link.count == 0
      } else {
        (link.count > 0 or (id == emptied and link.next != id))
          and (starts[id] > 0 or id == 0)
          and end <= total
          and end == if link.next == 0 { total } else { starts[link.next] }
      }
  }
}

spec fn are_unused(ids: [u32], starts: [Int]) -> Bool {
  opaque

  every n, id in ids {
    id < starts.size and starts[id] < 0 and every m in 0..n { ids[m] != id }
  }
}

spec fn packed_span(span: Span) -> Int { (span.offset << size_bits) + min(span.size, long_size) }

// Each page has its part of the list, and nothing else.
spec fn have_rows(
  pages: [Page],
  links: [Link],
  starts: [Int],
  list: [Listing],
  slot_pages: [u32],
) -> Bool {
  opaque

  require pages.size >= links.size == starts.size

  every id in 0..links.size {
    every index in 0..page_size {
      (slot, k) = (pages[id].slots[index], starts[id] + index)
      if index >= links[id].count {
        slot == 0
      } else {
        0 <= k < list.size
          and slot == list[k].slot
          and pages[id].generations[index] == list[k].generation
          and pages[id].spans[index] == packed_span(list[k].span)
          and slot < slot_pages.size
          and slot_pages[slot] == id
      }
    }
  }
}

// Each entry's slot leads to the page that has it.
spec fn lead_to_pages(slot_pages: [u32], links: [Link], starts: [Int], list: [Listing]) -> Bool {
  opaque

  require links.size == starts.size

  every k, listing in list {
    listing.slot < slot_pages.size
      and slot_pages[listing.slot] < links.size
      and starts[slot_pages[listing.slot]] <= k
      and k < starts[slot_pages[listing.slot]] + links[slot_pages[listing.slot]].count
  }
}

spec fn have_long_sizes(long_sizes: [Size], list: [Listing]) -> Bool {
  opaque

  every listing in list {
    if listing.span.size >= long_size {
      listing.slot < long_sizes.size and long_sizes[listing.slot] == listing.span.size
    }
  }
}

// No two entries share a slot, and the markers are the first and the last.
spec fn have_own_slots(list: [Listing], slot_count: Int) -> Bool {
  opaque

  slot_count >= marker_count and every k, listing in list {
    listing.slot < slot_count
      and (listing.slot >= marker_count) == (0 < k < list.size - 1)
      and every j in 0..k { list[j].slot != listing.slot }
  }
}

// No entry's slot is vacant.
spec fn are_taken(list: [Listing], vacancies: [Int?]) -> Bool {
  opaque

  every listing in list {
    listing.slot < vacancies.size and vacancies[listing.slot] is none
  }
}

spec fn are_spare(spares: [Spare], vacancies: [Int?]) -> Bool {
  opaque

  every n, spare in spares {
    spare.slot < vacancies.size
      and vacancies[spare.slot] == Int(spare.generation)
      and every m in 0..n { spares[m].slot != spare.slot }
  }
}

// On the pages from `first` on, each fragment's slot is vacant, and is in no other row. Those
// on the standby page still lead to page 0.
spec fn are_cleared(pages: [Page], first: Int, slot_pages: [u32], vacancies: [Int?]) -> Bool {
  opaque

  require first >= 0, slot_pages.size == vacancies.size

  every id in first..pages.size {
    every row in 0..page_size {
      slot = pages[id].slots[row]
      if slot >= marker_count {
        slot < slot_pages.size
          and max(slot_pages[slot], standby_page) == id
          and vacancies[slot] == pages[id].generations[row] + 1
          and every earlier in 0..row { pages[id].slots[earlier] != slot }
      }
    }
  }
}

// No slot on the pages from `first` on is spare yet.
spec fn are_unreclaimed(first: Int, pages: [Page], spares: [Spare]) -> Bool {
  opaque

  require first >= 0

  every id in first..pages.size {
    every row in 0..page_size {
      every spare in spares { spare.slot != pages[id].slots[row] }
    }
  }
}

// It's valid, and differs from the other only in spans and credits, so cursors are still good.
pub spec fn Directory.keeps_pages(self, other: Directory) -> Bool {
  @is_valid()
    and @label == other.label
    and @handles() == other.handles()
    and @links == other.links
    and @model.starts == other.model.starts
    and @slot_pages == other.slot_pages
    and @vacancies() == other.vacancies()
}

// It's valid, and has the same entries and vacant slots, though maybe on other pages.
spec fn Directory.keeps_entries(self, other: Directory) -> Bool {
  @is_valid()
    and @label == other.label
    and @list() == other.list()
    and @vacancies() == other.vacancies()
}

// Page `left` has passed `count` entries on to `right`, which follows it, or has taken some back if
// that's negative.
spec fn Directory.has_passed(self, other: Directory, left: u32, right: u32, count: Int) -> Bool {
  @keeps_entries(other)
    and max(left, right) < min(@links.size, min(other.links.size, other.model.starts.size))
    and @links[left].next == right
    and @model.starts[left] == other.model.starts[left]
    and @links[left].count == other.links[left].count - count
    and @links[right].count == other.links[right].count + count
}

// Rows `first..end` of one page have gone to the end of another, and their slots lead there. It
// says nothing of the links.
spec fn Directory.has_copied(
  self,
  other: Directory,
  source: u32,
  first: Int,
  end: Int,
  target: u32,
) -> Bool {
  require max(source, target) < other.links.size <= other.pages.size, 0 <= first <= end <= page_size

  (from, to, count) = (other.pages[source], other.pages[target], other.links[target].count)
  @pages.size == other.pages.size
    and @slot_pages.size == other.slot_pages.size
    and (every id in 0..@pages.size {
      id == source or id == target or @pages[id] == other.pages[id]
    })
    and @pages[source].spans == from.spans
    and @pages[source].generations == from.generations
    and (every row in 0..page_size {
      @pages[source].slots[row] == if first <= row < end { 0 } else { from.slots[row] }
    })
    and (every row in 0..page_size {
      is_copy = count <= row < count + end - first
      @pages[target].get(row) == if is_copy { from.get(row - count + first) } else { to.get(row) }
    })
    and every slot, id in @slot_pages {
      has_gone = any row in first..end { from.slots[row] == slot }
      id == if has_gone { target } else { other.slot_pages[slot] }
    }
}

// A stretch has the fragments at the positions from its `start` up to its `end`.
pub spec fn Directory.start(self, stretch: Stretch) -> Int {
  if stretch.first == 0 { 1 } else { @position(Cursor { page: stretch.first, index: 0 }) }
}

pub spec fn Directory.end(self, stretch: Stretch) -> Int {
  if stretch.end == 0 {
    @spans().size - 1
  } else {
    @position(Cursor { page: stretch.end, index: 0 })
  }
}

pub spec fn Directory.has_stretch(self, stretch: Stretch) -> Bool {
  @is_valid()
    and @is_in_ring(stretch.first)
    and @is_in_ring(stretch.end)
    and (stretch.end == 0 or @model.starts[stretch.first] < @model.starts[stretch.end])
    and 1 <= @start(stretch) <= @end(stretch) < @spans().size
}

// Each stretch begins where the one before it ends, and the first at the first fragment.
pub spec fn Directory.has_chain(self, stretches: [Stretch]) -> Bool {
  every n, stretch in stretches {
    @has_stretch(stretch) and @start(stretch) == if n == 0 { 1 } else { @end(stretches[n - 1]) }
  }
}

// The position of the next fragment that a sweep will return.
pub spec fn Directory.progress(self, sweep: Sweep) -> Int {
  @position(Cursor { page: sweep.page, index: 0 }) + sweep.index
}

pub spec fn Directory.is_sweeping(self, stretch: Stretch, sweep: Sweep) -> Bool {
  @has_stretch(stretch)
    and sweep.stretch == stretch
    and @is_in_ring(sweep.page)
    and sweep.ahead < @links.size
    and (stretch.end == 0 or @model.starts[sweep.page] < @model.starts[stretch.end])
    and 0 <= sweep.index <= sweep.end
    and sweep.end == @links[sweep.page].count - Int(@links[sweep.page].next == 0)
    and @start(stretch) <= @progress(sweep) <= @end(stretch)
}

// No other page has any of this one's positions, since their slots lead here.
proof fn pages_are_apart(directory: Directory, emptied: Int, id: Int) {
  require directory.is_valid_but_for(emptied), directory.is_in_ring(id)

  spec links = directory.links
  spec starts = directory.model.starts

  claim every other, link in links {
    if other != id and link.count > 0 and links[id].count > 0 {
      starts[other] + link.count <= starts[id] or starts[id] + links[id].count <= starts[other]
    }
  } by {
    shared = max(starts[id], starts[other])

    // If they overlapped, this page would have the slot at that position.
    prove directory.pages[id].slots[shared - starts[id]] == directory.list()[shared].slot

    // And the other page would have it too.
    prove directory.pages[other].slots[shared - starts[other]] == directory.list()[shared].slot
  }
}

// Two cursors that lead to the same position are the same.
pub proof fn cursors_are_unique(directory: Directory, one: Cursor, other: Cursor) {
  require directory.holds(one), directory.holds(other)

  claim (one == other) == (directory.position(one) == directory.position(other))

  pages_are_apart(directory, -1, one.page)
}

proof fn markers_are_counted(vacancies: [Int?]) {
  require vacancies.size >= marker_count, vacancies[0] is none, vacancies[1] is none

  claim taken_slots(vacancies) >= marker_count
}
