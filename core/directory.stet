// Lists where each fragment is, in document order, and finds a fragment's entry from its handle.
//
// The entries are kept in a ring of small pages, so that going from one to the next seldom leaves
// the cache, and adding one shifts only its own page. A handle leads to a page, which is searched.
// That way, moving a fragment changes its entry and nothing else.

const page_size = 32

// A page with no more entries than this is merged with a neighbor, if there's room to spare.
const thin_page = page_size / 4

// A slot that gets this far is retired, since starting again at 0 would revive its old handles.
const last_generation: u32 = 0xffff_ffff

// Refers to a fragment, wherever it has moved to. Use it only with the region that it came from.
pub type Handle { slot: u32, generation: u32 }

pub Handle is Equal

// The bytes that a fragment occupies.
pub data Span { offset: Size, size: Size }

pub fn Span.end(self) -> Int { @offset + @size }

// The position of an entry. It's only good until an entry is added or removed.
pub type Cursor { page: u32, index: u32 }

pub Cursor is Equal

// The credit is for bytes that were added here lately (see density.stet).
type Entry { span: Span, slot: u32, credit: u32 = 0 }

// No page in the ring is empty.
type Page { count: u32, previous: u32, next: u32, entries: [Entry; page_size] }

// What a handle leads to. The generation goes up when the slot is vacated and when it's reused, so
// it's odd while the slot is vacant, and no handle matches it then.
type Slot { page: u32, generation: u32 }

// The first and last entries are markers of no size, for the two ends of the region, so every
// fragment has a neighbor on each side. They have the first two slots, and no handles.
pub type Directory {
  pages: List<Page>,
  slots: List<Slot>,
  vacant_pages: List<u32> = [],
  vacant_slots: List<u32> = [],
}

const marker_count = 2

fn Page.empty() -> Page {
  unused = Entry { span: Span { offset: 0, size: 0 }, slot: 0 }
  Page { count: 0, previous: 0, next: 0, entries: [unused; page_size] }
}

pub fn Directory.new(capacity: Size) -> Directory {
  var page = Page.empty()
  page.entries[1] = Entry { span: Span { offset: capacity, size: 0 }, slot: 1 }
  page.count = marker_count
  Directory { pages: [page], slots: List.filled(marker_count, Slot { page: 0, generation: 0 }) }
}

pub fn Directory.start_marker(self) -> Cursor { Cursor { page: 0, index: 0 } }

pub fn Directory.end_marker(self) -> Cursor { @previous(@start_marker()) }

pub fn Directory.capacity(self) -> Size { @span(@end_marker()).offset }

pub fn Directory.set_capacity(edit self, capacity: Size) { @span(@end_marker()).offset = capacity }

pub fn Directory.is_marker(self, at: Cursor) -> Bool {
  @pages[at.page].entries[at.index].slot < marker_count
}

pub fn Directory.span(self, at: Cursor) -> edit Span { @pages[at.page].entries[at.index].span }

pub fn Directory.credit(self, at: Cursor) -> edit u32 { @pages[at.page].entries[at.index].credit }

// The bytes from the end of one entry to the start of a later one.
pub fn Directory.between(self, left: Cursor, right: Cursor) -> Span {
  offset = @span(left).end()
  Span { offset, size: @span(right).offset - offset }
}

pub fn Directory.next(self, at: Cursor) -> Cursor {
  page = @pages[at.page]
  if at.index + 1 < page.count { return Cursor { page: at.page, index: at.index + 1 } }
  Cursor { page: page.next, index: 0 }
}

pub fn Directory.previous(self, at: Cursor) -> Cursor {
  if at.index > 0 { return Cursor { page: at.page, index: at.index - 1 } }
  page = @pages[at.page].previous
  Cursor { page, index: @pages[page].count - 1 }
}

pub fn Directory.find(self, handle: Handle) -> Cursor? {
  slot = try @slots.get(handle.slot)
  if slot.generation != handle.generation { return none }
  page = @pages[slot.page]
  index = page.entries[..page.count].find_where(entry => entry.slot == handle.slot)
  Cursor { page: slot.page, index: u32(index else panic("a slot names the page with its entry")) }
}

// Returns none for a marker.
pub fn Directory.handle(self, at: Cursor) -> Handle? {
  if @is_marker(at) { return none }
  slot = @pages[at.page].entries[at.index].slot
  Handle { slot, generation: @slots[slot].generation }
}

// Adds an entry after `left`, which can't be the end marker.
pub fn Directory.insert_after(edit self, left: Cursor, span: Span, credit: u32 = 0) -> Handle {
  var id = left.page, index = left.index + 1
  if @pages[id].count == page_size {
    @split(id)
    if index > page_size / 2 { (id, index) = (@pages[id].next, index - page_size / 2) }
  }

  handle = @claim_slot(id)
  edit page = @pages[id]
  page.entries.copy_items(index, index + 1, page.count - index)
  page.entries[index] = Entry { span, slot: handle.slot, credit }
  page.count += 1
  handle
}

fn Directory.claim_slot(edit self, page: u32) -> Handle {
  if @vacant_slots.pop() is some(vacant) {
    generation = @slots[vacant].generation + 1
    @slots[vacant] = Slot { page, generation }
    return Handle { slot: vacant, generation }
  }

  slot = u32.of(@slots.size) else panic("a region has used all 2^32 of its handle slots")
  @slots.push(Slot { page, generation: 0 })
  Handle { slot, generation: 0 }
}

// Moves the second half of a full page to a new page, which follows it.
fn Directory.split(edit self, id: u32) {
  next = @pages[id].next
  added = @vacant_pages.pop() else u32(@pages.size)
  if added == @pages.size { @pages.push(Page.empty()) }
  @link(id, added)
  @link(added, next)
  @transfer(id, page_size / 2, added)
}

// Removes an entry, which can't be a marker.
pub fn Directory.remove(edit self, at: Cursor) {
  edit page = @pages[at.page]
  slot = page.entries[at.index].slot
  page.entries.copy_items(at.index + 1, at.index, page.count - at.index - 1)
  page.count -= 1

  @slots[slot].generation += 1
  if @slots[slot].generation < last_generation { @vacant_slots.push(slot) }

  if @pages[at.page].count > thin_page { return }
  previous = @pages[at.page].previous
  if @should_absorb_next(previous) {
    @absorb_next(previous)
  } else if @should_absorb_next(at.page) {
    @absorb_next(at.page)
  }
}

// Page 0 holds the start marker, so it's never absorbed.
fn Directory.should_absorb_next(self, id: u32) -> Bool {
  page = @pages[id]
  next_count = @pages[page.next].count
  page.next != 0 and (next_count == 0 or page.count + next_count <= 2 * thin_page)
}

fn Directory.absorb_next(edit self, id: u32) {
  next = @pages[id].next
  @transfer(next, 0, id)
  @link(id, @pages[next].next)
  @vacant_pages.push(next)
}

fn Directory.link(edit self, left: u32, right: u32) {
  @pages[left].next = right
  @pages[right].previous = left
}

// Moves a page's entries, from `first` on, to the end of another page.
fn Directory.transfer(edit self, source: u32, first: u32, target: u32) {
  for index in first..@pages[source].count {
    entry = @pages[source].entries[index]
    edit page = @pages[target]
    page.entries[page.count] = entry
    page.count += 1
    @slots[entry.slot].page = target
  }

  @pages[source].count = first
}
