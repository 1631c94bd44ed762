// The ring of pages: stepping from one entry to the next, and keeping pages neither full nor thin.
//
// Page 0 starts the ring. A page that's merged away is unused, until a split needs one.

part of directory

// A page with no more entries than this is merged with a neighbor, if they fit in half a page.
const thin_page = page_size / 4

// The position of an entry. It's only good until an entry is added or removed.
pub type Cursor { page: u32, index: Index }

pub Cursor is Equal

// A page's place in the ring, and its number of entries. No page in the ring is empty.
type Link { count: u32 = 0, previous: u32 = 0, next: u32 = 0 }

// The number of pages in the ring.
pub fn Directory.page_count(self) -> Int {
  @links.size - @unused_pages.size - Int(@has_standby_page())
}

inline fn Directory.last_of(self, id: u32) -> Cursor {
  Cursor { page: id, index: @links[id].count - 1 }
}

pub inline fn Directory.next(self, at: Cursor) -> Cursor {
  proved require @holds(at) and @position(at) < @spans().size - 1
  claim @position(result) == @position(at) + 1

  link = @links[at.page]
  if at.index + 1 < link.count { return Cursor { page: at.page, index: at.index + 1 } }
  @prefetch_spans(@links[link.next].next)
  Cursor { page: link.next, index: 0 }
}

pub inline fn Directory.previous(self, at: Cursor) -> Cursor {
  proved require @holds(at) and @position(at) > 0
  claim @position(result) == @position(at) - 1

  if at.index > 0 { return Cursor { page: at.page, index: at.index - 1 } }
  id = @links[at.page].previous
  @prefetch_spans(@links[id].previous)
  @last_of(id)
}

// Says whether `last` is `first` or comes after it. Offsets settle that, unless the two have the
// same one, and then only empty fragments can lie between them.
pub fn Directory.is_in_order(self, first: Cursor, last: Cursor) -> Bool {
  proved require @holds(first) and @holds(last) and layout.is_ordered(@spans())
  proved require @position(first) > 0
  claim never panics
  claim terminates
  claim result == (@position(first) <= @position(last))

  var at = first
  while at != last and @offset(at) == @offset(last) {
    invariant @holds(at) and @position(first) <= @position(at)
    invariant (@position(first) <= @position(last)) == (@position(at) <= @position(last))
    decreases @spans().size - @position(at)

    if @is_marker(at) { return false }
    at = @next(at)
  }

  at == last or @offset(at) < @offset(last)
}

// Neighboring pages are far apart in memory, so the processor can't guess which a walk needs next.
inline fn Directory.prefetch_spans(self, id: u32) {
  @links.prefetch(id)
  @pages[id].prefetch_spans()
}

// Makes room in a full page, and returns where the given entry is afterward. Sharing with a
// neighbor keeps pages fuller than splitting does.
simd fn Directory.relieve_page(edit self, at: Cursor) -> Cursor {
  proved require @holds(at) and @links[at.page].count == page_size
  claim never panics except [limits.too_many_fragments]
  claim @keeps_entries(old self)
  claim @position(result) == (old self).position(at) and @links[result.page].count < page_size

  (previous, next) = (@links[at.page].previous, @links[at.page].next)
  var id = at.page, index: Int = at.index
  if next != 0 and @free_rows(next) >= thin_page {
    for _moved in 0..@free_rows(next) / 2 {
      invariant @has_passed(old self, id, next, _moved)

      @move_entry(@last_of(id), Cursor { page: next, index: 0 })
    }
  } else if id != 0 and @free_rows(previous) >= thin_page {
    (id, index) = (previous, index + @links[previous].count)
    for _moved in 0..@free_rows(previous) / 2 {
      invariant @has_passed(old self, previous, at.page, -_moved)

      end = Cursor { page: previous, index: @links[previous].count }
      @move_entry(Cursor { page: at.page, index: 0 }, end)
    }
  } else {
    @split(id)
  }

  link = @links[id]
  if index < link.count { return Cursor { page: id, index } }
  Cursor { page: link.next, index: index - link.count }
}

inline fn Directory.move_entry(edit self, from: Cursor, to: Cursor) {
  proved require @holds(from) and @is_in_ring(to.page)
  proved require @links[from.page].count > 1 and @links[to.page].count < page_size
  proved require if to.index == 0 {
    to.page != 0 and @links[from.page].next == to.page and from.index == @links[from.page].count - 1
  } else {
    from.page != 0
      and @links[to.page].next == from.page
      and from.index == 0
      and to.index == @links[to.page].count
  }

  claim never panics
  claim if to.index == 0 {
    @has_passed(old self, from.page, to.page, 1)
  } else {
    @has_passed(old self, to.page, from.page, -1)
  }

  spec k = @position(from)
  prove from.page != to.page and @pages[from.page].slots[from.index] == @list()[k].slot

  entry = @pages[from.page].get(from.index)
  @pages[from.page].remove(from.index)
  @links[from.page].count -= 1
  @pages[to.page].insert(to.index, entry)
  @links[to.page].count += 1
  @slot_pages[entry.slot] = to.page
  @model = proof_only(
    if to.index == 0 { @model.with_start(to.page, k) } else { @model.with_start(from.page, k + 1) }
  )
  prove is_ring(@links, @model.starts) and are_unused(@unused_pages, @model.starts)
  prove are_tiled(@links, @model.starts, @list().size, -1)
  prove lead_to_pages(@slot_pages, @links, @model.starts, @list())
  prove have_rows(@pages, @links, @model.starts, @list(), @slot_pages)
}

fn Directory.free_rows(self, id: u32) -> Int { page_size - Int(@links[id].count) }

// Moves the second half of a full page to a new page, which follows it.
fn Directory.split(edit self, id: u32) {
  proved require @is_valid() and @is_in_ring(id) and @links[id].count == page_size
  claim never panics except [limits.too_many_fragments]
  claim @keeps_entries(old self)
    and @is_in_ring(id)
    and @model.starts[id] == (old @model).starts[id]
  claim @links[id].next != 0 and @links[id].count == @links[@links[id].next].count == page_size / 2

  next = @links[id].next
  added = @unused_pages.pop() else @add_page()
  @link(id, added)
  @link(added, next)
  @transfer(id, page_size / 2, added)
  @model = proof_only(@model.with_start(added, @model.starts[id] + page_size / 2))
}

// Returns an empty page that's neither in the ring nor listed as unused. It only makes a new one if
// no cleared ones are left.
fn Directory.add_page(edit self) -> u32 {
  proved require @is_valid()
  claim never panics except [limits.too_many_fragments]
  claim @keeps_cursors(old self) and @vacancies() == (old self).vacancies()
  claim result == old @links.size == @links.size - 1 and not @is_in_ring(result)
  claim @pages.size == max(old @pages.size, @links.size)

  id = limits.next_id(@links.size)
  if id < @pages.size { @reclaim(id) } else { @pages.push(Page {}) }
  @links.push(Link {})
  @model = proof_only(Model { ..@model, starts: @model.starts + [-1] })
  id
}

fn Directory.merge_thin_page(edit self, id: u32) {
  proved require @is_valid_but_for(id) and @is_in_ring(id)
  claim never panics
  claim @keeps_entries(old self)

  previous = @links[id].previous
  if @should_absorb_next(previous) {
    @absorb_next(previous)
  } else if @should_absorb_next(id) {
    @absorb_next(id)
  }
}

// Page 0 holds the start marker, so it's never absorbed.
fn Directory.should_absorb_next(self, id: u32) -> Bool {
  link = @links[id]
  next_count = @links[link.next].count
  link.next != 0 and (next_count == 0 or link.count + next_count <= 2 * thin_page)
}

fn Directory.absorb_next(edit self, id: u32) {
  proved require id < @links.size and @is_in_ring(id)
  proved require @is_valid_but_for(@links[id].next) and @links[id].next != 0
  proved require @links[id].count + @links[@links[id].next].count <= page_size
  claim never panics
  claim @keeps_entries(old self)

  next = @links[id].next
  @transfer(next, 0, id)
  @link(id, @links[next].next)
  @unused_pages.push(next)
  @model = proof_only(@model.with_start(next, -1))
}

fn Directory.link(edit self, left: u32, right: u32) {
  @links[left].next = right
  @links[right].previous = left
}

// Moves a page's entries, from `first` on, to the end of another page.
fn Directory.transfer(edit self, source: u32, first: u32, target: u32) {
  proved require max(source, target) < @links.size <= @pages.size and source != target
  proved require first <= @links[source].count <= page_size
  proved require @links[target].count + @links[source].count - first <= page_size

  spec from = (old @links)[source]
  spec to = (old @links)[target]
  proved require every row in first..@links[source].count {
    @pages[source].slots[row] < @slot_pages.size
  }

  claim never panics
  claim @has_copied(old self, source, first, from.count, target)
  claim @links
    == (old @links)
      .with_item_at(target, Link { ..to, count: to.count + from.count - first })
      .with_item_at(source, Link { ..from, count: first })

  for index in first..@links[source].count {
    // The rows before `index` have gone.
    invariant @has_copied(old self, source, first, index, target)

    // The source's count is only corrected at the end.
    invariant @links
      == (old @links).with_item_at(target, Link { ..to, count: to.count + index - first })

    entry = @pages[source].get(index)
    @pages[source].slots[index] = 0
    @pages[target].set(@links[target].count, entry)
    @links[target].count += 1
    @slot_pages[entry.slot] = target
  }

  @links[source].count = first
}
