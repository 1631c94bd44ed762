// Removes every entry at once, and puts off the work of releasing their slots.
//
// Clearing just drops the pages' links. The pages past the last link are the cleared ones, and they
// still hold their old entries, which nothing finds. `reclaim` empties one when the ring needs a
// page (`add_page`), or when a handle needs a slot (`drop_cleared_pages`).

part of directory

// Clearing needs page 0 for the markers and can't allocate, so this page is kept out of the ring,
// to take page 0's entries. It's then a cleared page like any other, until the next handle is
// issued.
const standby_page = 1

fn Directory.has_standby_page(self) -> Bool { @links.size > standby_page }

// Removes every entry but the markers, in a time that doesn't depend on how many there are. Slots
// keep their generations, since starting afresh would revive the old handles.
pub fn Directory.clear(edit self) {
  proved require @is_valid() and @capacity() <= limits.max_capacity

  claim never panics
  claim terminates
  claim @is_valid() and @label == old @label
  claim @spans() == [Span { offset: 0, size: 0 }, Span { offset: (old self).capacity(), size: 0 }]
  claim every handle: Handle {
    if @may_issue(handle) {
      (old self).may_issue(handle) and not (old self).handles().has(handle)
    }
  }

  capacity = @capacity()
  prove @list()[0].slot + @list()[@list().size - 1].slot == 1
  prove @vacancies()[0] is none and @vacancies()[1] is none
  @model = proof_only(Model.of_markers(capacity, vacated(@vacancies(), @list())))
  prove @vacancies()[0] is none and @vacancies()[1] is none
  proof markers_are_counted(@vacancies())

  // Without a standby page, no handle has been issued since the last clearing.
  if @has_standby_page() { @pages[standby_page] = @pages[0] }
  @pages[0] = Page {}
  @slot_pages[..marker_count].fill(0)
  @links.truncate(1)
  @lay_out_markers(capacity)
  @unused_pages.clear()
  @focused_page = 0
}

// Empties a page whose entries have been cleared, and releases their slots.
fn Directory.reclaim(edit self, id: Size) {
  proved require @is_valid() and @links.size <= id < @pages.size
  claim never panics
  claim @is_valid() and @pages == (old @pages).with_item_at(id, Page {})

  for row in 0..page_size {
    invariant are_spare(@spares, @vacancies())
    invariant every spare in @spares {
      (old @spares).has(spare) or @pages[id].slots[..row].has(spare.slot)
    }

    entry = @pages[id].get(row)
    if entry.slot >= marker_count { @release(entry.slot, entry.generation) }
  }

  @pages[id] = Page {}
}

// Drops cleared pages from the end, until there's a spare slot or they run out. Many may be empty,
// and dropping them means that no later document has to pass over them again.
fn Directory.drop_cleared_pages(edit self) {
  proved require @is_valid()
  claim never panics
  claim terminates
  claim @keeps_cursors(old self) and @vacancies() == (old self).vacancies()

  while @spares.is_empty() and @links.size < @pages.size {
    decreases @pages.size

    @reclaim(@pages.size - 1)
    @pages.pop()
  }
}
