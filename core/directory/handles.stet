// Gives out handles, and finds their entries.
//
// A handle names a slot, which leads to the page that has its entry. A slot is used again and
// again, with a new generation each time, so that its old handles find nothing. At any time a slot
// is:
// - in use, if an entry has it;
// - loose, if its handle is good but has no entry, as it is partway through an insertion or a move;
// - vacant, otherwise. A vacant slot is spare once it's listed to be used again. Until then it
//   waits on a cleared page, or it has run out of generations and never will be.

part of directory

// Refers to a fragment, wherever it has moved to. Every directory numbers its slots and generations
// in the same way, so only the label tells whose it is.
pub type Handle { slot: u32, generation: u32, label: u32 }
  claim @slot >= marker_count

pub Handle is Equal

// A slot that no entry has, and the generation that it will give out next. It isn't kept as a
// Handle, since the label would take memory in every one.
type Spare { slot: u32, generation: u32 }
  claim @slot >= marker_count

// A slot that gets this far is never used again, since starting again at 0 would revive its old
// handles.
const last_generation: u32 = 0xffff_ffff

fn Directory.slot(self, at: Cursor) -> u32 { @pages[at.page].slots[at.index] }

// Returns none for a marker.
pub inline fn Directory.handle(self, at: Cursor) -> Handle? {
  proved require @holds(at)
  claim result == @handles()[@position(at)]

  if @is_marker(at) { return none }
  Handle { slot: @slot(at), generation: @pages[at.page].generations[at.index], label: @label }
}

pub inline fn Directory.find(self, handle: Handle) -> Cursor? {
  proved require @is_valid()
  claim if result is some(at) { 0 < @position(at) < @spans().size - 1 }
  claim every k, listed in @handles() {
    (listed == handle) == (result is some(at) and @position(at) == k)
  }

  if handle.label != @label { return none }
  if @pages[@focused_page].find(handle.slot, handle.generation) is some(index) {
    return Cursor { page: @focused_page, index }
  }

  id = try @slot_pages.get(handle.slot)
  if id >= @links.size { return none }
  @links.prefetch(id)
  @pages[id].prefetch()
  Cursor { page: id, index: try @pages[id].find(handle.slot, handle.generation) }
}

// Makes the entries near this one quicker to find.
pub fn Directory.focus(edit self, at: Cursor) {
  proved require @holds(at)
  claim @keeps_pages(old self) and @spans() == (old self).spans()

  @focused_page = at.page
}

// Returns a new handle. It's loose, which means that it finds nothing until it's given an entry.
fn Directory.issue(edit self) -> Handle {
  proved require @is_valid()
  claim never panics except [limits.too_many_fragments]
  claim @keeps_cursors(old self) and @has_loosened(result, old self)
  claim every other: Handle {
    if @may_issue(other) or result.leads_to(other) { (old self).may_issue(other) }
  }

  // The first handle after a clearing takes the standby page back, ready for the next clearing.
  if not @has_standby_page() { _ = @add_page() }
  if @spares.is_empty() and @links.size < @pages.size { @drop_cleared_pages() }
  if @spares.pop() is some(spare) {
    @model = proof_only(@model.with_vacancy(spare.slot, none))
    return Handle { slot: spare.slot, generation: spare.generation, label: @label }
  }

  slot = limits.next_id(@slot_pages.size)
  @slot_pages.push(0)
  @model = proof_only(Model { ..@model, vacancies: @vacancies() + [none] })
  Handle { slot, generation: 0, label: @label }
}

pub fn Directory.issue_all(edit self, count: Size) -> List<Handle> {
  proved require @is_valid()
  claim never panics except [limits.too_many_fragments]
  claim @keeps_cursors(old self) and result.size == count and @has_loose(result)
  claim every other: Handle {
    if @may_issue(other) or lead_to(result, other) { (old self).may_issue(other) }
  }

  var handles = List<Handle>()
  handles.reserve(count)
  for _ in 0..count { handles.push(@issue()) }
  handles
}

// Gives up a loose handle for good, so that its slot can give out the next.
pub inline fn Directory.retire(edit self, handle: Handle) {
  proved require @is_valid() and @is_loose(handle) and @loose_count() > 0

  claim never panics
  claim @keeps_cursors(old self) and not @may_issue(handle)
  claim every other: Handle {
    if @may_issue(other) {
      (old self).may_issue(other) or (handle.leads_to(other) and other != handle)
    }
  }

  @release(handle.slot, handle.generation)
  @model = proof_only(@model.with_vacancy(handle.slot, handle.generation + 1))
}

// Makes a slot spare, unless it has run out of generations. `generation` is the last that it gave.
inline fn Directory.release(edit self, slot: u32, generation: u32) {
  proved require slot >= marker_count

  if generation < last_generation { @spares.push(Spare { slot, generation: generation + 1 }) }
}
