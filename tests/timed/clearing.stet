// Checks what the time of clearing and of later pages goes by, and that a region can be used for
// page after page.

import bytes { memory_size }
import fragments { Handle, Region, Section }
import random
import ../checks { best_times, check }

const large_count = 1_000_000
const text = "0123456789abcdef0123456789abcdef"

// The call that adds a page's fragments. The two take up a cleared page's slots at different times.
type Method = insert | insert_all

fn fill(edit page: Region, count: Size, method: Method) -> List<Handle> {
  match method {
    :insert => List.filled_by(count, _ => page.insert(:last, text))
    :insert_all => page.insert_all(:last, List.filled(count, text.bytes))
  }
}

fn section_of(rows: [Handle]) -> Section { Section { first: rows[0], last: rows[rows.size - 1] } }

fn has_only_text(page: Region, count: Size) -> Bool { page.to_bytes() == text.repeat(count).bytes }

// Clears the region and fills it, again and again.
fn time_pages(edit page: Region, pages: Size, count: Size, method: Method) -> Duration {
  started = Clock.monotonic()
  for _ in 0..pages {
    page.clear()
    _ = fill(edit page, count, method)
  }

  Clock.monotonic() - started
}

fn check_speed() {
  [clearing, removing] = best_times(5, () => {
    var (cleared, emptied) = (Region.new(), Region.new())
    gone = section_of(fill(edit cleared, large_count, :insert))
    whole = section_of(fill(edit emptied, large_count, :insert))

    started = Clock.monotonic()
    cleared.clear()
    halfway = Clock.monotonic()
    emptied.remove_section(whole)
    ended = Clock.monotonic()

    _ = fill(edit cleared, large_count, :insert)
    check(not cleared.has(gone.first) and not cleared.has(gone.last), "a handle was revived")
    check(has_only_text(cleared, large_count), "the next page is wrong")
    [halfway - started, ended - halfway]
  })

  check(clearing * 10 < removing, "clearing took {clearing}, against {removing} for removing")
}

// Times short pages in a region that has held a page of `count` fragments.
fn time_short_pages(count: Size) -> Duration {
  var page = Region.new()
  _ = fill(edit page, count, :insert)
  [best] = best_times(5, () => [time_pages(edit page, 10_000, 3, :insert)])
  best
}

fn check_capacity() {
  (small, large) = (time_short_pages(3), time_short_pages(large_count))
  check(
    large <= small * 10,
    "short pages took {large} in a large region, and {small} in a small one",
  )
}

// What a region held before it was cleared.
type Past = reordered | scattered

// Returns the handles of the last large page.
fn go_through(edit page: Region, past: Past) -> List<Handle> {
  match past {
    :reordered => {
      rows = fill(edit page, large_count, :insert_all)
      for n in 0..large_count by 2 { page.move_section(section_of(rows[n..=n]), :last) }

      page.move_section(section_of(rows[1..]), :last)
      rows
    }
    :scattered => {
      var rng = random.new(1), rows = fill(edit page, 1, :insert_all)
      for n in 1..large_count { rows.push(page.insert(:after(rows[rng.below(n)]), text)) }
      page.clear()
      fill(edit page, large_count, :insert_all)
    }
  }
}

// Each turn starts from a copy, so that a cost which is only paid once still counts.
fn check_later_pages(past: Past) {
  var large = Region.new()
  handles = go_through(edit large, past)
  for method in Method.all {
    [reused, fresh] = best_times(5, () => {
      var page = copy large, new = Region.new(large.capacity())
      times = [
        time_pages(edit page, 20_000, 100, method),
        time_pages(edit new, 20_000, 100, method),
      ]
      check(page.size == 3200 and not handles.any(handle => page.has(handle)), "a page is wrong")
      times
    })

    check(
      reused <= fresh * 2,
      "small pages took {reused} after a {past.name} one, and {fresh} in a new region",
    )
  }
}

// Removed fragments leave spare slots, and a copy's lists have no room to grow.
fn check_speed_after_removing(count: Size) {
  [of_copy, of_region] = best_times(5, () => {
    var page = Region.new()
    rows = fill(edit page, large_count, :insert_all)
    page.remove_section(section_of(rows[large_count - count..]))

    var other = copy page
    taken_by_copy = time_clearing(edit other)
    check(has_only_text(page, large_count - count), "clearing a copy changed the region")
    [taken_by_copy, time_clearing(edit page)]
  })

  check(
    max(of_copy, of_region) < 50us,
    "with {count} removed, clearing took {of_region}, and {of_copy} for a copy",
  )
}

fn time_clearing(edit page: Region) -> Duration {
  started = Clock.monotonic()
  page.clear()
  taken = Clock.monotonic() - started
  check(page.first() is none, "a cleared region isn't empty")
  taken
}

// Removing the fragments first leaves the directory with unused pages and spare slots to carry
// over.
fn check_memory(removes_first: Bool) {
  var page = Region.new(), capacity = 0, memory = 0
  for round in 1..=1000 {
    whole = section_of(fill(edit page, 10_000, :insert))
    if removes_first { page.remove_section(whole) }
    page.clear()
    if round == 10 { (capacity, memory) = (page.capacity(), memory_of(page)) }
  }

  check(page.capacity() <= capacity, "the capacity grew from {capacity} to {page.capacity()}")
  check(memory_of(page) <= memory, "the memory grew from {memory} to {memory_of(page)}")
}

fn memory_of(page: Region) -> Int { memory_size(page) else panic("a region can be measured") }

fn main() {
  check_speed()
  for count in [500_000, 524_288, 900_000] { check_speed_after_removing(count) }
  check_capacity()
  for past in Past.all { check_later_pages(past) }
  check_memory(removes_first: false)
  check_memory(removes_first: true)
}
