// Checks what the time of clearing and of later pages goes by, and that a region can be used for
// page after page.

import bytes { memory_size }
import fragments { Handle, Region, Section }
import random
import ../../bench/moves/rotation { contents_of, fragment_count }
import ../checks { best_times, check }

// Returns the section that it added. `count` can't be 0.
fn fill(edit page: Region, count: Size) -> Section {
  contents = contents_of(count)
  first = page.insert(:last, contents)
  var last = first
  for _ in 1..count { last = page.insert(:last, contents) }
  Section { first, last }
}

fn check_speed() {
  [clearing, removing] = best_times(5, () => {
    var (cleared, emptied) = (Region.new(), Region.new())
    gone = fill(edit cleared, fragment_count)
    whole = fill(edit emptied, fragment_count)

    started = Clock.monotonic()
    cleared.clear()
    halfway = Clock.monotonic()
    emptied.remove_section(whole)
    ended = Clock.monotonic()

    _ = fill(edit cleared, fragment_count)
    check(not cleared.has(gone.first) and not cleared.has(gone.last), "a handle was revived")
    check(
      cleared.to_bytes() == contents_of(fragment_count).repeat(fragment_count).bytes,
      "the next page is wrong",
    )
    [halfway - started, ended - halfway]
  })

  check(clearing * 10 < removing, "clearing took {clearing}, against {removing} for removing")
}

// Times short pages in a region that has held a page of `count` fragments.
fn time_short_pages(count: Size) -> Duration {
  var page = Region.new()
  _ = fill(edit page, count)
  [best] = best_times(5, () => {
    started = Clock.monotonic()
    for _ in 0..10_000 {
      page.clear()
      _ = fill(edit page, 3)
    }

    [Clock.monotonic() - started]
  })

  best
}

fn check_capacity() {
  (small, large) = (time_short_pages(3), time_short_pages(fragment_count))
  check(
    large <= small * 10,
    "short pages took {large} in a large region, and {small} in a small one",
  )
}

const text = List.filled(32, u8('x'))

fn insert_at_once(edit page: Region, count: Size) -> List<Handle> {
  page.insert_all(:last, List.filled(count, text[..]))
}

// What a region held before it was cleared.
type Past = reordered | scattered

// Returns the handles of the last large page.
fn go_through(edit page: Region, past: Past) -> List<Handle> {
  match past {
    :reordered => {
      rows = insert_at_once(edit page, fragment_count)
      for n in 0..fragment_count by 2 {
        page.move_section(Section { first: rows[n], last: rows[n] }, :last)
      }

      page.move_section(Section { first: rows[1], last: rows[fragment_count - 1] }, :last)
      rows
    }
    :scattered => {
      var rng = random.new(1), rows = insert_at_once(edit page, 1)
      for n in 1..fragment_count { rows.push(page.insert(:after(rows[rng.below(n)]), text)) }
      page.clear()
      insert_at_once(edit page, fragment_count)
    }
  }
}

fn time_later_pages(edit page: Region, is_at_once: Bool) -> Duration {
  started = Clock.monotonic()
  for _ in 0..20_000 {
    page.clear()
    if is_at_once { _ = insert_at_once(edit page, 100) } else { _ = fill(edit page, 100) }
  }

  Clock.monotonic() - started
}

// Each turn starts from a copy, so that a cost which is only paid once still counts.
fn check_later_pages(past: Past) {
  var large = Region.new()
  handles = go_through(edit large, past)
  for is_at_once in [true, false] {
    [reused, fresh] = best_times(5, () => {
      var page = copy large, new = Region.new(large.capacity())
      times = [time_later_pages(edit page, is_at_once), time_later_pages(edit new, is_at_once)]
      check(page.size == 3200 and not handles.any(handle => page.has(handle)), "a page is wrong")
      times
    })

    check(
      reused <= fresh * 2,
      "small pages took {reused} after a {past.name} one, and {fresh} in a new region",
    )
  }
}

// Removed fragments leave spare slots, and a copy's lists have no room to grow.
fn check_speed_after_removing(count: Size) {
  [of_copy, of_region] = best_times(5, () => {
    var page = Region.new()
    rows = insert_at_once(edit page, fragment_count)
    page.remove_section(Section {
      first: rows[fragment_count - count],
      last: rows[fragment_count - 1],
    })

    var other = copy page
    taken_by_copy = time_clearing(edit other)
    check(
      page.to_bytes() == List.filled(32 * (fragment_count - count), u8('x')),
      "clearing a copy changed the region",
    )
    [taken_by_copy, time_clearing(edit page)]
  })

  check(
    max(of_copy, of_region) < 50us,
    "with {count} removed, clearing took {of_region}, and {of_copy} for a copy",
  )
}

fn time_clearing(edit page: Region) -> Duration {
  started = Clock.monotonic()
  page.clear()
  taken = Clock.monotonic() - started
  check(page.first() is none, "a cleared region isn't empty")
  taken
}

// Removing the fragments first leaves the directory with vacant pages and spare slots to carry
// over.
fn check_memory(removes_first: Bool) {
  var page = Region.new(), capacity = 0, memory = 0
  for round in 1..=1000 {
    whole = fill(edit page, 10_000)
    if removes_first { page.remove_section(whole) }
    page.clear()
    if round == 10 { (capacity, memory) = (page.capacity(), memory_of(page)) }
  }

  check(page.capacity() <= capacity, "the capacity grew from {capacity} to {page.capacity()}")
  check(memory_of(page) <= memory, "the memory grew from {memory} to {memory_of(page)}")
}

fn memory_of(page: Region) -> Int { memory_size(page) else panic("a region can be measured") }

fn main() {
  check_speed()
  for count in [500_000, 524_288, 900_000] { check_speed_after_removing(count) }
  check_capacity()
  for past in Past.all { check_later_pages(past) }
  check_memory(removes_first: false)
  check_memory(removes_first: true)
}
