// Claims that can't stand on the functions themselves. This file is only here for its proofs, and
// the package's users can't import it.

import ./fragments { Handle, Place, Region, Section, emit }

pub fn look_up(region: Region, handle: Handle) -> [u8]? {
  claim never panics
  claim terminates
  claim (result is not none) == region.handles().has(handle)
  claim if result is some(contents) { contents == region.contents()[region.position(handle)] }

  region.get(handle)
}

// Whatever is written through `get` changes that fragment alone.
pub fn overwrite(edit region: Region, handle: Handle, contents: [u8]) {
  spec before = old region

  claim region.label() == before.label()
  claim region.handles() == before.handles() and region.spans() == before.spans()
  claim if before.handles().has(handle) {
    region.contents() == before.contents().with_item_at(before.position(handle), contents)
  }

  if edit region.get(handle) is some(bytes) { bytes.copy_from(contents) }
}

pub fn walk(region: Region, handle: Handle) {
  claim never panics
  claim terminates

  _ = (region.capacity(), region.has(handle), region.span(handle))
  _ = (region.first(), region.last(), region.next(handle), region.previous(handle))
}

// Every handle that a region gives out belongs to its label.
pub fn give_out(edit region: Region, place: Place, contents: [u8], from: Handle) -> [Handle?; 5] {
  claim if succeeds {
    every given in result {
      if given is some(handle) { handle.belongs_to((old region).label()) }
    }
  }

  (first, last) = (region.first(), region.last())
  (next, previous) = (region.next(from), region.previous(from))
  [first, last, next, previous, region.insert(place, contents)]
}

pub fn give_out_all(edit region: Region, place: Place, fragments: [[u8]]) -> List<Handle> {
  claim if succeeds {
    every handle in result { handle.belongs_to((old region).label()) }
  }

  region.insert_all(place, fragments)
}

// Whatever is asked of a move, no fragment is lost, doubled or altered, and a handle finds what it
// found before.
pub fn move_harms_nothing(edit region: Region, section: Section, place: Place, handle: Handle) {
  spec before = old region

  claim region.count == before.count and region.size == before.size
  claim region.handles().has(handle) == before.handles().has(handle)
  claim if before.handles().has(handle) {
    region.contents()[region.position(handle)] == before.contents()[before.position(handle)]
  }

  region.move_section(section, place) catch _ { return }

  // This is where the handle has gone.
  spec (start, end) = (before.start(section), before.end(section))
  spec (k, was) = (before.position_for(place), before.position(handle))
  spec now = if start <= was < end {
    was + if k < start { k - start } else { max(k - end, 0) }
  } else if k <= was < start {
    was + end - start
  } else if end <= was < k {
    was - (end - start)
  } else {
    was
  }

  prove 1 <= start < end <= before.count + 1 and 1 <= k <= before.count + 1 and not start < k < end
  prove if before.handles().has(handle) {
    region.handles()[now] == handle and region.contents()[now] == before.contents()[was]
  }

  proof if before.handles().has(handle) { region.is_only_at(handle, now) }
}

// A cleared region has nothing to show, and no handle finds anything in it.
pub fn clearing_leaves_nothing(edit region: Region, handle: Handle) -> Bool {
  claim result

  region.clear()
  region.first() is none
    and region.last() is none
    and not region.has(handle)
    and region.to_bytes().is_empty()
}

// A fragment on the next page shows none of the old bytes as it grows, and the cleared page's
// handles can't reach it.
pub fn next_page_is_apart(edit region: Region, handle: Handle, size: Size) {
  claim succeeds
  claim region.count == 1 and region.contents()[1] == repeated_byte(0, size)
  claim if (old region).handles().has(handle) { not region.handles().has(handle) }

  region.clear()
  added = region.insert(:last, [])
  region.resize(added, size)
}

// A handle of another label finds nothing, every edit refuses it, and the region stays as it was.
pub fn is_refused(edit region: Region, handle: Handle, size: Size, contents: [u8]) -> Bool {
  proved require not handle.belongs_to(region.label())

  claim result and identical(region, old region)

  var refusals = 0
  _ = region.insert(:before(handle), contents) catch _ { refusals += 1 }
  _ = region.insert(:after(handle), contents) catch _ { refusals += 1 }
  region.resize(handle, size) catch _ { refusals += 1 }
  region.replace(handle, contents) catch _ { refusals += 1 }
  region.remove(handle) catch _ { refusals += 1 }
  refusals == 5
    and not region.has(handle)
    and region.span(handle) is none
    and region.get(handle) is none
    and region.next(handle) is none
    and region.previous(handle) is none
}

// The calls on sections claim to refuse any handle that isn't listed, so they refuse another
// label's.
pub proof fn is_never_listed(region: Region, handle: Handle) {
  require not handle.belongs_to(region.label())

  claim not region.handles().has(handle)
}

// Whatever two regions of different labels have been through, no handle works in both.
pub proof fn share_no_handle(ours: Region, theirs: Region, own: Handle, foreign: Handle) {
  require ours.label() != theirs.label(), ours.has(own), theirs.has(foreign)

  claim own != foreign and not ours.has(foreign)
}

pub fn output(region: Region, edit buffer: List<u8>) {
  claim never panics
  claim terminates

  region.sweep(_ => {})
  buffer = region.to_bytes()
  region.copy_into(edit buffer)
}

pub fn output_section(region: Region, section: Section) {
  claim never panics
  claim terminates

  region.sweep_section(section, _ => {})
}

pub data WriteFailed { code: Int }

// A sweep's claims count its calls of `emit`. Each of those calls the closure once, with the same
// bytes, and fails just as the closure does.
pub fn pass_on(
  fragment: [u8],
  failure: WriteFailed?,
  edit received: List<List<u8>>,
) -> WriteFailed? {
  claim received == old received + [fragment]
  claim result == failure

  emit(fragment, bytes => {
    received.push(bytes)
    if failure is some(reason) { fail reason }
  }) catch reason {
    return reason
  }

  none
}
