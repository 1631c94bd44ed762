// Claims that can't stand on the functions themselves. This file is only here for its proofs, and
// the package's users can't import it.

import ./fragments { Handle, Region, emit }

pub fn look_up(region: Region, handle: Handle) -> [u8]? {
  claim never panics
  claim terminates
  claim (result is not none) == region.handles().has(handle)
  claim if result is some(contents) { contents == region.contents()[region.position(handle)] }

  region.get(handle)
}

// Whatever is written through `get` changes that fragment alone.
pub fn overwrite(edit region: Region, handle: Handle, contents: [u8]) {
  spec before = old region

  claim region.handles() == before.handles() and region.spans() == before.spans()
  claim if before.handles().has(handle) {
    region.contents() == before.contents().with_item_at(before.position(handle), contents)
  }

  if edit region.get(handle) is some(bytes) { bytes.copy_from(contents) }
}

pub fn walk(region: Region, handle: Handle) {
  claim never panics
  claim terminates

  _ = (region.capacity(), region.has(handle), region.span(handle))
  _ = (region.first(), region.last(), region.next(handle), region.previous(handle))
}

pub fn output(region: Region, edit buffer: List<u8>) {
  claim never panics
  claim terminates

  region.sweep(_ => {})
  buffer = region.to_bytes()
  region.copy_into(edit buffer)
}

pub data WriteFailed { code: Int }

// A sweep's claims count its calls of `emit`. Each of those calls the closure once, with the same
// bytes, and fails just as the closure does.
pub fn pass_on(
  fragment: [u8],
  failure: WriteFailed?,
  edit received: List<List<u8>>,
) -> WriteFailed? {
  claim received == old received + [fragment]
  claim result == failure

  emit(fragment, bytes => {
    received.push(bytes)
    if failure is some(reason) { fail reason }
  }) catch reason {
    return reason
  }

  none
}
