// Joins a region's fragments into one run of bytes.

import parallel
import ./copying { block_size }
import ./directory { Directory, Stretch }
import ./page { cache_line }

// A stretch of this many pages is long enough to be worth handing to another core.
pub const pages_per_stretch = 512

// How many bytes ahead of the copy its output is fetched into the cache.
const fetch_distance = 2048

// `output` has to be exactly as big as the stretch's fragments.
pub simd fn join(directory: Directory, stretch: Stretch, bytes: [u8], edit output: [u8]) {
  var filled: Size = 0
  directory.sweep(stretch, bytes, span => {
    output.prefetch(filled + fetch_distance)
    output.prefetch(filled + fetch_distance + cache_line)
    if filled + block_size <= output.size and span.offset + block_size <= bytes.size {
      copying.spill(edit output, filled, bytes, span.offset, span.size)
    } else {
      output[filled..filled + span.size].copy_from(bytes[span.offset..span.end()])
    }

    filled += span.size
  })
}

// Joins the whole document, as stretches of `page_count` pages that are swept side by side.
pub fn join_in_parallel(directory: Directory, page_count: Size, bytes: [u8], edit output: [u8]) {
  if directory.page_count() <= page_count {
    return join(directory, Stretch.whole(), bytes, edit output)
  }

  stretches = directory.stretches(page_count)
  var bounds: List<Int> = [0]
  for n, size in parallel.map(stretches, stretch => directory.total_size(stretch)) {
    bounds.push(bounds[n] + size)
  }

  // allow(slow-guard): there's only one bound to check for each stretch.
  parallel.parts(
    edit output,
    bounds,
    (n, edit part) => join(directory, stretches[n], bytes, edit part),
  )
}
