// Joins a region's fragments into one run of bytes.

import parallel
import ./cache { cache_line, prefetch_past }
import ./copying { block_size }
import ./directory { Directory, Stretch }
import ./layout { contents_of, is_layout, joined }

// A stretch of this many pages is long enough to be worth handing to another core.
pub const pages_per_stretch = 512

// How many bytes ahead of the copy its output is fetched into the cache.
const fetch_distance = 2048

// `output` has to be exactly as big as the stretch's fragments.
pub simd fn join(directory: Directory, stretch: Stretch, bytes: [u8], edit output: [u8]) {
  spec contents = contents_of(directory.spans(), bytes)
  spec start = directory.start(stretch)
  proved require directory.has_stretch(stretch) and is_layout(directory.spans(), bytes.size)
  proved require output.size == joined(contents, start, directory.end(stretch)).size

  claim output == joined(contents, start, directory.end(stretch))

  var filled: Size = 0, sweep = directory.sweep(stretch)
  while directory.advance(edit sweep) is some(span) {
    invariant directory.is_sweeping(stretch, sweep)
    invariant filled <= output.size
      and output[..filled] == joined(contents, start, directory.progress(sweep))
    decreases directory.end(stretch) - directory.progress(sweep)

    proof layout.joined_in_two(contents, start, directory.progress(sweep), directory.end(stretch))
    prefetch_past(span.offset, bytes)
    output.prefetch(filled + fetch_distance)
    output.prefetch(filled + fetch_distance + cache_line)
    if filled + block_size <= output.size and span.offset + block_size <= bytes.size {
      copying.spill(edit output, filled, bytes, span.offset, span.size)
    } else {
      output[filled..filled + span.size].copy_from(bytes[span.offset..span.end()])
    }

    filled += span.size
  }
}

// A stretch of a sound layout. A program that imports this package has to prove again whatever a
// parallel loop's calls require, and can't use what's known outside the loop. So the loops below
// only call the methods of this type and the next, which carry those facts with them.
type Source { directory: read Directory, bytes: [u8], stretch: Stretch }
  claim @directory.has_stretch(@stretch) and is_layout(@directory.spans(), @bytes.size)

spec fn Source.joined(self) -> [u8] {
  contents = contents_of(@directory.spans(), @bytes)
  layout.joined(contents, @directory.start(@stretch), @directory.end(@stretch))
}

type Measured { source: Source, size: Int }
  claim @size == @source.joined().size

fn Source.measure(self) -> Measured {
  claim identical(result.source, self)

  spec (start, end) = (@directory.start(@stretch), @directory.end(@stretch))
  proof layout.joined_size(@directory.spans(), @bytes, start, end)
  Measured { source: self, size: @directory.total_size(@stretch) }
}

fn Measured.join_into(self, edit output: [u8]) {
  require output.size == @size

  claim output == @source.joined()

  join(@source.directory, @source.stretch, @source.bytes, edit output)
}

// Joins the whole document, as stretches of `page_count` pages that are swept side by side.
pub fn join_in_parallel(directory: Directory, page_count: Size, bytes: [u8], edit output: [u8]) {
  spec contents = contents_of(directory.spans(), bytes)
  proved require page_count > 0
    and directory.is_valid()
    and is_layout(directory.spans(), bytes.size)
  proved require output.size == joined(contents, 1, contents.size - 1).size

  claim output == joined(contents, 1, contents.size - 1)

  if directory.page_count() <= page_count {
    return join(directory, Stretch.whole(), bytes, edit output)
  }

  stretches = directory.stretches(page_count)
  sources = stretches.map(stretch => Source { directory, bytes, stretch })
  measured = parallel.map(sources, source => source.measure())
  var bounds: List<Int> = [0]
  for n, part in measured {
    invariant bounds.size == n + 1 and bounds[0] == 0
    invariant every m in 0..n {
      bounds[m + 1] == joined(contents, 1, directory.end(stretches[m])).size
    }

    spec (start, end) = (directory.start(stretches[n]), directory.end(stretches[n]))
    proof layout.joined_in_two(contents, 1, start, end)
    proof layout.joined_in_two(contents, 1, end, contents.size - 1)
    bounds.push(bounds[n] + part.size)
  }

  prove every n, stretch in stretches {
    through = joined(contents, 1, directory.end(stretch))
    before = joined(contents, 1, directory.start(stretch))
    bounds[n] == before.size
      and bounds[n + 1] == through.size <= output.size
      and through == before + joined(contents, directory.start(stretch), directory.end(stretch))
  } by {
    layout.joined_in_two(contents, 1, directory.start(stretch), directory.end(stretch))
    layout.joined_in_two(contents, 1, directory.end(stretch), contents.size - 1)
  }

  // allow(slow-guard): there's only one bound to check for each stretch.
  parallel.parts(edit output, bounds, (n, edit part) => {
    invariant 0 <= n <= stretches.size
    invariant n == 0 or output[..bounds[n]] == joined(contents, 1, directory.end(stretches[n - 1]))

    measured[n].join_into(edit part)
  })
}
