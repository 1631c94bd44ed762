// A renderer's long run over one large page: bursts of nearby edits, and a sweep now and then.

import crc
import fragments { Handle, Region }
import random

const longest_fragment = 4000
const long_burst = 5000

// Each fragment's contents are cut from this, starting somewhere in its first 256 bytes.
const source = List.filled_by(256 + longest_fragment, i => u8(1 + i % 251))

pub data Workload { fragments: Size, edits: Size, edits_per_sweep: Size }

pub const full_run = Workload { fragments: 200_000, edits: 5_000_000, edits_per_sweep: 25_000 }

// The call that fills the output buffer.
pub type Method = sweep | copy_into

// `handles` has every fragment, and the removed ones that haven't been picked since.
pub type Renderer {
  pub readonly page: Region,
  pub readonly output: List<u8> = [],
  pub readonly time_sweeping: Duration = 0s,
  handles: List<Handle> = [],
  method: Method,
  rng: random.Rng,
}

pub fn Renderer.new(method: Method) -> Renderer {
  Renderer { page: Region.new(), method, rng: random.new(1) }
}

pub fn Renderer.run(edit self, workload: Workload) {
  for _ in 0..workload.fragments { @handles.push(@page.insert(:last, any_contents(edit @rng))) }

  var cursor = @any_fragment(), left_in_burst = 0
  for _ in 0..workload.edits / workload.edits_per_sweep {
    for _ in 0..workload.edits_per_sweep {
      if left_in_burst == 0 {
        left_in_burst = if @rng.below(1000) == 0 { long_burst } else { @rng.between(1, 30) }
        cursor = @any_fragment()
      } else {
        cursor = @near(cursor)
      }

      cursor = @edit_at(cursor)
      left_in_burst -= 1
    }

    @render()
  }
}

fn any_size(edit rng: random.Rng) -> Size {
  if rng.below(100) == 0 { rng.between(200, longest_fragment) } else { rng.between(1, 80) }
}

fn any_contents(edit rng: random.Rng) -> [u8] {
  start = rng.below(256)
  source[start..start + any_size(edit rng)]
}

fn Renderer.any_fragment(edit self) -> Handle {
  loop {
    index = @rng.below(@handles.size)
    if @page.has(@handles[index]) { return @handles[index] }
    @handles.swap_remove(index)
  }
}

// Returns a fragment that's 0 to 3 before or after the given one.
fn Renderer.near(edit self, handle: Handle) -> Handle {
  var found = handle
  distance = @rng.between(-3, 3)
  for _ in 0..distance { found = @page.next(found) else break }
  for _ in distance..0 { found = @page.previous(found) else break }
  found
}

// Makes one edit, and returns the fragment that the next one is counted from.
fn Renderer.edit_at(edit self, handle: Handle) -> Handle {
  match @rng.below(100) {
    0..=34 => {
      added = @page.insert(:after(handle), any_contents(edit @rng))
      @handles.push(added)
      return added
    }
    35..=59 => @page.replace(handle, any_contents(edit @rng))
    60..=74 => @page.resize(handle, any_size(edit @rng))
    else => if (@page.next(handle) else @page.previous(handle)) is some(neighbor) {
      @page.remove(handle)
      return neighbor
    }
  }

  handle
}

fn Renderer.render(edit self) {
  started = Clock.monotonic()
  match @method {
    :sweep => {
      @output.clear()
      @page.sweep(fragment => @output.extend(fragment))
    }
    :copy_into => @page.copy_into(edit @output)
  }

  @time_sweeping += Clock.monotonic() - started
}

// Describes the page's contents and layout, for comparing one build with another.
pub fn Renderer.summary(self) -> Text {
  "{@page.count} fragments, {@page.size} bytes in a region of {@page.capacity()}, "
    + "{@page.bytes_moved} moved, CRC {crc.crc32(0, @output)}"
}
