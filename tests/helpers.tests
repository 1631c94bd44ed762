// The helpers that the .tests files share. Scripts can't import this, and use checks.stet.

import fragments { Handle, Region, Section }
import random

pub fn text_of(page: Region) -> Text { page.to_bytes().utf8_lossy() }

pub fn page_of(words: [Str], capacity: Size = 0, label: u32 = 0) -> (Region, List<Handle>) {
  var region = Region.new(capacity, label), handles = List<Handle>()
  for word in words { handles.push(region.insert(:last, word)) }
  (region, handles)
}

pub fn expect_no_respacing(page: Region, before: Region) {
  expect page.capacity() == before.capacity() and page.last_window == before.last_window
  expect page.bytes_moved == before.bytes_moved and page.bytes_copied == before.bytes_copied
}

pub fn expect_same_counts(page: Region, other: Region) {
  expect page.count == other.count and page.size == other.size
  expect_no_respacing(page, other)
}

// Two of these with equal generators make the same edits. `handles` is in document order.
pub data Editor { region: Region, rng: random.Rng = random.new(1), handles: List<Handle> = [] }

pub fn Editor.edit_anywhere(edit self) {
  contents = List.filled(@rng.below(60), u8(@rng.below(256)))
  if @handles.size < 4 {
    @handles.insert(0, @region.insert(:first, contents))
    return
  }

  pick = @rng.below(@handles.size)
  match @rng.below(20) {
    0..=2 => @handles.insert(pick, @region.insert(:before(@handles[pick]), contents))
    3..=5 => @handles.insert(pick + 1, @region.insert(:after(@handles[pick]), contents))
    6..=8 => @region.resize(@handles[pick], contents.size)
    9..=11 => @region.replace(@handles[pick], contents)
    12..=14 => @move_row(min(pick, @handles.size - 3))
    else => @region.remove(@handles.remove(pick))
  }
}

fn Editor.move_row(edit self, start: Size) {
  row = copy @handles[start..start + 3]
  @handles.remove_range(start, start + 3)
  target = @rng.below(@handles.size)
  @region.move_section(Section { first: row[0], last: row[2] }, :before(@handles[target]))
  for n, handle in row { @handles.insert(target + n, handle) }
}

pub fn expect_same_layout(one: Editor, other: Editor) {
  for n, handle in one.handles {
    expect try one.region.span(handle) == try other.region.span(other.handles[n])
  }

  expect_same_counts(one.region, other.region)
  expect one.region.to_bytes() == other.region.to_bytes()
}
