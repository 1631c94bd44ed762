import ./directory { Handle }

// A region that's laid out by hand. In its picture, a run of one letter is a fragment, and a dot is
// a free byte.
type Drawn { directory: Directory, bytes: List<u8>, handles: Map<u8, Handle> }

fn Drawn.new(picture: Str) -> Drawn {
  var directory = Directory.new(picture.size), handles = Map<u8, Handle>(), offset = 0
  for run in picture.bytes.chunks_by(letter => letter) {
    if run[0] != '.' {
      last = directory.previous(directory.end_marker())
      handles[run[0]] = directory.insert_after(last, Span { offset, size: run.size })
    }

    offset += run.size
  }

  Drawn { directory, bytes: copy picture.bytes, handles }
}

fn Drawn.cursor(self, letter: u8) -> Cursor {
  @directory.find(@handles[letter]) else panic("the letter isn't in the picture")
}

fn Drawn.window_after(self, letter: u8, needed: Size) -> Window {
  Window.around(@directory, @bytes, @cursor(letter), needed)
}

fn Drawn.picture(self) -> Text {
  var picture = List.filled(@directory.capacity(), u8('.'))
  for letter, _ in @handles {
    span = @directory.span(@cursor(letter))
    picture[span.offset..span.end()].copy_from(@bytes[span.offset..span.end()])
  }

  picture.utf8_lossy()
}

const no_extra = Extra { size: 0 }

// Returns the picture after making room behind a fragment, and the number of bytes that moved.
fn respaced(picture: Str, letter: u8, needed: Size, extra: Extra = no_extra) -> (Text, Size) {
  var drawn = Drawn.new(picture)
  window = drawn.window_after(letter, needed)
  expect window.is_sparse_enough(drawn.directory)
  expect window.load.total() + extra.size <= window.span(drawn.directory).size

  // A window is only drafted if there's a block to spare after it, so this tries both ways.
  var padded = copy drawn, draft = List<u8>()
  padded.bytes.grow_by(block_size, '#')
  in_place = window.respace(edit drawn.directory, edit drawn.bytes, edit draft, extra)
  expect draft.is_empty() and in_place.copied == in_place.moved
  drafted = window.respace(edit padded.directory, edit padded.bytes, edit draft, extra)
  expect drafted.moved == in_place.moved
  expect drafted.copied == window.load.total() - needed + draft.size - block_size
  expect not draft.is_empty() and padded.picture() == drawn.picture()
  (drawn.picture(), in_place.moved)
}

test "fragments move left and right without overwriting each other" {
  expect respaced("......aabbccdd......", 'b', 2) == (".aa..bb......cc..dd.", 8)
  expect respaced("aabbccdd............", 'b', 2) == (".aa..bb......cc..dd.", 8)
  expect respaced("............aabbccdd", 'b', 2) == (".aa..bb......cc..dd.", 8)
}

test "extra room packs the other fragments closer" {
  expect respaced("......aabbccdd......", 'b', 2, Extra { size: 10 }) == ("aabb............ccdd", 8)
}

test "extra room can go to either side of the spot, as far as a wall" {
  picture = "......aabbccdd......"
  expect respaced(picture, 'b', 2, Extra { size: 10, lead: 2 }).0 == "aabb..cc..........dd"
  expect respaced(picture, 'b', 2, Extra { size: 10, lead: 16 }).0 == "aabb..ccdd.........."
  expect respaced(picture, 'b', 2, Extra { size: 10, lead: -2 }).0 == "aa..........bb..ccdd"
  expect respaced(picture, 'b', 2, Extra { size: 10, lead: -16 }).0 == "..........aabb..ccdd"
}

test "a fragment that's already in its place isn't copied" {
  expect respaced(".aa....bbcc......dd.", 'b', 2) == (".aa..bb......cc..dd.", 4)
}

test "a window that's mostly gaps isn't copied through a draft" {
  var drawn = Drawn.new("aabb{".".repeat(each(500, 100_000))}{"x".repeat(200)}"), draft = List<u8>()
  work =
    drawn.window_after('a', 2).respace(edit drawn.directory, edit drawn.bytes, edit draft, no_extra)
  expect work == Work { moved: 4, copied: 4 } and draft.is_empty()
}

test "long neighbors stay put if the short ones can make room" {
  x = "x".repeat(17)
  y = "y".repeat(17)
  expect respaced(".{x}aabb........{y}.", 'a', 2) == (".{x}.aa......bb.{y}.", 4)
}

test "the window widens until it's sparse enough, and no further" {
  a = "a".repeat(16)
  b = "b".repeat(16)
  c = "c".repeat(16)
  d = "d".repeat(16)
  drawn = Drawn.new("{a}{b}{c}{".".repeat(60)}{d}{"e".repeat(16)}")
  window = drawn.window_after('a', 4)
  expect window.load == Load { before: 16, needed: 4, after: 32 }
  expect window.span(drawn.directory) == Span { offset: 0, size: 108 }
}

test "if nothing is sparse enough, the window is the whole region" {
  drawn = Drawn.new("aaaa.bbbb.cccc")
  window = drawn.window_after('a', 2)
  expect not window.is_sparse_enough(drawn.directory)
  expect window.span(drawn.directory) == Span { offset: 0, size: 14 }
}
