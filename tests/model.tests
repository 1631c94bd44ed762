// Runs edits on a Region and on a plain list of fragments, and checks the rules in NOTES.md after
// each one. It sees only what a user of the package does.

import fragments {
  BackwardSection, Extent, Handle, NoSuchFragment, Place, PlaceInsideSection, Region, Section, Span,
}
import random

// The span is where the fragment was after the previous edit.
data Fragment { handle: Handle, contents: List<u8>, span: Span }

type Checked {
  region: Region,
  document: List<Fragment> = [],
  removed: List<Handle> = [],
  writes: Size = 0,
}

const noise = List.filled_by(251, i => u8(1 + i))

// Fresh contents differ from their neighbors, and are never 0.
fn Checked.fresh_contents(edit self, size: Size) -> List<u8> {
  @writes += 1
  start = @writes * 97 % noise.size
  var contents = noise[start..] + noise[..start]
  while contents.size < size { contents += copy contents }
  contents.truncate(size)
  contents
}

// The end of the fragment before `position`, and the start of the one at it.
fn Checked.end_before(self, position: Int) -> Int {
  if position == 0 { 0 } else { @document[position - 1].span.end() }
}

fn Checked.start_at(self, position: Int) -> Int {
  if position == @document.size { @region.capacity() } else { @document[position].span.offset }
}

// What an edit may do to the layout. With no window, nothing may move.
data Expected { window: Span?, capacity: Int, bytes_moved_before: Int, window_before: Span? }

fn Checked.expect_no_moves(self) -> Expected {
  Expected {
    window: none,
    capacity: @region.capacity(),
    bytes_moved_before: @region.bytes_moved,
    window_before: @region.last_window,
  }
}

fn load_of(run: [Fragment]) -> Int { run.sum(fragment => max(fragment.span.size, 1)) }

// Works out, the slow way, what it takes to fit `needed` bytes in the gap before `position`.
fn Checked.expect_room(self, position: Int, needed: Int) -> Expected {
  @expect_room_for(position, needed, weight: needed)
}

// Several fragments may weigh more than their size, since an empty one counts toward density.
fn Checked.expect_room_for(self, position: Int, size: Int, weight: Int) -> Expected {
  unmoved = @expect_no_moves()
  if @start_at(position) - @end_before(position) >= size { return unmoved }

  levels = unmoved.capacity.bit_width()
  var reach = 16, first = position, end = position
  loop {
    while first > 0 and load_of(@document[first - 1..position]) <= reach { first -= 1 }
    while end < @document.size and load_of(@document[position..end + 1]) <= reach { end += 1 }
    load = load_of(@document[first..end]) + weight
    offset = @end_before(first)
    width = @start_at(end) - offset

    // The density is at most 1 - level / (2 * levels).
    if load < width and load * 2 * levels <= width * (2 * levels - load.bit_width()) {
      return Expected { ..unmoved, window: Span { offset, size: width } }
    }

    if end - first == @document.size {
      return Expected { ..unmoved, window: Span { offset: 0, size: 3 * load }, capacity: 3 * load }
    }

    reach *= 2
  }
}

fn is_inside(span: Span, window: Span) -> Bool {
  window.offset <= span.offset and span.end() <= window.end()
}

// Compares the region with the list, and then records where each fragment now is. `written` has the
// fragments that the edit put in their places, and that respacing so didn't move.
fn Checked.verify(edit self, expected: Expected, written: [Handle] = []) {
  var end = 0, moved = 0, output = List<u8>()
  for edit fragment in @document {
    span = @region.span(fragment.handle) else panic("a handle has lost its fragment")
    expect end <= span.offset and span.end() <= @region.capacity()
    expect @region.get(fragment.handle) == fragment.contents[..]
    if span.offset != fragment.span.offset and not written.has(fragment.handle) {
      expect expected.window is some(window)
        and is_inside(fragment.span, window)
        and is_inside(span, window)
      moved += fragment.span.size
    }

    fragment.span = span
    end = span.end()
    output.extend(fragment.contents)
  }

  expect @region.last_window == (expected.window else expected.window_before)
  expect @region.capacity() == expected.capacity
  expect @region.bytes_moved == expected.bytes_moved_before + moved
  expect @region.to_bytes() == output
  expect @region.count == @document.size and @region.size == output.size

  var swept = 0, buffer = copy noise
  @region.sweep(contents => {
    expect contents == @document[swept].contents
    swept += 1
  })

  @region.copy_into(edit buffer)
  expect swept == @document.size and buffer == output
}

// Walks the document both ways, and tries every call on each handle that has been removed.
fn Checked.verify_handles(edit self) {
  expect @region.first() == @document.first()?.handle and @region.last() == @document.last()?.handle
  for position, fragment in @document {
    expect @region.next(fragment.handle) == @document.get(position + 1)?.handle
    expect @region.previous(fragment.handle) == @document.get(position - 1)?.handle
  }

  @verify_refusals(@removed)
}

fn Checked.verify_refusals(edit self, handles: [Handle]) {
  expected = @expect_no_moves()
  for handle in handles {
    expect not @region.has(handle) and @region.get(handle) is none and @region.span(handle) is none
    expect @region.next(handle) is none and @region.previous(handle) is none
    expect @region.insert(:after(handle), "x") fails NoSuchFragment {}
    expect @region.insert(:before(handle), "x") fails NoSuchFragment {}
    expect @region.resize(handle, 1) fails NoSuchFragment {}
    expect @region.replace(handle, "x") fails NoSuchFragment {}
    expect @region.remove(handle) fails NoSuchFragment {}
    expect @region.insert_all(:after(handle), ["x"]) fails NoSuchFragment {}

    own = @region.first() else handle
    for section in [Section { first: own, last: handle }, Section { first: handle, last: own }] {
      expect @region.measure(section) fails NoSuchFragment {}
      expect @region.move_section(section, :last) fails NoSuchFragment {}
      expect @region.remove_section(section) fails NoSuchFragment {}
    }

    expect @region.move_section(
      Section { first: own, last: own },
      :before(handle),
    ) fails NoSuchFragment {}
  }

  @verify(expected)
}

// There are two ways to name each position.
type Anchor = left | right

fn Checked.place_at(self, position: Size, anchor: Anchor) -> Place {
  match anchor {
    :left => if position == 0 { :first } else { :after(@document[position - 1].handle) }
    :right => if position == @document.size { :last } else { :before(@document[position].handle) }
  }
}

fn Checked.insert(edit self, position: Size, anchor: Anchor, size: Size) {
  place = @place_at(position, anchor)
  expected = @expect_room(position, size)
  contents = @fresh_contents(size)
  handle = @region.insert(place, contents)
  @document.insert(position, Fragment { handle, contents, span: Span { offset: 0, size } })
  @verify(expected, [handle])
}

fn Checked.resize(edit self, position: Size, size: Size) {
  expected = @expect_room(position + 1, size - @document[position].contents.size)
  edit fragment = @document[position]
  @region.resize(fragment.handle, size)
  fragment.contents.truncate(size)
  fragment.contents.grow_to(size, 0)
  @verify(expected)
}

fn Checked.replace(edit self, position: Size, size: Size) {
  handle = @document[position].handle
  fits_in_place = @document[position].span.offset + size <= @start_at(position + 1)
  if not fits_in_place {
    @document[position].span = Span { offset: @end_before(position), size: 0 }
  }

  expected = @expect_room(position + 1, if fits_in_place { 0 } else { size })
  contents = @fresh_contents(size)
  @region.replace(handle, contents)
  @document[position].contents = contents
  if fits_in_place { @verify(expected) } else { @verify(expected, [handle]) }
}

fn Checked.remove(edit self, position: Size) {
  expected = @expect_no_moves()
  handle = @document.remove(position).handle
  @region.remove(handle)
  @removed.push(handle)
  @verify(expected)
}

fn Checked.overwrite(edit self, position: Size) {
  expected = @expect_no_moves()
  contents = @fresh_contents(@document[position].contents.size)
  if edit @region.get(@document[position].handle) is some(bytes) { bytes.copy_from(contents) }
  @document[position].contents = contents
  @verify(expected)
}

fn size_of(run: [Fragment]) -> Int { run.sum(fragment => fragment.contents.size) }

fn Checked.insert_all(edit self, position: Size, anchor: Anchor, sizes: [Size]) {
  expected = @expect_room_for(position, sizes.sum(), weight: sizes.sum(size => max(size, 1)))
  contents = sizes.map(size => @fresh_contents(size))
  handles = @region.insert_all(@place_at(position, anchor), contents.map(bytes => bytes[..]))
  expect handles.size == sizes.size
  for n, handle in handles {
    span = Span { offset: 0, size: sizes[n] }
    @document.insert(position + n, Fragment { handle, contents: contents[n], span })
  }

  @verify(expected, handles)
}

// The section from one position to another, which may be backward.
fn Checked.section(self, first: Size, last: Size) -> Section {
  Section { first: @document[first].handle, last: @document[last].handle }
}

fn Checked.cut(edit self, first: Size, last: Size) -> List<Fragment> {
  run = copy @document[first..=last]
  @document.remove_range(first, last + 1)
  run
}

fn Checked.move_section(edit self, first: Size, last: Size, position: Size, anchor: Anchor) {
  (section, place) = (@section(first, last), @place_at(position, anchor))
  unmoved = @expect_no_moves()
  if last < first {
    expect @region.move_section(section, place) fails BackwardSection {}
  } else if first < position <= last {
    expect @region.move_section(section, place) fails PlaceInsideSection {}
  } else if position == first or position == last + 1 {
    @region.move_section(section, place)
  } else {
    run = @cut(first, last)
    target = if position < first { position } else { position - run.size }
    expected = @expect_room_for(target, size_of(run), weight: load_of(run))
    @region.move_section(section, place)
    for n, fragment in run { @document.insert(target + n, fragment) }
    return @verify(expected, run.map(fragment => fragment.handle))
  }

  @verify(unmoved)
}

fn Checked.remove_section(edit self, first: Size, last: Size) {
  (section, expected) = (@section(first, last), @expect_no_moves())
  if last < first {
    expect @region.remove_section(section) fails BackwardSection {}
  } else {
    @region.remove_section(section)
    for fragment in @cut(first, last) { @removed.push(fragment.handle) }
  }

  @verify(expected)
}

fn Checked.read_section(self, first: Size, last: Size) {
  section = @section(first, last)
  if last < first {
    expect @region.measure(section) fails BackwardSection {}
    return
  }

  run = @document[first..=last]
  expect @region.measure(section) == Extent { count: run.size, size: size_of(run) }
  expect @region.section_bytes(section) == run.flat_map(fragment => fragment.contents)

  var written = List<List<u8>>()
  @region.sweep_section(section, contents => written.push(contents))
  expect written == run.map(fragment => fragment.contents)
}

fn Checked.clear(edit self) {
  expected = Expected { ..@expect_no_moves(), bytes_moved_before: 0, window_before: none }
  @region.clear()
  @removed = @every_handle()
  @document.clear()
  @verify(expected)
  expect @region.bytes_copied == 0
}

// A long size is within two of a power of two, since that's where a size outgrows its entry in the
// directory, and a window outgrows its draft.
type Length = short(u8) | long(Power, Nudge)
type Power = Int where 8 <= it <= 20
type Nudge = Int where -2 <= it <= 2

fn Length.size(self) -> Size {
  match self {
    :short(size) => size
    :long(power, nudge) => (1 << power) + nudge
  }
}

// A step's number picks a position in the document.
type Step =
  | insert(u8, Anchor, Length)
  | resize(u8, Length)
  | replace(u8, Length)
  | overwrite(u8)
  | remove(u8)
  | insert_all(u8, Anchor, FewLengths)
  | move_section(u8, u8, u8, Anchor)
  | remove_section(u8, u8)
  | read_section(u8, u8)

type FewLengths = List<Length> where it.size <= 4

fn Checked.take_step(edit self, step: Step) {
  match step {
    :insert(pick, anchor, length) => {
      @insert(Int(pick) % (@document.size + 1), anchor, length.size())
    }
    :resize(pick, length) => @resize(@position_of(pick) else return, length.size())
    :replace(pick, length) => @replace(@position_of(pick) else return, length.size())
    :overwrite(pick) => @overwrite(@position_of(pick) else return)
    :remove(pick) => @remove(@position_of(pick) else return)
    :insert_all(pick, anchor, lengths) => {
      @insert_all(Int(pick) % (@document.size + 1), anchor, lengths.map(length => length.size()))
    }
    :move_section(first, last, pick, anchor) => {
      position = Int(pick) % (@document.size + 1)
      @move_section(
        @position_of(first) else return,
        @position_of(last) else return,
        position,
        anchor,
      )
    }
    :remove_section(first, last) => {
      @remove_section(@position_of(first) else return, @position_of(last) else return)
    }
    :read_section(first, last) => {
      @read_section(@position_of(first) else return, @position_of(last) else return)
    }
  }
}

fn Checked.position_of(self, pick: u8) -> Size? {
  if @document.is_empty() { none } else { Int(pick) % @document.size }
}

test "a region follows the rules through any edits" (capacity: Length, steps: List<Step>) {
  set_time_limit(120s)
  var checked = Checked { region: Region.new(capacity.size()) }
  for step in steps { checked.take_step(step) }
  checked.verify_handles()
}

fn Checked.every_handle(self) -> List<Handle> {
  @document.map(fragment => fragment.handle) + @removed
}

fn expect_told_apart(edit ours: Checked, edit theirs: Checked) {
  ours.verify_refusals(theirs.every_handle())
  theirs.verify_refusals(ours.every_handle())
  ours.verify_handles()
  theirs.verify_handles()
}

type Bit = Int where 0 <= it < 32
type FewSteps = List<Step> where it.size <= 32

// The labels differ in one bit. After the shared steps, so do the two regions' handles.
test "regions refuse each other's handles after any edits" (
  label: u32,
  bit: Bit,
  shared_steps: FewSteps,
  own_steps: FewSteps,
) {
  other_label = label ^ (u32(1) << bit)
  var ours = Checked { region: Region.new(label: label) }
  var theirs = Checked { region: Region.new(label: other_label) }
  for step in shared_steps + own_steps { ours.take_step(step) }
  for step in shared_steps { theirs.take_step(step) }
  expect_told_apart(edit ours, edit theirs)
  expect ours.region.label() == label and theirs.region.label() == other_label
}

type FewPages = List<FewSteps> where it.size <= 4

// Clearing isn't a Step, since that would keep the other tests' documents short.
test "a region follows the rules from one page to the next" (label: u32, pages: FewPages) {
  set_time_limit(120s)
  var checked = Checked { region: Region.new(label: label) }
  for steps in pages {
    for step in steps { checked.take_step(step) }
    checked.verify_handles()
    checked.clear()
  }

  checked.verify_handles()
  expect checked.region.label() == label
}

// Mostly short, sometimes empty, and now and then long enough to wall a window in.
fn random_length(edit rng: random.Rng, has_long: Bool) -> Length {
  if has_long and rng.below(20) == 0 { return :long(rng.between(8, 20), rng.between(-2, 2)) }
  :short(u8(if rng.below(12) == 0 { rng.below(256) } else { rng.below(9) }))
}

fn random_step(edit rng: random.Rng, pick: u8, has_long: Bool) -> Step {
  match rng.below(7) {
    0 => :remove(pick)
    1 => :resize(pick, random_length(edit rng, has_long))
    2 => :replace(pick, random_length(edit rng, has_long))
    3 | 4 => :insert(pick, :left, random_length(edit rng, has_long))
    else => :insert(pick, :right, random_length(edit rng, has_long))
  }
}

// Generated lists are too short to fill several of the directory's pages.
test "a region follows the rules through a long session" {
  set_time_limit(120s)
  var rng = random.new(each(1, 2, 3)), checked = Checked { region: Region.new() }, pick: u8 = 0
  (moves_on_every, has_long) = (each(1, 40), each(false, true))
  for n in 0..600 {
    if n % moves_on_every == 0 { pick = u8(rng.below(256)) }
    checked.take_step(random_step(edit rng, pick, has_long))
  }

  expect checked.region.count > 100
  checked.verify_handles()
  while checked.region.count > 0 { checked.take_step(:remove(u8(rng.below(256)))) }
  checked.verify_handles()
}

// Most sections are a few fragments, and some span several of the directory's pages.
fn Checked.take_section_step(edit self, edit rng: random.Rng, has_long: Bool) {
  count = @document.size
  length = 1 + rng.below(if rng.below(12) == 0 { 80 } else { 5 })
  (position, anchor) = (rng.below(count + 1), Anchor.all[rng.below(2)])
  if count <= length or rng.below(if count < 150 { 3 } else { 12 }) == 0 {
    sizes = List.filled_by(length, _ => random_length(edit rng, has_long).size())
    return @insert_all(position, anchor, sizes)
  }

  start = rng.below(count - length + 1)
  end = start + length - 1
  (first, last) = if rng.below(10) == 0 { (end, start) } else { (start, end) }
  @read_section(first, last)
  match rng.below(6) {
    0 => @remove_section(first, last)
    1 | 2 => @move_section(first, last, (start + rng.between(-8, 8)).clamp(0, count), anchor)
    else => @move_section(first, last, position, anchor)
  }
}

test "a region follows the rules through a long session with sections" {
  set_time_limit(120s)
  var rng = random.new(each(1, 2, 3)), checked = Checked { region: Region.new() }
  has_long = each(false, true)
  for _ in 0..300 {
    checked.take_section_step(edit rng, has_long)
    checked.take_step(random_step(edit rng, u8(rng.below(256)), has_long))
  }

  expect checked.region.count > 100
  checked.verify_handles()
}

// A short page leaves some of a longer one's slots waiting, and a later page takes them up.
test "cleared handles find nothing through long and short pages" {
  set_time_limit(120s)
  var rng = random.new(each(1, 2, 3)), checked = Checked { region: Region.new() }
  has_long = each(false, true)
  for turns in [60, 3, 0, 20, 90, 60] {
    for _ in 0..turns {
      checked.take_section_step(edit rng, has_long)
      checked.take_step(random_step(edit rng, u8(rng.below(256)), has_long))
      expect checked.removed.all(handle => not checked.region.has(handle))
    }

    checked.verify_handles()
    checked.clear()
    checked.verify_handles()
  }

  expect checked.removed.size > 300
}

test "regions refuse each other's handles on every page of their directories" {
  var ours = Checked { region: Region.new() }, theirs = Checked { region: Region.new(label: 1) }
  var rng = random.new(1)
  for _ in 0..400 {
    step = random_step(edit rng, u8(rng.below(256)), has_long: false)
    ours.take_step(step)
    theirs.take_step(step)
  }

  expect ours.region.count > 100
  expect_told_apart(edit ours, edit theirs)
}
