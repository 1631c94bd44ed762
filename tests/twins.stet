// Makes the same bursts of edits to a Region and to the plain version, and fails if they differ.

import fragments { Handle, Place, Region, Section }
import random
import ./checks { check }
import ./plain { PlainRegion, end_marker, start_marker }

// How the sizes of fragments are drawn.
pub type Sizes =
  | page        // As in the renderer's long run.
  | tiny        // Many fragments to a window, and a third of them empty.
  | up_to_300   // Every size that a short copy might treat in its own way.
  | around_64k  // A few on either side of what 16 bits can count.

const noise = List.filled_by(70_000, i => u8(1 + i * 7 % 251))

// `handles` is indexed by the plain version's ids, and `cursor` is one of those.
pub type Twins {
  region: Region,
  plain: PlainRegion,
  handles: List<Handle?> = [none, none],
  cleared: List<Handle> = [],
  cursor: Size = start_marker,
  sizes: Sizes,
  rng: random.Rng,
}

// The plain version has no label, since a label mustn't affect anything that's compared.
pub fn Twins.new(capacity: Size, sizes: Sizes, seed: Int, label: u32 = 0) -> Twins {
  region = Region(capacity, label)
  Twins { region, plain: PlainRegion(capacity), sizes, rng: random.new(seed) }
}

pub fn Twins.append(edit self, count: Size) {
  for _ in 0..count {
    contents = any_contents(edit @rng, @sizes)
    @handles.push(@region.insert(:last, contents))
    @cursor = @plain.insert_after(@plain.fragments[end_marker].previous, contents)
  }
}

// Starts at any fragment, and makes each edit within three fragments of the last.
pub fn Twins.burst(edit self, edits: Size) {
  @jump()
  for _ in 0..edits {
    @walk(@rng.between(-3, 3))
    if @handles[@cursor] is some(handle) { @edit_at(handle) } else { @append(1) }
    @compare_counts()
  }
}

// Starts at any fragment, and works steadily through the page in one direction.
pub fn Twins.pass(edit self, edits: Size) {
  @jump()
  stride = if @rng.below(2) == 0 { -2 } else { 2 }
  for _ in 0..edits {
    @walk(stride)
    if @handles[@cursor] is some(handle) { @edit_at(handle) } else { @append(1) }
    @compare_counts()
  }
}

// Moves, inserts or removes a section of up to `longest` fragments. Half of the sections arrive
// near the last edit.
pub fn Twins.rearrange(edit self, longest: Size) {
  if @handles[@cursor] is none or @rng.below(2) == 0 { @jump() }
  @walk(@rng.between(-3, 3))
  (left, length) = (@cursor, 1 + @rng.below(longest))
  place: Place = :after(@handles[left] else return @append(1))

  @jump()
  var ids: List<Size> = [@cursor]
  while ids.size < length and @plain.fragments[@cursor].next != end_marker {
    @walk(1)
    ids.push(@cursor)
  }

  handles = ids.filter_map(id => @handles[id])
  section = Section { first: handles[0], last: handles[handles.size - 1] }
  if ids.has(left) or @rng.below(5) == 0 {
    contents = List.filled_by(length, _ => any_contents(edit @rng, @sizes))
    for handle in @region.insert_all(place, contents) { @handles.push(handle) }
    @plain.insert_all_after(left, contents)
    @cursor = @handles.size - 1
  } else if @rng.below(4) == 0 {
    @region.remove_section(section)
    for id in ids {
      @plain.remove(id)
      @handles[id] = none
    }
  } else {
    @region.move_section(section, place)
    @plain.move_after(left, ids)
  }

  @compare_counts()
}

// The plain version is simply made again, since a cleared region has to act as a new one does.
pub fn Twins.clear(edit self) {
  @region.clear()
  @plain = PlainRegion(@plain.capacity())
  @cleared.extend(@handles.filter_map(handle => handle))
  @handles = [none, none]
  @cursor = start_marker
  @compare_counts()
}

fn Twins.jump(edit self) {
  @cursor = @rng.below(@handles.size)
  while @region.count > 0 and @handles[@cursor] is none { @cursor = @rng.below(@handles.size) }
}

fn Twins.compare_counts(self) {
  check(@region.bytes_moved == @plain.bytes_moved, "the bytes moved differ")
  check(@region.bytes_copied == @plain.bytes_copied, "the bytes copied differ")
  check(@region.capacity() == @plain.capacity(), "the capacities differ")
  window = @region.last_window.map(span => (Int(span.offset), Int(span.size)))
  check(window == @plain.last_window, "the last windows differ")
}

fn Twins.walk(edit self, distance: Int) {
  for _ in 0..distance.abs() {
    handle = @handles[@cursor] else return
    (found, id) = if distance > 0 {
      (@region.next(handle), @plain.fragments[@cursor].next)
    } else {
      (@region.previous(handle), @plain.fragments[@cursor].previous)
    }

    check(found == @handles[id], "a neighbor differs")
    if found is not none { @cursor = id }
  }
}

fn Twins.edit_at(edit self, handle: Handle) {
  contents = any_contents(edit @rng, @sizes)
  match @rng.below(100) {
    0..=17 => {
      @handles.push(@region.insert(:after(handle), contents))
      @cursor = @plain.insert_after(@cursor, contents)
    }
    18..=34 => {
      @handles.push(@region.insert(:before(handle), contents))
      @cursor = @plain.insert_after(@plain.fragments[@cursor].previous, contents)
    }
    35..=59 => {
      @region.replace(handle, contents)
      @plain.replace(@cursor, contents)
    }
    60..=74 => {
      @region.resize(handle, contents.size)
      @plain.resize(@cursor, contents.size)
    }
    else => {
      @region.remove(handle)
      @plain.remove(@cursor)
      check(not @region.has(handle), "a removed handle still finds a fragment")
      @handles[@cursor] = none
      @cursor = @plain.fragments[@cursor].next
    }
  }
}

// Compares every fragment's place and contents, and the whole document.
pub fn Twins.compare(self) {
  var id = @plain.fragments[start_marker].next, document = List<u8>()
  while @handles[id] is some(handle) {
    fragment = @plain.fragments[id]
    check(
      @region.span(handle) is some(span) and span.offset == fragment.offset,
      "an offset differs",
    )
    check(@region.get(handle) == fragment.contents[..], "a fragment's contents differ")
    document.extend(fragment.contents)
    id = fragment.next
  }

  check(not @cleared.any(handle => @region.has(handle)), "a cleared handle still finds a fragment")

  var swept = List<u8>(), copied = List<u8>()
  @region.sweep(fragment => swept.extend(fragment))
  @region.copy_into(edit copied)
  check(
    swept == document and copied == document and @region.to_bytes() == document,
    "the documents differ",
  )
}

fn any_contents(edit rng: random.Rng, sizes: Sizes) -> [u8] {
  size = match sizes {
    :page => if rng.below(100) == 0 { rng.between(200, 4000) } else { rng.between(1, 80) }
    :tiny => rng.below(3)
    :up_to_300 => rng.below(301)
    :around_64k => if rng.below(12) == 0 { rng.between(65_533, 65_537) } else { rng.below(40) }
  }

  start = rng.below(251)
  noise[start..start + size]
}
