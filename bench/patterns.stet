// Patterns of edits, both everyday and hostile, for measuring how much a region copies.

import fragments { Handle, Place, PlaceInsideSection, Region, Section }
import random

pub type Pattern =
  | append        // Always at the end.
  | prepend       // Always at the start.
  | scattered     // After any fragment.
  | typing        // After the previous insertion.
  | same_spot     // Always after the same fragment.
  | many_cursors  // Typing at 16 places in turn.
  | bisecting     // On a random side of the previous insertion.
  | wandering     // Within ten fragments of the previous insertion.
  | grow_one      // One fragment keeps growing.
  | mixed_edits   // Inserts, resizes, replacements and removals, anywhere.
  | mixed_sizes   // Scattered, from 8 bytes to 256 KiB, with each size half as common as the last.
  | beside_giant  // Single bytes at both ends of a fragment as big as the rest of the document.
  | empties       // Single bytes, in the midst of ever more empty fragments.
  | queue         // Added at the end, and removed from the start.
  | roomy         // Like bisecting, with only a few fragments at a time, in a nearly empty region.
  | keystrokes    // Like wandering, with single bytes.
  | tightest      // Single bytes, in the tightest of five gaps near a wandering cursor.
  | placeholders  // A crowd of empty fragments gets one byte in its midst, and is then removed.

  // A row is three fragments, and a chapter a thousand, or a tenth of a small document. In these,
  // each fragment that's moved or inserted counts as an edit.
  | rows_to_end      // The first row moves to the end.
  | rows_to_start    // The last row moves to the start.
  | rows_anywhere    // Any row moves after any fragment.
  | rows_one_down    // Any row changes places with the next.
  | rows_wandering   // Any row moves to within ten fragments of the previous one.
  | rows_pasted      // New rows are inserted, each in one call, after any fragment.
  | chapters         // Any chapter moves after any fragment.
  | chapters_edited  // The same, and then one in ten of its fragments grows.

const row_length = 3
const chapter_length = 1000

const filler = List.filled(256 << 10, u8('x'))

// `handles` has every fragment, and `bytes_added` is the total by which edits have grown them.
pub type Session {
  pub readonly region: Region,
  pub readonly bytes_added: Size = 0,
  handles: List<Handle> = [],
  rng: random.Rng,

  // What the averages leave out.
  moved_earlier: Int = 0,
  copied_earlier: Int = 0,
}

pub fn Session.new() -> Session { Session { region: Region.new(), rng: random.new(1) } }

pub fn Session.moves_per_byte(self) -> F64 {
  F64(@region.bytes_moved - @moved_earlier) / F64(@bytes_added)
}

pub fn Session.copies_per_byte(self) -> F64 {
  F64(@region.bytes_copied - @copied_earlier) / F64(@bytes_added)
}

// Builds a small document, and then makes about `edits` edits to it.
pub fn Session.run(edit self, pattern: Pattern, edits: Size) {
  _ = @add(:first)
  for _ in 0..edits / 10 { _ = @add(:after(@any_handle())) }
  var cursor = @any_handle()

  match pattern {
    :append => for _ in 0..edits { _ = @add(:last) }
    :prepend => for _ in 0..edits { _ = @add(:first) }
    :scattered => for _ in 0..edits { _ = @add(:after(@any_handle())) }
    :typing => for _ in 0..edits { cursor = @add(:after(cursor)) }
    :same_spot => for _ in 0..edits { _ = @add(:after(cursor)) }
    :many_cursors => {
      var cursors = List.filled_by(16, _ => @any_handle())
      for n in 0..edits { cursors[n % 16] = @add(:after(cursors[n % 16])) }
    }
    :bisecting => for _ in 0..edits {
      cursor = @add(if @rng.below(2) == 0 { :before(cursor) } else { :after(cursor) })
    }
    :wandering => for _ in 0..edits { cursor = @add(:after(@near(cursor))) }
    :grow_one => for _ in 0..edits { @resize(cursor, @size_of(cursor) + @word_size()) }
    :mixed_edits => for _ in 0..edits { @edit_anywhere() }
    :mixed_sizes => for _ in 0..edits {
      _ = @add_sized(:after(@any_handle()), (256 << 10) >> @rng.below(1 << 15).bit_width())
    }
    :beside_giant => {
      @resize(cursor, @region.size)
      for _ in 0..edits / 3 {
        _ = @add_sized(:before(cursor), 1)
        _ = @add_sized(:after(cursor), 1)
        @resize(cursor, @size_of(cursor) + 1)
      }
    }
    :empties => for n in 0..edits {
      cursor = @add_sized(if @rng.below(2) == 0 { :before(cursor) } else { :after(cursor) }, n % 2)
    }
    :queue => {
      @handles.clear()
      for _ in 0..edits / 2 {
        _ = @add(:last)
        @region.remove(@region.first() else panic("a fragment has just been added"))
      }
    }
    :roomy => {
      self = Session { region: Region.new(500_000), rng: @rng }
      cursor = @add(:first)
      for _ in 0..edits / 2 {
        cursor = @add(if @rng.below(2) == 0 { :before(cursor) } else { :after(cursor) })
        if @handles.size > 8 { @region.remove(@handles.remove(0)) }
      }
    }
    :keystrokes => {
      // The document has more bytes than these edits add, so building it would hide their cost.
      @restart_averages()
      for _ in 0..edits { cursor = @add_sized(:after(@near(cursor)), 1) }
    }
    :tightest => {
      @restart_averages()
      for _ in 0..edits { cursor = @add_sized(:after(@tightest_near(cursor)), 1) }
    }
    :placeholders => for _ in 0..10 { @crowd_with_empties(edits / 20) }
    :rows_to_end | :rows_to_start | :rows_anywhere | :rows_one_down | :rows_wandering
        | :rows_pasted => {
      @restart_averages()
      for _ in 0..edits / row_length { cursor = @edit_row(pattern, cursor) }
    }
    :chapters | :chapters_edited => {
      @restart_averages()
      length = min(chapter_length, @region.count.ceil_div(10))
      for _ in 0..edits.ceil_div(length) {
        chapter = @section_from(@any_handle(), length)
        @move(chapter, :after(@any_handle()))
        if pattern is :chapters_edited { @grow_some_of(chapter) }
      }
    }
  }
}

fn Session.restart_averages(edit self) {
  (@bytes_added, @moved_earlier, @copied_earlier) = (0, @region.bytes_moved, @region.bytes_copied)
}

fn Session.word_size(edit self) -> Size { 1 + @rng.below(63) }

fn Session.any_handle(edit self) -> Handle { @handles[@rng.below(@handles.size)] }

fn Session.size_of(self, handle: Handle) -> Size {
  @region.span(handle)?.size else panic("a session only keeps handles that are in use")
}

fn Session.near(edit self, handle: Handle, farthest: Size = 10) -> Handle {
  var found = handle
  goes_forward = @rng.below(2) == 0
  for _ in 0..@rng.below(farthest + 1) {
    found = (if goes_forward { @region.next(found) } else { @region.previous(found) }) else break
  }

  found
}

// The edits stray too far for a run to carry its room along, but not far enough to spread out.
fn Session.tightest_near(edit self, handle: Handle) -> Handle {
  choices = List.filled_by(5, _ => @near(handle, farthest: 64))
  choices.min_by(choice => @gap_after(choice)) else panic("there are five choices")
}

fn Session.gap_after(self, handle: Handle) -> Int {
  span = @region.span(handle) else panic("a session only keeps handles that are in use")
  next = @region.next(handle) else return @region.capacity() - span.end()
  (@region.span(next)?.offset else panic("a neighbor has a span")) - span.end()
}

fn Session.add(edit self, place: Place) -> Handle { @add_sized(place, @word_size()) }

fn Session.add_sized(edit self, place: Place, size: Size) -> Handle {
  handle = @region.insert(place, filler[..size])
  @handles.push(handle)
  @bytes_added += size
  handle
}

fn Session.resize(edit self, handle: Handle, size: Size) {
  @bytes_added += max(size - @size_of(handle), 0)
  @region.resize(handle, size)
}

// Each empty fragment counts as a byte added, as it does toward density.
fn Session.crowd_with_empties(edit self, count: Size) {
  kept = @handles.size
  var cursor = @any_handle()
  for _ in 0..=count { cursor = @add_sized(:after(cursor), 0) }
  @bytes_added += count + 1
  _ = @add_sized(:after(@handles[kept + count / 2]), 1)
  for handle in @handles.split_off(kept) { @region.remove(handle) }
}

fn Session.edit_anywhere(edit self) {
  index = @rng.below(@handles.size)
  handle = @handles[index]
  match @rng.below(5) {
    0 => @resize(handle, @word_size())
    1 => {
      size = @word_size()
      @bytes_added += max(size - @size_of(handle), 0)
      @region.replace(handle, filler[..size])
    }
    2 if @handles.size > 1 => @region.remove(@handles.swap_remove(index))
    else => _ = @add(:before(handle))
  }
}

// Returns the row's last fragment.
fn Session.edit_row(edit self, pattern: Pattern, previous: Handle) -> Handle {
  start = match pattern {
    :rows_to_end => @region.first() else panic("the document is never empty")
    :rows_to_start => @back_from(@region.last() else panic("the document is never empty"))
    else => @any_handle()
  }

  if pattern is :rows_pasted {
    fragments = List.filled_by(row_length, _ => filler[..@word_size()])
    @handles.extend(@region.insert_all(:after(start), fragments))
    @bytes_added += fragments.sum(fragment => fragment.size)
    return @handles[@handles.size - 1]
  }

  row = @section_from(start, row_length)
  @move(row, match pattern {
    :rows_to_end => :last
    :rows_to_start => :first
    :rows_one_down => :after(@section_from(row.last, row_length + 1).last)
    :rows_wandering => :after(@near(previous))
    else => :after(@any_handle())
  })

  row.last
}

// The first fragment of the row that ends with this one.
fn Session.back_from(self, last: Handle) -> Handle {
  var first = last
  for _ in 1..row_length { first = @region.previous(first) else break }
  first
}

// It's shorter than that if the document ends first.
fn Session.section_from(self, first: Handle, length: Size) -> Section {
  var last = first
  for _ in 1..length { last = @region.next(last) else break }
  Section { first, last }
}

// A moved section counts as bytes added. A place that falls inside it is just skipped.
fn Session.move(edit self, section: Section, place: Place) {
  @region.move_section(section, place) catch PlaceInsideSection(_) { return }
  @bytes_added += @region.measure(section).size
}

fn Session.grow_some_of(edit self, section: Section) {
  var handle = section.first
  while handle != section.last {
    if @rng.below(10) == 0 { @resize(handle, @size_of(handle) + @word_size()) }
    handle = @region.next(handle) else panic("a section's last fragment follows its others")
  }
}
