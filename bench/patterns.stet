// Patterns of edits, both everyday and hostile, for measuring how much a region copies.

import fragments {
  BackwardSection, Handle, NoSuchFragment, Place, PlaceInsideSection, Region, Section,
}
import random

part session

// Whether a pattern's averages include the building of its document, which is by scattered
// insertions. As a rule they do, so that they cover the region's whole life. It's left out where it
// would hide what's being measured: `keystrokes` and `tightest` add fewer bytes than the document
// has, `roomy` doesn't use the document, and the rows and chapters measure the calls on sections.
type Building = counted | left_out

// Makes about the given number of edits.
type MakeEdits = fn(edit Session, Size) fails NoSuchFragment | BackwardSection

pub table Pattern | make_edits: MakeEdits   | building: Building {
  append          | Session.append          | :counted
  prepend         | Session.prepend         | :counted
  scattered       | Session.scattered       | :counted
  typing          | Session.typing          | :counted
  same_spot       | Session.same_spot       | :counted
  many_cursors    | Session.many_cursors    | :counted
  bisecting       | Session.bisecting       | :counted
  wandering       | Session.wandering       | :counted
  grow_one        | Session.grow_one        | :counted
  mixed_edits     | Session.mixed_edits     | :counted
  mixed_sizes     | Session.mixed_sizes     | :counted
  beside_giant    | Session.beside_giant    | :counted
  empties         | Session.empties         | :counted
  queue           | Session.queue           | :counted
  roomy           | Session.roomy           | :left_out
  keystrokes      | Session.keystrokes      | :left_out
  tightest        | Session.tightest        | :left_out
  placeholders    | Session.placeholders    | :counted
  rows_to_end     | Session.rows_to_end     | :left_out
  rows_to_start   | Session.rows_to_start   | :left_out
  rows_anywhere   | Session.rows_anywhere   | :left_out
  rows_one_down   | Session.rows_one_down   | :left_out
  rows_wandering  | Session.rows_wandering  | :left_out
  rows_pasted     | Session.rows_pasted     | :left_out
  chapters        | Session.chapters        | :left_out
  chapters_edited | Session.chapters_edited | :left_out
}

// Builds a small document, and then makes about `edits` edits to it.
pub fn Session.run(edit self, pattern: Pattern, edits: Size) {
  @build_document(edits / 10)
  if pattern.building is :left_out { @restart_averages() }
  pattern.make_edits(edit self, edits)
}

fn Session.append(edit self, edits: Size) {
  for _ in 0..edits { _ = @add(:last) }
}

fn Session.prepend(edit self, edits: Size) {
  for _ in 0..edits { _ = @add(:first) }
}

fn Session.scattered(edit self, edits: Size) {
  for _ in 0..edits { _ = @add(:after(@any_handle())) }
}

// Each fragment goes after the previous one.
fn Session.typing(edit self, edits: Size) {
  var cursor = @starting_handle()
  for _ in 0..edits { cursor = @add(:after(cursor)) }
}

fn Session.same_spot(edit self, edits: Size) {
  spot = @starting_handle()
  for _ in 0..edits { _ = @add(:after(spot)) }
}

// Typing at 16 places in turn.
fn Session.many_cursors(edit self, edits: Size) {
  var cursors = List.filled_by(16, _ => @any_handle())
  for n in 0..edits { cursors[n % 16] = @add(:after(cursors[n % 16])) }
}

// Each fragment goes on a random side of the previous one.
fn Session.bisecting(edit self, edits: Size) {
  var cursor = @starting_handle()
  for _ in 0..edits { cursor = @add(@either_side(cursor)) }
}

// Each fragment goes within ten fragments of the previous one.
fn Session.wandering(edit self, edits: Size) {
  var cursor = @starting_handle()
  for _ in 0..edits { cursor = @add(:after(@near(cursor))) }
}

fn Session.grow_one(edit self, edits: Size) {
  grown = @starting_handle()
  for _ in 0..edits { @resize(grown, @size_of(grown) + @word_size()) }
}

// Insertions, resizes, replacements and removals, anywhere.
fn Session.mixed_edits(edit self, edits: Size) {
  for _ in 0..edits { @edit_anywhere() }
}

fn Session.edit_anywhere(edit self) {
  index = @rng.below(@handles.size)
  handle = @handles[index]
  match @rng.below(5) {
    0 => @resize(handle, @word_size())
    1 => {
      size = @word_size()
      @bytes_added += max(size - @size_of(handle), 0)
      @region.replace(handle, filler[..size])
    }
    2 if @handles.size > 1 => @region.remove(@handles.swap_remove(index))
    else => _ = @add(:before(handle))
  }
}

// Scattered, from 8 bytes to 256 KiB, with each size half as common as the last.
fn Session.mixed_sizes(edit self, edits: Size) {
  for _ in 0..edits {
    _ = @add_sized(:after(@any_handle()), (256 << 10) >> @rng.below(1 << 15).bit_width())
  }
}

// Single bytes at both ends of a fragment as big as the rest of the document.
fn Session.beside_giant(edit self, edits: Size) {
  giant = @starting_handle()
  @resize(giant, @region.size)
  for _ in 0..edits / 3 {
    _ = @add_sized(:before(giant), 1)
    _ = @add_sized(:after(giant), 1)
    @resize(giant, @size_of(giant) + 1)
  }
}

// Single bytes, in the midst of ever more empty fragments.
fn Session.empties(edit self, edits: Size) {
  var cursor = @starting_handle()
  for n in 0..edits { cursor = @add_sized(@either_side(cursor), n % 2) }
}

// Fragments are added at the end, and removed from the start.
fn Session.queue(edit self, edits: Size) {
  @handles.clear()
  for _ in 0..edits / 2 {
    _ = @add(:last)
    @region.remove(@first())
  }
}

// Like bisecting, with only a few fragments at a time, in a nearly empty region.
fn Session.roomy(edit self, edits: Size) {
  self = Session { region: Region.new(500_000), rng: @rng }
  var cursor = @add(:first)
  for _ in 0..edits / 2 {
    cursor = @add(@either_side(cursor))
    if @handles.size > 8 { @region.remove(@handles.remove(0)) }
  }
}

// Like wandering, with single bytes.
fn Session.keystrokes(edit self, edits: Size) {
  var cursor = @starting_handle()
  for _ in 0..edits { cursor = @add_sized(:after(@near(cursor)), 1) }
}

// Single bytes, in the tightest of five gaps near a wandering cursor.
fn Session.tightest(edit self, edits: Size) {
  var cursor = @starting_handle()
  for _ in 0..edits { cursor = @add_sized(:after(@tightest_near(cursor)), 1) }
}

// The edits stray too far for a run to carry its room along, but not far enough to spread out.
fn Session.tightest_near(edit self, handle: Handle) -> Handle {
  choices = List.filled_by(5, _ => @near(handle, farthest: 64))
  choices.min_by(choice => @gap_after(choice)) else panic("there are five choices")
}

// A crowd of empty fragments gets one byte in its midst, and is then removed.
fn Session.placeholders(edit self, edits: Size) {
  for _ in 0..10 { @crowd_with_empties(edits / 20) }
}

// Each empty fragment counts as a byte added, as it does toward density.
fn Session.crowd_with_empties(edit self, count: Size) {
  kept = @handles.size
  var cursor = @any_handle()
  for _ in 0..=count { cursor = @add_sized(:after(cursor), 0) }
  @bytes_added += count + 1
  _ = @add_sized(:after(@handles[kept + count / 2]), 1)
  for handle in @handles.split_off(kept) { @region.remove(handle) }
}

// In the rest, each fragment that's moved or inserted counts as an edit. A chapter is shorter than
// this in a small document, where it's a tenth of the whole.
const row_length = 3
const chapter_length = 1000

fn Session.rows_to_end(edit self, edits: Size) {
  for _ in 0..edits / row_length { @move(@section_from(@first(), row_length), :last) }
}

fn Session.rows_to_start(edit self, edits: Size) {
  for _ in 0..edits / row_length { @move(@last_row(), :first) }
}

fn Session.last_row(self) -> Section {
  last = @last()
  var first = last
  for _ in 1..row_length { first = @region.previous(first) else break }
  Section { first, last }
}

fn Session.rows_anywhere(edit self, edits: Size) {
  for _ in 0..edits / row_length { @move(@any_row(), :after(@any_handle())) }
}

fn Session.any_row(edit self) -> Section { @section_from(@any_handle(), row_length) }

// Any row changes places with the next.
fn Session.rows_one_down(edit self, edits: Size) {
  for _ in 0..edits / row_length {
    row = @any_row()
    @move(row, :after(@section_from(row.last, row_length + 1).last))
  }
}

// Any row moves to within ten fragments of the previous one.
fn Session.rows_wandering(edit self, edits: Size) {
  var cursor = @starting_handle()
  for _ in 0..edits / row_length {
    row = @any_row()
    @move(row, :after(@near(cursor)))
    cursor = row.last
  }
}

// New rows are inserted, each in one call, after any fragment.
fn Session.rows_pasted(edit self, edits: Size) {
  for _ in 0..edits / row_length {
    place: Place = :after(@any_handle())
    fragments = List.filled_by(row_length, _ => filler[..@word_size()])
    @handles.extend(@region.insert_all(place, fragments))
    @bytes_added += fragments.sum(fragment => fragment.size)
  }
}

fn Session.chapters(edit self, edits: Size) {
  for _ in 0..edits.ceil_div(@fragments_per_chapter()) { _ = @move_any_chapter() }
}

// After each move, one in ten of the chapter's fragments grows.
fn Session.chapters_edited(edit self, edits: Size) {
  for _ in 0..edits.ceil_div(@fragments_per_chapter()) { @grow_some_of(@move_any_chapter()) }
}

fn Session.fragments_per_chapter(self) -> Size { min(chapter_length, @region.count.ceil_div(10)) }

fn Session.move_any_chapter(edit self) -> Section {
  chapter = @section_from(@any_handle(), @fragments_per_chapter())
  @move(chapter, :after(@any_handle()))
  chapter
}

fn Session.grow_some_of(edit self, section: Section) {
  var handle = section.first
  while handle != section.last {
    if @rng.below(10) == 0 { @resize(handle, @size_of(handle) + @word_size()) }
    handle = @region.next(handle) else panic("a section's last fragment follows its others")
  }
}
