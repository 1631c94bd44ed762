// Checks, at a size that the other tests can't reach, that copying stays low, that no fragment is
// lost, damaged or put out of order, and that labels keep regions apart.

import fragments { Handle, Region }
import random
import ../bench/patterns { Pattern, Session }
import ../tests/checks { CheckFailed, check }

const edits = 300_000

// The most bytes that a pattern may move for each one that it adds. With what goes through a draft,
// it may copy twice as many.
table moving_limit(pattern: Pattern) -> F64 {
  :append or :prepend or :typing or :same_spot or :grow_one or :queue or :roomy => 4.0
  :scattered or :many_cursors or :mixed_edits or :mixed_sizes or :beside_giant => 12.0
  :bisecting or :wandering or :empties => 120.0
  :placeholders                        => 12.0
  :rows_to_end or :rows_to_start       => 4.0
  :rows_anywhere or :rows_one_down or :rows_pasted or :chapters or :chapters_edited => 12.0
  :rows_wandering                      => 120.0
  :keystrokes or :tightest             => 180.0
}

fn check_copying() {
  for pattern in Pattern.all {
    var session = Session.new()
    session.run(pattern, edits)
    (moved, copied) = (session.moves_per_byte(), session.copies_per_byte())
    check(moved <= moving_limit(pattern), "{pattern.name} moved {moved} per byte")
    check(copied <= 2.0 * moving_limit(pattern), "{pattern.name} copied {copied} per byte")
  }
}

fn contents_of(number: Int) -> Text { "{number};".repeat(number % 4) }

// Fragment n is inserted after an earlier one. The order is kept beside it as a plain linked list.
fn check_contents() {
  var region = Region.new(), rng = random.new(7)
  var handles: List<Handle> = [region.insert(:first, contents_of(0))]
  var followers: List<Int?> = [none]
  for number in 1..edits {
    anchor = if rng.below(20) == 0 { rng.below(number) } else { number - 1 }
    handles.push(region.insert(:after(handles[anchor]), contents_of(number)))
    followers.push(followers[anchor])
    followers[anchor] = number
  }

  var expected = "", next: Int? = 0, end = 0
  while next is some(number) {
    span = region.span(handles[number]) else fail CheckFailed { reason: "{number} was lost" }
    check(end <= span.offset, "{number} is out of order")
    end = span.end()
    expected.add(contents_of(number))
    next = followers[number]
  }

  check(region.to_bytes() == expected.bytes, "the output is wrong")
}

// The two regions' handles differ only in their labels.
fn check_labels() {
  var ours = Region.new(label: 4_294_967_295), theirs = Region.new()
  for number in 0..edits {
    _ = ours.insert(:last, contents_of(number))
    _ = theirs.insert(:last, contents_of(number))
  }

  while theirs.first() is some(foreign) {
    own = ours.first() else fail CheckFailed { reason: "a labeled fragment was lost" }
    check(not ours.has(foreign) and not theirs.has(own), "a label was ignored")
    ours.remove(own)
    theirs.remove(foreign)
  }
}

fn main() {
  check_copying()
  check_contents()
  check_labels()
}
