# fragments
An allocator that keeps fragments of any length in one region of bytes, in the order that you choose, with gaps between them. You can insert, resize and remove fragments anywhere, and move whole sections, by handles that survive every move, and then stream the document out in one forward sweep.

Add it with `stet add DIR local/fragments`, where DIR is this folder. Your first `stet prove` after that takes a minute or two, since it proves some of this package's claims again.

```stet
import local/fragments { Region }

fn main() {
  var page = Region.new()
  name = page.insert(:last, "world")
  _ = page.insert(:before(name), "Hello, ")
  _ = page.insert(:last, "!\n")
  page.replace(name, "reader")
  page.sweep(fragment => Stdout.write(fragment))  // Hello, reader!
}
```

| Call | What it does |
|-|-|
| `Region.new(capacity = 0, label = 0)` | Makes an empty region, which grows as it needs to. |
| `label()` | The label that the region was made with. |
| `insert(place, contents)` | Adds a fragment at `:first`, `:last`, `:before(handle)` or `:after(handle)`, and returns its handle. |
| `resize(handle, size)` | Cuts a fragment short, or adds zeros to its end. |
| `replace(handle, contents)` | Gives a fragment new contents, of any size. |
| `remove(handle)` | Removes a fragment. |
| `clear()` | Removes every fragment, so that the region is ready for the next page. |
| `get(handle)` | Returns a fragment's bytes, which you can change in place. |
| `has(handle)`, `span(handle)` | Say whether a fragment is still there, and where. |
| `first()`, `last()`, `next(handle)`, `previous(handle)` | Walk the document by handle. |
| `sweep(write)`, `to_bytes()` | Stream the fragments out in order, or join them. |
| `copy_into(edit buffer)` | Replaces a buffer's contents with the document. It's the quickest way to output a large one, since it uses all cores once there are tens of thousands of fragments. |
| `count`, `size`, `capacity()` | The number of fragments, their total size, and the region's size. |
| `bytes_moved`, `bytes_copied`, `last_window` | How much respacing has moved, how much it has copied to do that, and where it last happened, since the region was made or last cleared. |

Given a removed fragment's handle, an edit fails with `NoSuchFragment`, and a lookup finds nothing. The same goes for a handle from a region with another label.

demo/main.stet draws the region as a page is edited. To see it, run `stet build demo/main.stet -o tmp/demo && tmp/demo`.

## Working on a section
A `Section` names its first and last fragments, which may be the same one. It has those two and all that lie between them at the time of a call, even empty ones. This reorders the rows of a table:

```stet
import local/fragments { Region, Section }

fn add_row(edit page: Region, name: Str, score: Int) -> Section {
  row = page.insert_all(:last, ["<tr>", "<td>{name}</td>", "<td>{score}</td>", "</tr>\n"])
  Section { first: row[0], last: row[3] }
}

fn main() {
  var page = Region.new()
  ann = add_row(edit page, "Ann", 7)
  bob = add_row(edit page, "Bob", 3)
  cat = add_row(edit page, "Cat", 9)
  page.move_section(cat, :before(ann.first))
  page.move_section(ann, :after(bob.last))
  page.sweep(fragment => Stdout.write(fragment))  // The rows of Cat, Bob and Ann.

  // The handles still find their fragments, so `ann` is still Ann's row.
  page.sweep_section(ann, fragment => Stdout.write(fragment))
}
```

| Call | What it does |
|-|-|
| `move_section(section, place)` | Moves a section to any place where you can insert. Its fragments keep their order, bytes and handles. Moving it to where it already is changes nothing. |
| `insert_all(place, fragments)` | Adds several fragments, and returns their handles in order. Pass a list of texts as `texts.map(text => text.bytes)`. |
| `remove_section(section)` | Removes a section's fragments. |
| `measure(section)` | Returns its `count` and `size`, as an `Extent`. |
| `sweep_section(section, write)`, `section_bytes(section)` | Stream its fragments out in order, or join them. |

A refused call changes nothing and writes nothing. It fails with the first of these that applies:
1. `NoSuchFragment`, if either end, or the place's neighbor, has been removed or has another label.
2. `BackwardSection`, if the section's last fragment comes before its first.
3. `PlaceInsideSection`, if the place of a move lies between two of the section's own fragments.

A successful call takes time by the section and any window that it respaces, and not by the size of the page or how far the section goes. While it runs, a move holds a copy of the section's bytes, and about 30 bytes for each of its fragments.

## Using one region for page after page
`clear()` removes every fragment, and is never refused. The region keeps its capacity and label, and the next page is laid out and counted just as it would be in a new region that had those.

```stet
import local/fragments { Region }

fn main() {
  var page = Region.new()
  for name in ["Ann", "Bob"] {
    greeting = page.insert(:last, "Hello, ")
    _ = page.insert(:after(greeting), "{name}!\n")
    page.sweep(fragment => Stdout.write(fragment))  // Hello, Ann! And then Hello, Bob!
    Log.line("this page copied {page.bytes_copied} bytes")
    page.clear()  // From now on, `greeting` finds nothing.
  }
}
```

A cleared page's handles are refused on every later page, as any removed fragment's are. Its bytes aren't wiped from memory, but no call shows them. A copy of the region isn't affected.

Clearing takes a few microseconds at most, whatever the region has held, against about 25 ms for removing a million fragments as a section. It gives no memory back, and later pages use it again. Small pages are as quick as in a new region, and large ones can take up to about twice as long if an earlier page was built in a scattered order.

## Keeping several pages
Give each region its own label, such as its page's number, and it refuses the others' handles. A label is a `u32`, from 0 to 4,294,967,295, and never changes.

```stet
import local/fragments { Region }

fn main() {
  var ann = Region.new(label: 1), bob = Region.new(label: 2)
  title = ann.insert(:last, "Ann's title")
  _ = bob.insert(:last, "Bob's page\n")
  bob.replace(title, "Ann's secret") catch _ { Log.line("that handle isn't Bob's") }
  Stdout.write(bob.to_bytes())  // Bob's page
}
```

**Regions with the same label aren't told apart,** so a handle from one may find, change or remove some other fragment in the other, with no error. That includes all the regions that were given no label, since theirs is 0. It also includes a region and its copy, which keeps the label. The handles from before the copy work in both, but use a later one only with the region that gave it out.

## How it makes room
If the gap at the spot is big enough, nothing moves. Otherwise it tries windows around the spot that take in up to 16 bytes of fragments on each side, then 32, and so on, and respaces the first that's sparse enough. A small window may be nearly full, and the largest only about half. A long fragment stays out of the windows until they're as big as it is. If even the whole region is too dense, it grows to three times its contents.

Respacing shares a window's free bytes in proportion to the fragments' sizes, except that a spot where much has been added lately gets extra room. That makes appending and typing cheap. When edits work steadily through the page, in either direction, that room is carried along just ahead of them, so filling a template or writing inside a tag that you've just closed is cheap too. Up to four such runs of edits can take turns.

`move_section` and `insert_all` make room once, for all their fragments together, and the room that a moved section leaves counts as free. The fragments arrive with gaps between them, of up to half their size, so that later edits have room. Carrying a section isn't counted in `bytes_moved` or `bytes_copied`.

## Speed
These are from a million edits with fragments of about 32 bytes, on one shared machine with four cores, whose times drift by a third or more. To run them and the other patterns, use `stet build bench/main.stet -o tmp/bench && tmp/bench`.

| Edits | Bytes moved for each byte added | Bytes copied | Time for each edit |
|-|-:|-:|-:|
| Appending | 1.4 | 1.8 | 0.2 µs |
| Typing in the middle | 1.8 | 2.3 | 0.2 µs |
| Inserting anywhere | 4.8 | 10.3 | 0.8 µs |
| Inserting, resizing, replacing and removing anywhere | 3.9 | 9.9 | 0.4 µs |
| Inserting near a wandering cursor | 53 | 73 | 2.2 µs |
| The same with single bytes | 24 | 43 | 0.7 µs |
| Single bytes in the tightest gaps near a cursor (the worst pattern found) | 153 | 336 | 5.2 µs, with the search |

In the next table, a page is laid out with slots, and then each is replaced. It gives the time for each slot, and the bytes copied for each byte added. To run it with other calls too, use `stet build bench/filling/main.stet -o tmp/filling && tmp/filling`.

| Slots | In a random order | First to last | Last to first |
|-|-:|-:|-:|
| A million empty ones, filled with 200 bytes | 1.3 µs, 9.0 | 0.7 µs, 0.7 | 0.7 µs, 1.4 |
| A million of 32 bytes, filled with 100 | 0.5 µs, 3.5 | 0.15 µs, 2.4 | 0.25 µs, 3.5 |
| 100,000 empty ones between tags, filled with 300 | 1.7 µs, 11.0 | 0.5 µs, 0.8 | 1.0 µs, 1.5 |

Two ways of filling empty slots are slower. Growing each in several steps, from the last to the first, takes about five times as long as in a random order. Taking turns between the top and the bottom can take tens of times as long.

Appending a closing tag and inserting 32 bytes before it takes about 0.3 µs, against 0.2 µs for appending the two.

In the next table, a million fragments are moved within a page of 100,000. A moved section counts as bytes added, and an edit is one fragment's move, so a row of three takes three times as long.

| Moves | Bytes moved for each byte added | Bytes copied | Time for each edit |
|-|-:|-:|-:|
| The first row to the end | 1.9 | 1.9 | 0.4 µs |
| Any row past the next | 1.6 | 6.6 | 0.5 µs |
| Any row to anywhere | 5.9 | 16.9 | 0.6 µs |
| Any row to near a wandering cursor | 16 | 21 | 1.1 µs |
| Chapters of 1,000 fragments to anywhere | 10.6 | 11.4 | 0.6 µs |
| The same, and then growing one in ten of their fragments | 7.9 | 9.2 | 0.7 µs |

On a page of a million fragments, moving the first row to the end takes about 0.8 µs, against 0.7 µs for removing and inserting its three fragments one by one. To time that, use `stet build bench/moves/main.stet -o tmp/moves && tmp/moves`.

Those are averages, and a single edit may respace the whole region. Joining a million such fragments into one document takes about 15 ms.

bench/long_run is a renderer's long run: 5 million edits in bursts, on a page that grows to 700,000 fragments and 43 MB, and is output 200 times. To run it, use `stet build bench/long_run/main.stet -o tmp/long_run && tmp/long_run sweep`.

| Output by | Editing | Output | Total | Peak memory |
|-|-:|-:|-:|-:|
| `sweep` | 1.6 s | 2.1 s | 3.7 s | 187 MB |
| `copy_into` | 1.6 s | 0.6 s | 2.2 s | 188 MB |

The region is 101 MB of that, and the caller's own buffer and handles about 60 MB. The directory takes about 30 bytes for each fragment, and a handle takes 12.

## What's proved
These hold for any region and any edits. The claims are on the public calls in fragments.stet and sections.stet, and in proved.stet.

- **Order.** Fragments lie inside the region, in document order, and never overlap. `insert`, `insert_all` and `move_section` put their fragments in order at the place that you name, and no edit changes the order of the others.
- **Contents.** A fragment is one run of bytes, and they're the ones that you wrote, cut short or followed by zeros if you resized it. No edit changes another fragment's bytes, and nor does writing through `get`.
- **Handles.** A handle finds its fragment until you remove it or clear the region. After that it finds nothing, and is never given out again. `has`, `span`, `get`, `first`, `last`, `next`, `previous`, `count` and `size` all agree with the document.
- **Sections.** A move changes the document only by where the section stands, and every handle finds the bytes that it found before. A move to where the section is, or an insertion of no fragments, changes nothing at all. `remove_section` removes just the section's fragments, and changes no other offset, and no byte. `measure` and `section_bytes` give exactly the section's count, size and bytes.
- **Clearing.** `clear` never fails or panics, and neither allocates nor frees memory. It leaves no fragments, no output, no bytes moved or copied and no last window, and keeps the capacity and the label. The old handles never find anything again. By the rules on contents and output, a later call gives only the bytes that you've written since, and the zeros from `resize`.
- **Labels.** A region keeps the label that you gave it, and every handle that it gives out belongs to that label. Given a handle of another label, every lookup finds nothing, and every edit is refused and changes nothing. Two regions with different labels never have a handle in common.
- **Nothing moves if the gap is big enough.** That's the gap at the place of an insertion or a move, the one after a resized fragment, or all the room between a replaced fragment's neighbors. Every other fragment then keeps its offset, and no byte outside that room changes. A resized or replaced fragment keeps its own offset too, if it fits from there. Removing a fragment changes no other offset, and no byte.
- **Otherwise, the smallest window is respaced.** `last_window` is then the first of the windows described above that's sparse enough, and no offset or byte outside it changes, apart from the offsets of a moved section. For several fragments it's one window, which is sparse enough for them all, with a moved section's old room as free. The region grows only if there's no such window.
- **Output.** `to_bytes` and `copy_into` give exactly the fragments' bytes, in order. `sweep` passes each fragment to your closure once, in order. `sweep_section` does the same for a section's fragments, and passes on nothing if it's refused. If your closure fails, both stop there and pass the failure on, but that's only tested: their proofs cover just closures that can't fail.
- **Refusals.** An edit of one fragment, or `insert_all`, is refused exactly when `has` is false for its handle. A call on a section is refused exactly when one of the three refusals above applies, and with the first that does. A refused edit changes nothing.
- **Every call ends.** Lookups and output never panic, apart from what your own closure does. An edit panics only at one of three limits, which are in core/limits.stet:
  - The fragments and what you're adding come to at least a third of 2^48 bytes, counting an extra byte for each fragment.
  - At least 2^62 bytes have been copied since the region was made or last cleared.
  - The region has run out of its 2^32 internal numbers for keeping track of fragments. That it reuses those, so that this takes about 2^32 fragments at once, is only tested.
- **The cost of one respacing.** However wide a window's gaps are, respacing it reports at most five times its load, plus 384, as bytes copied. The load is the size of the window's fragments plus the room that was needed, with an empty fragment as a byte. This claim is on `Window.respace`. That the report is true is only tested.

Apart from the memory of `clear`, the proofs say nothing about how much time or memory a call takes, or about running out of memory. Nor do they keep apart regions with the same label, such as a region and its copy. So if you go back to a saved copy, a handle that was given out since you saved it may find some other fragment.

The proofs take std's word that a parallel loop gives a plain loop's result. Many indexes and sums are still checked at run time, and `stet add` counts those as unproved, since it doesn't try the claims. The `panic` in `get`, and the two in sections.stet, are proved to be unreachable.

## What's only tested
- **That average copying is low.** It's measured on the benchmark's 26 patterns, in bench/patterns.tests and test/large.stet, which limit both `bytes_moved` and `bytes_copied`. test/large_sections.stet adds edits inside a section that arrived with no room to spare.
- **That steady passes are quick.** tests/passes.tests counts the work on pages of many shapes, and tests/timed/passes.stet compares times on large ones.
- **That a program which adds the package can be released.** slow/release.sh releases one for each public call, and one that makes them all. It takes minutes, so the gate doesn't run it. Run it after changing a claim or a proof.
- **What a move's time goes by.** tests/timed/sections.stet compares moves with removing and inserting, and long moves with short ones. The time of the other calls on sections, and the memory that any of them borrows, aren't tested.
- **That a cleared region gives the same offsets, windows and counts as a new one,** and that clearing leaves a copy alone. tests/clearing.tests checks both, and tests/twins.tests and test/same_as_plain.stet compare a cleared region with a new plain version.
- **What the time of clearing and of later pages goes by, and that memory doesn't grow from page to page.** tests/timed/clearing.stet checks those. Its measure of memory leaves out the lists' spare capacity.
- **That `bytes_moved` and `bytes_copied` are true,** and leave out the carrying of a section when a window is respaced for it. tests/model.tests checks `bytes_moved` against the offsets, core/window.tests checks the bytes copied against the draft, and both totals are compared with the plain version's, below.
- **How a gap or a window's free bytes are shared out,** which only affects speed. tests/plain.stet is a plain version of the whole allocator, and tests/twins.tests and test/same_as_plain.stet check that the tuned one gives the same offsets, windows and counts. test/long_run.stet checks the long run's document, capacity and bytes moved.
- **That a label affects no offset, window or count,** and that a copy keeps its label and takes the earlier handles. tests/labels.tests checks those, and the size of a handle.
- **That `sweep` and `sweep_section` stop when your closure fails,** which fragments.tests and tests/sections.tests check. It's also only tested that they make no extra calls of your closure, since the claims count just those made through the helper `emit`.
- What the limits' panics say, and that a region reuses its internal numbers for fragments.

tests/model.tests also checks the proved rules on running code, against a plain list, with fragments of up to a megabyte.
