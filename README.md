# fragments
This Stet package is for a renderer that builds a page out of pieces of text, keeps editing them, and then writes the whole page out. You can insert, replace, resize, move and remove pieces anywhere on the page, and an edit usually copies only a few of their neighbors.

Each piece is a *fragment*, which is any number of bytes. A `Region` keeps a page's fragments in one block of memory, in the order that they'll be written, with gaps between them for later edits. So writing the page out is one forward pass over that memory. You refer to a fragment by its *handle*, which goes on working wherever the fragment moves.

## Build a page, edit it and write it out
To add the package to your project, run `stet add DIR local/fragments`, where DIR is this folder. Then put this in src/main.stet, and run `stet run`.

```stet
import local/fragments { Region }

fn main() {
  // Build the page, and keep the handles of the fragments that you'll come back to.
  var page = Region.new()
  _ = page.insert(:last, "<h1>Hello, ")
  name = page.insert(:last, "world")
  _ = page.insert(:last, "!</h1>\n")
  notice = page.insert(:last, "<p>Loading...</p>\n")

  // Edit it.
  page.replace(name, "Ann")
  _ = page.insert(:before(notice), "<p>You have 2 messages.</p>\n")
  page.remove(notice)

  // Write it out, a fragment at a time.
  page.sweep(fragment => Stdout.write(fragment))
}
```

It prints this:

```text
<h1>Hello, Ann!</h1>
<p>You have 2 messages.</p>
```

Your first `stet prove` after adding the package takes a minute or two, since it proves some of the package's claims again.

These are the calls on a `Region`. The *document* is all its fragments in order, without the gaps.

| Call | What it does |
|-|-|
| `Region.new(capacity = 0, label = 0)` | Makes an empty region, which grows as it needs to. |
| `label()` | Returns the label that the region was made with. |
| `insert(place, contents)` | Adds a fragment at `:first`, `:last`, `:before(handle)` or `:after(handle)`, and returns its handle. |
| `resize(handle, size)` | Cuts a fragment short, or adds zeros to its end. |
| `replace(handle, contents)` | Gives a fragment new contents, of any size. |
| `remove(handle)` | Removes a fragment. |
| `clear()` | Removes every fragment, so that the region is ready for the next page. |
| `get(handle)` | Returns a fragment's bytes, which you can change in place. |
| `has(handle)`, `span(handle)` | Say whether a fragment is still there, and where. |
| `first()`, `last()`, `next(handle)`, `previous(handle)` | Walk the document by handle. |
| `sweep(write)`, `to_bytes()` | Pass each fragment to your function in order, or join them into a new list. |
| `copy_into(edit buffer)` | Replaces a buffer's contents with the document. It's the quickest way to output a large one, since it uses all cores once there are tens of thousands of fragments. |
| `count`, `size`, `capacity()` | Give the number of fragments, their total size, and the region's size with its gaps. |
| `bytes_moved`, `bytes_copied`, `last_window` | Say how many bytes have been moved to make room, how many were copied to do that, and where it last happened, since the region was made or last cleared. |

Given a removed fragment's handle, an edit fails with `NoSuchFragment` and changes nothing, and a lookup finds nothing. The same goes for a handle from a region with another label.

demo/main.stet draws the region as a page is edited. To see it, run `stet build demo/main.stet -o tmp/demo && tmp/demo` in this folder.

## Working on a section
A `Section` names its first and last fragments, which may be the same one. It has those two and all that lie between them at the time of a call, even empty ones. This reorders the rows of a table:

```stet
import local/fragments { Region, Section }

fn add_row(edit page: Region, name: Str, score: Int) -> Section {
  row = page.insert_all(:last, ["<tr>", "<td>{name}</td>", "<td>{score}</td>", "</tr>\n"])
  Section { first: row[0], last: row[3] }
}

fn main() {
  var page = Region.new()
  ann = add_row(edit page, "Ann", 7)
  bob = add_row(edit page, "Bob", 3)
  cat = add_row(edit page, "Cat", 9)
  page.move_section(cat, :before(ann.first))
  page.move_section(ann, :after(bob.last))
  page.sweep(fragment => Stdout.write(fragment))  // The rows of Cat, Bob and Ann.

  // The handles still find their fragments, so `ann` is still Ann's row.
  page.sweep_section(ann, fragment => Stdout.write(fragment))
}
```

| Call | What it does |
|-|-|
| `move_section(section, place)` | Moves a section to any place where you can insert. Its fragments keep their order, bytes and handles. Moving it to where it already is changes nothing. |
| `insert_all(place, fragments)` | Adds several fragments, and returns their handles in order. An empty list changes nothing, but its place is still checked. Pass a list of texts as `texts.map(text => text.bytes)`. |
| `remove_section(section)` | Removes a section's fragments. |
| `measure(section)` | Returns its `count` and `size`, as an `Extent`. |
| `sweep_section(section, write)`, `section_bytes(section)` | Stream its fragments out in order, or join them. |

A refused call changes nothing and writes nothing. It fails with the first of these that applies:
1. `NoSuchFragment`, if either end, or the place's neighbor, has been removed or has another label.
2. `BackwardSection`, if the section's last fragment comes before its first.
3. `PlaceInsideSection`, if the place of a move lies between two of the section's own fragments.

A successful call takes time by the section and any window that it respaces, and not by the size of the page or how far the section goes. While it runs, a move holds a copy of the section's bytes, and about 30 bytes for each of its fragments.

## Using one region for page after page
`clear()` removes every fragment, and is never refused. The region keeps its capacity and label, and the next page is laid out and counted just as it would be in a new region that had those.

```stet
import local/fragments { Region }

fn main() {
  var page = Region.new()
  for name in ["Ann", "Bob"] {
    greeting = page.insert(:last, "Hello, ")
    _ = page.insert(:after(greeting), "{name}!\n")
    page.sweep(fragment => Stdout.write(fragment))  // Hello, Ann! And then Hello, Bob!
    Log.line("this page copied {page.bytes_copied} bytes")
    page.clear()  // From now on, `greeting` finds nothing.
  }
}
```

A cleared page's handles are refused on every later page, as any removed fragment's are. A copy of the region isn't affected.

Clearing takes a few microseconds at most, whatever the region has held, against about 25 ms for removing a million fragments as a section. Later pages use the same memory again, and small ones are as quick as in a new region.

## Keeping several pages
Give each region its own label, such as its page's number, and it refuses the others' handles. A label is a `u32`, from 0 to 4,294,967,295, and never changes.

```stet
import local/fragments { Region }

fn main() {
  var ann = Region.new(label: 1), bob = Region.new(label: 2)
  title = ann.insert(:last, "Ann's title")
  _ = bob.insert(:last, "Bob's page\n")
  bob.replace(title, "Ann's secret") catch _ { Log.line("that handle isn't Bob's") }
  Stdout.write(bob.to_bytes())  // Bob's page
}
```

## Limits
**Handles**
- **Regions with the same label aren't told apart.** A handle from one may find, change or remove some other fragment in the other, with no error. That includes all the regions that were given no label, since theirs is 0.
- **A region and its copy aren't told apart either,** since a copy keeps the label. The handles from before the copy work in both, but use a later one only with the region that gave it out. So if you undo by going back to a saved copy, a handle that was given out since you saved it may find some other fragment.

**Contents**
- **Resizing can cut a character in two,** since a region holds bytes and not text. Resizing "é" to 1 leaves the lone byte 195.
- **Old bytes aren't wiped from memory** when you remove, shrink or clear their fragments, though no call shows them.

**Memory and size**
- **Asking for more memory than there is stops the program.** The call isn't refused, so put your own limit on any size that comes from outside.
- **A region never gives memory back,** even when it's cleared.
- **An edit panics at three very large limits.** The first is when the fragments and what you're adding come to about a third of 2^48 bytes, counting an extra byte for each fragment. The second is at about 2^32 fragments at once. The third is when 2^63 bytes have been copied since the region was made or last cleared.

**Time**
- **A single edit may move every fragment.** Only the average is low.
- **An empty fragment ends a gap,** as any other does. So adding a byte between it and a neighbor that it touches makes the region respace, even if it's otherwise free.
- **A large page can take about twice as long** in a cleared region, if an earlier page was built in a scattered order.
- **Some orders of filling empty slots are slow.** A random order is quick. So is a pass that takes the slots in order, in one direction, and up to four such passes can take turns. Other orders only keep copying low, and these four are known to take much longer than a random one. The last two were timed on a million empty slots between tags, which were filled with 200 bytes each.
  - Growing each slot in several steps, from the last to the first, takes about five times as long.
  - Taking turns between the top and the bottom can take tens of times as long.
  - Going from top to bottom, with each batch of 100 shuffled, took 44 s, against 2 s in a random order.
  - Five passes that take turns took 41 s, against the same 2 s.

## How it makes room
If the gap at the spot is big enough, nothing moves. An insertion uses the gap at its place, `resize` uses only the gap after the fragment, and `replace` can use the gaps on both sides. Shrinking a fragment, or removing one, never moves anything.

Otherwise the region *respaces* a *window*, which means that it spreads out a run of fragments around the spot. It tries windows that take in up to 16 bytes of fragments on each side, then 32, and so on, and respaces the first that's sparse enough. An empty fragment counts as a byte in this. A small window may be nearly full, and the largest only about half. A long fragment stays out of the windows until they're as big as it is. If even the whole region is too dense, it grows to three times its contents.

Respacing shares a window's free bytes in proportion to the fragments' sizes, except that a spot where much has been added lately gets extra room. That makes appending and typing cheap. When edits work steadily through the page, in either direction, that room is carried along just ahead of them, so filling a template or writing inside a tag that you've just closed is cheap too. Up to four such runs of edits can take turns.

`move_section` and `insert_all` make room once, for all their fragments together, and the room that a moved section leaves counts as free. The fragments arrive with gaps between them, of up to half their size, so that later edits have room. Carrying a section isn't counted in `bytes_moved` or `bytes_copied`.

## Speed
These are averages over a million edits with fragments of about 32 bytes, on one shared machine with four cores, whose times drift by a third or more. To run them and the other patterns, use `stet build bench/main.stet -o tmp/bench && tmp/bench`.

| Edits | Bytes moved for each byte added | Bytes copied | Time for each edit |
|-|-:|-:|-:|
| Appending | 1.4 | 1.8 | 0.2 µs |
| Typing in the middle | 1.8 | 2.3 | 0.2 µs |
| Inserting anywhere | 4.8 | 10.3 | 0.8 µs |
| Inserting, resizing, replacing and removing anywhere | 3.9 | 9.9 | 0.4 µs |
| Inserting near a wandering cursor | 53 | 73 | 2.2 µs |
| The same with single bytes | 24 | 43 | 0.7 µs |
| Single bytes in the tightest gaps near a cursor (the worst pattern found) | 153 | 336 | 5.2 µs, with the search |

In the next table, a page is laid out with slots, and then each is replaced. It gives the time for each slot, and the bytes copied for each byte added. To run it with other calls too, use `stet build bench/filling/main.stet -o tmp/filling && tmp/filling`.

| Slots | In a random order | First to last | Last to first |
|-|-:|-:|-:|
| A million empty ones, filled with 200 bytes | 1.3 µs, 9.0 | 0.7 µs, 0.7 | 0.7 µs, 1.4 |
| A million of 32 bytes, filled with 100 | 0.5 µs, 3.5 | 0.15 µs, 2.4 | 0.25 µs, 3.5 |
| 100,000 empty ones between tags, filled with 300 | 1.7 µs, 11.0 | 0.5 µs, 0.8 | 1.0 µs, 1.5 |

Some other orders are much slower, and they're listed under [Limits](#limits).

Appending a closing tag and inserting 32 bytes before it takes about 0.3 µs, against 0.2 µs for appending the two.

In the next table, a million fragments are moved within a page of 100,000. A moved section counts as bytes added, and an edit is one fragment's move, so a row of three takes three times as long.

| Moves | Bytes moved for each byte added | Bytes copied | Time for each edit |
|-|-:|-:|-:|
| The first row to the end | 1.9 | 1.9 | 0.4 µs |
| Any row past the next | 1.6 | 6.6 | 0.5 µs |
| Any row to anywhere | 5.9 | 16.9 | 0.6 µs |
| Any row to near a wandering cursor | 16 | 21 | 1.1 µs |
| Chapters of 1,000 fragments to anywhere | 10.6 | 11.4 | 0.6 µs |
| The same, and then growing one in ten of their fragments | 7.9 | 9.2 | 0.7 µs |

On a page of a million fragments, moving the first row to the end takes about 0.8 µs, against 0.7 µs for removing and inserting its three fragments one by one. To time that, use `stet build bench/moves/main.stet -o tmp/moves && tmp/moves`.

Joining a million fragments of 32 bytes into one document takes about 15 ms.

bench/long_run is a renderer's long run: 5 million edits in bursts, on a page that grows to 700,000 fragments and 43 MB, and is output 200 times. To run it, use `stet build bench/long_run/main.stet -o tmp/long_run && tmp/long_run sweep`.

| Output by | Editing | Output | Total | Peak memory |
|-|-:|-:|-:|-:|
| `sweep` | 1.6 s | 2.1 s | 3.7 s | 187 MB |
| `copy_into` | 1.6 s | 0.6 s | 2.2 s | 188 MB |

The region is 101 MB of that, and the caller's own buffer and handles about 60 MB. Keeping track of the fragments takes about 30 bytes for each, and a handle takes 12.

## What's proved
The compiler proves these for any region and any mix of calls. The exact claims are on the public calls in fragments.stet and sections.stet, and in proved.stet.

- **Fragments stay in order.** They lie inside the region, in document order, and never overlap. `insert`, `insert_all` and `move_section` put their fragments in order at the place that you name, and no edit changes the order of the others.
- **Fragments keep their bytes.** A fragment is one run of bytes, and they're the ones that you wrote, cut short or followed by zeros if you resized it. No edit changes another fragment's bytes, and nor does writing through `get`.
- **The output is the document.** `to_bytes` and `copy_into` give exactly the fragments' bytes, in order. `sweep` passes each fragment to your function in order. `sweep_section` does the same for a section's fragments, and passes on nothing if it's refused. Those two are proved only for a function that can't fail.
- **A handle finds its fragment** until you remove it or clear the region. After that it finds nothing, and is never given out again. `has`, `span`, `get`, `first`, `last`, `next`, `previous`, `count` and `size` all agree with the document.
- **A call is refused only for the reasons given above.** An edit of one fragment, or `insert_all`, is refused exactly when `has` is false for its handle. A call on a section is refused exactly when one of the three refusals applies, and with the first that does. A refused edit changes nothing.
- **A call on a section does just what it says.** A move changes the document only by where the section stands, and every handle finds the bytes that it found before. A move to where the section is, or an insertion of no fragments, changes nothing at all. `remove_section` removes just the section's fragments, and changes no other offset, and no byte. `measure` and `section_bytes` give exactly the section's count, size and bytes.
- **Clearing leaves nothing to see.** `clear` never fails or panics, and neither allocates nor frees memory. It leaves no fragments, no output, no bytes moved or copied and no last window, and keeps the capacity and the label. The old handles never find anything again. A later call gives only the bytes that you've written since, and the zeros from `resize`.
- **Labels keep regions apart.** A region keeps the label that you gave it, and every handle that it gives out belongs to that label. Given a handle of another label, every lookup finds nothing, and every edit is refused and changes nothing. Two regions with different labels never have a handle in common.
- **Nothing moves if the gap is big enough.** Every other fragment then keeps its offset, and no byte outside the room that's used changes. A resized or replaced fragment keeps its own offset too, if it fits from there. Removing a fragment changes no other offset, and no byte.
- **Otherwise, the smallest window that will do is respaced.** `last_window` is then the first of the windows described above that's sparse enough, and no offset or byte outside it changes, apart from the offsets of a moved section. For several fragments it's one window, which is sparse enough for them all, with a moved section's old room as free. The region grows only if there's no such window.
- **Wide gaps don't make a respacing report more copying.** Take the size of the window's fragments, with an empty one as a byte, and add the room that was needed. One respacing reports at most five times that, plus 384, as bytes copied. That the report is true, and reaches `bytes_copied`, is only tested.
- **Every call ends, and doesn't panic short of the limits.** Lookups and output never panic, apart from what your own function does. An edit panics only if it comes near one of the three large limits above. For copying, that means past 2^62 bytes. For the number of fragments, it means that the region has run out of the 2^32 numbers that it tracks them by.

Apart from the memory of `clear`, the proofs say nothing about how much time or memory a call takes, or about running out of memory. Nor do they keep apart regions with the same label, such as a region and its copy.

The proofs assume that the standard library's parallel loop gives the same result as a plain one. Many indexes and sums are still checked at run time. `stet add` counts those, and some loops, as unproved, since it doesn't try the claims. It also counts six calls of `panic`. Three are the large limits, and the other three are proved never to be reached.

## What's only tested
- **Average copying is low.** bench/patterns.tests and test/large.stet limit both `bytes_moved` and `bytes_copied`, on the benchmark's 26 patterns of edits. test/large_sections.stet adds edits inside a section that arrived with no room to spare.
- **Steady passes are quick.** tests/passes.tests counts the work on pages of many shapes, and tests/timed/passes.stet compares times on large ones, with one pass or two. For four passes, core/credit.tests checks only that they're given extra room.
- **A sweep stops when your function fails,** and passes the failure on. It also never calls your function more than once for a fragment. fragments.tests, tests/sections.tests and tests/model.tests check those.
- **A program that adds the package can be proved and released.** slow/release.sh releases one for each public call, and one that makes them all.
- **A move's time goes by its section.** tests/timed/sections.stet compares moves with removing and inserting, and long moves with short ones. The time of the other calls on sections, and the memory that any of them borrows, aren't tested.
- **A cleared region gives the same offsets, windows and counts as a new one,** and clearing leaves a copy alone. tests/clearing.tests checks both.
- **Clearing and later pages are quick, and memory doesn't grow from page to page.** tests/timed/clearing.stet checks those. Its measure of memory leaves out room that a list has reserved but isn't using.
- **`bytes_moved` and `bytes_copied` are true,** and leave out the carrying of a section. tests/model.tests checks the first against the fragments' offsets, and core/window.tests checks the second for single windows.
- **Free bytes are shared out as described,** which only affects speed. tests/plain.stet is a plain version of the whole package, and tests/twins.tests and test/same_as_plain.stet check that the real one gives the same offsets, windows and counts, even after clearing. test/long_run.stet checks the long run's document, capacity and bytes moved.
- **A label affects no offset, window or count,** and a copy keeps its label and takes the earlier handles. tests/labels.tests checks those, and the size of a handle.
- **A region reuses the numbers that it tracks fragments by,** so it takes about 2^32 fragments at once to run out. core/directory.tests checks that, and core/limits.tests checks what each limit's panic says.

tests/model.tests also checks the proved rules on running code, against a plain list, with fragments of up to a megabyte.

To work on the package itself, start with AGENTS.md.
