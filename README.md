# fragments
An allocator that keeps fragments of any length in one region of bytes, in the order that you choose, with gaps between them. You can insert, resize and remove fragments anywhere, by handles that survive every move, and then stream the document out in one forward sweep.

Add it with `stet add DIR local/fragments`, where DIR is this folder.

```stet
import local/fragments { Region }

fn main() {
  var page = Region.new()
  name = page.insert(:last, "world")
  _ = page.insert(:before(name), "Hello, ")
  _ = page.insert(:last, "!\n")
  page.replace(name, "reader")
  page.sweep(fragment => Stdout.write(fragment))  // Hello, reader!
}
```

| Call | What it does |
|-|-|
| `Region.new(capacity = 0)` | Makes an empty region, which grows as it needs to. |
| `insert(place, contents)` | Adds a fragment at `:first`, `:last`, `:before(handle)` or `:after(handle)`, and returns its handle. |
| `resize(handle, size)` | Cuts a fragment short, or adds zeros to its end. |
| `replace(handle, contents)` | Gives a fragment new contents, of any size. |
| `remove(handle)` | Removes a fragment. |
| `get(handle)` | Returns a fragment's bytes, which you can change in place. |
| `has(handle)`, `span(handle)` | Say whether a fragment is still there, and where. |
| `first()`, `last()`, `next(handle)`, `previous(handle)` | Walk the document by handle. |
| `sweep(write)`, `to_bytes()` | Stream the fragments out in order, or join them. |
| `copy_into(edit buffer)` | Replaces a buffer's contents with the document. It's the quickest way to output a large one, since it uses all cores. |
| `count`, `size`, `capacity()` | The number of fragments, their total size, and the region's size. |
| `bytes_moved`, `bytes_copied`, `last_window` | How much respacing has moved, how much it has copied to do that, and where it last happened. |

Given a removed fragment's handle, an edit fails with `NoSuchFragment`, and a lookup finds nothing. Use a handle only with the region that it came from, since in another it may find some other fragment.

demo/main.stet draws the region as a page is edited. To see it, run `stet build demo/main.stet -o tmp/demo && tmp/demo`.

## How it makes room
If the gap at the spot is big enough, nothing moves. Otherwise it tries windows around the spot that take in up to 16 bytes of fragments on each side, then 32, and so on, and respaces the first that's sparse enough. A small window may be nearly full, and the largest only about half. A long fragment stays out of the windows until they're as big as it is. If even the whole region is too dense, it grows to three times its contents.

Respacing shares a window's free bytes in proportion to the fragments' sizes, except that a spot where much has been added lately gets extra room. That makes appending and typing cheap.

## Speed
These are from a million edits with fragments of about 32 bytes, on one shared machine with four cores, whose times drift by a third or more. To run them and nine other patterns, use `stet build bench/main.stet -o tmp/bench && tmp/bench`.

| Edits | Bytes moved for each byte added | Time for each edit |
|-|-:|-:|
| Appending | 1.9 | 0.2 µs |
| Typing in the middle | 1.5 | 0.2 µs |
| Inserting anywhere | 4.8 | 0.9 µs |
| Inserting, resizing, replacing and removing anywhere | 4.1 | 0.5 µs |
| Inserting near a wandering cursor (the worst pattern found) | 108 | 4.0 µs |

Those are averages, and a single edit may respace the whole region. Joining a million such fragments into one document takes about 15 ms.

bench/long_run is a renderer's long run: 5 million edits in bursts, on a page that grows to 700,000 fragments and 43 MB, and is output 200 times. To run it, use `stet build bench/long_run/main.stet -o tmp/long_run && tmp/long_run sweep`.

| Output by | Editing | Output | Total | Peak memory |
|-|-:|-:|-:|-:|
| `sweep` | 1.6 s | 2.1 s | 3.7 s | 185 MB |
| `copy_into` | 1.6 s | 0.6 s | 2.2 s | 185 MB |

The region is 105 MB of that, and the caller's own buffer and handles about 55 MB. The directory takes about 30 bytes for each fragment.

## What's proved
- When the gap at an insertion is big enough, or the gap after a resized fragment, no byte outside that gap changes. Finding the gap is only tested.
- Respacing changes no byte outside the window that was chosen, and removing a fragment changes no byte at all.
- The formula for respacing keeps fragments in order, apart and inside the window, and leaves the room that was asked for. The quicker formula that most windows use gives the same offsets. Writing or copying one fragment keeps its bytes. That the loops apply those to the right fragments, in a safe order, is only tested.
- An edit is refused exactly when `has` is false for its handle, and a refused edit changes nothing.

The proofs cover calls that return. Most indexes and sums are checked at run time.

## What's only tested
tests/model.tests compares a region with a plain list after every edit. It checks the order, the contents, the handles, that no offset changes without need or outside the window, and that the window is the smallest that would do. Low copying is measured on the benchmark's 14 patterns, in bench/patterns.tests and test/large.stet, and isn't proved for all.

tests/plain.stet is a plain version of the whole allocator. tests/twins.tests and test/same_as_plain.stet check that the tuned one gives the same offsets, windows and counts, and that `sweep`, `to_bytes` and `copy_into` all give its document. test/long_run.stet checks that the long run ends as it did before the tuning.
