# Reviews
Bugs 1 to 4 below have been fixed, and so has the slow writing before an empty fragment.

## 2027-01-08, at dc0bfa5
I found two bugs, both in the time that reusing a region takes. I found no wrong answer or lost byte. Times are from `stet build`, on a shared machine, and fragments have 32 bytes unless it says otherwise.

### Bug 1: after one large page, every small page can be 140 times slower than in a new region
```stet
text = "0123456789abcdef0123456789abcdef"
n = 1_000_000
var page = Region.new()

// One large page. Its even rows go to the end, and then its odd rows go after them.
rows = page.insert_all(:last, List.filled(n, text.bytes))
for i in 0..n by 2 { page.move_section(Section { first: rows[i], last: rows[i] }, :last) }
page.move_section(Section { first: rows[1], last: rows[n - 1] }, :last)

// Then small pages. This is the part that's timed.
small = List.filled(100, text.bytes)
for _ in 0..200_000 {
  page.clear()
  _ = page.insert_all(:last, small)
}
```
**The right answer** is about 0.3 s, which is what the loop takes in a new region of the same capacity. The ticket says that a cleared region is ready to use as a new one would be, and README.md and NOTES.md say that a call such as `insert_all` takes time by its section and any window, and not by the page. Nothing is respaced here.

**The program** takes 44 s, or 43 s with 100 calls of `insert` for each page. It doesn't wear off: the next 1,000 pages still take 210 µs each, against 1.5 µs. The output is right.

It needs no moves. Build the large page by inserting each fragment after a random earlier one, clear it, and add a second page of a million by one `insert_all`. The loop above then takes 8.3 s. Pages of 20 fragments weren't affected, and nor was a region whose large page had only been appended, or was removed as a section before clearing.

### Bug 2 (minor): `clear` can take milliseconds if fragments were removed earlier
Add a million fragments by `insert_all`, remove the last ones as a section, and time `clear`.

**The right answer** is "a few microseconds at most, however large the page or the region is" (README.md), and less than a tenth of the time of removing what's left as a section (the ticket and NOTES.md).

**The program** usually takes 1 to 6 µs, but not in these cases, each of which was run three times:

| Removed first | What's cleared | `clear` | Removing the rest instead |
|-:|-|-:|-:|
| 524,288 | The region | 0.8 to 1.6 ms | 13 to 16 ms |
| 500,000 | A copy of it | 1.0 to 1.1 ms | 14 to 20 ms |
| 900,000 | A copy of it | 0.1 to 5.0 ms | 2.3 to 2.9 ms |

### For the owner to decide
README.md or NOTES.md names each of these gaps. I tried them, and they could hurt a user.
- **Undoing by a copy lets an old handle reach another fragment.** Insert "A", save a copy, insert "draft", assign the copy back, and insert "total". Removing the draft's handle then removes "total", with no error. Labels can't prevent it, since a copy keeps its label.
- **Regions that were given no label take each other's handles.** With two from `Region.new()`, holding "Ann" and "Bob", `bob.replace(anns_handle, "Ann's secret")` succeeds and overwrites "Bob".
- **A huge size stops the program.** `resize(handle, 1 << 44)` runs out of memory, and isn't refused, so a server has to limit any size that comes from outside.
- **`resize` can cut a character in two.** Resizing "é" to 1 outputs the lone byte 195.

### What else I tried
- 3 million random calls against a plain list, with clearings, and beside a new region after each clearing. They had empty fragments, many ties in offset, sizes around 96, 65,535 and 512 KiB, the largest label, and removed and foreign handles. All agreed.
- `sweep`, `to_bytes` and `copy_into` on pages of up to 2 million fragments in one reused region, and a fragment of over 4 GiB.
- 17 hostile patterns of edits, at 10,000 to a million edits. The worst copied 245 bytes for each one added, which is within README.md's figures.
- Memory over 1,000 equal pages, each with one fragment of 70,000 bytes. It rose by up to 1.4% after the tenth page, and not after the hundredth. Refusing a backward section among a million empty fragments took 1.4 ms. Neither is likely to hurt.
- README.md's four examples, from a new project.
- Slips in a scratch copy, to see what the proofs catch. They caught a wrong `clear` and a wrong `resize`. But `stet prove` still passes if `sweep` and `sweep_section` ignore their closure's failures, since their claims are only proved for closures that can't fail. The code is right, and tests cover it.

## 2027-01-08, at 28ae6be
A second look, at what the review above left out: shipping a program that imports the package, edits that pass over a page in order, copies, tasks and other targets. I found two more bugs, and no wrong answer or lost byte. The code hasn't changed since that review, so its two bugs are still open.

### Bug 3: a program that calls `copy_into` can't be released
In a new project, run `stet add DIR local/fragments`, and make this src/main.stet:
```stet
import local/fragments { Region }

fn main() {
  var page = Region.new(), buffer = List<u8>()
  _ = page.insert(:last, "Hello\n")
  page.copy_into(edit buffer)
  Stdout.write(buffer)
}
```
**The right answer** is that `stet prove` and `stet release` pass. SPEC.md asks for a package that other programs import, and README.md recommends `copy_into` for large pages, and says only that the first `stet prove` takes about a minute.

**The program** prints "Hello" under `stet run`, but both commands fail, and no release is built:
```
release: FAILED: 2 claims aren't proved (deps/local.fragments/core/directory.stet:444, deps/local.fragments/core/joining.stet:19).
```
`stet prove --thorough` fails too, and running `stet prove deps` first, which passes, doesn't help. With `buffer = page.to_bytes()` in its place, the release passes, as does one that makes every other public call. So does the package's own `stet release`.

### Bug 4: filling empty placeholders in document order takes minutes
```stet
text = List.filled(200, u8('x'))
var page = Region.new()
slots = List.filled_by(1_000_000, _ => page.insert(:last, ""))
for slot in slots { page.replace(slot, text) }
```
**The right answer** is a few seconds. Laying out a page's slots and then filling them from the top is ordinary work for a renderer. The same calls in a random order take 1.2 s, and appending the same page takes 0.2 s.

**The program** takes 124 to 143 s, and as long from the last slot to the first. The output is right. It copies 164 bytes for each one added, which is within README.md's figures, so `bytes_copied` gives no sign of it. Times are from `stet build`, on a shared machine:

| Slots | Bytes put in each | In order | In a random order |
|-:|-:|-:|-:|
| 100,000 | 300 | 6.4 s | 0.13 s |
| 100,000 | 1,000 | 13 s | 0.27 s |
| 1,000,000 | 32 | 17 to 28 s | 0.9 s |
| 1,000,000 | 1,000 | Stopped after 580 s | 3.1 s |

At 32 bytes that's 17 µs or more for each edit, where README.md's slowest pattern takes 4 µs, and `resize` is as slow as `replace`. The example takes 35 s if the slots start with 8 bytes, and 0.5 s in a region that's made with three times the page's final size.

### For the owner to decide
- **An empty fragment ends a gap,** as NOTES.md says, and that can make building a page from the top much dearer. Append an empty fragment, insert 32 bytes before it, and repeat a million times. That moves 112 bytes for each one added and takes 3.9 s, against about 2 bytes and 0.2 s for plain appending.

### What else I tried
- 900,000 random calls on up to four copies of a region at once, against plain lists, with writes through `get`, clearings and section writers that fail partway. `bytes_moved` and `last_window` agreed with the offsets after each edit, and no copy disturbed another.
- Such calls built for JavaScript and WebAssembly, which gave the native capacities and counts, and the right output.
- Eight tasks sweeping one region of 300,000 fragments, with writers that wait and call `copy_into`.
- 32 patterns, with fragments of 1 and 32 bytes, at 10,000 and a million. They included passes in each direction, sorting, nesting, and always choosing the tightest gap nearby. The worst copied 281 bytes for each one added, apart from a short run that copied about one page's worth in all.
- Misuse: passing a region its own bytes, editing it during a sweep, changing a length through `get`, forging a handle and printing a region. The compiler refuses each.
- Releasing README.md's four examples, and a program whose writers wait and can fail. All passed.
