# Notes

## Rules that must always hold
1. Fragments lie in the region, and come out of it, in the order that I put or moved them in, and never overlap, after any mix of calls.
2. A fragment is one run of bytes, and they're the ones that I wrote, however often it has moved.
3. A handle finds my fragment in its own region until I remove it or clear the region, whatever the label, and finds nothing there after that.
4. If the adjoining gap is big enough, nothing moves.
5. Respacing uses the smallest window that's sparse enough, and touches nothing outside it.
6. Average copying stays low, wherever I make my edits. The bytes copied for each byte added grow at most with the square of the logarithm of the region's size, and over a million edits, at most 153 are moved and 360 copied. An empty fragment counts as a byte added. A moved section counts as bytes added, and the rule covers my edits inside it afterward.
7. A call that's refused changes nothing, and passes nothing to my writer.
8. A handle never finds, changes or removes anything in a region with another label, whatever either region has been through.
9. A move changes the document only by where the section stands. No fragment is lost, doubled or altered, and every handle finds the fragment that it found before.
10. A call on a section touches no other fragment, except to shift those in the one window that it respaces.
11. After clearing, the same edits give the same offsets, windows, counts and output as they do in a new region of that capacity and label.
12. No call ever shows a byte of a page that was cleared.
13. A program that imports the package can be proved and released, whichever of its calls it makes.
14. A pass that takes the fragments in order, in one direction, is never many times slower than scattered edits that add as much, and up to four such passes may take turns. Filling slots first to last, or last to first, takes at most five times as long as in a random order. Writing before a tag that was just appended takes at most five times as long as appending the same fragments. Other orders only have to keep copying low.
15. Neither clearing nor a run of later pages is slowed much by what the region held before, or by its capacity. Clearing a region or a copy of one takes under 50 µs, and for a large page, less than a tenth of the time of removing it as a section. A run of small pages then takes at most twice as long as in a new region of that capacity.

## Other rules
- A region's label is a whole number from 0 to 4,294,967,295, and is 0 if none is given. It never changes, and a copy keeps it, so the handles from before the copy work in both.
- Every handle that a region gives out belongs to its label, and handles of different labels are never equal. A region treats a handle of another label as it does a removed fragment's. Regions with the same label aren't told apart.
- A label adds four bytes to a handle, and nothing to the region's memory for each fragment.
- A fragment that grows uses the gap after it. If that's too small, `resize` respaces a window, however much room there is before the fragment.
- A fragment may be empty. It keeps its place in the order and takes no bytes, but counts as one byte toward density.
- An empty fragment ends a gap, as any other does. So a byte added between it and a neighbor that it touches causes a respacing, even in a region that's otherwise free.
- Shrinking a fragment, or removing one, moves nothing.
- `replace` keeps a fragment's offset if the new contents fit from there. Otherwise it may use the gaps on both sides, and only if those are too small does another fragment move.
- A section is its first and last fragments and all that lie between them at the time of the call, empty ones included.
- A call on a section gives the first refusal that applies: an end or the place's neighbor is removed or foreign, then the section is backward, then a move's place is between two of the section's own fragments. Inserting an empty list checks its place, and changes nothing.
- Moving a section to where it already is succeeds and changes nothing. A backward section is refused even then.
- Removing a section moves nothing, and its handles never find anything again.
- A move or an insertion of several makes room once. Nothing is respaced if the gap at the place holds their bytes, for which an empty fragment needs none. Otherwise the window has to be sparse enough for all of them, with an empty one as a byte, and the room that a moved section leaves counts as free.
- Fragments that arrive together are spread out as far as their gap allows, so they don't keep the spacing that they had, and needn't get the offsets that inserting them one by one would give.
- Carrying a section adds nothing to `bytes_moved` or `bytes_copied`.
- A successful call on a section takes time by the section and any window, and not by the page or the distance. It may borrow memory in proportion to the section until it returns. Refusing a backward section may take a walk over the empty fragments that share its offset.
- Clearing removes every fragment, and is never refused. It keeps the capacity and the label, sets `bytes_moved` and `bytes_copied` to 0, leaves no last window, and does nothing to a copy.
- A cleared page's handles are refused as any removed fragment's are, on every later page. So a cleared region doesn't give out the same handles as a new one would.
- Clearing gives no memory back, and a region that's filled and cleared with pages of one size doesn't keep taking more.
- Work that clearing puts off is done once, by a later insertion, which may take a millisecond or two.
- The region grows as it needs to, and no edit shrinks it. Freed bytes are reused but not wiped, and no call shows them.
- Windows are runs of whole fragments, centered on the crowded spot and doubling in reach.
- `sweep` and `to_bytes` are each one forward pass, and so is streaming a section. `copy_into` may use several threads, and gives the same bytes as the first two.
- `bytes_moved` counts the bytes of the fragments that respacing gives a new offset.
- `bytes_copied` counts the same for a window that's respaced in place. For one that goes through scratch space, it counts all its fragments on the way there, with an empty one as a byte, and the whole window on the way back. It leaves out the rounding of a short fragment's copy up to 96 bytes, and any copy that the system makes when the region grows.
- Asking for more memory than there is panics, as it does for a List. So does needing more than about 2^32 fragments at once, or copying 2^63 bytes since the region was made or last cleared.
- A region holds bytes, so `resize` can cut a UTF-8 character in two.
