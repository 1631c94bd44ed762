# Notes

## Rules that must always hold
1. Fragments lie in the region, and come out of it, in the order that I put or moved them in, and never overlap, after any mix of calls.
2. A fragment is one run of bytes, and they're the ones that I wrote, however often it has moved.
3. A handle finds my fragment in its own region until I remove it or clear the region, whatever the label, and finds nothing there after that.
4. If the adjoining gap is big enough, nothing moves.
5. Respacing uses the smallest window that's sparse enough, and touches nothing outside it.
6. Average copying stays low, wherever I make my edits. The bytes copied for each byte added grow at most with the square of the logarithm of the region's size, and over a million edits, at most 153 are moved and 360 copied. An empty fragment counts as a byte added. A moved section counts as bytes added, and the rule covers my edits inside it afterward.
7. A call that's refused changes nothing, and passes nothing to my writer.
8. A handle never finds, changes or removes anything in a region with another label, whatever either region has been through.
9. A move changes the document only by where the section stands. No fragment is lost, doubled or altered, and every handle finds the fragment that it found before.
10. A call on a section touches no other fragment, except to shift those in the one window that it respaces.
11. After clearing, the same edits give the same offsets, windows, counts and output as they do in a new region of that capacity and label.
12. No call ever shows a byte of a page that was cleared.
13. A program that imports the package can be proved and released, whichever of its calls it makes.
14. A pass that takes the fragments in order, in one direction, is never many times slower than scattered edits that add as much, and up to four such passes may take turns. Filling slots first to last, or last to first, takes at most five times as long as in a random order. Writing before a tag that was just appended takes at most five times as long as appending the same fragments. Other orders only have to keep copying low.
15. Neither clearing nor a run of later pages is slowed much by what the region held before, or by its capacity. Clearing a region or a copy of one takes under 50 µs, and for a large page, less than a tenth of the time of removing it as a section. A run of small pages then takes at most twice as long as in a new region of that capacity.

## Other rules
- A move or an insertion of several respaces nothing if the gap at the place holds their bytes, for which an empty fragment needs none.
- Fragments that arrive together are spread out as far as their gap allows, so they don't keep the spacing that they had, and needn't get the offsets that inserting them one by one would give.
- A backward section is refused even by a move to where it already is. Refusing one may take a walk over the empty fragments that share its offset.
- A cleared region doesn't give out the same handles as a new one would, since it has to refuse the cleared page's.
- Work that clearing puts off is done once, by a later insertion, which may take a millisecond or two.
- `bytes_moved` counts the bytes of the fragments that respacing gives a new offset.
- `bytes_copied` counts the same for a window that's respaced in place. For one that goes through scratch space, it counts all its fragments on the way there, with an empty one as a byte, and the whole window on the way back. It leaves out the rounding of a short fragment's copy up to 96 bytes, and any copy that the system makes when the region grows.
