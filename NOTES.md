# Notes

## Open questions
There are none.

## Rules that must always hold
1. Fragments lie in the region, and come out of it, in the order that I put them in, and never overlap.
2. A fragment is one run of bytes, and they're the ones that I wrote, however often it has moved.
3. A handle finds my fragment in its own region until I remove it, whatever the label, and finds nothing there after that.
4. If the adjoining gap is big enough, nothing moves.
5. Respacing uses the smallest window that's sparse enough, and touches nothing outside it.
6. Average copying stays low, wherever I make my edits.
7. A call that's refused changes nothing.
8. A handle never finds, changes or removes anything in a region with another label, whatever either region has been through.

## Other rules
- A region's label is a whole number from 0 to 4,294,967,295, and is 0 if none is given. It never changes, and a copy keeps it, so the handles from before the copy work in both.
- Every handle that a region gives out belongs to its label, and handles of different labels are never equal. A region treats a handle of another label as it does a removed fragment's. Regions with the same label aren't told apart.
- The label affects no offset, window or count, and lowers no limit. It adds four bytes to a handle, and nothing to the region's memory for each fragment.
- A fragment that grows uses the gap after it. If that's too small, `resize` respaces a window, however much room there is before the fragment.
- A fragment may be empty. It keeps its place in the order and takes no bytes, but counts as one byte toward density.
- An empty fragment ends a gap, as any other does. So a byte added between it and a neighbor that it touches causes a respacing, even in a region that's otherwise free.
- Shrinking a fragment, or removing one, moves nothing.
- `replace` keeps a fragment's offset if the new contents fit from there. Otherwise it may use the gaps on both sides, and only if those are too small does another fragment move.
- The region grows as it needs to, and no edit shrinks it. Freed bytes are reused but not wiped, and no call shows them.
- Windows are runs of whole fragments, centered on the crowded spot and doubling in reach.
- Low copying means a packed memory array's cost: the bytes copied for each byte added grow at most with the square of the logarithm of the region's size. An empty fragment counts as a byte added. The worst figures in README.md are acceptable.
- `sweep` and `to_bytes` are each one forward pass. `copy_into` may use several threads, and all three give the same bytes.
- `bytes_moved` counts the bytes of the fragments that respacing gives a new offset.
- `bytes_copied` counts the same for a window that's respaced in place. For one that goes through scratch space, it counts all its fragments on the way there, with an empty one as a byte, and the whole window on the way back. It leaves out the rounding of a short fragment's copy up to 96 bytes, and any copy that the system makes when the region grows.
- Asking for more memory than there is panics, as it does for a List. So does needing more than about 2^32 fragments at once, or copying 2^63 bytes in a region's life.
- A region holds bytes, so `resize` can cut a UTF-8 character in two.
