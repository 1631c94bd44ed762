# Notes

## Open questions
- **Which gap adjoins a fragment that grows?** The one after it, since that's where the new bytes go. Using the gap before it would mean moving the fragment, which is respacing, and so has to meet the density thresholds. Otherwise a long fragment could be copied again for every byte that it gains.
- **Should an empty fragment end a gap?** It does, since it has an offset like any other. It's put right against a neighbor, so one byte added between the two causes a respacing, even in a region that's otherwise free. The alternative is to slide empty fragments along the gap, which copies nothing, but changes their offsets without a window.
- **Should a handle from another region be refused?** It isn't. Every region numbers its handles in the same way, so one from another page usually edits or removes the wrong fragment, with no error. Refusing it would take an id in every handle, from the caller or from a port, and a copied region would still share its id.
- **Is the region's size fixed?** SPEC.md doesn't say. It grows, as a packed memory array does, when even the window of all the fragments is too dense. Refusing would add a limit, and filling it to the brim would make copying costly.
- **Which windows count, for "the smallest"?** Runs of whole fragments, centered on the crowded spot and doubling in reach. The aligned windows of a textbook packed memory array would cut through long fragments.
- **How low is "low" copying?** It's taken to mean a packed memory array's cost: bytes copied for each byte added grow at most with the square of the logarithm of the region's size, and not with the size. An empty fragment counts as a byte added. That allows a few hundred bytes for each one in the worst patterns, as README.md shows.
- **Does all output have to be "one forward sweep"?** `sweep` and `to_bytes` are. `copy_into` is an extra for callers who only want the finished buffer. It cuts a document of many fragments into stretches, and sweeps those side by side on several threads.

## Rules that must always hold
1. Fragments lie in the region, and come out of it, in the order that I put them in, and never overlap.
2. A fragment is one run of bytes, and they're the ones that I wrote, however often it has moved.
3. A handle finds my fragment until I remove it, and finds nothing after that.
4. If the adjoining gap is big enough, nothing moves.
5. Respacing uses the smallest window that's sparse enough, and touches nothing outside it.
6. Average copying stays low, wherever I make my edits.
7. A call that's refused changes nothing.

## Other rules
- A fragment may be empty. It keeps its place in the order and takes no bytes, but counts as one byte toward density.
- Shrinking a fragment, or removing one, moves nothing.
- `replace` keeps a fragment's offset if the new contents fit from there. Otherwise it may use the gaps on both sides, and only if those are too small does another fragment move.
- The region never shrinks. Freed bytes are reused but not wiped, and no call shows them.
- `bytes_moved` counts the bytes of the fragments that respacing gives a new offset.
- `bytes_copied` counts the same for a window that's respaced in place. For one that goes through scratch space, it counts all its fragments on the way there, with an empty one as a byte, and the whole window on the way back. It leaves out the rounding of a short fragment's copy up to 96 bytes, and any copy that the system makes when the region grows.
- Asking for more memory than there is panics, as it does for a List. So does needing more than about 2^32 fragments at once, or copying 2^63 bytes in a region's life.
- A region holds bytes, so `resize` can cut a UTF-8 character in two.
