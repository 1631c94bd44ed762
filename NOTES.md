# Notes

## Open questions
- **Which gap adjoins a fragment that grows?** The one after it, since that's where the new bytes go. Using the gap before it would mean moving the fragment, which is respacing, and so has to meet the density thresholds. Otherwise a long fragment could be copied again for every byte that it gains.
- **Is the region's size fixed?** SPEC.md doesn't say. It grows, as a packed memory array does, when even the window of all the fragments is too dense. Refusing would add a limit, and filling it to the brim would make copying costly.
- **How low is "low" copying?** It's taken to mean a packed memory array's cost: bytes moved for each byte added grow with the square of the logarithm of the region's size, and not with the size.

## Rules that must always hold
1. Fragments lie in the region, and come out of it, in the order that I put them in, and never overlap.
2. A fragment is one run of bytes, and they're the ones that I wrote, however often it has moved.
3. A handle finds my fragment until I remove it, and finds nothing after that.
4. If the adjoining gap is big enough, nothing moves.
5. Respacing uses the smallest window that's sparse enough, and touches nothing outside it.
6. Average copying stays low, wherever I make my edits.
7. A call that's refused changes nothing.
