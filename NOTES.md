# Notes

## Open questions
SPEC.md and the tickets are silent on these, so they were decided here.
- **What if ties are kept together, and a page begins with a tie that's larger than the most wanted?** The page is filled with the first of that tie, as it is with the choice off, and the rest go on to the next page. Holding it over would give an empty page every time, so paging would stop there and miss that tie and every mark beyond it, against rule 9. Giving all of it would be more than the most wanted. So some crews of such a tie still get an offer before the others.
- **What is a weight?** A whole number, 0 or more. Negative lengths are refused, since a detour through a split point would then look shorter than the real path. There are no fractions, since distances have to be exact.
- **Which node is "earliest"?** The one with the lowest number, and not the one that was marked first. That holds even against the node that's asked about, if an edge of length 0 ties them.
- **Is a mark at exactly the radius "within" it?** Yes.
- **Does a skeleton keep the nodes where paths merely pass through?** No. It has the chosen nodes, and the nodes where the paths between them fork.

## Rules that must always hold
1. The nearest mark is the one that a walk of the whole tree finds, at the distance that the walk measures, and a tie goes to the earliest node.
2. A count is the one that a walk of the whole tree gives. No mark is missed or counted twice, however often it was marked.
3. Marking or unmarking a node changes that node's mark and no other.
4. A nearest-mark query consults only logarithmically many split points, whatever the tree's shape.
5. A skeleton is a tree that has every chosen node, and the distance between any two of them is exactly what it is in the whole tree.
6. Every tree is accepted, and whatever isn't a tree is refused with a reason, and never given answers.
7. No valid tree or call panics or hangs.
8. A list is exactly what a walk of the whole tree gives, nearest first and then by lowest number, with no mark missed or listed twice. So a whole list begins with the nearest mark if that's in range, and is as long as the count.
9. While the marks don't change, pages of any sizes, each going on after the last entry of the one before, join up into exactly the whole list.
10. Listing changes no mark, so several cores can list from one set of marks at once.
11. A list's time may grow with the entries that it returns, and with logarithms of the tree's size. It doesn't grow with the most wanted, or with the marks that are in range, tied or before the place, whatever the tree's shape.
12. A page that keeps ties together has the same entries, in the same order, as one that doesn't, except for a tie that's held over from its end. Rules 8 to 11 hold of it too, so a held-over tie adds nothing to its time for being large.
13. Ties are only kept together if that's asked for. Otherwise the choice changes no answer, and makes no call slower.

## Other rules
- A tree may have no nodes. It then has only the empty skeleton.
- If the edges have several faults, `Tree.new` reports one of them. For a cycle, it names some edge on that cycle, which needn't be the last one given.
- A skeleton's edge goes from its lower number to its higher. A skeleton doesn't depend on the order of the chosen nodes, or on any repeats among them.
- A nearest-mark query or a list may also try the marks in the node's own cell, of up to 255 nodes, and a list may pass over them more than once. The owner has accepted that, and the limit that README.md gives on what an importing program can prove about panics.
- A list has the marks that a count with its node and radius counts, up to the most wanted, even if that cuts through a tie, unless ties are to be kept together. Wanting 0 or fewer gives an empty list.
- A tie is two or more marks that are in range, after the place and at the same distance. When ties are kept together, one that fits in what's left of a page stays on it, even exactly. One that doesn't is held over to begin the next page, unless it already begins this one.
- A place to go on after is only a position in the order, so any two whole numbers will do. A page has the marks that come strictly after it, as they are when that page is asked for.
- A list fails only if its node isn't one, and does so even when the radius is negative or nothing is wanted.
