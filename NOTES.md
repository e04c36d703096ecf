# Notes

## Rules that must always hold
1. Every distance, nearest mark, count and list is the one that a walk of the whole tree gives. No mark is missed or taken twice, however often it was marked, and one at exactly the radius is within it.
2. Marks go nearest first and then by lowest number, whichever was marked first, and even against the node that's asked about. So a whole list begins with the nearest mark if that's in range, and is as long as the count.
3. Marking or unmarking a node changes that node's mark and no other. A query changes none, so several cores can ask one set of marks at once.
4. While the marks don't change, pages of any sizes, each going on after the last entry of the one before, join up into exactly the whole list, whether or not they keep ties together.
5. Ties are only kept together if that's asked for. Such a page has the same entries, in the same order, as one that doesn't keep them, except for a tie that's held over from its end.
6. A skeleton is a tree that has every chosen node, and the distance between any two of them is exactly what it is in the whole tree.
7. Every tree is accepted, and whatever isn't a tree is refused with a reason, and never given answers.
8. No valid tree or call panics or hangs.
9. A nearest-mark query consults only logarithmically many split points, whatever the tree's shape.
10. A list's time may grow with the entries that it returns, and with logarithms of the tree's size. It doesn't grow with the most wanted, or with the marks that are in range, tied, held over or before the place, whatever the tree's shape.

## Other rules
- A tree may have no nodes. It then has only the empty skeleton.
- If the edges have several faults, `Tree.new` reports one of them. For a cycle, it names some edge on that cycle, which needn't be the last one given.
- A skeleton's edge goes from its lower number to its higher. A skeleton doesn't depend on the order of the chosen nodes, or on any repeats among them.
- A list fails if its node isn't one, even when the radius is negative or nothing is wanted.
