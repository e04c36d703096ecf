# Reviews

## 2027-01-08, at b720945
**No bug was found.** Entries below are written (node, distance).

### What was tried
All but the demo ran in a separate program that had added the package.
- **Every answer, against a separate walk:** 12,600 trees of up to 3,000 nodes, 126 at sizes where the index's layout changes, and 56 of a million nodes. They had 14 shapes and 9 kinds of lengths, among them all 0, both sides of the longest edge that narrow numbers allow, and a path as long as the largest Int. Marks went from none to all and back, and copies of a set kept their own answers.
- **Pages, with `keep_ties` and without:** ties that fit exactly or miss by one, sizes around each batch's, the least and largest Int as the radius, the most wanted and the place, and several cores at once.
- **Refusals:** 100,000 graphs, most with missing, repeated, looping or extra edges, and 30 more of a million nodes. Each `:cycle` named an edge on a cycle, and each `:disconnected` was true. Empty trees, huge counts and paths that are too long by 1 were right too.
- **Time and memory:** with a million marks, a page of ten averaged 3 to 15 µs. Holding over a tie of nearly a million took about as long with 102 wanted as with 999,999. A line of 40 million nodes gave its known answers, skeletons of 2 million sorted, reversed or repeated nodes took under 60 ms, and memory didn't grow over 24 million marks and unmarks.
- **Importing:** README.md's example, the demo and slow/importing.sh all work.

### For the owner to decide
Both of these are deliberate and documented, but could leave a crew without a fair offer. They use this tree, with every node but 1 marked: 0–1 of length 5, 1–2 of 7, 1–3 of 2, 3–4 of 5, 0–5 of 12, and 3–6 of 0. Each lists from 0, with radius 12 and `keep_ties`.
1. **A tie that's larger than a page is split, and the page doesn't say so.** With at most 2, after (6, 7), the page is (2, 12), (4, 12). Crew 5 is just as near, and waits for the next page. That page looks like one whose tie fits exactly, so a caller only finds out by asking again. Is that acceptable, or should the caller be told? It's the first open question in NOTES.md.
2. **A crew that moves nearer between pages is on none of them.** With at most 4, the first page is (0, 0), (3, 7), (6, 7). Now unmark 5 and mark 1. The next page is (2, 12), (4, 12), so the crew that moved is never listed, though it was in range for both pages. Is it enough that a caller can start again when the marks change?
