# Reviews

## 2027-01-08, at b720945
**No bug was found.** Entries below are written (node, distance).

### What was tried
All but the demo ran in a separate program that had added the package.
- **Every answer, against a separate walk:** 12,600 trees of up to 3,000 nodes, 126 at sizes where the index's layout changes, and 56 of a million nodes. They had 14 shapes and 9 kinds of lengths, among them all 0, both sides of the longest edge that narrow numbers allow, and a path as long as the largest Int. Marks went from none to all and back, and copies of a set kept their own answers.
- **Pages, with `keep_ties` and without:** ties that fit exactly or miss by one, sizes around each batch's, the least and largest Int as the radius, the most wanted and the place, and several cores at once.
- **Refusals:** 100,000 graphs, most with missing, repeated, looping or extra edges, and 30 more of a million nodes. Each `:cycle` named an edge on a cycle, and each `:disconnected` was true. Empty trees, huge counts and paths that are too long by 1 were right too.
- **Time and memory:** with a million marks, a page of ten averaged 3 to 15 µs. Holding over a tie of nearly a million took about as long with 102 wanted as with 999,999. A line of 40 million nodes gave its known answers, skeletons of 2 million sorted, reversed or repeated nodes took under 60 ms, and memory didn't grow over 24 million marks and unmarks.
- **Importing:** README.md's example, the demo and slow/importing.sh all work.

### For the owner to decide
Both of these are deliberate and documented, but could leave a crew without a fair offer. They use this tree, with every node but 1 marked: 0–1 of length 5, 1–2 of 7, 1–3 of 2, 3–4 of 5, 0–5 of 12, and 3–6 of 0. Each lists from 0, with radius 12 and `keep_ties`.
1. **A tie that's larger than a page is split, and the page doesn't say so.** With at most 2, after (6, 7), the page is (2, 12), (4, 12). Crew 5 is just as near, and waits for the next page. That page looks like one whose tie fits exactly, so a caller only finds out by asking again. Is that acceptable, or should the caller be told? It's the first open question in NOTES.md.
2. **A crew that moves nearer between pages is on none of them.** With at most 4, the first page is (0, 0), (3, 7), (6, 7). Now unmark 5 and mark 1. The next page is (2, 12), (4, 12), so the crew that moved is never listed, though it was in range for both pages. Is it enough that a caller can start again when the marks change?

## 2027-01-08, at 917db60
**No bug was found.** The code hasn't changed since the review above, so its two cases for the owner still stand. This one adds none.

### What was tried
It all ran in a separate program that had added the package, and answers were compared with a separate walk.
- **Other builds:** a release, a development build, a plain one with AVX-512 and without, JavaScript and Wasm. Each answered every kind of call on at least 1,000 trees, of 12 shapes and 8 kinds of lengths. Among those were spiders, combs and chains of stars with parts about a cell's size, and paths that cross 2^53. Marks also changed in order of their distance from a node. Five trees of a million nodes were right in JavaScript, in Wasm and with a stack of 256 KB, and Valgrind reported nothing on 192 small ones.
- **Every small case:** all 10,587 trees of 2 to 5 nodes with lengths from 0 to 2, each with every set of marks and every skeleton. That made 172 million pages, with `keep_ties` and without.
- **Work that's interrupted or nested:** `Tree.new` inside parallel loops, on several cores at once and after its task's deadline. Indexing and marking were also cut off over 500 times, by a cancel or a limit on memory or CPU time. Every tree that was returned was right, and so were the marks that a stopped task had copied.
- **The slowest nodes, and not the average:** 60 trees of a million nodes, all marked, asked from their busiest nodes, those nodes' neighbors and some others. With a warm cache, the slowest page of ten took 25 µs. Marking them all averaged 1 to 14 µs a mark.
- **Awkward orders:** edges that were ordered to defeat the tour's legs took 0.4 s to index at a million nodes, in place of 0.1 s. Skeletons of a million chosen nodes, in orders that are bad for a quicksort, took under 140 ms.
- **README.md's advice** that `count_within` at a tie's distance is always enough to keep it whole held every time.

### Noticed, but not bugs
- **README.md's times are for a native build, and it doesn't say so.** In JavaScript, a million nodes took 5 to 7 s to index, and a page of ten 70 to 190 µs. In Wasm they took 0.3 to 0.6 s and 2 to 18 µs.
- **Node 22's own WASI host crashed once on a Wasm build,** at a million nodes. The same file ran correctly under a hand-written host, and under Node's with `--no-turbo-fast-api-calls`, so the fault seems to be Node's.
