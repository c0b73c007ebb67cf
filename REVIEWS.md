# Reviews

## 2027-01-09, at c8fa016
**No bug found.**

### What I tried
All of it was from callers that aren't committed.
- Added the package to a new program, and ran the README's example, the demo and the erasing ticket's seven cases. Each gave the stated answer.
- Compared faces, `split`, `cut`, `is_separating`, `regions`, `cut_along` and `erase` with a separate model in Python, down to each number, order and cap. Checked `seam`, `handle_loops` and `tree_pair` against their rules. The inputs were every graph of up to three edges with every set of walls, with and without lone nodes, and 5,000 random graphs of up to 80 nodes. Those went through chains of duals, cuts and erasures. Nothing differed, and nothing panicked.
- Gave `from_edges` and `from_neighbors` 54,000 small lists, good and bad. Tried the empty graph, and the largest and smallest numbers as edges, nodes and walls. Just the bad inputs were refused.
- Timed the calls at about 65,000 and a million nodes, on square and thin boards, wheels, many triangles, mixes of large and small parts, and their duals. Did the same on complete graphs of up to two million edges. Nothing was quadratic. The slowest call took 6 s, to cut the dual of the largest complete graph along its seam.

### For the owner to decide
README.md describes all three, and NOTES.md asks about them. They aren't bugs, but a user can run into them.
1. **Countries that surround another can't be fully united.** In `from_edges([[0, 2, 1], [2, 3, 4], [5, 4, 3], [0, 1, 5]])`, faces 1 and 2 meet at edges 2 and 5, with face 3 between those, as France and Spain do around Andorra. `erase([2, 5])` fails with `:several_rims(1)`. `erase([2])` unites them, but leaves edge 5 as a border inside the new country. The refusal doesn't say which edges to keep, so a caller has to work that out. Knocking together a whole row of the demo's board, `erase([1, 5, 8, 10])`, is refused in the same way.
2. **An island can't be erased.** With two separate triangles, `from_neighbors([[1, 2], [2, 0], [0, 1], [4, 5], [5, 3], [3, 4]])`, `erase([3, 4, 5])` fails with `:no_rim(2)`. The ticket says that nodes go with their last edges, but it also wants a new face for each old one, and there would be none.
3. **Erasing can take away a handle without warning.** `from_edges([[0, 1, 0, 1, 2, 2]])` has one handle, and after `erase([0, 1])` it has none. Erasing edges 1 to 31 of the demo's board leaves a sphere too. A caller whose board has to keep wrapping around must compare `handle_count()` before and after.

### Also noticed
README.md says that `handle_loops()` had 100 million darts and took 0.9 GB on a twisted ladder of 20,000 nodes. With the ladder in test/large.stet, I got those figures at 40,000 nodes, and 25 million darts at 20,000. Its warning stands either way.
