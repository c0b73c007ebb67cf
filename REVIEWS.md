# Reviews

## 2027-01-09, at c8fa016
**No bug found.**

### What I tried
All of it was from callers that aren't committed.
- Added the package to a new program, and ran the README's example, the demo and the erasing ticket's seven cases. Each gave the stated answer.
- Compared faces, `split`, `cut`, `is_separating`, `regions`, `cut_along` and `erase` with a separate model in Python, down to each number, order and cap. Checked `seam`, `handle_loops` and `tree_pair` against their rules. The inputs were every graph of up to three edges with every set of walls, with and without lone nodes, and 5,000 random graphs of up to 80 nodes. Those went through chains of duals, cuts and erasures. Nothing differed, and nothing panicked.
- Gave `from_edges` and `from_neighbors` 54,000 small lists, good and bad. Tried the empty graph, and the largest and smallest numbers as edges, nodes and walls. Just the bad inputs were refused.
- Timed the calls at about 65,000 and a million nodes, on square and thin boards, wheels, many triangles, mixes of large and small parts, and their duals. Did the same on complete graphs of up to two million edges. Nothing was quadratic. The slowest call took 6 s, to cut the dual of the largest complete graph along its seam.

### For the owner to decide
README.md describes all three, and NOTES.md asks about them. They aren't bugs, but a user can run into them.
1. **Countries that surround another can't be fully united.** In `from_edges([[0, 2, 1], [2, 3, 4], [5, 4, 3], [0, 1, 5]])`, faces 1 and 2 meet at edges 2 and 5, with face 3 between those, as France and Spain do around Andorra. `erase([2, 5])` fails with `:several_rims(1)`. `erase([2])` unites them, but leaves edge 5 as a border inside the new country. The refusal doesn't say which edges to keep, so a caller has to work that out. Knocking together a whole row of the demo's board, `erase([1, 5, 8, 10])`, is refused in the same way.
2. **An island can't be erased.** With two separate triangles, `from_neighbors([[1, 2], [2, 0], [0, 1], [4, 5], [5, 3], [3, 4]])`, `erase([3, 4, 5])` fails with `:no_rim(2)`. The ticket says that nodes go with their last edges, but it also wants a new face for each old one, and there would be none.
3. **Erasing can take away a handle without warning.** `from_edges([[0, 1, 0, 1, 2, 2]])` has one handle, and after `erase([0, 1])` it has none. Erasing edges 1 to 31 of the demo's board leaves a sphere too. A caller whose board has to keep wrapping around must compare `handle_count()` before and after.

### Also noticed
README.md says that `handle_loops()` had 100 million darts and took 0.9 GB on a twisted ladder of 20,000 nodes. With the ladder in test/large.stet, I got those figures at 40,000 nodes, and 25 million darts at 20,000. Its warning stands either way.

## 2027-01-09, a second review, at 65d291e
**No bug found.**

### What I tried
The first review compared the calls with a model, which could share the package's conventions. So I mostly used inputs whose answers are known in another way. All of it was from callers that aren't committed.
- Counted the handles for every order of K4, K5, K3,3 and the Petersen graph, and for every way to glue a 12-gon's sides. The totals are the known ones, such as 462, 4,974 and 2,340 orders of K5 with one, two and three handles.
- Drew 400 maps with real coordinates. For 6,000 loops, the left and right pieces had the faces that the picture puts there. Rims and erased faces enclosed the right areas.
- Tried 576 wraparound boards, from 1 by 1 to 8 by 8, with squares or triangles and with every shift at the join. Each of 11,520 loops separated exactly when it didn't wind around the board, and then its disc had the right side and size. The two handle loops always gave every way to wind.
- Joined two surfaces of known handles at a neck, 1,500 times, with shuffled numbers, lone nodes and mirror images. Cutting the neck either way gave the two back in the right order.
- Gave `loop_through` every route of up to four nodes, and `is_separating` and `cut` lists of up to three darts, on 300 small graphs and duals. Just the bad ones were refused, and each route's reason was the one that NOTES.md gives.
- Timed the calls at up to four million nodes or edges, with the numbers in order and shuffled. The shapes were a board, a long stalk with handles at its end, parallel edges, nested self-loops and many separate tori, and their duals. Nothing was quadratic: four times the size took 3.9 times the instructions.
- Released the package, and a program that uses it, where `stet prove deps` passes too. A JavaScript build gave the same answers as the native one. So did 400 tasks that shared a surface, and memory stayed level over 20,000 rounds of cuts, erasures and refusals.

### For the owner to decide
The first review's three still stand, and these are two more. README.md names both gaps. Neither is a bug, since the lists describe a good surface, but the user gets answers about a different one than they meant, with no warning.
1. **An island or an enclave doesn't lie in the face around it.** Draw one triangle inside another, as Lesotho is in South Africa: `from_neighbors([[1, 2], [2, 0], [0, 1], [4, 5], [5, 3], [3, 4]])`. The picture has three faces, but the package gives four, since the country between the triangles is counted twice. The dual has no path from the enclave to the outside, and `regions([])` gives two regions with no wall between them. Any real map with islands meets this. One more edge that links the parts gives the three faces, as in `[[1, 3, 2], [2, 0], [0, 1], [4, 5, 0], [5, 3], [3, 4]]`. README.md says only that each part lies on a surface of its own, and doesn't give that remedy.
2. **A board that wraps with a flip isn't refused.** README.md says that it "can't be given", which could be read as a refusal. Take the demo's 4 by 4 board, and join the east end of row y to the west end of row 3 − y. `from_neighbors` accepts it, and gives two handles and 14 faces, two of them with eight sides, where the player has 16 squares. The package can't tell from the lists, so a caller has to check `face_count()`.

### Also noticed
README.md's times are for a board that's numbered row by row. With its million nodes and its edges shuffled, the same erasure took 2 s rather than 0.3, and cuts took three or four times as long.
