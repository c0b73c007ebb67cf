# surfaces
This is a Stet package for graphs that are drawn on surfaces, such as maps, wraparound game boards and woven patterns. You give it the circular order of the edges at each node. From that alone it finds the faces, the dual graph and the surface's handles, and tells a loop that encloses something from one that doesn't. It can also cut the surface along a loop or along walls, and erase borders so that faces become one.

## A first program
In your own project, add the package with `stet add PATH/TO/surfaces local/surfaces`. Put this in src/main.stet, and run it with `stet run src/main.stet`.

```stet
import local/surfaces { Surface }

fn main() {
  // A board of 3 by 3 nodes that wraps both ways, numbered row by row from the bottom left.
  // Each node lists its neighbors counterclockwise: east, north, west and south.
  board = Surface.from_neighbors([
    [1, 3, 2, 6], [2, 4, 0, 7], [0, 5, 1, 8],
    [4, 6, 5, 0], [5, 7, 3, 1], [3, 8, 4, 2],
    [7, 0, 8, 3], [8, 1, 6, 4], [6, 2, 7, 5],
  ])
  Console.print("{board.face_count()} faces, {board.handle_count()} handle")  // 9 faces, 1 handle

  // A loop around one square encloses it, but a lap of the board encloses nothing.
  Console.print("{board.is_separating(board.loop_through([0, 1, 4, 3]))}")  // true
  Console.print("{board.is_separating(board.loop_through([0, 1, 2]))}")  // false
}
```
For a longer program, run `stet run demo/main.stet` in this folder. It builds walls on a wraparound board, cuts along them, and knocks squares together.

If your map has islands or enclaves, or your board wraps with a flip, read the [two warnings](#two-warnings) first. Neither is refused, but the answers would be about a different surface than you meant.

## Words
- Nodes, edges and faces are each numbered from 0.
- A **face** is an area that the edges bound, such as a country or a square. A **handle** is what a torus has and a sphere lacks. A board that wraps both ways has one, and a flat map has none.
- The **dual** has a node for each face, and an edge across each of the original edges.
- A **dart** is an edge taken in one direction, `Dart.forward(edge)` or `Dart.backward(edge)`. It also stands for the side of the edge that's on its right.
- A **loop** is a list of darts that ends where it began. It's **simple** if it has no node or edge twice.
- **Walls** are any list of edge numbers. Their order doesn't matter, and an edge that's listed twice counts once.
- A **region** is a group of faces that can be joined without crossing a wall. Touching at a node doesn't join them.
- A **rim** is a closed walk along the walls, with its region on its right. It leaves each node by the next wall counterclockwise from the one that it came by, so it turns back at a loose end.
- **Left** and **right** suppose that your orders are counterclockwise. If they're clockwise, the two words trade places.

Self-loops, parallel edges, nodes with no edges and graphs in several parts all work. Each part lies on a surface of its own, which matters for islands, as [the warning about them](#islands-and-enclaves) says.

## Calls
| Call | What it does |
|-|-|
| `Surface.from_neighbors(lists)` | Builds a surface from each node's neighbors, if there are no parallel edges. |
| `Surface.from_edges(lists)` | Builds one from each node's edge numbers. `[[0, 1, 0, 1]]` is a torus. |
| `Surface.from_darts(lists)` | Builds one from each node's darts, so that you choose the edges' directions. |
| `node_count()`, `edge_count()`, `face_count()` | Count the nodes, edges and faces. |
| `component_count()`, `handle_count()`, `euler_characteristic()` | Say what shape the surface is. A flat map has no handles, and a torus has one. |
| `darts_at(node)`, `boundary(face)` | List the darts around a node or a face. |
| `tail(dart)`, `head(dart)`, `left_face(dart)`, `right_face(dart)` | Say what's at a dart's ends and sides. |
| `next_at_node(dart)`, `next_in_face(dart)` | Take one step around a node or a face. |
| `dual()` | Trades nodes and faces, and keeps all the numbers. The result is seen from the surface's other side. |
| `loop_through(nodes)` | Turns a list of nodes into a simple loop. |
| `check_loop(darts)` | Fails with the reason, unless the darts are a simple loop. |
| `is_separating(darts)` | Says whether a simple loop encloses something. |
| `handle_loops()` | Returns two simple loops for each handle. They needn't be the shortest, and can be very long. |
| `tree_pair()` | Returns the spanning trees behind those loops, with `role(edge)`, `edges(role)` and `loop_of(edge)`. A role is `:tree`, `:dual_tree` or `:leftover`. `loop_of` returns the loop that an edge makes with the tree, and panics if the edge's role is `:tree`. |
| `cut(darts)` | Cuts along a simple loop, and returns the pieces, with the one on its left first. |
| `split()` | Returns a piece for each connected part, with no cut. |
| `regions(walls)` | Returns the regions as a `list`, in order of their lowest faces, with `region_of(face)` to look one up. |
| `cut_along(walls)` | Cuts along all the walls, and returns a piece for each region, in the same order. |
| `seam()` | Returns walls that open the surface flat, lowest edge first. They needn't be the shortest. |
| `erase(edges)` | Erases edges, which are listed as walls are, so that the faces on the two sides of each become one. |

A bad order or loop is a failure that says what's wrong, and so is a number that's no edge, among walls or edges to erase, where the first one is named. Asking about a node, face or dart that doesn't exist is a panic, as a bad index is, and `has(dart)` tests for that.

### Cutting along a loop
A piece has a `surface`, and lists of what its `nodes`, `edges` and `faces` were before. A new face, `:left_cap` or `:right_cap`, closes each rim of a cut along a loop. So a loop bounds a disc exactly when it separates and one of the first two pieces has no handles.

### Walls, regions and the seam
```stet
import local/surfaces { Surface }

fn main() {
  // Seven nodes that are all joined make 14 triangles on a torus. The walls go around one of them.
  steps: List<Int> = [1, 3, 2, 6, 4, 5]
  map = Surface.from_neighbors(List.filled_by(7, node => steps.map(step => (node + step) % 7)))
  walls = map.loop_through([0, 1, 3]).map(dart => Int(dart.edge))
  Console.print("{map.regions(walls).list.map(region => region.faces.size)}")  // [13, 1]
  Console.print("{map.cut_along(walls).map(piece => piece.surface.handle_count())}")  // [1, 0]
  Console.print("{map.cut_along(map.seam()).map(piece => piece.surface.handle_count())}")  // [0]
}
```
A region has its `faces`, lowest first, its `rims`, and the `handle_count` that it has once those are capped. So a disc has one rim and no handles, and a band has two rims and none. A rim starts at its lowest dart, forward before backward, and the rims are in the order of those darts. A node with no edges has a region of its own.

After `cut_along`, the face `:rim_cap(n)` closes the region's `rims[n]`. Each wall is doubled, and both copies keep its direction. A node is there once for each wall dart that leaves it, or once if none does. A piece numbers its nodes and edges in their original order, and copies of the same one like this:
- A wall's copy for its right side, which has the face on the right of its forward dart, comes before the one for its left.
- A node's copies follow its wall darts in `darts_at(node)`. Each has the corners from that dart counterclockwise to the next wall.

Cutting along the seam leaves one piece for each connected part, with no handles. A part that had handles gets exactly one rim, and one that had none gets no walls. No wall of the seam ends loose.

### Erasing
`erase` returns the new `surface`, lists of what its `nodes` and `edges` were before, and `new_faces`, which has for each old face the new one that it's now part of. A node that loses all its edges goes with them, and one that never had any stays. But a connected part that loses all its edges, such as an island, leaves its lowest node, with one empty face that all its old faces are part of. The nodes and edges that remain keep their order and directions, and are numbered from 0 with no gaps. Faces are numbered as in a newly built surface, even if you erase from a dual, so the empty ones come last, in the order of their nodes.

Erasing never changes the number of handles or of connected parts. A face has one boundary and no handle within it, so a group of faces can only become one if it has at most one rim and no handle, with the remaining edges as walls. Otherwise `erase` fails with a `MergeError`, which has:
- `face`, the lowest old face that's in such a group.
- `fault`, which is `:several_rims` for a ring of faces around others, a band around a handle, or the only link between two parts of the graph. Otherwise it's `:handle`, as it is for all the edges of a part that has handles.
- `edges_to_keep`, which are from your list, lowest first, each once. They cover every group, so erasing your list without them succeeds, and merges just the faces that the whole list would have. Each of them then has the same face on both sides. Erasing any one of them as well would be refused. They needn't be the fewest, but the same surface and set of edges always give the same ones.

This program erases some borders, and tries again without the edges to keep if that's refused.

```stet
import local/surfaces { Erasure, MergeError, Surface }

fn unite(map: Surface, borders: [Int]) -> Erasure {
  map.erase(borders) catch MergeError(refusal) {
    keep = Set.of(refusal.edges_to_keep)
    map.erase(borders.filter(edge => not keep.has(edge)))
  }
}

fn main() {
  // Faces 1 and 2 meet at edges 2 and 5, and surround face 3.
  map = Surface.from_edges([[0, 2, 1], [2, 3, 4], [5, 4, 3], [0, 1, 5]])
  Console.print("{unite(map, [2, 5]).new_faces}")  // [0, 1, 1, 2]
}
```

## Two warnings
### Islands and enclaves
The lists can't say which face a part lies in. So an island isn't placed in the sea around it, nor an enclave in its country, and that face is counted again for each one. One triangle inside another gives four faces, where the picture has three. The copies are separate faces: the dual has no path between them, `regions` never joins them, and `erase` can't merge them.

To notice this, look at `component_count()`. If your map is one picture, it should be 1, and each part beyond the first is one face too many.

To cure it, draw one linking edge for each island or enclave, across the face that it lies in, from one of its nodes to a node on that face's outer border. At both ends, list the link where it falls in the counterclockwise order.

```stet
import local/surfaces { Dart, Surface }

fn main() {
  // The triangle 3, 4, 5 is inside the triangle 0, 1, 2.
  apart = Surface.from_neighbors([[1, 2], [2, 0], [0, 1], [4, 5], [5, 3], [3, 4]])
  Console.print("{apart.face_count()} faces, {apart.component_count()} parts")  // 4 faces, 2 parts

  // Now edge 1 links nodes 0 and 3.
  linked = Surface.from_neighbors([[1, 3, 2], [2, 0], [0, 1], [4, 5, 0], [5, 3], [3, 4]])
  Console.print("{linked.face_count()} faces, {linked.component_count()} part")  // 3 faces, 1 part
  link = Dart.forward(1)
  Console.print("{linked.left_face(link)}, {linked.right_face(link)}")  // 1, 1
}
```
The link has the same face on both sides, so it's a self-loop in the dual. Skip it when you list a country's neighbors or color the map.

### Boards that wrap with a flip
An order at each node can only describe a surface that has two sides. So a board that wraps with a flip, as a Möbius strip or a Klein bottle does, is taken for a different surface. **It isn't refused,** since its lists describe that other surface perfectly well. Take the demo's 4 by 4 board, and join the east end of row y to the west end of row 3 − y. You get two handles and 14 faces for your 16 squares, and every later answer is about that surface.

To check that you got the surface that you meant, compare `face_count()` and `handle_count()` with your picture. The demo's board has 16 faces and one handle. To be sure, also check that each `boundary(face)` goes around one of your cells. On the flipped board, two of them have eight sides.

## Speed
The counts, lookups, `region_of` and `dual()` take constant time. The other calls take time in proportion to the graph, their arguments and their results, at most, even when they refuse.

These times are for a board of a million nodes that's numbered row by row. Building, cutting along a loop and cutting along the seam each took up to a second, and cutting along every edge took three or four. Erasing took about half a second, and refusing with the edges to keep took less. With the nodes shuffled, building, erasing and cutting each took over twice as long, and sometimes four or five times.

With many handles, the result of `handle_loops()` can grow as the square of the graph. On the twisted ladder in test/large.stet, it had 25 million darts at 20,000 nodes. At 40,000 nodes it had 100 million, and took 0.9 GB. To get those loops one at a time, keep a `tree_pair()`, and call `loop_of` on each of its `edges(:leftover)`.

## What's proved
These hold whenever a call gives an answer. A call can also refuse, as "Building and refusing" says. For most calls it's only tested that they don't panic, and "Finishing" names those for which it's proved. The rules are stated in src/laws.stet and on the calls themselves, and src/proofs/ has the reasons.

**Faces and the dual**
- Each side of every edge is in exactly one face, once, and the faces follow the order at the nodes. There are as many faces with no boundary as nodes with no edges. That goes for duals and pieces too.
- The dual has a node for each face, and each of its edges joins the faces on the original edge's two sides. Taking the dual twice gives back the original, with the same numbers.

**Counts and handles**
- `component_count()` is the number of parts that no path of edges joins. `handle_count()` meets Euler's formula exactly: nodes − edges + faces = 2 × components − 2 × handles.
- There are two handle loops for each handle, and each is simple. None of them separates, and nor do they all together. Each has an edge that the others don't, so they're independent.
- A tree pair has nodes − components edges in its tree, and faces − components in its dual tree. Two edges are left over for each handle. That the edges it reports form trees is only tested.

**Loops and cuts**
- A simple loop is called separating exactly when the faces on its two sides can't be joined without crossing it, wherever along the loop those faces are. A simple loop around one face is always called separating.
- After a cut along a loop, or a split, each face is in exactly one piece, once, with its darts in the same circular order. Each node and edge is there once, or twice if it's on the loop, and each edge has the ends that it had.
- The surface comes apart along the loop and nowhere else: each copy of the loop's edges has a left or a right cap on just one side, and no other edge has a cap. How many pieces that makes is only tested.

**Walls**
- Two faces are in the same region, and the same piece, exactly when they can be joined without crossing a wall. Each region lists just its own faces, lowest first, and none is empty.
- Each dart of a wall is in exactly one rim, once, and no other dart is in any. A rim is closed, leaves each node by the next wall counterclockwise, and has its region on its right.
- `cut_along` gives one connected piece for each region, under the region's number. Each face is in exactly one piece, once, with its darts in the same circular order. Each wall is there twice and each other edge once, with the ends that it had. Each node is there once for each wall dart that leaves it, or once if none does.
- The surface comes apart at the walls and nowhere else: each copy of a wall has a cap on just one side, and no other edge has one.
- The seam separates no two faces. Cutting along it leaves one piece for each connected part, with no handles and at most one cap. Its edges are listed lowest first, and none ends loose.

**Erasing**
- Each old face is part of exactly one new face, and each new face is made of at least one old face. Two old faces are part of the same one exactly when they could be joined by crossing only erased edges.
- `new_faces` matches the new surface: if an old face was on one side of a remaining edge, its new face is on that side now.
- The edges that remain are exactly those that you didn't list. They keep their order, their directions and their nodes, and each node lists them as it did.
- A node stays exactly when it still has an edge, or is the lowest of a part that has none left. The nodes that stay keep their order.
- The number of handles and the number of connected parts never change.
- A refusal's edges to keep are from your list, lowest first, each once. Your list without them is never refused, and merges exactly the faces that could be joined by crossing only the edges of your whole list.

**Building and refusing**
- The three builders keep the order that they're given.
- They refuse exactly the lists that have a fault. `check_loop`, `is_separating` and `cut` refuse exactly the darts that aren't a simple loop. The reason is always true, down to the node, edge or position that it names.
- `regions` and `cut_along` refuse exactly the walls that have a number that's no edge, and name the first one.
- `erase` refuses such a number in the same way. Otherwise it refuses exactly when a group of merged faces would have several rims or a handle, as `regions` finds them with the remaining edges as walls. The refusal names the lowest face that's in such a group, and its fault is the rims exactly when that group has several.
- `loop_through` returns a simple loop through your nodes, and never chooses among parallel edges. If it refuses, its reason is true.

**Finishing**
- `tree_pair`, `handle_loops`, `check_loop`, `loop_through`, `is_separating` and `seam` can't run forever. They can't panic unless memory runs out, and nor can `handle_count`.
- The builders, `cut`, `split`, `regions`, `cut_along` and `erase` can't run forever.

## What's checked on every call
`from_neighbors`, `cut`, `cut_along`, `split` and `erase` rearrange darts, and then check that none was lost or repeated. They'd panic if one was. The proofs above rely on that check, and it's only tested that it never fails.

## What's only tested
Most of these are tested on generated graphs of up to 40 nodes, against slow models, and the builders on every small input.
- Each piece of `cut` or `split` is connected, and `cut` either adds a piece or takes away a handle.
- After either kind of cut, each rim has exactly one cap, with the right name: left, right or the rim's number.
- A region's `handle_count` is right, and is that of its piece.
- The seam has walls in just the parts that have handles.
- When `erase` refuses to merge faces, an old face really would be part of several new ones, or a handle really would be lost.
- None of the edges to keep is needless, and they don't depend on the order of your list or on its repeats.
- The order of the regions, of their rims and of the pieces of `cut` and `split`, where a rim starts, and how faces, edges and a piece's parts are numbered and directed. That includes the order of the empty faces after erasing.
- The edges that `tree_pair()` reports span the graph and its dual, breadth first.
- The wording of each refusal.
- The calls that aren't proved free of panics don't panic on good input.
- The times. test/large.stet runs the calls on awkward graphs of 100,000 nodes, with long bad inputs too, and fails if one takes 250 times as long as filling a `Map` with an entry for each node. For `cut_along`, there's an entry for each wall too. That catches a quadratic step on those shapes, but not a small slowdown.

## Working on the package
Run `stet test --scripts` for the tests and the timings, and `stet prove` for the claims. Start reading at surfaces.stet, which lists the files in src/. Each call has its claims at the top of its body. The slow models are in tests/model.tests, and NOTES.md has the rules that must always hold.
