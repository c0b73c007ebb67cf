# surfaces
A Stet package for graphs drawn on surfaces, such as maps, wraparound game boards and woven patterns. Give it the circular order of the edges at each node. From that alone it traces the faces, builds the dual, counts the surface's handles and finds loops around them, says whether a loop encloses anything, and cuts along it.

Add it with `stet add PATH/TO/surfaces local/surfaces`, and then:

```stet
import local/surfaces { Surface }

fn main() {
  // Seven nodes that are all joined. Each lists its neighbors counterclockwise.
  steps: List<Int> = [1, 3, 2, 6, 4, 5]
  map = Surface.from_neighbors(List.filled_by(7, node => steps.map(step => (node + step) % 7)))
  Console.print("{map.face_count()} faces, {map.handle_count()} handle")  // 14 faces, 1 handle
  Console.print("{map.dual().node_count()}")  // 14

  triangle = map.loop_through([0, 1, 3])
  Console.print("{map.is_separating(triangle)}")  // true
  Console.print("{map.cut(triangle).map(piece => piece.surface.handle_count())}")  // [0, 1]

  lap = map.handle_loops()[0]
  Console.print("{map.is_separating(lap)}")  // false
  Console.print("{map.cut(lap).map(piece => piece.surface.handle_count())}")  // [0]
}
```
demo/main.stet is a longer program, which builds walls on a wraparound board.

## Words
- Nodes, edges and faces are each numbered from 0.
- A **dart** is an edge taken in one direction, `Dart.forward(edge)` or `Dart.backward(edge)`. It also stands for the side of the edge that's on its right.
- A **loop** is a list of darts that ends where it began. It's **simple** if it has no node or edge twice.
- **Left** and **right** suppose that your orders are counterclockwise. If they're clockwise, the two words trade places.

Self-loops, parallel edges, nodes with no edges and graphs in several parts all work. Each part lies on a surface of its own. An order at each node can only describe a surface that has two sides, so a board that wraps with a flip, as a Möbius strip does, can't be given.

## Calls
| Call | What it does |
|-|-|
| `Surface.from_neighbors(lists)` | Builds a surface from each node's neighbors, if there are no parallel edges. |
| `Surface.from_edges(lists)` | Builds one from each node's edge numbers. `[[0, 1, 0, 1]]` is a torus. |
| `Surface.from_darts(lists)` | Builds one from each node's darts, so that you choose the edges' directions. |
| `node_count()`, `edge_count()`, `face_count()` | Count the nodes, edges and faces. |
| `component_count()`, `handle_count()`, `euler_characteristic()` | Say what shape the surface is. A flat map has no handles, and a torus has one. |
| `darts_at(node)`, `boundary(face)` | List the darts around a node or a face. |
| `tail(dart)`, `head(dart)`, `left_face(dart)`, `right_face(dart)` | Say what's at a dart's ends and sides. |
| `next_at_node(dart)`, `next_in_face(dart)` | Take one step around a node or a face. |
| `dual()` | Trades nodes and faces, and keeps all the numbers. The result is seen from the surface's other side. |
| `loop_through(nodes)` | Turns a list of nodes into a simple loop. |
| `check_loop(darts)` | Fails with the reason, unless the darts are a simple loop. |
| `is_separating(darts)` | Says whether a simple loop encloses something. |
| `handle_loops()` | Returns two simple loops for each handle. They needn't be the shortest. |
| `tree_pair()` | Returns the spanning trees behind those loops, with `role(edge)`, `edges(role)` and `loop_of(edge)`. A role is `:tree`, `:dual_tree` or `:leftover`. |
| `cut(darts)` | Cuts along a simple loop, and returns the pieces, with the one on its left first. |
| `split()` | Returns a piece for each connected part, with no cut. |

A piece has a `surface`, and lists of what its `nodes`, `edges` and `faces` were before. A new face, `:left_cap` or `:right_cap`, closes each rim of the cut. So a loop bounds a disc exactly when it separates and one of the first two pieces has no handles.

A bad order or loop is a failure that says what's wrong. Asking about a node, face or dart that doesn't exist is a panic, as a bad index is, and `has(dart)` tests for that.

The counts, lookups and `dual()` take constant time. The other calls take time in proportion to the graph and their results, at most. On a board of a million nodes, building and cutting each took under a second.

## What's proved
These hold for every call that returns. They're stated in src/laws.stet, and on the calls themselves.
- Each side of every edge is in exactly one face, once, and the faces follow the order at the nodes. That goes for duals and pieces too. `from_darts` keeps the order that it's given.
- The dual has a node for each face, and each of its edges joins the faces on the original edge's two sides. Taking the dual twice gives back the original, with the same numbers.
- A simple loop is called separating exactly when the faces on its two sides can't be joined without crossing it, wherever along the loop those faces are. A simple loop around one face is always called separating.
- Each handle loop is simple, and doesn't separate.
- `check_loop`, `is_separating` and `cut` refuse a list of darts exactly when it isn't a simple loop.

## What's only tested
Most of these are tested on generated graphs, against a slow model that uses linear algebra.
- The counts of components and handles are right, and a node with no edges has one face.
- The two trees span the graph and its dual. There are two handle loops for each handle, and they're independent.
- A cut keeps every face, doubles only the loop, and either adds a piece or takes away a handle.
- `from_neighbors` and `from_edges` keep your order. The three builders and `loop_through` refuse only what they should.
- No call panics or runs forever on good input. Where a builder or a cut rearranges darts, it's checked on every call that none was lost or repeated.
