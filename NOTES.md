# Notes

## Open questions about the spec
None.

## Rules that must always hold
1. Each side of every edge belongs to exactly one face, and the faces follow the order that I gave.
2. Taking the dual twice gives back my original, with the same numbers.
3. A simple loop is called separating exactly when the faces on its two sides can't be joined without crossing it.
4. The count of handles is right, and I get two independent loops for each handle, none of which separates.
5. A cut along a loop loses nothing: every face is in exactly one piece, and only the loop's nodes and edges are doubled.
6. An order or a loop that makes no sense is refused with the reason, and one that makes sense never is.
7. A call takes time in proportion to the graph, its arguments and its result, at most, even when it refuses, and however many regions or handles there are.
8. Two faces are in the same region, and the same piece, exactly when they can be joined without crossing a wall.
9. A cut along walls loses nothing: each face is in exactly one piece with its boundary unchanged, and the surface comes apart at the walls and nowhere else.
10. Cutting along the seam removes every handle, and separates nothing.
11. After erasing, each old face is part of exactly one new face. Two are part of the same one exactly when they could be joined by crossing only erased edges.
12. After erasing, every edge that I didn't list is still there, between the same nodes, and in the same order around them.
13. Erasing never changes the number of handles or of connected parts.
14. When faces can't be merged, erasing my list without the edges to keep succeeds, and merges just the faces that I asked for.

## Other rules that a user would notice
- Each connected part lies on a surface of its own, and their handles are added up.
- The dual is the surface as seen from its other side.
- A loop encloses something when it separates, even if both sides have a handle.
- Each rim of a cut is closed by a new face that's marked as a cap.
- Handle loops needn't be short, and together they can grow as the square of the graph.
- Asking for the loop of a tree's edge is a panic.
- Faces are numbered in order of their lowest darts, with forward before backward, and a boundary starts at that dart. A dual keeps the original's lists instead.
- A node with no edges is a sphere with one face, whose boundary is empty. Those faces come last, except in a dual. A graph with no nodes has no faces and no components.
- Edge numbers can't have gaps. `from_edges` and `from_neighbors` run each edge forward from where it's first listed, and `from_neighbors` numbers the edges in that order.
- `from_edges` words its refusals in darts. An edge that's listed once has its backward dart missing, and one that's listed three times has it repeated.
- In `from_neighbors`, a node with one self-loop lists itself twice.
- Two surfaces are equal only if their lists and numbers are the same, and not if they merely have the same shape.
- A self-loop is a simple loop, and so are two parallel edges. Going along one edge and back isn't.
- `loop_through` doesn't take the first node again at the end, takes a self-loop forward, and refuses a step that parallel edges make ambiguous. Of several faults, it names a node that doesn't exist, or else the first fault along the route.
- A cut along a loop also returns the components that the loop doesn't touch, after the others.
- After a cut along a loop, a piece numbers its nodes and edges in their original order, with those of the left rim last, in the loop's order.
- Walls are any list of edge numbers, even an empty one. Order doesn't matter, and an edge that's listed twice counts once. The first number that's no edge is refused.
- Regions are numbered in order of their lowest faces, and list their faces lowest first. Touching at a node doesn't join two faces. A node with no edges has a region of its own. Looking up a face's region takes constant time.
- A rim has its region on its right, and leaves each node by the next wall counterclockwise, so it turns back at a loose end. Each dart of a wall is in exactly one rim. A rim starts at its lowest dart, and a region's rims are in the order of those darts.
- A region's handles are counted with its rims capped.
- A cut along walls gives one connected piece for each region, in the regions' order. Each wall is doubled, and both copies keep its direction. A node is there once for each wall dart that leaves it, or once if none does. Each rim has one cap, which says which of its region's rims it closes.
- Such a piece numbers its nodes and edges in their original order. A wall's copy for its right side comes before the one for its left. A node's copies are in the order of the wall darts that leave it, and each has the corners from that dart counterclockwise to the next wall.
- The seam lists its edges lowest first, has no loose end, and needn't be the shortest. It leaves exactly one rim in a part that had handles, and has no walls in a part that had none.
- Edges to erase are listed as walls are, and a number that's no edge is refused in the same way, before any other fault. Otherwise a refusal names the lowest old face whose group of merged faces has several rims or a handle, and the reason is the rims if it has both.
- A refusal's edges to keep are from the list, lowest first, each once, and cover every group. Erasing any one of them as well would be refused. They needn't be the fewest, but the same surface and set of edges always give the same ones.
- Erasing takes away every listed edge, and each node that loses all its edges. But a part that loses all its edges, or never had any, leaves its lowest node, with one empty face that all its old faces are part of.
- The nodes and edges that remain keep their order, and are numbered from 0 with no gaps. Edges keep their directions, and each node lists its remaining edges as it did. Faces are numbered as in a newly built surface, even after erasing from a dual, so empty faces come last, in the order of their nodes.
