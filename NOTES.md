# Notes

## Open questions about the spec
None.

## Rules that must always hold
1. Each side of every edge belongs to exactly one face, and the faces follow the order that was given.
2. Taking the dual twice gives back the original, with the same numbers.
3. Faces belong together exactly when they can be joined without crossing a wall. That decides whether a simple loop separates its two sides, and which faces share a region or a piece. It also decides which old faces are part of the same new one after erasing, when the walls are the edges that remain.
4. The count of handles is right, and there are two independent loops for each handle, none of which separates.
5. A cut along a loop or along walls loses nothing. Each face is in exactly one piece with its boundary unchanged. The surface comes apart at the cut and nowhere else, and only the nodes and edges on the cut are copied.
6. Cutting along the seam removes every handle, and separates nothing.
7. Erasing loses nothing else. Each old face is part of exactly one new face. Every edge that wasn't listed is still there, between the same nodes, and in the same order around them. The numbers of handles and of connected parts never change.
8. When faces can't be merged, erasing the list without the edges to keep succeeds, and merges just the faces that were asked for.
9. An order or a loop that makes no sense is refused with the reason, and one that makes sense never is.
10. A call takes time in proportion to the graph, its arguments and its result, at most, even when it refuses, and however many regions or handles there are.

## Other rules that a user would notice
- The handles of separate parts are added up.
- Faces are numbered in order of their lowest darts, with forward before backward, and a boundary starts at that dart. But a dual's faces have the numbers and the lists of the original's nodes.
- A node with no edges is a sphere with one face, whose boundary is empty. Those faces come last, except in a dual. A graph with no nodes has no faces and no components.
- Edge numbers can't have gaps. `from_edges` and `from_neighbors` run each edge forward from where it's first listed, and `from_neighbors` numbers the edges in that order.
- `from_edges` words its refusals in darts. An edge that's listed once has its backward dart missing, and one that's listed three times has it repeated.
- In `from_neighbors`, a node with one self-loop lists itself twice.
- Two surfaces are equal only if their lists and numbers are the same, and not if they merely have the same shape.
- A self-loop is a simple loop, and so are two parallel edges. Going along one edge and back isn't.
- A loop encloses something when it separates, even if both sides have a handle.
- `loop_through` doesn't take the first node again at the end, takes a self-loop forward, and refuses a step that parallel edges make ambiguous. Of several faults, it names a node that doesn't exist, or else the first fault along the route.
- A cut along a loop also returns the components that the loop doesn't touch, after the others.
- After a cut along a loop, a piece numbers its nodes and edges in their original order, with those of the left rim last, in the loop's order.
