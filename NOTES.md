# Notes

## Open questions about the spec
- **What does a graph in several parts lie on?** The order at each node can't say which face an island is in. So each connected part is taken to lie on a surface of its own, and their handles are added up.
- **Is the dual meant to keep the same sense of turning?** It can't do that and also come back exactly after two duals, since every edge would come back reversed. The exact round trip was chosen, so the dual is the surface as seen from its other side.
- **Does "enclose something" mean separating, or bounding a disc?** It's taken to mean separating. So a loop around the waist of a figure-eight pretzel encloses something, though both sides have a handle.
- **What does a cut leave at its rim?** Each rim is closed by a new face that's marked as a cap, so that every piece is a surface like any other.
- **Should the handle loops be short?** The spec asks only that they come from a pair of trees, so they come from a breadth-first one, in linear time. But a twisted ladder of 20,000 nodes gets loops of up to 10,000 edges, where 4 would do, and together they grow as the square of its length. Shorter loops would take a slower search, and would change the answers.

## Rules that must always hold
1. Each side of every edge belongs to exactly one face, and the faces follow the order that I gave.
2. Taking the dual twice gives back my original, with the same numbers.
3. A simple loop is called separating exactly when the faces on its two sides can't be joined without crossing it.
4. The count of handles is right, and I get two independent loops for each handle, none of which separates.
5. A cut loses nothing: every face is in exactly one piece, and only the loop's nodes and edges are doubled.
6. An order or a loop that makes no sense is refused with the reason, and one that makes sense never is.
7. A call takes time in proportion to the graph, its arguments and its result, at most, even when it refuses.

## Other rules that a user would notice
- Faces are numbered in order of their lowest darts, with forward before backward, and a boundary starts at that dart. A dual keeps the original's lists instead.
- A node with no edges is a sphere with one face, whose boundary is empty. Those faces come last, except in a dual. A graph with no nodes has no faces and no components.
- Edge numbers can't have gaps. `from_edges` and `from_neighbors` run each edge forward from where it's first listed, and `from_neighbors` numbers the edges in that order.
- `from_edges` words its refusals in darts. An edge that's listed once has its backward dart missing, and one that's listed three times has it repeated.
- In `from_neighbors`, a node with one self-loop lists itself twice.
- Two surfaces are equal only if their lists and numbers are the same, and not if they merely have the same shape.
- A self-loop is a simple loop, and so are two parallel edges. Going along one edge and back isn't.
- `loop_through` doesn't take the first node again at the end, takes a self-loop forward, and refuses a step that parallel edges make ambiguous. Of several faults, it names a node that doesn't exist, or else the first fault along the route.
- A cut also returns the components that the loop doesn't touch, after the others.
- A piece numbers its nodes and edges in their original order, with those of the left rim last, in the loop's order.
