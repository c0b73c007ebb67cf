# Notes

## Open questions about the spec
- **What does a graph in several parts lie on?** The order at each node can't say which face an island is in. So each connected part is taken to lie on a surface of its own, and their handles are added up.
- **Is the dual meant to keep the same sense of turning?** It can't do that and also come back exactly after two duals, since every edge would come back reversed. The exact round trip was chosen, so the dual is the surface as seen from its other side.
- **Does "enclose something" mean separating, or bounding a disc?** It's taken to mean separating. So a loop around the waist of a figure-eight pretzel encloses something, though both sides have a handle.
- **What does a cut leave at its rim?** Each rim is closed by a new face that's marked as a cap, so that every piece is a surface like any other.

## Rules that must always hold
1. Each side of every edge belongs to exactly one face, and the faces follow the order that I gave.
2. Taking the dual twice gives back my original, with the same numbers.
3. A simple loop is called separating exactly when the faces on its two sides can't be joined without crossing it.
4. The count of handles is right, and I get two independent loops for each handle, none of which separates.
5. A cut loses nothing: every face is in exactly one piece, and only the loop's nodes and edges are doubled.
6. An order or a loop that makes no sense is refused with the reason, and one that makes sense never is.
