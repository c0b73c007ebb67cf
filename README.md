# surfaces
A Stet package for graphs drawn on surfaces. From the circular order of the edges at each node, it derives the faces, the dual graph and the surface's handles.
