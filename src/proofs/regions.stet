part of surfaces

// Says of each edge whether it's a wall.
spec fn Surface.marks_of(self, walls: [Int]) -> [Bool] {
  claim result.size == @edge_count()
    and every edge, is_marked in result { is_marked == walls.has(edge) }

  range_list(0, @edge_count()).map(edge => walls.has(edge))
}

// Whether the faces below some number are in their trees' regions, lowest first, and in no others.
spec fn are_faces_dealt(list: [Region], forest: Forest, limit: Int) -> Bool {
  require limit <= forest.visits.size,
    every visit in forest.visits { visit.tree < forest.roots.size }

  list.size == forest.roots.size
    and (every tree, region in list {
      is_rising_below(region.faces, limit)
        and every face in region.faces { forest.visits[face].tree == tree }
    })
    and every face in 0..limit { list[forest.visits[face].tree].faces.has(face) }
}
