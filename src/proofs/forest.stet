part of forest

// What holds of a search whose latest tree still has to be grown from the rings that are waiting.
spec fn is_growing(
  forest: Forest,
  rings: Rings,
  is_blocked: [Bool],
  is_seen: [Bool],
  waiting: [Size],
) -> Bool {
  forest.visits.size == rings.lists.size
    and is_seen.size == rings.lists.size
    and is_blocked.size == rings.edge_count
    and forest.roots.size <= is_seen.count(seen => seen)
    and (every tree, root in forest.roots { forest.is_root(tree, root) and is_seen[root] })
    and (every ring in waiting {
      ring < is_seen.size and is_seen[ring] and forest.visits[ring].tree == forest.roots.size - 1
    })
    and (every ring in 0..is_seen.size {
      if is_seen[ring] {
        forest.leads_to_root(rings, is_blocked, ring)
          and forest.visits[ring].depth < is_seen.count(seen => seen)
          and if forest.visits[ring].up is some(up) { is_seen[rings.ring_of(up.reversed())] }
      }
    })
    and every dart: Dart {
      if dart.edge < rings.edge_count and is_seen[rings.ring_of(dart)] {
        waiting.has(rings.ring_of(dart)) or is_followed(forest, rings, is_blocked, is_seen, dart)
      }
    }
}

spec fn is_followed(
  forest: Forest,
  rings: Rings,
  is_blocked: [Bool],
  is_seen: [Bool],
  dart: Dart,
) -> Bool {
  far = rings.ring_of(dart.reversed())
  is_blocked[dart.edge]
    or (is_seen[far] and forest.visits[far].tree == forest.visits[rings.ring_of(dart)].tree)
}
