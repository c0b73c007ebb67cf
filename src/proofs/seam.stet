// Why a seam leaves no handles. Each edge of a piece is charged to a node or a face of its own. A
// wall's copy goes to the node that its cap's dart leaves, a trimmed edge to its loose end, and an
// edge of the dual tree to the face below it. No cap is charged, and nor is the tree's root. So
// nodes minus edges plus faces is more than the number of caps, and it's 2 less 2 for each handle.
part of surfaces

// For each node, the dart that was trimmed when it was a loose end. A node's age is how many darts
// have been trimmed since the last one that led to it.
spec data Trimming { darts: List<Dart?>, ages: List<Int> }

// Whether each trimmed dart leads to a younger node, so that they can't go around in a circle.
spec fn Surface.is_in_turn(self, trimming: Trimming) -> Bool {
  trimming.darts.size == @node_count()
    and trimming.ages.size == @node_count()
    and (every age in trimming.ages { age >= 0 })
    and every dart: Dart {
      if @has(dart) and @is_trimmed(dart, trimming.darts) {
        trimming.ages[@head(dart)] < trimming.ages[@tail(dart)]
      }
    }
}

// Whether just the trimmed edges stopped being walls, and each left its loose end with none.
spec fn Surface.is_trimmed_to(self, before: [Bool], after: [Bool], trimmed: [Dart?]) -> Bool {
  before.size == @edge_count()
    and after.size == @edge_count()
    and trimmed.size == @node_count()
    and (every edge, is_wall in after {
      if is_wall {
        before[edge]
      } else {
        not before[edge]
          or @is_trimmed(Dart.forward(edge), trimmed)
          or @is_trimmed(Dart.backward(edge), trimmed)
      }
    })
    and every dart: Dart {
      if @has(dart) and after[dart.edge] { trimmed[@tail(dart)] is none }
    }
}

spec fn Surface.is_trimmed(self, dart: Dart, trimmed: [Dart?]) -> Bool {
  require @has(dart), trimmed.size == @node_count()

  trimmed[@tail(dart)] == dart
}

spec fn Surface.wall_count(self, node: Int, is_wall: [Bool]) -> Int {
  require 0 <= node < @node_count(), is_wall.size == @edge_count()

  @darts_at(node).count(dart => is_wall[dart.edge])
}

proof fn a_wall_counts_at_its_ends(surface: Surface, before: [Bool], loose: Dart) {
  require before.size == surface.edge_count(), surface.has(loose), before[loose.edge]

  spec after = before.with_item_at(loose.edge, false)
  claim every node in 0..surface.node_count() {
    surface.wall_count(node, after)
      == surface.wall_count(node, before)
        - Int(node == surface.tail(loose))
        - Int(node == surface.head(loose))
  } by {
    order = surface.darts_at(node)
    if node == surface.tail(loose) {
      count_differs_at(
        order,
        surface.nodes.position_of(loose),
        dart => before[dart.edge],
        dart => before[dart.edge] and dart != loose,
      )
    }

    if node == surface.head(loose) {
      count_differs_at(
        order,
        surface.nodes.position_of(loose.reversed()),
        dart => before[dart.edge] and dart != loose,
        dart => after[dart.edge],
      )
    }
  }
}

// Whether the walls, with the fixed ones, are what's left of the edges outside a dual tree, once
// some have been trimmed.
spec fn Surface.is_trimmed_seam(
  self,
  walls: [Int],
  is_fixed: [Bool],
  dual_tree: Forest,
  trimmed: [Dart?],
) -> Bool {
  dual_tree.spans(@faces, is_fixed) and trimmed.size == @node_count() and every dart: Dart {
    if @has(dart) {
      if is_fixed[dart.edge] or walls.has(dart.edge) {
        not @climbs(dart, dual_tree) and trimmed[@tail(dart)] is none
      } else {
        @climbs(dart, dual_tree)
          or @climbs(dart.reversed(), dual_tree)
          or @is_trimmed(dart, trimmed)
          or @is_trimmed(dart.reversed(), trimmed)
      }
    }
  }
}

spec fn Surface.is_seam_of(self, walls: [Int], dual_tree: Forest, trimmed: [Dart?]) -> Bool {
  @is_trimmed_seam(walls, List.filled(@edge_count(), false), dual_tree, trimmed)
}

// Whether a piece is one of a cut along these walls.
spec fn Surface.has_piece(self, piece: Piece, walls: [Int]) -> Bool {
  @are_edges(walls)
    and piece.is_true_to(self)
    and piece.is_capped_at(walls)
    and piece.has_caps_first()
    and piece.surface.component_count() == 1
    and every edge in piece.edges { walls.has(edge) or piece.edges.count_of(edge) == 1 }
}

// What a piece's dart is charged to, if anything. The faces are numbered after the nodes.
spec fn Surface.charge(
  self,
  piece: Piece,
  dart: Dart,
  dual_tree: Forest,
  trimmed: [Dart?],
) -> Int? {
  require piece.is_true_to(self), piece.surface.has(dart)
  require dual_tree.visits.size == @face_count(), trimmed.size == @node_count()

  if piece.is_cap(piece.surface.right_face(dart))
      or @is_trimmed(old_dart(piece.edges, dart), trimmed) {
    Int(piece.surface.tail(dart))
  } else if @climbs(old_dart(piece.edges, dart), dual_tree) {
    piece.nodes.size + piece.surface.right_face(dart)
  } else {
    none
  }
}

proof fn no_two_darts_share_a_charge(
  surface: Surface,
  walls: [Int],
  dual_tree: Forest,
  trimmed: [Dart?],
  piece: Piece,
  a: Dart,
  b: Dart,
) {
  require surface.is_seam_of(walls, dual_tree, trimmed), surface.has_piece(piece, walls)
  require piece.surface.has(a), piece.surface.has(b)

  spec charge = surface.charge(piece, a, dual_tree, trimmed)

  require charge is not none, charge == surface.charge(piece, b, dual_tree, trimmed)

  claim a == b

  if not piece.is_cap(piece.surface.right_face(a))
      and not piece.is_cap(piece.surface.right_face(b)) {
    has_one_place(piece.edges, a.edge, b.edge)
  }
}

// Climbs the dual tree to a face that no edge is charged to, and then counts.
proof fn nodes_and_faces_outnumber_edges(
  surface: Surface,
  walls: [Int],
  dual_tree: Forest,
  trimmed: [Dart?],
  piece: Piece,
  face: Size,
) {
  require surface.is_seam_of(walls, dual_tree, trimmed), surface.has_piece(piece, walls)
  require face < piece.faces.size, not piece.is_cap(face)
  claim piece.edges.size < piece.nodes.size + piece.faces.size - piece.cap_count()
  decreases dual_tree.visits[surface.source_of(piece, face)].depth

  boundary = piece.surface.boundary(face)
  if boundary.first_where(dart => surface.climbs(old_dart(piece.edges, dart), dual_tree))
      is some(up) {
    parent = piece.surface.left_face(up)
    prove piece.keeps_dart(surface, up) and piece.keeps_dart(surface, up.reversed())
    prove not walls.has(old_dart(piece.edges, up).edge) and not piece.is_cap(parent)
    prove surface.source_of(piece, face) == surface.right_face(old_dart(piece.edges, up))
    prove surface.source_of(piece, parent) == surface.left_face(old_dart(piece.edges, up))
    nodes_and_faces_outnumber_edges(surface, walls, dual_tree, trimmed, piece, parent)
  } else {
    charges_are_counted(surface, walls, dual_tree, trimmed, piece, face)
  }
}

// The dart by which an edge is charged.
spec fn Surface.charged_dart(
  self,
  piece: Piece,
  edge: Size,
  dual_tree: Forest,
  trimmed: [Dart?],
) -> Dart {
  require piece.is_true_to(self), edge < piece.edges.size
  require dual_tree.visits.size == @face_count(), trimmed.size == @node_count()

  Dart { edge, is_backward: @charge(piece, Dart.forward(edge), dual_tree, trimmed) is none }
}

proof fn charges_are_counted(
  surface: Surface,
  walls: [Int],
  dual_tree: Forest,
  trimmed: [Dart?],
  piece: Piece,
  root: Size,
) {
  require surface.is_seam_of(walls, dual_tree, trimmed), surface.has_piece(piece, walls)
  require root < piece.faces.size, not piece.is_cap(root)
  require every dart in piece.surface.boundary(root) {
    not surface.climbs(old_dart(piece.edges, dart), dual_tree)
  }

  claim piece.edges.size < piece.nodes.size + piece.faces.size - piece.cap_count()

  darts = range_list(0, piece.edges.size)
    .map(edge => surface.charged_dart(piece, edge, dual_tree, trimmed))
  prove every edge, dart in darts {
    dart.edge == edge and surface.charge(piece, dart, dual_tree, trimmed) is not none
  }

  charges = darts.map(dart => surface.charge(piece, dart, dual_tree, trimmed) else -1)
  prove every j in 0..darts.size {
    every i in 0..j { charges[i] != charges[j] }
  } by {
    if charges[i] == charges[j] {
      no_two_darts_share_a_charge(surface, walls, dual_tree, trimmed, piece, darts[i], darts[j])
    }
  }

  is_original = piece.faces.map(source => source is :original(_))
  can_be_charged = piece.nodes.map(_ => true) + is_original.with_item_at(root, false)
  pairing_bounds_count(darts.map(_ => true), can_be_charged, charges)
  prove darts.map(_ => true).count(is_set => is_set) == piece.edges.size
}

proof fn a_seam_leaves_no_handles(
  surface: Surface,
  walls: [Int],
  dual_tree: Forest,
  trimmed: [Dart?],
  pieces: [Piece],
  piece: Piece,
) {
  require surface.is_seam_of(walls, dual_tree, trimmed), surface.is_cut_by_walls_into(pieces, walls)
  require any each in pieces { identical(each, piece) }, piece.surface.component_count() == 1
  claim piece.surface.handle_count() == 0 and piece.cap_count() <= 1

  prove Forest.of(piece.surface.faces).roots[0] < piece.faces.size

  if not piece.is_cap(0) {
    nodes_and_faces_outnumber_edges(surface, walls, dual_tree, trimmed, piece, 0)
  } else if piece.surface.boundary(0).first() is some(dart) {
    nodes_and_faces_outnumber_edges(
      surface,
      walls,
      dual_tree,
      trimmed,
      piece,
      piece.surface.left_face(dart),
    )
  }

  // This is what the charges show, and only a sphere's characteristic is positive.
  prove piece.surface.euler_characteristic() > piece.cap_count() >= 0
  is_a_sphere(piece.surface)
}

proof fn is_a_sphere(surface: Surface) {
  require surface.component_count() == 1, surface.euler_characteristic() > 0
  claim surface.handle_count() == 0 and surface.euler_characteristic() == 2

  euler_characteristic_is_even(surface.nodes, surface.faces)
  handles = surface.handle_count()
  prove surface.euler_characteristic() == 2 - 2 * handles
}

// The dual tree joins the two sides of every edge, and crosses no wall.
proof fn a_seam_separates_nothing(
  surface: Surface,
  walls: [Int],
  dual_tree: Forest,
  trimmed: [Dart?],
) {
  require surface.are_edges(walls), surface.is_seam_of(walls, dual_tree, trimmed)
  claim surface.separates_nothing(walls)

  prove every dart: Dart {
    if surface.has(dart) {
      surface.are_joined(surface.right_face(dart), surface.left_face(dart), walls)
    }
  } by {
    (from, to) = (surface.right_face(dart), surface.left_face(dart))
    unblocked = List.filled(surface.edge_count(), false)
    journey = Journey { steps: steps_between(surface, walls, dual_tree, unblocked, from, to) }
    prove surface.is_journey(journey.steps, from, to, walls)
  }
}

proof fn a_seam_opens_flat(surface: Surface, walls: [Int], dual_tree: Forest) {
  require surface.are_edges(walls)
  require any trimming: Trimming { surface.is_seam_of(walls, dual_tree, trimming.darts) }
  claim surface.separates_nothing(walls)
  claim if surface.cut_along(walls) returns pieces {
    every piece in pieces { piece.surface.handle_count() == 0 and piece.cap_count() <= 1 }
  }

  if surface.cut_along(walls) returns pieces {
    prove every piece in pieces {
      every trimming: Trimming {
        if surface.is_seam_of(walls, dual_tree, trimming.darts) {
          piece.surface.handle_count() == 0 and piece.cap_count() <= 1
        }
      }
    } by {
      a_seam_leaves_no_handles(surface, walls, dual_tree, trimming.darts, pieces, piece)
    }
  }

  prove every trimming: Trimming {
    if surface.is_seam_of(walls, dual_tree, trimming.darts) { surface.separates_nothing(walls) }
  } by {
    a_seam_separates_nothing(surface, walls, dual_tree, trimming.darts)
  }
}
