part of garden

// The only one of the edge spots that a piece here could be in the way of.
spec fn edge_near(at: Spot) -> Int {
  opaque
  if at.y > 22 { (at.x + 8) / 40 } else { 3 + (at.x - 8) / 40 }
}

proof fn an_edge_is_free(garden: Garden) {
  require garden.feeders.size + garden.brush_piles.size < 6
  claim edge_spots.any(at => garden.has_room(at))

  near = garden.feeders.map(it => edge_near(it.spot)) + garden.brush_piles.map(edge_near)
  prove every edge in 0..6 {
    every at: Spot { edge_spots[edge].distance(at) >= 16 or edge_near(at) == edge }
  }

  prove every edge in 0..6 { garden.has_room(edge_spots[edge]) or near.has(edge) }

  // Five pieces are too few to block six spots.
  prove not [0, 1, 2, 3, 4, 5].all(edge => near.has(edge))
}
