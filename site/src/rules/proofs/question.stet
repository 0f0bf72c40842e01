// The lemmas behind the claims about spots.
part of question

proof fn halves_round_to_nearest(halves: Int, root: Int, numerator: Int, denominator: Int) {
  require halves >= 0, denominator > 0, geometry.is_root(halves, 4 * numerator, denominator)
  require halves == 2 * root or halves == 2 * root - 1
  claim is_nearest_root(root, numerator, denominator)
}

// For a point that's on the edge, the spot that's level with it is its distance from the start.
proof fn spot_is_distance(edge: Edge, point: ExactPoint, spot: Int) {
  require height(edge, point.unlimited()) == 0, reach(edge, point.unlimited()) > 0
  require is_level_with(spot, edge, point)
  claim is_distance(spot, edge.from, point)

  (dx, dy) = (point.x - edge.from.x * point.scale, point.y - edge.from.y * point.scale)
  (along, across) = (reach(edge, point.unlimited()), height(edge, point.unlimited()))
  prove along * along + across * across == (dx * dx + dy * dy) * edge.squared_length()
  prove edge.squared_length() > 0
  common_factor(spot, dx * dx + dy * dy, point.scale * point.scale, edge.squared_length())
}

proof fn common_factor(root: Int, numerator: Int, denominator: Int, factor: Int) {
  require factor > 0, is_nearest_root(root, numerator * factor, denominator * factor)
  claim is_nearest_root(root, numerator, denominator)
}
