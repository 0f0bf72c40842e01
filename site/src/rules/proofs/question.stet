// The lemmas behind the claims about spots.
part of question

// For a point that's on the edge, the spot that's level with it is its distance from the start.
proof fn spot_is_distance(edge: Edge, point: ExactPoint, spot: Int) {
  require height(edge, point.unlimited()) == 0, reach(edge, point.unlimited()) > 0
  require is_level_with(spot, edge, point)
  claim is_distance(spot, edge.from, point)

  (dx, dy) = (point.x - edge.from.x * point.scale, point.y - edge.from.y * point.scale)
  common_factor(spot, dx * dx + dy * dy, point.scale * point.scale, edge.squared_length())
}

proof fn common_factor(root: Int, numerator: Int, denominator: Int, factor: Int) {
  require factor > 0, is_nearest_root(root, numerator * factor, denominator * factor)
  claim is_nearest_root(root, numerator, denominator)
}
