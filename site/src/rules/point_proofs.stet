// The arithmetic behind the claims on a step.
part of point

// A step's share of one axis of the gap.
spec fn share(length: Int, gap: Int) -> Int { length * stride / gap }

proof fn squares_keep_order(small: Int, large: Int) {
  require small.abs() <= large.abs()
  claim small * small <= large * large
}

proof fn share_is_short(length: Int, gap: Int, moved: Int) {
  require gap > 0 and moved.abs() <= share(length, gap).abs()
  claim moved * moved * gap * gap <= length * length * stride * stride

  squares_keep_order(moved * gap, length * stride)
}

// The map's edge may cut a step short, so it moves by no more than its share of each axis.
proof fn step_is_short(east: Int, south: Int, gap: Int, moved_east: Int, moved_south: Int) {
  require gap > 0 and east * east + south * south <= gap * gap
  require moved_east.abs() <= share(east, gap).abs()
    and moved_south.abs() <= share(south, gap).abs()
  claim moved_east * moved_east + moved_south * moved_south <= stride * stride

  share_is_short(east, gap, moved_east)
  share_is_short(south, gap, moved_south)
}

proof fn share_gains(length: Int, gap: Int) {
  require gap >= stride

  spec moved = share(length, gap)
  claim 0 <= moved <= length or length <= moved <= 0
  claim (length - moved) * (length - moved) <= length * length
  claim if 2 * length.abs() >= gap { (length - moved) * (length - moved) < length * length }
}

proof fn one_side_is_long(east: Int, south: Int, gap: Int) {
  require gap >= stride and (gap - 1) * (gap - 1) < east * east + south * south
  claim 2 * east.abs() >= gap or 2 * south.abs() >= gap
}

proof fn step_gains(from: Point, target: Point, gap: Int, end: Point) {
  require gap >= stride and (gap - 1) * (gap - 1) < from.squared_distance(target)
  require end.x == (from.x + share(target.x - from.x, gap)).clamp(0, map_width)
  require end.y == (from.y + share(target.y - from.y, gap)).clamp(0, map_depth)
  claim end.squared_distance(target) < from.squared_distance(target)

  share_gains(target.x - from.x, gap)
  share_gains(target.y - from.y, gap)
  one_side_is_long(target.x - from.x, target.y - from.y, gap)
  prove end.x == from.x + share(target.x - from.x, gap)
  prove end.y == from.y + share(target.y - from.y, gap)
}
