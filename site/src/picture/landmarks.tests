import ../rules/point { at_meters }

test "the wind's arrow moves to a corner where it hides neither the start nor the goal" {
  size = Spot { x: 620.0, y: 370.0 }
  (northwest, northeast) = (at_meters(130, 130), at_meters(2270, 130))
  (southwest, southeast) = (at_meters(130, 1270), at_meters(2270, 1270))
  expect wind_corner(size, Course { start: southwest, goal: northeast })
    == Spot { x: 46.0, y: 46.0 }
  expect wind_corner(size, Course { start: northwest, goal: southeast })
    == Spot { x: 574.0, y: 46.0 }
  expect wind_corner(size, Course { start: northwest, goal: northeast })
    == Spot { x: 46.0, y: 304.0 }
}
