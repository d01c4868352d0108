import ./plane { distance, margin }
import ./shapes { depth_in_polygon }

fn area(tile: Tile) -> F64 {
  var twice = 0.0
  for i, corner in tile.corners {
    twice += corner.cross(tile.corners[(i + 1) % tile.corners.size])
  }

  twice / 2.0
}

test "the tiles cover the floor but for their joints, and none is a sliver" {
  laid = tiles(Scene.all[each(0..Scene.all.size)])
  expect 0.8 < laid.sum(area) / (floor_width * floor_width) < 0.88
  for tile in laid {
    expect area(tile) > 0.25
    expect depth_in_polygon(tile.corners, tile.center) > 0.15
    expect tile.corners.all(corner => margin(corner) > 0.0)
  }
}

test "no tile reaches into another" {
  laid = tiles(Scene.all[each(0..Scene.all.size)])
  for i, tile in laid {
    for j, other in laid {
      if i == j or distance(tile.center, other.center) > 2.5 { continue }
      expect tile.corners.all(corner => depth_in_polygon(other.corners, corner) < 0.0)
    }
  }
}
