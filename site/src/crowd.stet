// Points on the floor, kept in square cells so that a point's neighbors are quick to find.
import ./plane { Point, distance, floor_width }

const cells_across = 32

pub type Crowd { points: List<Point>, cells: List<List<Size>> }

pub fn Crowd.new() -> Crowd {
  Crowd { points: [], cells: List.filled(cells_across * cells_across, List<Size>()) }
}

fn cell(coordinate: F64) -> Int {
  (coordinate * F64(cells_across) / floor_width).to_int_clamped(0, cells_across - 1)
}

pub fn Crowd.add(edit self, at: Point) {
  @cells[cell(at.y) * cells_across + cell(at.x)].push(@points.size)
  @points.push(at)
}

// The points that are nearer than `reach`, each by the order in which it was added.
pub fn Crowd.near(self, at: Point, reach: F64) -> List<Size> {
  var found = List<Size>()
  for row in cell(at.y - reach)..=cell(at.y + reach) {
    for column in cell(at.x - reach)..=cell(at.x + reach) {
      for index in @cells[row * cells_across + column] {
        if distance(@points[index], at) < reach { found.push(index) }
      }
    }
  }

  found
}
