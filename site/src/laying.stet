// Decides where each tile goes. As in a real mosaic, the courses follow the outlines of the
// picture, so a curved joint doesn't give a root away by itself.
import random { Rng }
import ./chance { within }
import ./crowd { Crowd }
import ./plane { Point, floor_width, margin, point }
import ./scenes { Layer, Stone }

// `along` is the direction of the tile's course. Layers are counted from the front.
pub data Seat { at: Point, along: Point, layer: Size, stone: Stone }

// One row of tiles. `number` counts in from the edge of the layer's shape.
data Course { layer: Size, number: Size }

type Layout { layers: List<Layer>, seats: List<Seat> = [], crowd: Crowd = Crowd() }

const tightest = 0.7
const samples_across = 100

pub fn lay(layers: [Layer], edit rng: Rng) -> List<Seat> {
  var layout = Layout { layers }
  spots = sample_points()
    .map(at => (at, layout.course_at(at)))
    .sorted_by(((_, course)) => (course.layer, course.number))
  for (at, course) in spots { layout.lay_run(at, course, edit rng) }

  // Where courses meet at an angle they leave holes, which take offcuts.
  for (at, course) in spots {
    if margin(at) > 0.3 and layout.has_room(at, 0.8) { layout.seat(at, course) }
  }

  layout.seats
}

fn sample_points() -> List<Point> {
  spacing = floor_width / F64(samples_across)
  List.filled_by(samples_across * samples_across, i => {
    point(F64(i % samples_across) + 0.5, F64(i / samples_across) + 0.5) * spacing
  })
}

fn Layout.course_at(self, at: Point) -> Course {
  for index, layer in @layers {
    depth = layer.shape.depth(at)
    if depth >= 0.0 {
      return Course { layer: index, number: depth.to_int_clamped(0, 1000) }
    }
  }

  panic("a scene's last layer has to cover the floor")
}

// Lays tiles both ways along a course, until each end runs into something.
fn Layout.lay_run(edit self, near: Point, course: Course, edit rng: Rng) {
  if not @has_room(near, 0.5) { return }
  first = @free_place(near, course) else return
  @seat(first, course)
  for way in [1.0, -1.0] {
    var at = first
    loop {
      step = @direction(at, course) * (way * within(edit rng, 0.88, 1.12))
      at = @free_place(at + step, course) else break
      @seat(at, course)
    }
  }
}

// The nearest point on the middle line of a course, if a tile can go there.
fn Layout.free_place(self, near: Point, course: Course) -> Point? {
  shape = @layers[course.layer].shape
  var at = near
  for _ in 0..2 {
    at += shape.gradient(at).normalize_or_zero() * (F64(course.number) + 0.5 - shape.depth(at))
  }

  if margin(at) < 0.3 or not @has_room(at, tightest) or @course_at(at) != course { return none }
  at
}

fn Layout.has_room(self, at: Point, room: F64) -> Bool { @crowd.near(at, room).is_empty() }

fn Layout.direction(self, at: Point, course: Course) -> Point {
  @layers[course.layer].shape.gradient(at).perpendicular().normalize() else point(1, 0)
}

fn Layout.seat(edit self, at: Point, course: Course) {
  stone = @layers[course.layer].stone(course.number)
  @seats.push(Seat { at, along: @direction(at, course), layer: course.layer, stone })
  @crowd.add(at)
}
