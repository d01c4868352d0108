import ./surface { Spot }
import ./viewport { Viewport }

// A level gray floor with 10 pixels to a unit, and a ridge that runs down it from x = 20 to 21.
fn ridged(height: F32) -> Surface {
  var floor = Surface(420)
  floor.paint(point(21, 21), 21.0, (_, at, _) => {
    Spot {
      height: if 20.0 < at.x < 21.0 { height } else { 0 },
      color: rgb(0.3, 0.3, 0.3),
      gloss: 1,
    }
  })

  floor
}

// The red of each pixel in the row that the lamp stands in.
fn reds_across(floor: Surface, lamp_x: F64, lamp_height: F64) -> List<Int> {
  pixels = shine(floor, lamplight(point(lamp_x, 21.05), lamp_height))
  List.filled_by(420, column => Int(pixels[4 * (210 * 420 + column)]))
}

// The columns that a ridge of 0.1 makes much darker than they are on a level floor.
fn shadow(lamp_x: F64, lamp_height: F64) -> List<Int> {
  level = reds_across(ridged(0), lamp_x, lamp_height)
  raised = reds_across(ridged(0.1), lamp_x, lamp_height)
  List.filled_by(420, column => column).filter(column => raised[column] < level[column] * 3 / 4)
}

test "a shadow falls away from the lamp, and is as long as similar triangles make it" {
  // The ridge's far pixel is 8.95 from the lamp. From 1 up, the line past it lands at 9.94.
  expect shadow(12.0, 1.0).first() == 209 and shadow(12.0, 1.0).last() == 218
  expect shadow(29.0, 1.0).first() == 191 and shadow(29.0, 1.0).last() == 200

  // From 3.1 up, it lands at 9.248.
  expect shadow(12.0, 3.1).last() == 211
}

test "the edge that faces the lamp glints" {
  reds = reds_across(ridged(0.1), 12.0, 1.0)
  expect reds[200] > reds[195] + 60
}

// The ridge is 0.15 high and its far side is 9 from the lamp, so from 0.6 up its shadow ends at 12.
test "a ridge that's out of view casts its shadow into it, from any side" {
  way = each(point(1, 0), point(-1, 0), point(0, 1), point(0, -1), point(0.6, -0.8))
  lamp = point(21, 21) - way * 9.0
  var whole = Surface(672)
  whole.paint(point(21, 21), 21.0, (_, at, _) => {
    Spot {
      height: if 8.0 < (at - lamp).dot(way) < 9.0 { 0.15 } else { 0 },
      color: rgb(0.3, 0.3, 0.3),
    }
  })

  // The view's nearest point to the lamp is 10 from it.
  seen = Viewport(4.0, lamp + way * 10.0, in_frame: way.map(it => if it == 0.0 {
    21.0
  } else {
    21.0 - 21.0 * it.sign()
  }))

  var part = Surface(672, seen: seen)
  part.paint(point(21, 21), 21.0, (_, _, _) => Spot { height: 0, color: rgb(0.3, 0.3, 0.3) })
  shaded = shine_on_part(part, whole, lamplight(lamp, 0.6))
  clear = shine_on_part(part, Surface(672), lamplight(lamp, 0.6))
  for range in [10.1, 11.0, 11.8, 12.2, 15.0] {
    // A sweep starts on the lamp's own row, where it makes every shadow a little short.
    at = lamp + way * range + way.perpendicular() * 0.05
    red = 4 * (part.row_at(at.y) * 672 + part.column_at(at.x))
    if range < 12.0 {
      expect Int(shaded[red]) < Int(clear[red]) / 2
    } else {
      expect shaded[red] == clear[red]
    }
  }
}
