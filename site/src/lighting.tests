import ./surface { Spot }

// A level gray floor with 10 pixels to a unit, and a ridge that runs down it from x = 20 to 21.
fn ridged(height: F32) -> Surface {
  var floor = Surface(420)
  floor.paint(point(21, 21), 21.0, (_, at, _) => {
    Spot {
      height: if 20.0 < at.x < 21.0 { height } else { 0 },
      color: rgb(0.3, 0.3, 0.3),
      gloss: 1,
    }
  })

  floor
}

// The red of each pixel in the row that the lamp stands in.
fn reds_across(floor: Surface, lamp_x: F64, lamp_height: F64) -> List<Int> {
  pixels = shine(floor, lamplight(point(lamp_x, 21.05), lamp_height))
  List.filled_by(420, column => Int(pixels[4 * (210 * 420 + column)]))
}

// The columns that a ridge of 0.1 makes much darker than they are on a level floor.
fn shadow(lamp_x: F64, lamp_height: F64) -> List<Int> {
  level = reds_across(ridged(0), lamp_x, lamp_height)
  raised = reds_across(ridged(0.1), lamp_x, lamp_height)
  List.filled_by(420, column => column).filter(column => raised[column] < level[column] * 3 / 4)
}

test "a shadow falls away from the lamp, and is as long as similar triangles make it" {
  // The ridge's far pixel is 8.95 from the lamp. From 1 up, the line past it lands at 9.94.
  expect shadow(12.0, 1.0).first() == 209 and shadow(12.0, 1.0).last() == 218
  expect shadow(29.0, 1.0).first() == 191 and shadow(29.0, 1.0).last() == 200

  // From 3.1 up, it lands at 9.248.
  expect shadow(12.0, 3.1).last() == 211
}

test "the edge that faces the lamp glints" {
  reds = reds_across(ridged(0.1), 12.0, 1.0)
  expect reds[200] > reds[195] + 60
}
