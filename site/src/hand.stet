// Turns what the pointer does on the floor into moves of the lamp.
import ./lamp
import ./plane { Point, distance, floor_width, point }

// A lamp that's picked up keeps its `offset` from the pointer, so that it doesn't jump.
data Drag { pointer: Int, offset: Point }

var drag: Drag? = none

fn place_of(event: PointerEvent) -> Point { point(event.x, event.y) * (floor_width / event.width) }

// The lamp's body lies below and to the right of its flame.
fn is_on_lamp(at: Point) -> Bool { distance(at, lamp.at + point(0.8, 1.0)) < 2.0 }

pub fn press(event: PointerEvent) {
  if @drag is not none or event.button != 0 { return }
  at = place_of(event)
  @drag = Drag {
    pointer: event.id,
    offset: if is_on_lamp(at) { lamp.at - at } else { point(0, 0) },
  }

  move(event)
}

pub fn move(event: PointerEvent) {
  if @drag is some(drag) and drag.pointer == event.id {
    lamp.move_to(place_of(event) + drag.offset)
  }
}

pub fn release(event: PointerEvent) {
  if @drag?.pointer == event.id { @drag = none }
}
