// Two fingers that zoom and slide the floor. The pinch is on until both have lifted.
import extra/gestures
import ./plane { Point, point }
import ./presses
import ./viewport { Viewport }
import ./zooming

// The place that's held between the fingers, and the zoom that their spread asks for. Neither is
// cut back at the view's limits, so the floor doesn't creep when one finger moves before the other.
data Hold { on_floor: Point, zoom: F64 }

var fingers = gestures.Pointers.new()
var hold: Hold? = none

pub live is_on = @fingers.count() > 0

pub fn press(event: PointerEvent) {
  if not event.touch or @fingers.count() == 2 { return }
  @fingers.press(event)
  @hold = none
}

pub fn move(event: PointerEvent) {
  claim never uses Storage

  motion = @fingers.move(event) else return
  if motion.pointer_count < 2 { return }
  middle = presses.from_pixels(point(motion.x, motion.y), event)
  from = middle - presses.from_pixels(point(motion.dx, motion.dy), event)
  last = @hold else Hold { on_floor: zooming.seen.on_floor(from), zoom: zooming.seen.zoom }
  held = Hold { ..last, zoom: last.zoom * motion.scale }
  @hold = held
  zooming.show(Viewport(held.zoom, held.on_floor, in_frame: middle))
}

pub fn release(event: PointerEvent) { @fingers.cancel(event) }

pub fn stop() { @fingers = gestures.Pointers.new() }
