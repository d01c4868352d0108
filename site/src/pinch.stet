// Two fingers that zoom and slide the floor. The pinch is on until both have lifted.
import extra/gestures
import ./drags
import ./game
import ./lamp
import ./plane { Point, distance, point }
import ./presses
import ./viewport { Viewport }
import ./zooming

// A finger that could still be the first of a pinch, by where it landed and its latest event, and
// the lamp as it was before.
data Landing { pixel: Point, finger: PointerEvent, lamp_at: Point, lamp_had_moved: Bool }

// The place that's held between the fingers, and the zoom that their spread asks for. Neither is
// cut back at the view's limits, so the floor doesn't creep when one finger moves before the other.
data Hold { on_floor: Point, zoom: F64 }

// A finger that has moved this many pixels is drawing, and can't start a pinch.
const slack = 10.0

var landing: Landing? = none
var fingers = gestures.Pointers.new()
var hold: Hold? = none

pub live is_on = @fingers.count() > 0

// A finger starts to drag as soon as it lands, so this notes what a pinch would have to put back.
pub fn land(event: PointerEvent) {
  if not event.touch { return }
  @landing = Landing {
    pixel: point(event.x, event.y),
    finger: event,
    lamp_at: lamp.at,
    lamp_had_moved: lamp.has_moved,
  }
}

pub fn track_landing(event: PointerEvent) {
  edit first = @landing else return
  first.finger = event
  if distance(point(event.x, event.y), first.pixel) >= slack { @landing = none }
}

// A finger starts a pinch if another has only just begun its drag, or else joins one that's on.
pub fn press(event: PointerEvent) {
  if not event.touch { return }
  if drags.is_on and @landing.take() is some(first) { start(first) }
  if @is_on { add_finger(event) }
}

// Whatever the first finger did is taken back.
fn start(first: Landing) {
  game.drop_stroke()
  lamp.put_back(first.lamp_at, first.lamp_had_moved)
  drags.stop()
  add_finger(first.finger)
}

fn add_finger(event: PointerEvent) {
  if @fingers.count() == 2 { return }
  @fingers.press(event)
  @hold = none
}

pub fn move(event: PointerEvent) {
  claim never uses Storage

  motion = @fingers.move(event) else return
  if motion.pointer_count < 2 { return }
  middle = presses.from_pixels(point(motion.x, motion.y), event)
  from = middle - presses.from_pixels(point(motion.dx, motion.dy), event)
  last = @hold else Hold { on_floor: zooming.seen.on_floor(from), zoom: zooming.seen.zoom }
  held = Hold { ..last, zoom: last.zoom * motion.scale }
  @hold = held
  zooming.show(Viewport(held.zoom, held.on_floor, in_frame: middle))
}

pub fn release(event: PointerEvent) { @fingers.cancel(event) }

pub fn stop() {
  @landing = none
  @fingers = gestures.Pointers.new()
}
