// One pointer that's dragged on the floor. It carries the lamp, makes a stroke or slides the view.
import ./game
import ./lamp
import ./plane { Point, distance, point }
import ./presses { Button, place_in_frame }
import ./tools
import ./zooming

// A lamp that's picked up keeps its `offset` from the pointer, so that it doesn't jump.
pub type Grip = on_lamp(offset: Point) | stroking | sliding

// `in_frame` and `on_floor` are where the pointer last was.
data Drag { pointer: Int, grip: Grip, in_frame: Point, on_floor: Point }

var drag: Drag? = none

pub live is_on = @drag is not none
pub live is_stroking = @drag?.grip == Grip.stroking

pub fn is_by(event: PointerEvent) -> Bool { @drag?.pointer == event.id }

// The lamp's body lies below and to the right of its flame.
pub fn is_on_lamp(in_frame: Point) -> Bool {
  distance(in_frame, zooming.seen.in_frame(lamp.at) + point(0.8, 1.0)) < 2.3
}

// What a press takes hold of. At 1× there's nowhere to slide, so the right button is left to the
// browser's menu.
pub fn grip_at(in_frame: Point, button: Button?) -> Grip? {
  if button == Button.right and zooming.seen.is_zoomed() { return Grip.sliding }
  if button != Button.left { return none }
  if game.shows_roots { return Grip.sliding }
  if is_on_lamp(in_frame) { return :on_lamp(lamp.at - zooming.seen.on_floor(in_frame)) }
  if tools.in_hand == :lamp { :on_lamp(point(0, 0)) } else { :stroking }
}

// Starts a drag from where the pointer is, or takes note of how far one has got.
pub fn hold(grip: Grip, event: PointerEvent) {
  in_frame = place_in_frame(event)
  @drag = Drag { pointer: event.id, grip, in_frame, on_floor: zooming.seen.on_floor(in_frame) }
}

pub fn move(event: PointerEvent) {
  last = @drag else return
  if has_lost_its_button(last, event) {
    stop()
    pass_to_right_button(event)
  } else if has_lost_its_place(last) {
    stop()
  } else {
    follow(last, place_in_frame(event))
    hold(last.grip, event)
  }
}

// A tool goes only as far as the left button does.
fn has_lost_its_button(last: Drag, event: PointerEvent) -> Bool {
  last.grip != :sliding and not presses.is_held(event, :left)
}

// If the view has moved the floor from under the pointer, a tool would jump across the gap.
fn has_lost_its_place(last: Drag) -> Bool {
  distance(zooming.seen.in_frame(last.on_floor), last.in_frame) > 0.5
}

// If the right button is still down, it acts as if it had just been pressed.
fn pass_to_right_button(event: PointerEvent) {
  if not presses.is_held(event, :right) { return }
  if grip_at(place_in_frame(event), Button.right) is some(grip) { hold(grip, event) }
}

fn follow(last: Drag, in_frame: Point) {
  if last.grip == :sliding { return zooming.slide(last.on_floor, in_frame) }
  drag_tool(last, zooming.seen.on_floor(in_frame))
}

fn drag_tool(last: Drag, to: Point) {
  if last.grip is :on_lamp(offset) {
    lamp.move_to(to + offset)
  } else {
    game.stroke(last.on_floor, to, tools.in_hand == :sponge)
  }
}

pub fn stop() {
  @drag = none
  game.end_stroke()
}
