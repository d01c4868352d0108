// Turns what the pointer does on the floor into moves of the lamp, strokes of chalk and changes
// of the view.
import extra/gestures
import ./game
import ./lamp
import ./pinch
import ./plane { Point, distance, point }
import ./presses { Button, place_in_frame }
import ./zooming

pub table Tool | label: Str {
  lamp         | "Lamp"
  chalk        | "Chalk"
  sponge       | "Sponge"
}

// A lamp that's picked up keeps its `offset` from the pointer, so that it doesn't jump.
type Grip = on_lamp(offset: Point) | stroking | sliding

// `in_frame` and `on_floor` are where the pointer last was.
data Drag { pointer: Int, grip: Grip, in_frame: Point, on_floor: Point }

// A finger that could still be the first of a pinch, by where it landed and its latest event, and
// the lamp as it was before.
data Landing { pixel: Point, finger: PointerEvent, lamp_at: Point, lamp_had_moved: Bool }

// When the view moves, the pointer stays where it is in the frame, and the keys' tool on the floor.
type Aim = by_pointer(in_frame: Point) | by_keys(on_floor: Point)

// A finger that has moved this many pixels is drawing, and can't start a pinch.
const pinch_slack = 10.0

var picked = Tool.lamp

// Only the lamp is left once the tiles are up, even if it was another tab that lifted them.
pub live tool = if game.is_lifted { Tool.lamp } else { @picked }

var aim: Aim? = none
var drag: Drag? = none
var landing: Landing? = none

pub live is_dragging = @drag is not none

// Where the hand is over the floor, whether or not it's pressing.
pub live tip = @aim.map(aim => match aim {
  :by_pointer(at) => zooming.seen.on_floor(at)
  :by_keys(at) => at
})

// Whether the hand is on the lamp or the floor itself, and not on the chalk or the sponge. The
// pointer can pick the lamp up whichever tool is chosen.
pub live is_grabbing = match @drag {
  some(drag) => drag.grip != :stroking
  none => @tool == :lamp or (@aim is some(:by_pointer(at)) and is_on_lamp(at))
}

pub fn choose(chosen: Tool) {
  let_go()
  @picked = chosen
}

// The lamp's body lies below and to the right of its flame.
fn is_on_lamp(in_frame: Point) -> Bool {
  distance(in_frame, zooming.seen.in_frame(lamp.at) + point(0.8, 1.0)) < 2.3
}

// At 1× there's nowhere to slide, so the right button is left to the browser's menu.
fn grip_at(in_frame: Point, button: Button?) -> Grip? {
  if button == Button.right and zooming.seen.is_zoomed() { return Grip.sliding }
  if button != Button.left { return none }
  if game.shows_roots { return Grip.sliding }
  if is_on_lamp(in_frame) { return :on_lamp(lamp.at - zooming.seen.on_floor(in_frame)) }
  if @tool == :lamp { :on_lamp(point(0, 0)) } else { :stroking }
}

// Unless a second finger starts a pinch, the first has the floor until it lifts, so that the second
// can't drag a line across it.
pub fn press(event: PointerEvent) {
  if presses.is_left_over(event) { return }
  if event.touch and @landing is some(first) { start_pinch(copy first) }
  if pinch.is_on { return pinch.press(event) }
  if @drag is some(drag) and drag.pointer != event.id { return }
  in_frame = place_in_frame(event)
  grip = grip_at(in_frame, presses.button_of(event)) else return
  let_go()
  if event.touch {
    @landing = Landing {
      pixel: point(event.x, event.y),
      finger: event,
      lamp_at: lamp.at,
      lamp_had_moved: lamp.has_moved,
    }
  }

  @drag = Drag { pointer: event.id, grip, in_frame, on_floor: zooming.seen.on_floor(in_frame) }
  move(event)
}

// Whatever the first finger did is taken back.
fn start_pinch(first: Landing) {
  game.drop_stroke()
  lamp.put_back(first.lamp_at, first.lamp_had_moved)
  let_go()
  @aim = none
  pinch.press(first.finger)
}

pub fn move(event: PointerEvent) {
  if pinch.is_on { return pinch.move(event) }
  if @drag is some(drag) and drag.pointer != event.id { return }
  if edit @landing is some(first) {
    first.finger = event
    if distance(point(event.x, event.y), first.pixel) >= pinch_slack { @landing = none }
  }

  in_frame = place_in_frame(event)
  at = zooming.seen.on_floor(in_frame)
  @aim = :by_pointer(in_frame)
  last = @drag else return

  // A tool goes only as far as the left button does. The right one then takes over if it's down.
  if last.grip != :sliding and not presses.is_held(event, :left) {
    let_go()
    if presses.is_held(event, :right) and grip_at(in_frame, Button.right) is some(grip) {
      @drag = Drag { ..last, grip, in_frame, on_floor: at }
    }

    return
  }

  // If the view has moved the floor from under the pointer, the tool would jump across the gap.
  if distance(zooming.seen.in_frame(last.on_floor), last.in_frame) > 0.5 {
    let_go()
    return
  }

  if last.grip == :sliding { zooming.slide(last.on_floor, in_frame) } else { drag_tool(last, at) }
  @drag = Drag { ..last, in_frame, on_floor: zooming.seen.on_floor(in_frame) }
}

fn drag_tool(last: Drag, to: Point) {
  if last.grip is :on_lamp(offset) {
    lamp.move_to(to + offset)
  } else {
    game.stroke(last.on_floor, to, @tool == :sponge)
  }
}

pub fn turn_wheel(event: PointerEvent) {
  claim never uses Storage

  event.prevent_default()
  zooming.zoom_by(gestures.wheel(event, always_zooms: true).scale, place_in_frame(event))
}

pub fn release(event: PointerEvent) {
  pinch.release(event)
  if @drag?.pointer == event.id { let_go() }
}

pub fn aim_by_keys(on_floor: Point) { @aim = :by_keys(on_floor) }

pub fn leave() { @aim = none }

pub fn let_go() {
  @drag = none
  @landing = none
  pinch.stop()
  game.end_stroke()
}

// A button or a key that's let go in another window, or after the page has gone, is never reported.
task let_go_on_leaving {
  loop {
    await Window.wait_for(["blur", "pagehide"])
    let_go()
  }
}
