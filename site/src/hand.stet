// Keeps track of where the hand is over the floor, and gives each of the pointer's events to a
// pinch or a drag.
import extra/gestures
import ./drags
import ./pinch
import ./plane { Point }
import ./presses { place_in_frame }
import ./tools { Tool }
import ./zooming

// When the view moves, the pointer stays where it is in the frame, and the keys' tool on the floor.
type Aim = by_pointer(in_frame: Point) | by_keys(on_floor: Point)

var aim: Aim? = none

// Where the hand is over the floor, whether or not it's pressing.
pub live tip = @aim.map(aim => match aim {
  :by_pointer(at) => zooming.seen.on_floor(at)
  :by_keys(at) => at
})

// Whether the hand is on the lamp or the floor itself, and not on the chalk or the sponge. The
// pointer can pick the lamp up whichever tool is chosen.
pub live is_grabbing = if drags.is_on {
  not drags.is_stroking
} else {
  tools.in_hand == :lamp or (@aim is some(:by_pointer(at)) and drags.is_on_lamp(at))
}

pub fn choose(chosen: Tool) {
  let_go()
  tools.pick(chosen)
}

// Unless a second finger starts a pinch, the first has the floor until it lifts, so that the second
// can't drag a line across it.
fn is_shut_out(event: PointerEvent) -> Bool { drags.is_on and not drags.is_by(event) }

pub fn press(event: PointerEvent) {
  if presses.is_left_over(event) { return }
  pinch.press(event)
  if pinch.is_on { return leave() }
  if is_shut_out(event) { return }
  grip = drags.grip_at(place_in_frame(event), presses.button_of(event)) else return
  let_go()
  pinch.land(event)
  drags.hold(grip, event)
  move(event)
}

pub fn move(event: PointerEvent) {
  if pinch.is_on { return pinch.move(event) }
  if is_shut_out(event) { return }
  pinch.track_landing(event)
  @aim = :by_pointer(place_in_frame(event))
  drags.move(event)
}

pub fn release(event: PointerEvent) {
  pinch.release(event)
  if drags.is_by(event) { let_go() }
}

pub fn turn_wheel(event: PointerEvent) {
  claim never uses Storage

  event.prevent_default()
  zooming.zoom_by(gestures.wheel(event, always_zooms: true).scale, place_in_frame(event))
}

pub fn aim_by_keys(on_floor: Point) { @aim = :by_keys(on_floor) }

// The hand is over no one place once the pointer has left the floor, or during a pinch.
pub fn leave() { @aim = none }

pub fn let_go() {
  pinch.stop()
  drags.stop()
}

// A button or a key that's let go in another window, or after the page has gone, is never reported.
task let_go_on_leaving {
  loop {
    await Window.wait_for(["blur", "pagehide"])
    let_go()
  }
}
