// Reads a pointer's event for the floor or the plan: where it is, which buttons it has, and whether
// it was meant for them or only landed there.
import browser
import ./plane { Point, distance, floor_width, point }

// Each button's `number` in a press, and its `bit` among those that are held.
pub table Button | number: Int | bit: Int {
  left           | 0           | 1
  right          | 2           | 2
}

// Where a press ended in the window, in pixels, and when, in milliseconds.
data Click { at: Point, time: F64 }

// The two halves of a double click are this close. Those of a tap can be further apart.
const double_click_time = 500.0
const mouse_slack = 8.0
const finger_slack = 24.0

// The latest press on anything else, such as a dialog that may since have gone.
var elsewhere: Click? = none

// This listens to the whole document, since Stet's notices are outside the page's own elements.
task watch_presses {
  document.on_pointerup(event => {
    if event.target?.as<Element>()?.closest(".floor, .plan") is none {
      // In a page test, the browser's own event isn't stamped by the page's clock.
      time = window.performance.now()
      @elsewhere = Click { at: point(event.client_x, event.client_y), time }
    }
  })
}

// Whether this is the rest of a double click or tap that began on something else.
pub fn is_left_over(event: PointerEvent) -> Bool {
  first = @elsewhere else return false
  slack = if event.touch or event.pen { finger_slack } else { mouse_slack }
  event.time_stamp - first.time < double_click_time
    and distance(point(event.client_x, event.client_y), first.at) < slack
}

// The button that made a press. It's none for one that the game has no use for.
pub fn button_of(event: PointerEvent) -> Button? {
  Button.all.first_where(it => it.number == event.button)
}

// A browser reports a press only for the first button down, and a release only for the last one up.
// Any others come as moves. A finger or a pen that's touching counts as the left button.
pub fn is_held(event: PointerEvent, button: Button) -> Bool {
  mouse = browser.event_of(event.handle)?.as<MouseEvent>() else panic("the event is over")
  (mouse.buttons & button.bit) != 0
}

pub fn place_in_frame(event: PointerEvent) -> Point { from_pixels(point(event.x, event.y), event) }

// A place or a move in the frame that had this event, from its size in pixels.
pub fn from_pixels(pixels: Point, event: PointerEvent) -> Point {
  pixels * (floor_width / event.width)
}
