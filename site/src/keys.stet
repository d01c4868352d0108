// The page's shortcuts, the keys that work the tool in hand, and the help that lists them.
import browser
import widgets/dialog
import widgets/shortcuts { Command }
import ./drags
import ./game
import ./hand
import ./lamp
import ./pinch
import ./plane { Point, floor_middle, nearest_on_floor, point }
import ./roots
import ./strokes { stroke_radius }
import ./tools { Tool }
import ./zooming

type Order = pick(Tool) | undo | redo | zoom_in | zoom_out | help

const commands: List<Command<Order>> = [
  Command { id: Order.pick(:lamp), label: "Take the lamp", keys: "l" },
  Command { id: Order.pick(:chalk), label: "Take the chalk", keys: "c" },
  Command { id: Order.pick(:sponge), label: "Take the sponge", keys: "s" },
  Command { id: Order.undo, label: "Undo", keys: "mod+z" },
  Command { id: Order.redo, label: "Redo", keys: "mod+shift+z" },
  Command { id: Order.zoom_in, label: "Zoom in", keys: "plus" },
  Command { id: Order.zoom_out, label: "Zoom out", keys: "-" },
  Command { id: Order.help, label: "Show this help", keys: "?" },
]

// The help has no row for this. Many keyboards need Shift for a +, and the listener counts that.
const shifted_plus = Command { id: Order.zoom_in, label: "Zoom in", keys: "shift+plus" }

var listener = shortcuts.Listener()
var shows_help = false

// The tools are put away once the tiles are up.
live in_force =
  commands.filter(command => not game.is_lifted or command.id is :zoom_in | :zoom_out | :help)

pub fn press(event: KeyEvent) {
  slide_roots(event)
  order = @listener.press(event, @in_force + [shifted_plus]) else return
  match order {
    :pick(tool) => hand.choose(tool)
    :undo => game.undo_stroke()
    :redo => game.redo_stroke()
    :zoom_in => zooming.zoom_in()
    :zoom_out => zooming.zoom_out()
    :help => show_help()
  }

  // The arrow keys are likely to come next.
  if order is :pick(_) | :zoom_in | :zoom_out { Window.focus("floor") }
}

table step_of(key: Str) -> Point? {
  "ArrowLeft"  => point(-0.5, 0)
  "ArrowRight" => point(0.5, 0)
  "ArrowUp"    => point(0, -0.5)
  "ArrowDown"  => point(0, 0.5)
  " "          => point(0, 0)
  else         => none
}

// These make a key the browser's own, or a shortcut.
fn has_modifier(event: KeyEvent) -> Bool { event.ctrl or event.alt or event.meta }

// The chalk and the sponge touch the floor with Space, or while Shift is held. They go on from
// where the hand is, even on a new floor. They start at the tree if it's nowhere, as on a fresh
// page, or after a pinch or once the pointer has left the floor.
pub fn work_tool(event: KeyEvent) {
  if game.shows_roots or pinch.is_on or has_modifier(event) { return }
  step = (step_of(event.key) else return) * (1.0 / zooming.seen.zoom)
  event.prevent_default()
  if tools.in_hand == :lamp {
    lamp.move_to(lamp.at + step)
    zooming.reveal_place(lamp.at, stroke_radius)
    return
  }

  from = hand.tip else roots.entry(game.yard.branches)
  to = nearest_on_floor(from + step)
  hand.aim_by_keys(to)
  zooming.reveal_place(to, stroke_radius)
  if event.shift or event.key == " " { game.stroke(from, to, tools.in_hand == :sponge) }
}

// This is also for when the floor loses the focus, since it then won't hear the key come up.
pub fn release() {
  if not drags.is_on { game.end_stroke() }
}

// The roots have no tool to move, so there the arrows slide the view, wherever the focus is.
// They're left to a control that has a use for them.
fn slide_roots(event: KeyEvent) {
  claim never uses Storage

  if not game.shows_roots or not zooming.seen.is_zoomed() or has_modifier(event) { return }
  step = step_of(event.key) else return
  if event.key == " " or browser.event_of(event.handle)?.default_prevented == true { return }
  event.prevent_default()
  zooming.slide(zooming.seen.on_floor(floor_middle + step * 8.0), floor_middle)
}

pub fn show_help() { @shows_help = true }

pub view Help() {
  if @shows_help {
    <dialog.Dialog aria-label="How to play" on.close={@shows_help = false}>
      <div class="stack">
        <h2 tabindex="-1" autofocus>"How to play"</h2>
        <p>
          "Start at the tree, and follow its root outward. Circle each stretch with the lamp, "
          "since a root that points straight at the flame hardly shows. Watch for forks."
        </p>
        <p>
          "A root has to push a tile up by 0.3 mm to move it at all, and only a tile that has "
          "moved can be missed. Chalk over a deeper root still counts as found. Chalk on bare "
          "floor lowers your score."
        </p>
        <p>
          "Zoom in to chalk or wipe single tiles. Use the buttons, + and -, the wheel or a pinch. "
          "To slide the floor, use two fingers, drag with the right button, or press or drag on "
          "the small plan. Once the roots are uncovered, a plain drag or the arrow keys slide them."
        </p>
        <p>
          "On the floor, the arrow keys move whatever you're holding. Space chalks or wipes one "
          "spot, and Shift with an arrow draws a line."
        </p>
        <p>
          "In the notebook, Remove takes out a floor's row. An unfinished floor's chalk is washed "
          "off too. A lifted floor keeps its result, and can't be lifted again."
        </p>
        <shortcuts.Sheet commands={@in_force}/>
        <button on.click={@shows_help = false}>"Close"</button>
      </div>
    </dialog.Dialog>
  }
}
