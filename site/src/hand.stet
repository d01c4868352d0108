// Turns what the pointer and the keys do on the floor into moves of the lamp and strokes of chalk.
import ./game
import ./lamp
import ./plane { Point, distance, floor_width, nearest_on_floor, point }
import ./roots

pub table Tool | label: Str {
  lamp         | "Lamp"
  chalk        | "Chalk"
  sponge       | "Sponge"
}

// A lamp that's picked up keeps its `offset` from the pointer, so that it doesn't jump.
type Grip = on_lamp(offset: Point) | stroking(last: Point)
data Drag { pointer: Int, grip: Grip }

var picked = Tool.lamp

// Only the lamp is left once the tiles are up, even if it was another tab that lifted them.
pub live tool = if game.is_lifted { Tool.lamp } else { @picked }

// Where the hand is over the floor, whether or not it's pressing.
pub var tip: Point? = none

var drag: Drag? = none
var is_using_keys = false

// The pointer can pick the lamp up whichever tool is chosen.
pub live reaches_for_lamp = match @drag {
  some(drag) => drag.grip is :on_lamp(_)
  none => @tool == :lamp or (not @is_using_keys and @tip is some(tip) and is_on_lamp(tip))
}

pub fn choose(chosen: Tool) {
  let_go()
  @picked = chosen
}

fn place_of(event: PointerEvent) -> Point { point(event.x, event.y) * (floor_width / event.width) }

// The lamp's body lies below and to the right of its flame.
fn is_on_lamp(at: Point) -> Bool { distance(at, lamp.at + point(0.8, 1.0)) < 2.3 }

fn grip_at(at: Point) -> Grip {
  if is_on_lamp(at) { return :on_lamp(lamp.at - at) }
  if @tool == :lamp { :on_lamp(point(0, 0)) } else { :stroking(at) }
}

// The first finger has the floor until it lifts, so a second one can't drag a line across it.
pub fn press(event: PointerEvent) {
  if event.button != 0 or (@drag is some(drag) and drag.pointer != event.id) { return }
  let_go()
  @drag = Drag { pointer: event.id, grip: grip_at(place_of(event)) }
  move(event)
}

pub fn move(event: PointerEvent) {
  if @drag is some(drag) and drag.pointer != event.id { return }
  at = place_of(event)
  @tip = at
  @is_using_keys = false
  match @drag?.grip {
    some(:on_lamp(offset)) => lamp.move_to(at + offset)
    some(:stroking(last)) => {
      game.stroke(last, at, @tool == :sponge)
      @drag = Drag { pointer: event.id, grip: :stroking(at) }
    }
    none => return
  }
}

pub fn release(event: PointerEvent) {
  if @drag?.pointer == event.id { let_go() }
}

pub fn leave() { @tip = none }

table step_of(key: Str) -> Point? {
  "ArrowLeft"  => point(-0.5, 0)
  "ArrowRight" => point(0.5, 0)
  "ArrowUp"    => point(0, -0.5)
  "ArrowDown"  => point(0, 0.5)
  " "          => point(0, 0)
  else         => none
}

// The chalk starts at the tree. It touches the floor with Space, or while Shift is held.
pub fn press_key(event: KeyEvent) {
  if game.shows_roots or event.ctrl or event.alt or event.meta { return }
  step = step_of(event.key) else return
  event.prevent_default()
  if @tool == :lamp {
    lamp.move_to(lamp.at + step)
    return
  }

  from = @tip else roots.entry(game.yard.branches)
  to = nearest_on_floor(from + step)
  @tip = to
  @is_using_keys = true
  if event.shift or event.key == " " { game.stroke(from, to, @tool == :sponge) }
}

// This is also for when the floor loses the focus, since it then won't hear the key come up.
pub fn release_key() {
  if @drag is none { game.end_stroke() }
}

pub fn let_go() {
  @drag = none
  game.end_stroke()
}

// A button or a key that's let go in another window, or after the page has gone, is never reported.
task let_go_on_leaving {
  loop {
    await Window.wait_for(["blur", "pagehide"])
    let_go()
  }
}
