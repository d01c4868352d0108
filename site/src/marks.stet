// Draws the chalk, and later each tile's verdict, on a clear canvas that lies over the floor.
import browser
import shading
import ./game
import ./mosaic { Tile }
import ./pens { Pen }
import ./plane { floor_width }
import ./scoring { Verdict }
import ./zooming

// The width of one speck of chalk, in the frame.
const grain_width = 3.3 / 60.0

pub fn follow_chalk(canvas: HTMLCanvasElement) {
  pen = pens.prepare(canvas, pens.fitting_side(canvas)) else return
  dust = chalk_dust(pen) else return
  loop {
    (drawn, seen) = (game.chalk, zooming.seen)
    pens.look_through(pen, seen)
    pen.clear_rect(0, 0, floor_width, floor_width)
    dust.set_transform(a: grain_width / seen.zoom, d: grain_width / seen.zoom)
    draw_chalk(pen, dust)
    await until game.chalk != drawn or zooming.seen != seen
    _ = await Window.next_frame()
  }
}

// The whole of each chalked tile is dusted, so that it's plain which ones will be judged.
fn draw_chalk(pen: Pen, dust: CanvasPattern) {
  pen.fill_style = dust
  for index in game.chalk {
    pens.outline(pen, game.yard.slabs[index].tile.corners)
    pen.fill()
  }
}

// Grainy hatching, in a pink that no stone has. The relief shows through it.
fn chalk_dust(pen: Pen) -> CanvasPattern? {
  side = 60
  var pixels = List<u8>()
  for pixel in 0..side * side {
    is_on_hatch = (pixel % side + pixel / side) % 6 < 3
    opacity = (if is_on_hatch { 130 } else { 10 }) + 125 * shading.random(pixel)
    pixels.extend([255, 140, 180, u8(opacity.to_int_clamped(0, 255))])
  }

  pens.pattern(pen, pixels, side, grain_width * F64(side))
}

pub fn show_verdicts(canvas: HTMLCanvasElement, verdicts: [Verdict]) {
  pen = pens.prepare(canvas, pens.fitting_side(canvas)) else return
  pen.line_cap = :round
  loop {
    seen = zooming.seen
    pens.look_through(pen, seen)
    pen.clear_rect(0, 0, floor_width, floor_width)
    draw_verdicts(pen, verdicts)
    await until zooming.seen != seen
    _ = await Window.next_frame()
  }
}

// Each verdict has a sign of its own as well as a color, for those who can't tell the colors apart.
fn draw_verdicts(pen: Pen, verdicts: [Verdict]) {
  for index, verdict in verdicts {
    tile = game.yard.slabs[index].tile
    match verdict {
      :found => stamp(pen, tile, "#6fe39a", "M -0.24 -0.06 L -0.08 0.12 L 0.18 -0.24", 0.13)
      :missed => stamp(pen, tile, "#ffd23f", "M 0 0 h 0.01", 0.32)
      :falsely_marked =>
        stamp(pen, tile, "#ff6161", "M -0.2 -0.2 L 0.2 0.2 M 0.2 -0.2 L -0.2 0.2", 0.13)
      :left_alone => continue
    }
  }
}

fn stamp(pen: Pen, tile: Tile, color: Str, sign: Str, thickness: F64) {
  pen.save()
  pen.translate(tile.center.x, tile.center.y)
  pen.stroke_style = "#14110f"
  pen.line_width = thickness + 0.16
  pen.stroke(Path2D(sign))
  pen.stroke_style = color
  pen.line_width = thickness
  pen.stroke(Path2D(sign))
  pen.restore()
}
