// Keeps the floor's canvas up to date.
import browser
import ./game
import ./lamp
import ./lighting { Light }
import ./pens { Pen }
import ./relief { Relief }
import ./surface { Side }
import ./viewport { Viewport, whole_floor }
import ./zooming

// A picture that's kept, to be stretched over the canvas while the view moves.
type Print { sheet: OffscreenCanvas, seen: Viewport, light: Light }

// `close` is the relief of the `modeled` view, which is the last one that was zoomed in and still.
type Easel {
  pen: Pen,
  side: Side,
  whole: Relief,
  close: Relief? = none,
  modeled: Viewport = whole_floor,
  prints: List<Print> = [],
}

pub fn keep_painted(canvas: HTMLCanvasElement) {
  side = pens.fitting_side(canvas)
  pen = pens.prepare(canvas, side) else return
  var easel = Easel { pen, side, whole: relief.of_floor(game.yard.slabs, side, whole_floor) }
  loop {
    (light, seen) = (lamp.light, zooming.seen)
    if is_due(easel.modeled) {
      easel.close = relief.of_floor(game.yard.slabs, side, seen)
      easel.modeled = seen
      easel.prints.retain(it => it.seen == whole_floor)
    }

    easel.paint(light, seen)
    modeled = easel.modeled
    await until lamp.light != light or zooming.seen != seen or is_due(modeled)
    _ = await Window.next_frame()
  }
}

// Modeling a view takes several frames, so it waits for the view to stop moving.
fn is_due(modeled: Viewport) -> Bool {
  zooming.seen.is_zoomed() and zooming.settled == zooming.seen and modeled != zooming.seen
}

fn Easel.paint(edit self, light: Light, seen: Viewport) {
  if seen == whole_floor or seen == @modeled {
    @pen.put_image_data(@lit(seen, light), 0, 0)
    return
  }

  pens.look_through(@pen, seen)
  @stretch(whole_floor, light)
  if @modeled != whole_floor { @stretch(copy @modeled, light) }
}

fn Easel.lit(self, seen: Viewport, light: Light) -> ImageData {
  if seen == whole_floor { return ImageData(relief.picture(@whole, light), @side) }
  close = @close else panic("a view is modeled before it's lit")
  ImageData(relief.close_up(close, @whole, light), @side)
}

// A picture's outermost pixels aren't lit, so they're left out.
fn Easel.stretch(edit self, seen: Viewport, light: Light) {
  @prints.retain(it => it.light == light)
  if not @prints.any(it => it.seen == seen) {
    sheet = OffscreenCanvas(@side, @side)
    (sheet.get_context("2d") else return).put_image_data(@lit(seen, light), 0, 0)
    @prints.push(Print { sheet, seen, light })
  }

  print = @prints.first_where(it => it.seen == seen) else panic("it has just been made")
  (inside, pixel) = (@side - 2, seen.width() / F64(@side))
  width = seen.width() - 2.0 * pixel
  @pen.draw_image(
    print.sheet,
    1,
    1,
    inside,
    inside,
    seen.corner.x + pixel,
    seen.corner.y + pixel,
    width,
    width,
  )
}
