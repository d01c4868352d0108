// Keeps the canvases of the floor and of its uncovered roots up to date.
import browser
import shading { Rgb }
import ./game
import ./lamp
import ./lighting { Light, daylight }
import ./pens { Pen }
import ./relief { Relief }
import ./surface { Side }
import ./viewport { Viewport, whole_floor }
import ./zooming

// The tiles by lamplight, or the roots by day. `barks` has a color for each branch.
pub type Subject = tiles | roots(lifted: List<Bool>, barks: List<Rgb>)

fn Subject.model(self, side: Side, seen: Viewport) -> Relief {
  match self {
    :tiles => relief.of_floor(game.yard.slabs, side, seen)
    :roots(lifted, barks) =>
      relief.of_trench(game.yard.slabs, lifted, game.yard.branches, barks, side, seen)
  }
}

// A picture that's kept, to be stretched over the canvas while the view moves.
type Print { sheet: OffscreenCanvas, seen: Viewport, light: Light }

// `close` is the relief of the `modeled` view, which is the last one that was zoomed in and still.
pub type Easel {
  subject: Subject,
  pub readonly pen: Pen,
  pub readonly side: Side,
  pub readonly whole: Relief,
  close: Relief? = none,
  modeled: Viewport = whole_floor,
  prints: List<Print> = [],
}

pub fn Easel.on(canvas: HTMLCanvasElement, subject: Subject) -> Easel? {
  side = pens.fitting_side(canvas)
  Easel {
    subject,
    pen: try pens.prepare(canvas, side),
    side,
    whole: subject.model(side, whole_floor),
  }
}

pub fn keep_painted(take easel: Easel) {
  is_of_roots = easel.subject is :roots(_, _)
  loop {
    (light, seen) = (light_on(is_of_roots), zooming.seen)
    if is_due(is_of_roots, easel.modeled) { easel.model(seen) }
    easel.paint(light, seen)
    modeled = easel.modeled
    await until light_on(is_of_roots) != light
      or zooming.seen != seen
      or is_due(is_of_roots, modeled)
    _ = await Window.next_frame()
  }
}

fn light_on(is_of_roots: Bool) -> Light {
  if is_of_roots { daylight } else { lamp.light }
}

// Modeling a view takes several frames, so it waits until the view is still and the canvas shows.
fn is_due(is_of_roots: Bool, modeled: Viewport) -> Bool {
  seen = zooming.seen
  seen.is_zoomed()
    and seen == zooming.settled
    and seen != modeled
    and is_of_roots == game.shows_roots
}

fn Easel.model(edit self, seen: Viewport) {
  @close = @subject.model(@side, seen)
  @modeled = seen
  @prints.retain(it => it.seen == whole_floor)
}

fn Easel.paint(edit self, light: Light, seen: Viewport) {
  if seen == whole_floor or seen == @modeled {
    @pen.put_image_data(@lit(seen, light), 0, 0)
    return
  }

  pens.look_through(@pen, seen)
  @stretch(whole_floor, light)
  if @modeled != whole_floor { @stretch(copy @modeled, light) }
}

fn Easel.lit(self, seen: Viewport, light: Light) -> ImageData {
  if seen == whole_floor { return ImageData(relief.picture(@whole, light), @side) }
  close = @close else panic("a view is modeled before it's lit")
  ImageData(relief.close_up(close, @whole, light), @side)
}

// A picture's outermost pixels aren't lit, so they're left out.
fn Easel.stretch(edit self, seen: Viewport, light: Light) {
  @prints.retain(it => it.light == light)
  if not @prints.any(it => it.seen == seen) {
    sheet = OffscreenCanvas(@side, @side)
    (sheet.get_context("2d") else return).put_image_data(@lit(seen, light), 0, 0)
    @prints.push(Print { sheet, seen, light })
  }

  print = @prints.first_where(it => it.seen == seen) else panic("it has just been made")
  (inside, pixel) = (@side - 2, seen.width() / F64(@side))
  width = seen.width() - 2.0 * pixel
  @pen.draw_image(
    print.sheet,
    1,
    1,
    inside,
    inside,
    seen.corner.x + pixel,
    seen.corner.y + pixel,
    width,
    width,
  )
}
