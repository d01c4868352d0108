// What the floor's canvases have in common.
import browser
import ./plane { Point }
import ./surface { Side }
import ./viewport { Viewport, whole_floor }

pub type Pen = CanvasRenderingContext2D

// Every pixel is lit again when the lamp moves, so there are no more than the screen can use.
pub fn fitting_side(canvas: HTMLCanvasElement) -> Side {
  (F64(canvas.client_width) * window.device_pixel_ratio).to_int_clamped(672, 1008)
}

// Sizes a canvas, and gives a pen that draws on it in the floor's units.
pub fn prepare(canvas: HTMLCanvasElement, side: Side) -> Pen? {
  canvas.width = side
  canvas.height = side
  pen = try canvas.get_context("2d")
  look_through(pen, whole_floor)
  pen
}

pub fn look_through(pen: Pen, seen: Viewport) {
  scale = F64(pen.canvas.width) / seen.width()
  pen.set_transform(scale, 0, 0, scale, -scale * seen.corner.x, -scale * seen.corner.y)
}

pub fn outline(pen: Pen, corners: [Point]) {
  pen.begin_path()
  for corner in corners { pen.line_to(corner.x, corner.y) }

  pen.close_path()
}

// A fill that repeats a square picture, which is `side` pixels and `width` units across.
pub fn pattern(pen: Pen, pixels: [u8], side: Int, width: F64) -> CanvasPattern? {
  swatch = OffscreenCanvas(side, side)
  (try swatch.get_context("2d")).put_image_data(ImageData(pixels, side), 0, 0)
  fill = try pen.create_pattern(swatch, "repeat")
  fill.set_transform(a: width / F64(side), d: width / F64(side))
  fill
}
