// What the floor's canvases have in common.
import browser
import ./plane { Point, floor_width }
import ./surface { Side }

pub type Pen = CanvasRenderingContext2D

// Every pixel is lit again when the lamp moves, so there are no more than the screen can use.
pub fn fitting_side(canvas: HTMLCanvasElement) -> Side {
  (F64(canvas.client_width) * window.device_pixel_ratio).to_int_clamped(672, 1008)
}

// Sizes a canvas, and gives a pen that draws on it in the floor's units.
pub fn prepare(canvas: HTMLCanvasElement, side: Side) -> Pen? {
  canvas.width = side
  canvas.height = side
  pen = try canvas.get_context("2d")
  pen.scale(F64(side) / floor_width, F64(side) / floor_width)
  pen
}

pub fn outline(pen: Pen, corners: [Point]) {
  pen.begin_path()
  for corner in corners { pen.line_to(corner.x, corner.y) }

  pen.close_path()
}

// A fill that repeats a square picture, which is `side` pixels and `width` units across.
pub fn pattern(pen: Pen, pixels: [u8], side: Int, width: F64) -> CanvasPattern? {
  swatch = OffscreenCanvas(side, side)
  (try swatch.get_context("2d")).put_image_data(ImageData(pixels, side), 0, 0)
  fill = try pen.create_pattern(swatch, "repeat")
  fill.set_transform(a: width / F64(side), d: width / F64(side))
  fill
}
