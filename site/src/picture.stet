// Keeps the floor's canvas up to date.
import browser
import ./game
import ./lamp
import ./relief
import ./surface { Side }

// Every pixel is lit again when the lamp moves, so there are no more than the screen can use.
fn fitting_side(canvas: HTMLCanvasElement) -> Side {
  (F64(canvas.client_width) * window.device_pixel_ratio).to_int_clamped(640, 1008)
}

pub fn keep_painted(canvas: HTMLCanvasElement) {
  side = fitting_side(canvas)
  canvas.width = side
  canvas.height = side
  pen = canvas.get_context("2d") else return
  floor = relief.of_floor(game.yard.slabs, side)
  loop {
    light = lamp.light
    pen.put_image_data(ImageData(relief.picture(floor, light), side), 0, 0)
    await until lamp.light != light
    _ = await Window.next_frame()
  }
}
