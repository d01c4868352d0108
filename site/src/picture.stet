// Keeps the floor's canvas up to date.
import browser
import ./game
import ./lamp
import ./pens
import ./relief

pub fn keep_painted(canvas: HTMLCanvasElement) {
  side = pens.fitting_side(canvas)
  pen = pens.prepare(canvas, side) else return
  floor = relief.of_floor(game.yard.slabs, side)
  loop {
    light = lamp.light
    pen.put_image_data(ImageData(relief.picture(floor, light), side), 0, 0)
    await until lamp.light != light
    _ = await Window.next_frame()
  }
}
