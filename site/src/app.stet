import browser
import site
import ./courtyard { Courtyard, Plot }
import ./lighting
import ./plane { floor_middle, floor_width, point }
import ./relief

const config = site.Config { base: "./", wasm: ["site/src/relief"] }
const side = 1008

var yard = Courtyard(Plot {})
var lamp = floor_middle

fn keep_lit(canvas: HTMLCanvasElement) {
  pen = canvas.get_context("2d") else return
  floor = relief.of_floor(@yard.slabs, side)
  loop {
    lit_from = @lamp
    pixels = relief.picture(floor, lighting.lamplight(lit_from, 1.0))
    pen.put_image_data(ImageData(pixels, side), 0, 0)
    await until @lamp != lit_from
    _ = await Window.next_frame()
  }
}

view Page() {
  <canvas
    width={side}
    height={side}
    role="img"
    aria-label="A mosaic"
    on.pointermove={@lamp = point(event.x, event.y) * (floor_width / event.width)}
    on.mount={await keep_lit(element)}
  ></canvas>
}
