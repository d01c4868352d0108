// Day breaks, and the tiles over the roots fly up in a wave that spreads from the tree.
import browser
import shading { Rgb, rgb }
import ./courtyard { Courtyard }
import ./findings { Outcome }
import ./lighting { daylight }
import ./mosaic { Tile }
import ./pens { Pen }
import ./picture { Easel, Subject }
import ./plane { distance, ease, floor_width }
import ./relief { Relief }
import ./roots
import ./surface { Side }
import ./trench
import ./viewport { whole_floor }
import ./zooming

const seconds_before_first = 0.6
const seconds_in_flight = 0.7
const tiles_a_second = 20.0

data Flight { tile: Tile, starts: F64, spin: F64 }

table bark(outcome: Outcome) -> Rgb {
  :found    => rgb(0.78, 0.52, 0.24)
  :smudged  => rgb(0.15, 0.07, 0.36)
  :missed   => rgb(0.4, 0.11, 0.04)
  :too_deep => rgb(0.34, 0.3, 0.26)
}

pub fn uncovered(yard: Courtyard, outcomes: [Outcome]) -> Subject {
  :roots(trench.lifted_tiles(yard), outcomes.map(bark))
}

// This is drawn at 1×, so zooming in cuts it short.
pub fn uncover(easel: Easel, yard: Courtyard) {
  (pen, side) = (easel.pen, easel.side)
  lifted = trench.lifted_tiles(yard)
  whole = by_day(pen, relief.of_floor(yard.slabs, side, whole_floor), side) else return
  dug = by_day(pen, easel.whole, side) else return
  is_calm = Window.matches_media("(prefers-reduced-motion: reduce)")
  var flights = if is_calm { List<Flight>() } else { plan_flights(yard, lifted) }
  start = await Window.next_frame()
  loop {
    seconds = (await Window.next_frame() - start) / 1000.0
    flights.retain(flight => seconds < flight.starts + seconds_in_flight)
    pen.fill_style = dug
    pen.fill_rect(0, 0, floor_width, floor_width)
    pen.fill_style = whole
    for flight in flights { draw_flight(pen, flight, seconds) }

    if flights.is_empty() or zooming.seen.is_zoomed() { return }
  }
}

// A picture of the whole floor, to fill shapes with.
fn by_day(pen: Pen, floor: Relief, side: Side) -> CanvasPattern? {
  pens.pattern(pen, relief.picture(floor, daylight), side, floor_width)
}

// Those that leave first come last, so that they're drawn above the others.
fn plan_flights(yard: Courtyard, lifted: [Bool]) -> List<Flight> {
  var flights = List<Flight>()
  for index, slab in yard.slabs {
    if not lifted[index] { continue }
    spin = F64(shading.random(index)) - 0.5
    range = distance(slab.tile.center, roots.entry(yard.branches)) + 3.0 * spin
    flights.push(Flight {
      tile: slab.tile,
      starts: seconds_before_first + range / tiles_a_second,
      spin,
    })
  }

  flights.sorted_by(flight => -flight.starts)
}

fn draw_flight(pen: Pen, flight: Flight, seconds: F64) {
  progress = ease(0.0, seconds_in_flight, seconds - flight.starts)
  center = flight.tile.center
  pen.save()
  pen.global_alpha = 1.0 - ease(0.5, 1.0, progress)
  pen.translate(center.x + 2.0 * flight.spin * progress, center.y - 2.5 * progress)
  pen.rotate(4.0 * flight.spin * progress)
  pen.scale(1.0 + 0.7 * progress, 1.0 + 0.7 * progress)
  pen.translate(-center.x, -center.y)
  pens.outline(pen, flight.tile.corners)
  pen.fill()
  pen.restore()
}
