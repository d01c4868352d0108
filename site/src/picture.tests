import test_tabs { open_blank_tab }
import ./courtyard { Courtyard, Plot }
import ./lighting { lamplight, shine }
import ./paving { pave }
import ./plane { floor_middle, point }
import ./player { color_on, drag_along, exact_lamp_place }

// paving.tests shows that every tile that can be missed alters the lit pixels. This shows that
// those are the pixels that a player gets, on a screen small enough to have the fewest of them.
test "the canvas shows a floor's faintest tile just as the tests light it" with test_tabs {
  set_time_limit(120s)
  yard = Courtyard(Plot { tree: :cypress, number: 38 })
  beds = yard.ground.beds
  faintest =
    beds.filter(bed => bed.is_raised()).min_by(bed => bed.rise()) else panic("none is raised")
  center = yard.slabs[beds.find(faintest) else panic("it came from there")].tile.center
  tab = open_blank_tab()
  tab.resize(600, 1000)
  tab.visit("/?tree=cypress&floor=38")
  drag_along(tab, [center + (floor_middle - center).normalize_or_zero() * 6.0])

  floor = pave(yard.slabs, List.filled(beds.size, false), 672)
  pixels = shine(floor, lamplight(exact_lamp_place(tab), 1.0))
  (x, y) = ((16.0 * center.x).to_int_clamped(12, 659), (16.0 * center.y).to_int_clamped(12, 659))
  for step in -12..=12 {
    for (column, row) in [(x + step, y), (x, y + step)] {
      shown = color_on(tab, ".tiles", point(F64(column) + 0.5, F64(row) + 0.5) / 16.0)
      at = 4 * (row * 672 + column)
      expect [Int(shown.r), Int(shown.g), Int(shown.b)] == pixels[at..at + 3].map(it => Int(it))
    }
  }
}
