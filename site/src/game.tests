import random
import test_tabs { css }
import ./plane { point }
import ./player { chalk_count, drag_along, open_floor }
import ./scoring { Chalk }
import ./stored { chalked_tiles, notebook_text, unfinished }
import ./strokes { tiles_along }

with test_tabs

type Move = draw | wipe | wash | undo | redo | reload

// A model of one tab's history. A step is the chalk from just before it and just after it.
data Steps { done: List<(Chalk, Chalk)> = [], undone: List<(Chalk, Chalk)> = [] }

// Gives each tile that differs between `from` and `to` the state that it has in `to`.
fn replayed(chalk: Chalk, from: Chalk, to: Chalk) -> Chalk {
  chalk.difference(from.difference(to)).union(to.difference(from))
}

test "whatever two tabs do on one floor, a move changes only its own tiles, and both tabs show it" {
  set_time_limit(180s)
  var rng = random.new(each(1..=3))
  var moves: List<Move> = [:draw, :draw, :draw, :wipe, :undo, :undo, :redo] + Move.all
  rng.shuffle(edit moves)
  floor = Courtyard(Plot {})
  tabs = [open_floor(), open_floor()]
  var model = Set<Int>(), histories = [Steps {}, Steps {}]
  for move in [Move.draw] + moves + [Move.draw] {
    which = rng.below(2)
    (tab, before) = (tabs[which], copy model)
    edit steps = histories[which]
    match move {
      :draw | :wipe => {
        from = point(F64(rng.between(1, 12)), F64(rng.between(1, 3)))
        to = from + point(8, 0)
        tab.press(if move == :draw { "c" } else { "s" })
        drag_along(tab, [from, to])
        touched = Set.of(tiles_along(floor, from, to).map(it => Int(it)))
        model = if move == :draw { model.union(touched) } else { model.difference(touched) }
      }
      :wash => {
        if not model.is_empty() { tab.click("Wash off") }
        model.clear()
      }
      :undo => {
        tab.press("ctrl+z")
        if steps.done.pop() is some((from, to)) {
          model = replayed(model, to, from)
          steps.undone.push((from, to))
        }
      }
      :redo => {
        tab.press("ctrl+shift+z")
        if steps.undone.pop() is some((from, to)) {
          model = replayed(model, from, to)
          steps.done.push((from, to))
        }
      }
      :reload => {
        tab.reload()
        steps = Steps {}
      }
    }

    if move is :draw | :wipe | :wash and model != before {
      steps = Steps { done: steps.done + [(before, model)] }
    }

    expect chalked_tiles(tab) == model.keys().sorted()
    expect tabs.map(chalk_count) == [model.size, model.size]
  }

  tabs[rng.below(2)].click("Lift the tiles")
  expect chalked_tiles(tabs[0]) == model.keys().sorted()
  for tab in tabs {
    expect tab.texts(css(".falsely-marked dd")) == ["{model.size}"]
  }
}

test "a tab that slept through another's chalking keeps that chalk, whatever it does next" {
  set_time_limit(120s)
  floor = Courtyard(Plot {})
  tab = open_floor()
  tab.press("c")
  drag_along(tab, [point(1, 1)])
  own = chalked_tiles(tab)
  others = tiles_along(floor, point(20, 1), point(30, 1)).map(it => Int(it))
  tab.store(:local, "notebook", notebook_text([unfinished(1, own + others)]), is_heard: false)
  button = each("Undo", "Wash off", "Lift the tiles")
  tab.click(button)
  expect chalked_tiles(tab)
    == (if button == "Lift the tiles" { own + others } else { others }).sorted()
}
