// The floor and all that stands on it.
import browser
import ./excavation { Excavation }
import ./game
import ./hand
import ./keys
import ./lamp { Lamp }
import ./marks
import ./picture { Easel }
import ./plane { Point, floor_middle, nearest_on_floor }
import ./roots
import ./strokes { stroke_radius }
import ./zooming

pub view Stage() {
  <div class="stage">
    <div
      id="floor"
      class="floor"
      role="application"
      aria-label="The floor. The arrow keys move what you hold, and Space or Shift uses it."
      tabindex="0"
      class.by-day={game.shows_roots}
      class.zoomed={zooming.seen.is_zoomed()}
      class.grabs={hand.is_grabbing}
      on.pointerdown={hand.press(event)}
      on.pointermove={hand.move(event)}
      on.pointerup={hand.release(event)}
      on.pointercancel={hand.release(event)}
      on.pointerleave={hand.leave()}
      on.wheel={hand.turn_wheel(event)}
      on.contextmenu={if zooming.seen.is_zoomed() { event.prevent_default() }}
      on.keydown={keys.work_tool(event)}
      on.keyup={keys.release()}
      on.blur={keys.release()}
    >
      <Trunk/>
      <canvas
        class="tiles"
        role="img"
        aria-label="A mosaic called {game.yard.plot.scene().title}"
        on.mount={await picture.keep_painted(Easel.on(element, :tiles) else return)}
      ></canvas>
      if game.outcome is some(report) {
        // These are given one result, so they start over if another tab's result replaces this one.
        <canvas
          key={report.verdicts}
          class="marks"
          on.mount={await marks.show_verdicts(element, copy report.verdicts)}
        ></canvas>
        <Excavation key={report.verdicts} report={report}/>
      } else {
        <canvas class="marks" on.mount={await marks.follow_chalk(element)}></canvas>
      }
      if not game.shows_roots {
        <Standing at={lamp.at}><Lamp/></Standing>
      }
      if hand.tip is some(tip) and not hand.is_grabbing {
        <Standing at={tip}><circle class="tip" r={stroke_radius}/></Standing>
      }
    </div>
  </div>
}

// Draws something at a place on the floor, at the same size on the screen whatever the zoom. It may
// overhang the frame, unless that place is out of view.
view Standing(at: Point, children: view()) {
  live seen = zooming.seen

  <svg
    viewBox="{@seen.corner.x} {@seen.corner.y} {@seen.width()} {@seen.width()}"
    class.clipped={@seen.is_zoomed() and not @seen.shows(at)}
    aria-hidden="true"
  >
    <g transform="translate({at.x} {at.y})">
      <g transform="scale({1.0 / @seen.zoom})">children()</g>
    </g>
  </svg>
}

// The tree stands just outside the mosaic, where its main root goes under.
view Trunk() {
  live at = nearest_on_floor(roots.entry(game.yard.branches))
  live outward = @at - floor_middle
  live quarter_turns = (@outward.y.atan2(@outward.x).to_degrees() / 90.0).round()

  <Standing at={@at}>
    <g transform="rotate({90.0 * @quarter_turns})">
      for angle in [-78, -52, 54, 80] {
        <path
          class="leaf"
          transform="rotate({angle}) translate({if angle.abs() > 60 { 1.5 } else { 0.3 }} 0)"
          d="M 0 0 Q 1.4 -1.2 2.8 0 Q 1.4 1.2 0 0 H 2.2"
        />
      }
      <circle class="bark" r="1.7"/>
      for ring in [3, 2, 1] { <circle class="wood" r={0.45 * F64(ring)}/> }
    </g>
  </Standing>
}
