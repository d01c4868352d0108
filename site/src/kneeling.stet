// The controls for a closer look, which stand beside a part of the panel.
import icons { Icon }
import ./buttons { IconButton }
import ./game
import ./lamp
import ./plane { floor_middle, floor_width }
import ./presses { Button }
import ./roots
import ./viewport { closest_zoom }
import ./zooming

pub view Kneeling(children: view()) {
  <div class="kneeling">
    children()
    if zooming.seen.is_zoomed() { <Plan/> }
    <div class="zoom-buttons" role="group" aria-label="Zoom">
      <IconButton
        label="Zoom in"
        disabled={zooming.seen.zoom == closest_zoom}
        on.click={zooming.zoom_in()}
      >
        <Icon name={icons.zoom_in}/>
      </IconButton>
      <IconButton
        label="Zoom out"
        disabled={not zooming.seen.is_zoomed()}
        on.click={zooming.zoom_out()}
      >
        <Icon name={icons.zoom_out}/>
      </IconButton>
    </div>
  </div>
}

// The whole floor in outline. It's told nothing of the roots but where the tree stands.
view Plan() {
  var pointer: Int? = none
  live seen = zooming.seen
  live tree = roots.entry(game.yard.branches)

  fn press(event: PointerEvent) {
    if presses.button_of(event) == Button.left and not presses.is_left_over(event) {
      @pointer = event.id
    }

    center_on(event)
  }

  fn center_on(event: PointerEvent) {
    if @pointer != event.id { return }
    if presses.is_held(event, :left) {
      zooming.slide(presses.place_in_frame(event), floor_middle)
    } else {
      @pointer = none
    }
  }

  <figure class="plan">
    <svg
      viewBox="0 0 {floor_width} {floor_width}"
      role="img"
      aria-label="A plan of the floor, with the view, the lamp and the tree"
      on.pointerdown={press(event)}
      on.pointermove={center_on(event)}
      on.pointerup={if @pointer == event.id { @pointer = none }}
      on.pointercancel={if @pointer == event.id { @pointer = none }}
    >
      <rect
        class="plan-view"
        x={@seen.corner.x}
        y={@seen.corner.y}
        width={@seen.width()}
        height={@seen.width()}
      />
      <circle class="plan-tree" cx={@tree.x} cy={@tree.y} r="2.6"/>
      <circle class="plan-lamp" cx={lamp.at.x} cy={lamp.at.y} r="1.6"/>
    </svg>
    <figcaption>"{(100.0 * @seen.zoom).round() / 100.0}×"</figcaption>
  </figure>
}
