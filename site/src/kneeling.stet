// The controls for a closer look, which stand beside a part of the panel.
import icons { Icon }
import ./buttons { IconButton }
import ./viewport { closest_zoom }
import ./zooming

pub view Kneeling(children: view()) {
  <div class="kneeling">
    children()
    <div class="zoom-buttons" role="group" aria-label="Zoom">
      <IconButton
        label="Zoom in"
        disabled={zooming.seen.zoom == closest_zoom}
        on.click={zooming.zoom_in()}
      >
        <Icon name={icons.zoom_in}/>
      </IconButton>
      <IconButton
        label="Zoom out"
        disabled={not zooming.seen.is_zoomed()}
        on.click={zooming.zoom_out()}
      >
        <Icon name={icons.zoom_out}/>
      </IconButton>
    </div>
  </div>
}
