// What this tab has in view. It's never saved.
import ./plane { Point, floor_middle }
import ./viewport { Viewport, whole_floor }

pub var seen = whole_floor

// This catches up with `seen` once that has stopped moving.
pub var settled = whole_floor

// A slow device can take longer than the wait over one frame, so this waits for a frame as well.
task settle {
  run while @settled != @seen
  restart on @seen

  await sleep(80ms)
  _ = await Window.next_frame()
  @settled = @seen
}

pub fn show(chosen: Viewport) {
  claim never uses Storage

  @seen = chosen
}

pub fn reset() { show(whole_floor) }

pub fn zoom_in() { zoom_by(2.0, floor_middle) }
pub fn zoom_out() { zoom_by(0.5, floor_middle) }

pub fn zoom_by(factor: F64, in_frame: Point) {
  claim never uses Storage

  @seen = @seen.zoomed(factor, in_frame)
}

// Slides a place on the floor to a place in the frame.
pub fn slide(on_floor: Point, in_frame: Point) {
  claim never uses Storage

  @seen = Viewport(@seen.zoom, on_floor, in_frame: in_frame)
}

// `reach` is how much of the frame to show all round it.
pub fn reveal_place(at: Point, reach: F64) {
  claim never uses Storage

  @seen = @seen.revealing(at, reach / @seen.zoom)
}
