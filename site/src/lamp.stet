// Where the lamp stands, and how it looks.
import ./game
import ./lighting
import ./plane { Point, floor_middle, floor_width, nearest_on_floor }

pub var at = first_place()
pub var has_moved = false

// The flame's height above the floor.
var millimeters = 25

pub live light = lighting.lamplight(@at, F64(@millimeters) / 25.0)

// The lamp starts to one side of the main root, so that there's a clue in the first picture.
fn first_place() -> Point {
  nodes = game.yard.branches[0].nodes
  node = nodes[nodes.size / 3]
  aside = (floor_middle - nodes[0].at).normalize_or_zero().perpendicular() * 8.0
  (node.at + aside).map(it => it.clamp(5.0, floor_width - 5.0))
}

pub fn reset() { @at = first_place() }

pub fn move_to(place: Point) {
  @at = nearest_on_floor(place)
  @has_moved = true
}

pub fn put_back(place: Point, had_moved: Bool) {
  @at = place
  @has_moved = had_moved
}

// A clay oil lamp from above, with its flame at the origin.
pub view Lamp() {
  <g class="lamp">
    <radialGradient id="halo">
      <stop offset="0" stop-color="#fff3cf" stop-opacity="0.95"/>
      <stop offset="0.3" stop-color="#ffc566" stop-opacity="0.4"/>
      <stop offset="1" stop-color="#ff9d3c" stop-opacity="0"/>
    </radialGradient>
    <linearGradient id="clay" gradientUnits="userSpaceOnUse" x1="0" y1="0" x2="3.4" y2="0">
      <stop offset="0" stop-color="#f0a868"/>
      <stop offset="1" stop-color="#6e3318"/>
    </linearGradient>
    <g transform="rotate(50)">
      <ellipse class="lamp-shadow" cx="2.2" rx="1.6" ry="1.3"/>
      <circle cx="2.95" r="0.42" fill="none" stroke="url(#clay)" stroke-width="0.24"/>
      <path
        class="lamp-body"
        fill="url(#clay)"
        d="M 0 -0.4 Q 0.7 -0.4 1.1 -0.87 A 1.05 1.05 0 1 1 1.1 0.87 Q 0.7 0.4 0 0.4 A 0.4 0.4 0 0 1 0 -0.4"
      />
      <circle class="lamp-body" cx="1.7" r="0.68" fill="#0002"/>
      <circle cx="1.7" r="0.2" fill="#2a1208"/>
    </g>
    <g class="flame">
      <circle r="2.4" fill="url(#halo)"/>
      <path
        fill="#fffbe8"
        d="M 0 -0.85 Q 0.5 -0.1 0.22 0.18 Q 0 0.36 -0.22 0.18 Q -0.5 -0.1 0 -0.85"
      />
    </g>
    if not @has_moved { <text class="caption" y="-2">"Drag me"</text> }
  </g>
}

pub view HeightSlider() {
  <label class="lamp-height">
    "Lamp height"
    <input type="range" min="15" max="120" step="5" value={edit @millimeters}/>
  </label>
}
