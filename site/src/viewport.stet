// Which part of the map the window shows. The map always covers the window, and in a tall window
// it's turned, so that the glacier flows down the screen.
import shading { Camera2d, Quad, Vec2, vec2 }
import extra/gestures { Motion }
import extra/zoomable/zoom as zooming { Extent, Zoom }
import ./grid

pub const most_zoom = 4.0

// The sizes are in CSS pixels.
pub data Viewport { width: F64 = 1280.0, height: F64 = 800.0, zoom: Zoom = Zoom() }

// What a shader needs of a Viewport. `east` is the way that east points on the screen, and the
// camera's units are cells that have been turned that way.
pub data Lens { camera: Camera2d, east: Vec2, cells_per_pixel: F32 }

fn Viewport.is_tall(self) -> Bool { @height > @width }

// The map's width and height on the screen, in cells.
fn Viewport.map_size(self) -> Vec2 {
  if @is_tall() { vec2(grid.rows, grid.columns) } else { grid.size }
}

// The pixels across one cell, before any zoom.
fn Viewport.fit(self) -> F64 {
  max(@width / F64(@map_size().x), @height / F64(@map_size().y))
}

// Pans and zooms with a gesture.
pub fn Viewport.follow(edit self, motion: Motion) {
  across = Extent(@width, F64(@map_size().x) * @fit())
  down = Extent(@height, F64(@map_size().y) * @fit())
  @zoom.follow(motion, across, down, most_zoom)
}

pub fn Viewport.lens(self) -> Lens {
  cells_per_pixel = F32(1.0 / (@fit() * @zoom.scale))
  size = vec2(F32(@width), F32(@height)) * cells_per_pixel
  middle = vec2(F32(@zoom.x), F32(@zoom.y)) * @map_size()
  corner = (middle - size / 2).min(@map_size() - size).max(Vec2.zero())
  (origin, east) = if @is_tall() {
    (vec2(-grid.rows, 0), vec2(0, 1))
  } else {
    (vec2(0, 0), vec2(1, 0))
  }

  Lens { camera: Camera2d { top_left: origin + corner, size }, east, cells_per_pixel }
}

// The place on the map that's under a pixel of the window.
pub fn Viewport.place_at(self, x: F64, y: F64) -> Vec2 {
  lens = @lens()
  lens.place_of(lens.camera.top_left + vec2(F32(x), F32(y)) * lens.cells_per_pixel)
}

// Where in the window a place on the map is drawn.
pub fn Viewport.pixel_of(self, place: Vec2) -> Vec2 {
  lens = @lens()
  (place.rotate(lens.east) - lens.camera.top_left) / lens.cells_per_pixel
}

pub fn Viewport.meters_per_pixel(self) -> F64 { grid.cell_meters / (@fit() * @zoom.scale) }

// The place on the map for a position in the camera's units.
pub fn Lens.place_of(self, position: Vec2) -> Vec2 { position.rotate(vec2(@east.x, -@east.y)) }

// Turns a quad on the map into one in the camera's units.
pub fn Lens.turn(self, quad: Quad) -> Quad {
  Quad {
    center: quad.center.rotate(@east),
    across: quad.across.rotate(@east),
    down: quad.down.rotate(@east),
  }
}
