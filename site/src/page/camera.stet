// Which part of the world the window shows. `aspect` is the window's width over its height, and a
// `uv` runs from (0, 0) to (1, 1) across it.
import page { Rect }
import shading { Camera2d, Vec2, exp, mix, saturate, vec2 }
import ../draw/garden
import ../pond/grid
import ./clearing

pub const middle = vec2(0.5, 0.5)
pub const closest_zoom: F32 = 6

// An arrow key moves the aim by this share of the window's height.
const aim_step: F32 = 0.025

// No window shows more than this, which is well within the garden.
const largest_view = vec2(156, 150)

// `zoom` eases toward `wanted_zoom`. `range` is the size of the desert that a close view may roam
// over, around the grid's center. It's only more than the grid's after following someone, who may
// be at the very edge.
pub type Camera {
  pub readonly center: Vec2 = grid.size / 2,
  pub readonly zoom: F32 = 1,
  wanted_zoom: F32 = 1,
  range: Vec2 = grid.size,
}

// The one that's followed, and how many cells around it should be in clear view.
pub data Subject { at: Vec2, radius: F32 }

pub fn Camera.new() -> Camera { Camera {} }

// At a zoom of 1.0 it shows the whole grid, unless the window is very wide or very tall.
fn widest(aspect: F32) -> Vec2 {
  height = min(max(grid.size.y, grid.size.x / aspect), min(largest_view.y, largest_view.x / aspect))
  vec2(height * aspect, height)
}

pub fn Camera.view(self, aspect: F32) -> Camera2d {
  size = widest(aspect) / @zoom
  slack = (@bounds(aspect) - size) / 2
  center = @center.max(grid.size / 2 - slack).min(grid.size / 2 + slack)
  Camera2d { top_left: center - size / 2, size }
}

// The size of the desert that the view has to stay in. It always takes in the grid, and all that
// the window shows with no zoom.
fn Camera.bounds(self, aspect: F32) -> Vec2 {
  // The range shrinks to the grid as the zoom goes from 2.0 to 1.0, so zooming out slides the
  // picture back over the map.
  most_at_this_zoom = grid.size.mix(garden.size, saturate(@zoom - 1))
  widest(aspect).max(grid.size).max(@range.min(most_at_this_zoom))
}

// The least range that has all of this view in it.
fn range_around(view: Camera2d) -> Vec2 {
  off_center = (view.top_left + view.size / 2 - grid.size / 2).abs()
  grid.size.max(view.size + off_center * 2)
}

pub fn Camera.place_at(self, uv: Vec2, aspect: F32) -> Vec2 {
  view = @view(aspect)
  view.top_left + uv * view.size
}

// Zooms by `scale`, and brings what was under `from` to `to`.
pub fn Camera.drag(edit self, from: Vec2, to: Vec2, scale: F32, aspect: F32) {
  held = @place_at(from, aspect)

  // A view that's past the map's edge can stay there, but can't be dragged further out.
  @range = @range.min(range_around(@view(aspect)))
  @zoom = (@zoom * scale).clamp(1, closest_zoom)
  @wanted_zoom = @zoom
  @center = held - (to - 0.5) * widest(aspect) / @zoom
}

// Returns where a step takes the keyboard's aim, which is a uv. At the window's edge the aim stops,
// and the picture moves instead.
pub fn Camera.steer(edit self, aim: Vec2, way: Vec2, aspect: F32) -> Vec2 {
  wanted = aim + way * vec2(aim_step / aspect, aim_step)
  stopped = wanted.map(share => share.clamp(aim_step, 1 - aim_step))
  if stopped != wanted { @drag(wanted, stopped, 1, aspect) }
  stopped
}

pub fn Camera.zoom_to(edit self, zoom: F32) { @wanted_zoom = zoom.clamp(1, closest_zoom) }

// Eases toward the wanted zoom.
pub fn Camera.glide(edit self, seconds: F32) { @zoom = mix(@wanted_zoom, @zoom, exp(seconds * -3)) }

// Eases the subject toward the middle of the window, or as near to it as the panels allow, and
// returns that uv. The window and the panels are measured in pixels.
pub fn Camera.follow(
  edit self,
  subject: Subject,
  window: Vec2,
  panels: [Rect],
  seconds: F32,
) -> Vec2 {
  size = widest(window.x / window.y) / @zoom
  spot = clearing.find(subject.radius * window.y / size.y, window, panels)
  @center = (subject.at - (spot - 0.5) * size).mix(@center, exp(seconds * -4))
  @range = garden.size
  spot
}
