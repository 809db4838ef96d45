// Which part of the world the window shows. `aspect` is the window's width over its height, and a
// `uv` runs from (0, 0) to (1, 1) across it.
import shading { Camera2d, Vec2, exp, mix, vec2 }
import ../pond/grid

pub const closest_zoom: F32 = 6

// An arrow key moves the aim by this share of the window's height.
const aim_step: F32 = 0.025

// The scenery ends a little beyond this.
const largest_view = vec2(156, 150)

// `zoom` eases toward `wanted_zoom`.
pub type Camera {
  pub readonly center: Vec2 = grid.size / 2,
  pub readonly zoom: F32 = 1,
  wanted_zoom: F32 = 1,
}

pub fn Camera.new() -> Camera { Camera {} }

// At a zoom of 1.0 it shows the whole grid, unless the window is very wide or very tall.
fn widest(aspect: F32) -> Vec2 {
  height = min(max(grid.size.y, grid.size.x / aspect), min(largest_view.y, largest_view.x / aspect))
  vec2(height * aspect, height)
}

pub fn Camera.view(self, aspect: F32) -> Camera2d {
  size = widest(aspect) / @zoom
  slack = (widest(aspect).max(grid.size) - size) / 2
  center = @center.max(grid.size / 2 - slack).min(grid.size / 2 + slack)
  Camera2d { top_left: center - size / 2, size }
}

pub fn Camera.place_at(self, uv: Vec2, aspect: F32) -> Vec2 {
  view = @view(aspect)
  view.top_left + uv * view.size
}

// Zooms by `scale`, and brings what was under `from` to `to`.
pub fn Camera.drag(edit self, from: Vec2, to: Vec2, scale: F32, aspect: F32) {
  held = @place_at(from, aspect)
  @zoom = (@zoom * scale).clamp(1, closest_zoom)
  @wanted_zoom = @zoom
  @center = held - (to - 0.5) * widest(aspect) / @zoom
}

// Returns where a step takes the keyboard's aim, which is a uv. At the window's edge the aim stops,
// and the picture moves instead.
pub fn Camera.steer(edit self, aim: Vec2, way: Vec2, aspect: F32) -> Vec2 {
  wanted = aim + way * vec2(aim_step / aspect, aim_step)
  stopped = wanted.map(share => share.clamp(aim_step, 1 - aim_step))
  if stopped != wanted { @drag(wanted, stopped, 1, aspect) }
  stopped
}

pub fn Camera.zoom_to(edit self, zoom: F32) { @wanted_zoom = zoom.clamp(1, closest_zoom) }

// Eases toward the wanted zoom, and toward a place if there's one to follow.
pub fn Camera.glide(edit self, followed: Vec2?, seconds: F32) {
  @zoom = mix(@wanted_zoom, @zoom, exp(seconds * -3))
  if followed is some(at) { @center = at.mix(@center, exp(seconds * -4)) }
}
