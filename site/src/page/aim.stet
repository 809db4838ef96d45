// The keyboard's stand-in for a pointer. keys.stet says which key does what.
import shading { Vec2 }
import ./camera { middle }
import ./following
import ./layout { window_aspect }
import ./tools
import ./watching

// Where it points in the window. It's none while the viewer is using a pointer.
pub var uv: Vec2? = none

pub fn put_away() { @uv = none }

pub fn steer(way: Vec2) {
  @uv = following.steer(@uv else middle, way)
  tools.move(:keyboard, place())
}

pub fn zoom_by(scale: F32) { following.zoom_at(@uv else middle, scale) }

pub fn press() {
  @uv = @uv else middle
  tools.mark_tried()
  if tools.chosen is none {
    watching.look_for(:near(place()))
  } else {
    tools.press(:keyboard, place())
  }
}

fn place() -> Vec2 { following.camera.place_at(@uv else middle, window_aspect()) }
