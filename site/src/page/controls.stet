// What the viewer has chosen, and what they're doing to the picture and the pond.
import page
import shading { Vec2, vec2 }
import extra/gestures { Motion }
import ../pond/hand { Gesture, Tool }
import ./camera { Camera, Subject }
import ./grip { Grip }
import ./watching

// These are all that can lie over the picture.
const panels: List<Text> = [".story", ".portrait", ".counts", ".fates", ".toolbar", ".hint"]

// With no tool, the viewer is only looking, and a drag moves the picture.
pub var tool: Tool? = Tool.rain
pub var tried: List<Tool?> = []
pub var is_paused = false
pub var is_fast = false
pub var is_reading = false
pub var camera = Camera()

// Where the keyboard points, as a uv. It's none while the viewer is using a pointer.
pub var aim: Vec2? = none
var pointers = gestures.Pointers.new()
var grip = Grip()
var has_looked_away = false

// A pinch lasts from when a second finger lands until they've all lifted.
var is_pinching = false

live is_following = watching.id is not none and not @has_looked_away

// How many of the world's seconds pass in one of the viewer's.
pub live speed: F32 = if @is_paused or @is_reading { 0 } else if @is_fast { 3 } else { 1 }

pub fn choose(chosen: Tool?) { @tool = chosen }

pub fn toggle_pause() { @is_paused = not @is_paused }

pub fn toggle_fast() { (@is_fast, @is_paused) = (not @is_fast, false) }

// The world waits while the notebook is open.
pub fn set_reading(is_open: Bool) {
  @is_reading = is_open
  lift_key()
}

// `time` is the frame's, in milliseconds.
pub fn take_gestures(time: F64) -> List<Gesture> { @grip.take_gestures(time) }

pub fn pass_tick() { @grip.pass_tick() }

pub fn zoom_to(zoom: F32) {
  @camera.zoom_to(zoom)
  @has_looked_away = false
}

// The camera stops following once the viewer drags it away, and holds still under a tool.
pub fn glide(followed: Subject?, seconds: F32) {
  @camera.glide(seconds)
  if followed is some(subject) and @is_following and @grip.holder is none {
    // It follows faster on Fast, or a swimmer would get ahead of it and under a panel.
    boxes = panels.filter_map(panel => page.rect(panel))
    @camera.follow(subject, window_size(), boxes, seconds * max(@speed, 1))
  }
}

fn mark_tried() {
  if not @tried.has(@tool) { @tried.push(@tool) }
}

// ## The pointer

// A second finger, or any mouse button but the main one, moves the picture whatever the tool is.
// But while the camera is following, a pinch only zooms.
pub fn press(event: PointerEvent) {
  @pointers.press(event)
  @is_pinching = @pointers.count() > 1
  @aim = none
  mark_tried()
  @grip.interrupt(event.time_stamp)
  if @tool is some(tool) and event.button == 0 and @pointers.count() == 1 {
    if event.touch {
      @grip.land_finger(:pointer(event.id), tool, place_of(event), event.time_stamp)
    } else {
      @grip.press(:pointer(event.id), tool, place_of(event))
    }
  }
}

pub fn move(event: PointerEvent) {
  motion = @pointers.move(event)
  if @grip.holder is not none {
    @grip.move(:pointer(event.id), place_of(event))
  } else if motion is some(pinch) and @is_pinching and @is_following {
    spot = @camera.spot
    @camera.drag(spot, spot, F32(pinch.scale), window_aspect())
  } else if motion is some(drag) {
    move_camera(drag, event)
    @has_looked_away = true
  }
}

pub fn lift(event: PointerEvent) {
  if @pointers.lift(event) and @tool is none { watching.look_for(:near(place_of(event))) }
  @grip.release()
}

pub fn cancel(event: PointerEvent) {
  @pointers.cancel(event)
  @grip.interrupt(event.time_stamp)
}

pub fn turn_wheel(event: PointerEvent) {
  event.prevent_default()
  move_camera(gestures.wheel(event, always_zooms: true), event)
}

fn move_camera(motion: Motion, event: PointerEvent) {
  size = size_of(event)
  to = vec2(F32(motion.x), F32(motion.y))
  from = to - vec2(F32(motion.dx), F32(motion.dy))
  @camera.drag(from / size, to / size, F32(motion.scale), size.x / size.y)
}

fn size_of(event: PointerEvent) -> Vec2 {
  vec2(F32(max(event.width, 1.0)), F32(max(event.height, 1.0)))
}

fn place_of(event: PointerEvent) -> Vec2 {
  size = size_of(event)
  @camera.place_at(vec2(F32(event.x), F32(event.y)) / size, size.x / size.y)
}

// ## The keyboard

const middle = vec2(0.5, 0.5)

pub fn steer(way: Vec2) {
  (aspect, center) = (window_aspect(), @camera.center)
  to = @camera.steer(@aim else middle, way, aspect)
  @aim = to
  if @camera.center != center { @has_looked_away = true }
  @grip.move(:keyboard, @camera.place_at(to, aspect))
}

pub fn zoom_by(scale: F32) {
  at = @aim else middle
  @camera.drag(at, at, scale, window_aspect())
}

pub fn press_key() {
  at = @aim else middle
  @aim = at
  mark_tried()
  place = @camera.place_at(at, window_aspect())
  match @tool {
    some(chosen) => @grip.press(:keyboard, chosen, place)
    none => watching.look_for(:near(place))
  }
}

pub fn lift_key() {
  if @grip.holder == :keyboard { @grip.release() }
}

// A key that's let go in another window is never reported.
task lift_key_on_blur {
  loop {
    await Window.wait_for(["blur"])
    lift_key()
  }
}

// The canvas fills the window.
fn window_size() -> Vec2 {
  (width, height) = Window.size()
  vec2(F32(max(width, 1)), F32(max(height, 1)))
}

fn window_aspect() -> F32 { window_size().x / window_size().y }
