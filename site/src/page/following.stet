// Whom the viewer is watching, and whether the camera follows it. Whatever moves the camera goes
// through here.
import shading { Vec2, vec2 }
import extra/gestures { Motion }
import ../pond/tadpole { length_of }
import ../pond/world { World }
import ./camera { Camera, Subject, middle }
import ./layout { window_aspect, window_size }
import ./pace
import ./tools

const close_up: F32 = 3.5

// An id only means anything in its own season.
data Watched { id: Size, season: Size }

// A viewer who has looked away still has the card, but the camera stays where they left it.
type Gaze = on_nobody | following(Watched) | looked_away(Watched)

pub var camera = Camera()
var gaze = Gaze.on_nobody

// The uv at which the camera last kept someone.
var spot = middle

live watched: Watched? = match @gaze {
  :on_nobody => none
  :following(one) | :looked_away(one) => one
}

pub live watched_id: Size? = @watched?.id

// Nothing else sets the camera following, even once the viewer has only looked away.
pub fn start(id: Size, season: Size) {
  @gaze = :following(Watched { id, season })
  @camera.zoom_to(close_up)
}

pub fn stop() {
  @gaze = :on_nobody
  @camera.zoom_to(1)
}

fn look_away() {
  if @gaze is :following(one) { @gaze = :looked_away(one) }
}

// `seconds` have passed since the last frame, and `lead` since the world's last tick. The camera
// holds still under a tool.
pub fn update(world: World, seconds: F32, lead: F32) {
  if @watched is some(one) and one.season != world.season { stop() }
  @camera.glide(seconds)
  if @gaze is :following(one) and not tools.is_held() {
    // It follows faster on Fast, or a swimmer would get ahead of it and under a panel.
    (subject, hurried) = (subject_of(one.id, world, lead), seconds * max(pace.speed, 1))
    @spot = @camera.follow(subject, window_size(), layout.panel_boxes(), hurried)
  }
}

// There's room for its body, for the rays of a meal, and for the camera to lag as it swims.
fn subject_of(id: Size, world: World, lead: F32) -> Subject {
  radius = 3 + length_of(world.brood.web.bodies[id]) * 0.75
  Subject { at: world.brood.place_of(id, lead: lead), radius }
}

// ## Moving the picture by hand

// Zooming never looks away, but moving the picture does. A motion is in pixels, on a canvas of this
// `size`.
pub fn drag(motion: Motion, size: Vec2) {
  move_camera(motion, size)
  look_away()
}

// While the camera is following, a pinch only zooms, however its fingers drift.
pub fn pinch(motion: Motion, size: Vec2) {
  if @gaze is :following(_) { zoom_at(@spot, F32(motion.scale)) } else { drag(motion, size) }
}

pub fn turn_wheel(motion: Motion, size: Vec2) { move_camera(motion, size) }

pub fn zoom_at(uv: Vec2, scale: F32) { @camera.drag(uv, uv, scale, window_aspect()) }

// Returns where a step takes the keyboard's aim.
pub fn steer(aim: Vec2, way: Vec2) -> Vec2 {
  center = @camera.center
  to = @camera.steer(aim, way, window_aspect())
  if @camera.center != center { look_away() }
  to
}

fn move_camera(motion: Motion, size: Vec2) {
  to = vec2(F32(motion.x), F32(motion.y))
  from = to - vec2(F32(motion.dx), F32(motion.dy))
  @camera.drag(from / size, to / size, F32(motion.scale), size.x / size.y)
}
