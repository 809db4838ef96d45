// What the viewer has chosen, and the gestures that are waiting for the world's next frame.
import shading { Vec2, vec2 }
import ../pond/grid
import ../pond/hand { Gesture, Tool }

pub var tool = Tool.rain
pub var is_paused = false
pub var is_fast = false
var gestures: List<Gesture> = []

// How many of the world's seconds pass in one of the viewer's.
pub live speed: F32 = if @is_paused { 0 } else if @is_fast { 3 } else { 1 }

pub fn choose(chosen: Tool) { @tool = chosen }

pub fn toggle_pause() { @is_paused = not @is_paused }

pub fn toggle_fast() { (@is_fast, @is_paused) = (not @is_fast, false) }

fn place_of(event: PointerEvent) -> Vec2 {
  vec2(F32(event.x / max(event.width, 1.0)), F32(event.y / max(event.height, 1.0))) * grid.size
}

pub fn press(event: PointerEvent) { @gestures.push(:press(@tool, place_of(event))) }

pub fn move(event: PointerEvent) { @gestures.push(:move(place_of(event))) }

pub fn lift() { @gestures.push(:release) }

pub fn take_gestures() -> List<Gesture> { replace(edit @gestures, []) }
