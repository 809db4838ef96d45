// What a mouse, a pen or fingers do on the picture.
import shading { Vec2, vec2 }
import extra/gestures
import ./aim
import ./following
import ./tools
import ./watching

var pointers = gestures.Pointers.new()

// A pinch lasts from when a second finger lands until they've all lifted.
var is_pinch = false

// A second finger, or any mouse button but the main one, is for the picture whatever the tool is.
pub fn press(event: PointerEvent) {
  @pointers.press(event)
  @is_pinch = @pointers.count() > 1
  aim.put_away()
  tools.mark_tried()
  tools.interrupt(event.time_stamp)
  if event.button != 0 or @pointers.count() != 1 { return }

  if event.touch {
    tools.land_finger(:pointer(event.id), place_of(event), event.time_stamp)
  } else {
    tools.press(:pointer(event.id), place_of(event))
  }
}

pub fn move(event: PointerEvent) {
  moved = @pointers.move(event)
  if tools.is_held() {
    tools.move(:pointer(event.id), place_of(event))
  } else if moved is some(motion) {
    size = size_of(event)
    if @is_pinch { following.pinch(motion, size) } else { following.drag(motion, size) }
  }
}

pub fn lift(event: PointerEvent) {
  is_tap = @pointers.lift(event)
  if is_tap and tools.chosen is none { watching.look_for(:near(place_of(event))) }
  tools.release()
}

pub fn cancel(event: PointerEvent) {
  @pointers.cancel(event)
  tools.interrupt(event.time_stamp)
}

pub fn turn_wheel(event: PointerEvent) {
  event.prevent_default()
  following.turn_wheel(gestures.wheel(event, always_zooms: true), size_of(event))
}

fn size_of(event: PointerEvent) -> Vec2 {
  vec2(F32(max(event.width, 1.0)), F32(max(event.height, 1.0)))
}

fn place_of(event: PointerEvent) -> Vec2 {
  size = size_of(event)
  following.camera.place_at(vec2(F32(event.x), F32(event.y)) / size, size.x / size.y)
}
