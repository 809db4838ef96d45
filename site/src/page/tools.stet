// The tool that the viewer has chosen, and who is holding it down.
import shading { Vec2 }
import ../pond/hand { Gesture, Tool }
import ./grip { Grip, Holder }

// With no tool, the viewer is only looking, and a drag moves the picture.
pub var chosen: Tool? = Tool.rain
pub var tried: List<Tool?> = []
var grip = Grip()

pub fn choose(tool: Tool?) { @chosen = tool }

pub fn mark_tried() {
  if not @tried.has(@chosen) { @tried.push(@chosen) }
}

pub fn is_held() -> Bool { @grip.holder is not none }

// Grip says what each of these does. Times are in milliseconds.

pub fn press(holder: Holder, at: Vec2) {
  if @chosen is some(tool) { @grip.press(holder, tool, at) }
}

pub fn land_finger(finger: Holder, at: Vec2, time: F64) {
  if @chosen is some(tool) { @grip.land_finger(finger, tool, at, time) }
}

pub fn move(mover: Holder, to: Vec2) { @grip.move(mover, to) }

pub fn release() { @grip.release() }

pub fn release_key() {
  if @grip.holder == :keyboard { @grip.release() }
}

pub fn interrupt(time: F64) { @grip.interrupt(time) }

pub fn take_gestures(time: F64) -> List<Gesture> { @grip.take_gestures(time) }

pub fn pass_tick() { @grip.pass_tick() }
