// Who is holding the tool, and the gestures that are waiting for the world's next frame.
import shading { Vec2 }
import ../pond/hand { Gesture, Tool }

// A mouse, a pen and each finger have ids of their own.
pub type Holder = pointer(id: Int) | keyboard

pub type Grip { pub readonly holder: Holder? = none, waiting: List<Gesture> = [] }

pub fn Grip.new() -> Grip { Grip {} }

pub fn Grip.press(edit self, holder: Holder, tool: Tool, at: Vec2) {
  @holder = holder
  @waiting.push(:press(tool, at))
}

pub fn Grip.move(edit self, mover: Holder, to: Vec2) {
  // Only the one that's holding the tool can move it.
  claim @waiting.size == old @waiting.size + (if @holder == mover { 1 } else { 0 })

  if @holder == mover { @waiting.push(:move(to)) }
}

pub fn Grip.release(edit self) {
  if @holder.take() is not none { @waiting.push(:release) }
}

pub fn Grip.take_gestures(edit self) -> List<Gesture> { replace(edit @waiting, []) }
