// Who is holding the tool, and the gestures that are waiting for the world's next frame.
import shading { Vec2 }
import ../pond/hand { Gesture, Tool }

// A mouse, a pen and each finger have ids of their own.
pub type Holder = pointer(id: Int) | keyboard

// A finger may be the first of a pinch's two, so it waits this long before it uses the tool.
const pinch_milliseconds = 150.0

// A finger that's waiting, and what it has done so far. Times are real ones, in milliseconds.
data Touch { landed_at: F64, stroke: List<Gesture> }

pub type Grip {
  pub readonly holder: Holder? = none,
  waiting: List<Gesture> = [],
  touch: Touch? = none,
}

pub fn Grip.new() -> Grip { Grip {} }

pub fn Grip.press(edit self, holder: Holder, tool: Tool, at: Vec2) {
  @accept_touch()
  @holder = holder
  @waiting.push(:press(tool, at))
}

pub fn Grip.land_finger(edit self, finger: Holder, tool: Tool, at: Vec2, time: F64) {
  @accept_touch()
  @holder = finger
  @touch = Touch { landed_at: time, stroke: [:press(tool, at)] }
}

pub fn Grip.move(edit self, mover: Holder, to: Vec2) {
  // Only the one that's holding the tool can move it.
  claim gesture_count(self) == gesture_count(old self) + (if @holder == mover { 1 } else { 0 })

  if @holder != mover { return }
  if edit @touch is some(touch) { touch.stroke.push(:move(to)) } else { @waiting.push(:move(to)) }
}

spec fn gesture_count(grip: Grip) -> Int { grip.waiting.size + (grip.touch?.stroke.size else 0) }

// Rain and shrimp fall by the tick, so a finger is owed the ticks that pass while it waits.
pub fn Grip.pass_tick(edit self) {
  if edit @touch is some(touch) {
    for edit gesture in touch.stroke {
      if gesture is :linger(ticks_ago) { gesture = :linger(ticks_ago + 1) }
    }

    touch.stroke.push(:linger(0))
  }
}

// A finger that lifts while it's waiting has made a tap.
pub fn Grip.release(edit self) {
  @accept_touch()
  if @holder.take() is not none { @waiting.push(:release) }
}

// Another pointer has landed at `time`, or the touch has been canceled.
pub fn Grip.interrupt(edit self, time: F64) {
  if @may_be_pinch(time) { (@holder, @touch) = (none, none) } else { @release() }
}

pub fn Grip.take_gestures(edit self, time: F64) -> List<Gesture> {
  if not @may_be_pinch(time) { @accept_touch() }
  replace(edit @waiting, [])
}

fn Grip.may_be_pinch(self, time: F64) -> Bool {
  @touch is some(touch) and time - touch.landed_at <= pinch_milliseconds
}

fn Grip.accept_touch(edit self) {
  if @touch.take() is some(touch) { @waiting.extend(touch.stroke) }
}
