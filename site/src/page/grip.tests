import shading { vec2 }

type Ticks = Int where 0 <= it <= 3
type Event = slide(x: u8) | frame(Ticks)
type Ending = lift | interruption

// What the tool does in the pond. To linger is as good as being there for a tick.
type Deed = press(Tool, Vec2) | move(Vec2) | work | release

// `is_down` is whether the pond has heard of a press.
type Pond { deeds: List<Deed> = [], is_down: Bool = false }

fn Pond.run_frame(edit self, edit grip: Grip, time: Int, ticks: Int) {
  for gesture in grip.take_gestures(F64(time)) {
    @is_down = gesture != :release
    @deeds.push(match gesture {
      :press(tool, at) => :press(tool, at)
      :move(to) => :move(to)
      :linger(_) => :work
      :release => :release
    })
  }

  for _ in 0..ticks {
    if @is_down { @deeds.push(:work) }
    grip.pass_tick()
  }
}

// Each event comes some milliseconds after the one before.
test "a finger does nothing for 150 ms, and then all that a mouse has, unless it was interrupted" (
  tool: Tool,
  events: List<(u8, Event)>,
  last_gap: u8,
  ending: Ending,
) {
  var finger = Grip(), mouse = Grip(), touched = Pond {}, clicked = Pond {}, time = 0
  finger.land_finger(:pointer(1), tool, vec2(1, 2), 0.0)
  mouse.press(:pointer(1), tool, vec2(1, 2))
  for (gap, event) in events {
    time += gap / 4
    match event {
      :slide(x) => {
        finger.move(:pointer(1), vec2(F32(x), 2))
        mouse.move(:pointer(1), vec2(F32(x), 2))
      }
      :frame(ticks) => {
        touched.run_frame(edit finger, time, ticks)
        clicked.run_frame(edit mouse, time, ticks)
        expect clicked.deeds.first() == :press(tool, vec2(1, 2))
        expect if time <= 150 { touched.deeds.is_empty() } else { touched.deeds == clicked.deeds }
      }
    }
  }

  time += last_gap
  if ending == :lift { finger.release() } else { finger.interrupt(F64(time)) }
  mouse.release()
  touched.run_frame(edit finger, time, 1)
  clicked.run_frame(edit mouse, time, 1)
  touched.run_frame(edit finger, time + 1000, 1)
  is_void = ending == :interruption and time <= 150
  expect if is_void { touched.deeds.is_empty() } else { touched.deeds == clicked.deeds }
}

test "a pinch takes nothing from the tap before it" {
  var grip = Grip()
  grip.land_finger(:pointer(1), :spade, vec2(1, 2), 0.0)
  grip.release()
  grip.land_finger(:pointer(2), :spade, vec2(3, 4), 40.0)
  grip.interrupt(190.0)
  expect grip.take_gestures(190.0) == [:press(:spade, vec2(1, 2)), :release]
}
