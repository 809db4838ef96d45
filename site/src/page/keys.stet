// The keyboard's shortcuts.
import shading { vec2 }
import widgets/shortcuts { Command }
import ./aim
import ./pace
import ./tools
import ./watching

pub type Shortcut =
  | rain
  | shrimp
  | dig
  | watch
  | feed
  | use_tool
  | left
  | right
  | up
  | down
  | zoom_in
  | zoom_out
  | pause
  | fast
  | step_back
  | notebook

const tool_key = "e"
const zoom_step: F32 = 1.25

pub const commands: List<Command<Shortcut>> = [
  Command { id: :rain, label: "Rain", keys: "1" },
  Command { id: :shrimp, label: "Shrimp", keys: "2" },
  Command { id: :dig, label: "Dig", keys: "3" },
  Command { id: :watch, label: "Watch", keys: "4" },
  Command { id: :feed, label: "Feed", keys: "g" },
  Command { id: :left, label: "Aim left", keys: "left" },
  Command { id: :right, label: "Aim right", keys: "right" },
  Command { id: :up, label: "Aim up", keys: "up" },
  Command { id: :down, label: "Aim down", keys: "down" },
  Command { id: :use_tool, label: "Hold to use the tool", keys: tool_key },
  Command { id: :zoom_in, label: "Zoom in", keys: "plus" },
  Command { id: :zoom_out, label: "Zoom out", keys: "-" },
  Command { id: :pause, label: "Pause", keys: "p" },
  Command { id: :fast, label: "Fast", keys: "f" },
  Command { id: :step_back, label: "See the whole pond", keys: "escape" },
  Command { id: :notebook, label: "Open this notebook", keys: "n" },
]

var listener = shortcuts.Listener()

pub fn press(event: KeyEvent) {
  shortcut = @listener.press(event, commands) else return
  if event.repeat and shortcut is not :left | :right | :up | :down | :zoom_in | :zoom_out { return }

  match shortcut {
    :rain => tools.choose(:rain)
    :shrimp => tools.choose(:shrimp)
    :dig => tools.choose(:spade)
    :watch => tools.choose(none)
    :feed => watching.feed()
    :left => aim.steer(vec2(-1, 0))
    :right => aim.steer(vec2(1, 0))
    :up => aim.steer(vec2(0, -1))
    :down => aim.steer(vec2(0, 1))
    :use_tool => aim.press()
    :zoom_in => aim.zoom_by(zoom_step)
    :zoom_out => aim.zoom_by(1 / zoom_step)
    :pause => pace.toggle_pause()
    :fast => pace.toggle_fast()
    :step_back => watching.stop()
    :notebook => pace.set_reading(true)
  }
}

pub fn lift(event: KeyEvent) {
  if event.key.equals_no_case_ascii(tool_key) { tools.release_key() }
}

// A key that's let go in another window is never reported.
task lift_on_blur {
  loop {
    await Window.wait_for(["blur"])
    tools.release_key()
  }
}

// A ring shows where the keyboard points, and names the key that uses the tool there.
pub view Aim() {
  at = aim.uv else return

  <div class="aim" style.left="{at.x * 100}%" style.top="{at.y * 100}%">
    <shortcuts.KeyCaps keys={tool_key}/>
  </div>
}
