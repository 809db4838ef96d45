// The keyboard's shortcuts.
import widgets/shortcuts { Command }
import ./controls
import ./watching

pub type Shortcut = rain | shrimp | dig | watch | pause | fast | step_back | notebook

pub const commands: List<Command<Shortcut>> = [
  Command { id: :rain, label: "Rain", keys: "1" },
  Command { id: :shrimp, label: "Shrimp", keys: "2" },
  Command { id: :dig, label: "Dig", keys: "3" },
  Command { id: :watch, label: "Watch", keys: "4" },
  Command { id: :pause, label: "Pause", keys: "p" },
  Command { id: :fast, label: "Fast", keys: "f" },
  Command { id: :step_back, label: "See the whole pond", keys: "escape" },
  Command { id: :notebook, label: "Open this notebook", keys: "n" },
]

var listener = shortcuts.Listener()

pub fn press(event: KeyEvent) {
  shortcut = @listener.press(event, commands) else return
  if event.repeat { return }

  match shortcut {
    :rain => controls.choose(:rain)
    :shrimp => controls.choose(:shrimp)
    :dig => controls.choose(:spade)
    :watch => controls.choose(none)
    :pause => controls.toggle_pause()
    :fast => controls.toggle_fast()
    :step_back => watching.stop()
    :notebook => controls.set_reading(true)
  }
}
