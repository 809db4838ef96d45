// How fast the world runs.
import ./tools

pub var is_paused = false
pub var is_fast = false
pub var is_reading = false

// How many of the world's seconds pass in one of the viewer's.
pub live speed: F32 = if @is_paused or @is_reading { 0 } else if @is_fast { 3 } else { 1 }

pub fn toggle_pause() { @is_paused = not @is_paused }

pub fn toggle_fast() { (@is_fast, @is_paused) = (not @is_fast, false) }

// The world waits while the notebook is open. A tool that a key was holding is let go.
pub fn set_reading(is_open: Bool) {
  @is_reading = is_open
  tools.release_key()
}
