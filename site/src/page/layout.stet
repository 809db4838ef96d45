// The window, and the panels that lie over its picture. Lengths are in pixels.
import page { Rect }
import shading { Vec2, vec2 }

// These are all that can lie over the picture.
const panels: List<Text> = [".story", ".card-panel", ".counts", ".fates", ".toolbar", ".hint"]

pub fn panel_boxes() -> List<Rect> { panels.filter_map(panel => page.rect(panel)) }

// The canvas fills the window.
pub fn window_size() -> Vec2 {
  (width, height) = Window.size()
  vec2(F32(max(width, 1)), F32(max(height, 1)))
}

pub fn window_aspect() -> F32 { window_size().x / window_size().y }
