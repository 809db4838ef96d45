// The window, and the panels that lie over its picture. Lengths are in pixels.
import page { Rect }
import shading { Vec2, vec2 }

// These are all that can lie over the picture. A view takes its class from here, which is how the
// camera finds it. Stet's look has a `card` of its own.
pub table Panel | class: Literal {
  story         | "story"
  card          | "card-panel"
  counts        | "counts"
  fates         | "fates"
  toolbar       | "toolbar"
  hint          | "hint"
}

pub fn panel_boxes() -> List<Rect> { Panel.all.filter_map(panel => page.rect(".{panel.class}")) }

// The canvas fills the window.
pub fn window_size() -> Vec2 {
  (width, height) = Window.size()
  vec2(F32(max(width, 1)), F32(max(height, 1)))
}

pub fn window_aspect() -> F32 { window_size().x / window_size().y }
