// Finds a part of the window that the panels leave clear. Lengths are in pixels.
import page { Rect }
import shading { Vec2, vec2 }

// It tries this many steps across the window, and as many down it.
const steps = 40

// Returns the uv nearest the middle that has `radius` clear around it. If none has, it's the one
// that has most.
pub fn find(radius: F32, window: Vec2, panels: [Rect]) -> Vec2 {
  var best = window / 2, most = min(room_at(best, window, panels), radius)
  if most == radius { return vec2(0.5, 0.5) }

  for row in 1..steps {
    for column in 1..steps {
      at = vec2(F32(column), F32(row)) / F32(steps) * window
      room = min(room_at(at, window, panels), radius)
      is_nearer = (at - window / 2).length() < (best - window / 2).length()
      if room > most or (room == most and is_nearer) { (best, most) = (at, room) }
    }
  }

  best / window
}

// The distance to the nearest panel, or edge of the window.
fn room_at(at: Vec2, window: Vec2, panels: [Rect]) -> F32 {
  var room = min(min(at.x, window.x - at.x), min(at.y, window.y - at.y))
  for panel in panels {
    corner = vec2(F32(panel.x), F32(panel.y))
    nearest = at.max(corner).min(corner + vec2(F32(panel.width), F32(panel.height)))
    room = min(room, (at - nearest).length())
  }

  room
}

const strip = Rect { x: 0, y: 0, width: 400, height: 150 }

expect find(50, vec2(400, 400), [strip]) == vec2(0.5, 0.5)
expect find(99, vec2(400, 400), [strip]) == vec2(0.5, 0.625)
expect (find(999, vec2(400, 390), [strip]) - vec2(0.5, 0.7)).length() < 0.001
