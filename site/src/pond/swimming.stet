// How a tadpole moves, once it knows what it wants.
import math { pi, tau }
import shading { Vec2, direction, modulo, noise, saturate, smoothstep }
import ../rules/body { Body }
import ./basin { Basin }
import ./crowd { Crowd }
import ./grid { tick_seconds }
import ./swirls
import ./tadpole { Tadpole, length_of }

pub fn swim(edit tadpole: Tadpole, body: Body, crowd: Crowd, basin: Basin) {
  length = length_of(body)
  room = if tadpole.intent is :hunting | :desperate {
    Vec2.zero()
  } else {
    elbow_room(tadpole.at, length, crowd)
  }

  wish = wanted_velocity(tadpole) * (0.55 + length * 0.22) + room + away_from_shore(tadpole, basin)

  // Out of water, it can only flop downhill.
  is_wet = basin.is_wet(tadpole.at)
  possible = if is_wet {
    wish
  } else {
    basin.downhill(tadpole.at).normalize_or_zero() * 0.5 + room * 0.5
  }

  tadpole.exposure = if is_wet { 0 } else { tadpole.exposure + tick_seconds }
  tadpole.velocity = tadpole.velocity.mix(possible, tick_seconds * 4)

  next = tadpole.at + (tadpole.velocity + basin.current(tadpole.at)) * tick_seconds
  if basin.is_wet(next) or not is_wet or tadpole.intent == :leaving { tadpole.at = next }
  turn_with_velocity(edit tadpole)
}

fn wanted_velocity(tadpole: Tadpole) -> Vec2 {
  if tadpole.intent == :swirling { return circling(tadpole) }
  (tadpole.goal - tadpole.at).normalize_or_zero() * tadpole.intent.speed
}

// Half of the families circle one way, and half the other.
fn circling(tadpole: Tadpole) -> Vec2 {
  offset = tadpole.goal - tadpole.at
  (inward, out) = (offset.normalize_or_zero(), offset.length() / swirls.radius_for(tadpole.company))
  spin: F32 = if Int(tadpole.family) % 2 == 0 { 1 } else { -1 }
  around = spin * tadpole.intent.speed * (0.33 + tadpole.quirk * 0.33 + saturate(out) * 0.67)
    * smoothstep(3, 1, out)

  // Each has a lane of its own, which bends as the swirl drifts over the ground.
  lane = tadpole.quirk * 0.75 + noise(tadpole.at * 0.22 + tadpole.quirk * 2) * 0.7 - 0.3
  inward.perpendicular() * around + inward * ((out - lane) * 3.6).clamp(-1.5, 4)
}

fn elbow_room(at: Vec2, length: F32, crowd: Crowd) -> Vec2 {
  room = 0.45 + length * 0.3
  var push = Vec2.zero()
  crowd.each_near(at, room, (_, other) => {
    away = at - other
    push += away.normalize_or_zero() * (1 - away.length() / room)
  })

  push * (6 / max(push.length(), 1))
}

fn away_from_shore(tadpole: Tadpole, basin: Basin) -> Vec2 {
  depth =
    min(basin.depth_at(tadpole.at), basin.depth_at(tadpole.at + direction(tadpole.heading) * 1.5))
  if depth > 24 or tadpole.intent == :leaving { return Vec2.zero() }
  basin.downhill(tadpole.at).normalize_or_zero() * smoothstep(24, 4, depth) * 4
}

fn turn_with_velocity(edit tadpole: Tadpole) {
  speed = tadpole.velocity.length()
  turn = modulo(tadpole.velocity.y.atan2(tadpole.velocity.x) - tadpole.heading + pi, tau) - pi
  tadpole.heading = modulo(tadpole.heading + turn * min(speed, 3) * tick_seconds * 3, tau)
  tadpole.stroke = modulo(tadpole.stroke + tadpole.stroke_speed() * tick_seconds, tau)
}
