// Brief marks that show where something has just happened. They have no effect on the world.
import shading { Vec2 }
import ./grid { tick_seconds }

pub type Kind = raindrop | ripple | new_hunter | spared | swallowed

// `radius` is how far it spreads, in cells, and `seconds` how long it lasts.
pub data Splash { kind: Kind, at: Vec2, radius: F32, seconds: F32, age: F32 = 0 }

pub type Splashes { pub readonly all: List<Splash> = [] }

pub fn Splashes.new() -> Splashes { Splashes {} }

pub fn Splashes.add(edit self, kind: Kind, at: Vec2, radius: F32) {
  @all.push(Splash { kind, at, radius, seconds: 0.9 + radius * 0.15 })
}

pub fn Splashes.step(edit self) {
  for edit splash in @all { splash.age += tick_seconds }
  @all.retain(splash => splash.age < splash.seconds)
}
