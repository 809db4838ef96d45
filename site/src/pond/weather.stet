// A season's weather: one storm, and then one long day that dries what it left.
import shading { mix, smoothstep }
import ./grid { tick_seconds }

pub const storm_seconds: F32 = 12

// The sun takes this long to get from dawn to late afternoon, and waits there for the season's end.
const day_seconds: F32 = 170

// The tracks are left in the sunset for this long, and the next storm gathers at the end of it.
const evening_seconds: F32 = 20
const gathering_seconds: F32 = 4

// Lightning strikes at these seconds.
const strikes: [F32; _] = [0, 0.25, 4.6, 8.1, 8.3]

// `rainfall` is the millimeters that the storm brings. `hour` runs from 0.0 at dawn to 1.0 at
// sunset, and `overcast` from 0.0 to 1.0.
pub type Weather {
  pub readonly rainfall: F32,
  pub readonly age: F32 = 0,
  pub readonly hour: F32 = 0,
  pub readonly overcast: F32 = 1,
  evening: F32 = 0,
}

pub fn Weather.new(rainfall: F32) -> Weather { Weather { rainfall } }

pub fn Weather.is_storming(self) -> Bool { @age < storm_seconds }

// The millimeters that fall on every cell in this tick.
pub fn Weather.rain(self) -> F32 {
  if @is_storming() { @rainfall / storm_seconds * tick_seconds } else { 0 }
}

// How far the next storm has come, from 0.0 to 1.0. Its first drops wash away the season's traces.
pub fn Weather.gathering(self) -> F32 {
  smoothstep(evening_seconds - gathering_seconds, evening_seconds, @evening)
}

pub fn Weather.is_evening(self) -> Bool { @evening != 0 }

pub fn Weather.is_next_storm_due(self) -> Bool { @evening >= evening_seconds }

// How hard it seems to be raining, from 0.0 to 1.0.
pub fn Weather.downpour(self) -> F32 {
  max(smoothstep(storm_seconds, storm_seconds - 3, @age), @gathering())
}

// How bright the lightning is, from 0.0 to 1.0.
pub fn Weather.flash(self) -> F32 {
  var brightest: F32 = 0
  for strike in strikes {
    if @age >= strike {
      brightest = max(brightest, smoothstep(0.45, 0, @age - strike).powi(2))
    }
  }

  brightest
}

pub fn Weather.step(edit self, is_season_over: Bool) {
  @age += tick_seconds
  if is_season_over {
    @evening += tick_seconds
    @hour = mix(@hour, 1, tick_seconds * 0.25)
  } else {
    @hour = min(@hour + 0.8 / day_seconds * tick_seconds, 0.8)
  }

  @overcast = mix(@overcast, if @is_storming() { 1 } else { 0 }, tick_seconds * 0.45)
  @overcast = max(@overcast, @gathering())
}

test "the storm brings its rainfall, and then the sky clears" {
  var weather = Weather.new(120), fallen: F32 = 0
  for _ in 0..900 {
    fallen += weather.rain()
    weather.step(false)
  }

  expect fallen.is_near(120, 0.5) and weather.overcast < 0.01 and weather.flash() == 0
}
