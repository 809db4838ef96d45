// Keeps the sleepers in step with the weather's calendar, and lets the viewer's showers reach them.
import ../rules/sleepers { Sleepers }
import ./brood { Brood }
import ./showers { ShowerRain, Showers }
import ./weather { Phase, Weather }

// The weather has just moved on by a tick, which began in the phase `was`. That tick's rain counts
// toward the month that it may be ending.
pub fn step(was: Phase, weather: Weather, rain: ShowerRain, edit brood: Brood) {
  damp_burrows(was, rain, edit brood)
  if was == :evening and weather.phase() == :dry_year {
    brood.sleepers = Sleepers(brood.web.bodies)
  } else if weather.months_passed() > brood.sleepers.months_passed {
    brood.sleepers.end_month()
  }
}

// Rain that falls in any other phase damps nothing.
pub fn damp_burrows(phase: Phase, rain: ShowerRain, edit brood: Brood) {
  if phase != :dry_year or rain.falling.is_empty() { return }

  for toadlet in brood.toadlets.all {
    if rain.counts_at(toadlet.toad.at) { brood.sleepers.rain_on(toadlet.id) }
  }
}

// Whether it's the dry year, and the viewer has held Rain at some time since that began. The fading
// end of an earlier shower doesn't count.
pub fn has_had_shower(weather: Weather, showers: Showers) -> Bool {
  weather.phase() == :dry_year and showers.was_held_within(weather.ticks_into_year())
}
