// A season's weather: one storm, one long day that dries what it left, and then a year of drought.
import random { Rng }
import shading { mix, smoothstep }
import ../rules/ticks { ticks_per_second }
import ./basin { Basin }
import ./chance
import ./grid { tick_seconds }
import ./splashes { Splashes }

pub const storm_seconds: F32 = 12

// A storm brings this many millimeters. The first is middling.
pub const least_rainfall: F32 = 115
const first_rainfall: F32 = 145
pub const most_rainfall: F32 = 175

// The sun takes this long to get from dawn to late afternoon, and waits there for the season's end.
const day_seconds: F32 = 170

// It stands at this hour all through the dry year.
const noon: F32 = 0.5

// The plants have withered before even the shortest year ends, so they don't give its length away.
const withering_seconds: F32 = 18
const reviving_seconds: F32 = 10

// The day lasts until the season is over, and the rest go by the clock.
pub type Phase = day | evening | dry_year | gathering

const evening_ticks = 6 * ticks_per_second
const month_ticks = 2 * ticks_per_second
const gathering_ticks = 4 * ticks_per_second

// A dry year lasts this many months. The first is middling.
pub const fewest_months = 10
const first_months = 12
pub const most_months = 14

pub type Months = Int where fewest_months <= it <= most_months

// Lightning strikes at these seconds.
const strikes: [F32; _] = [0, 0.25, 4.6, 8.1, 8.3]

// `rainfall` is the millimeters that the storm brings. `hour` runs from 0.0 at dawn to 1.0 at
// sunset, and `overcast` and the plants' `withering` from 0.0 to 1.0. `months` is the length of the
// dry year, and is private so that the page can't give it away.
pub type Weather {
  pub readonly rainfall: F32,
  pub readonly age: F32 = 0,
  pub readonly hour: F32 = 0,
  pub readonly overcast: F32 = 1,
  pub readonly withering: F32,
  months: Months,
  ticks_since_day: Size = 0,
}

pub fn Weather.new(rainfall: F32, months: Months, withering: F32 = 0) -> Weather {
  Weather { rainfall, withering, months }
}

pub fn Weather.first() -> Weather { Weather.new(first_rainfall, first_months) }

// The next season's. Its plants are still withered as its storm breaks.
pub fn Weather.next(self, edit rng: Rng) -> Weather {
  rainfall = chance.between(edit rng, least_rainfall, most_rainfall)
  Weather.new(rainfall, rng.between(fewest_months, most_months), withering: @withering)
}

pub fn Weather.is_storming(self) -> Bool { @age < storm_seconds }

// The millimeters that the storm drops on every cell in this tick.
fn Weather.storm_rain(self) -> F32 {
  if @is_storming() { @rainfall / storm_seconds * tick_seconds } else { 0 }
}

// How far the next storm has come, from 0.0 to 1.0. Its first drops wash away the season's traces.
pub fn Weather.gathering(self) -> F32 {
  smoothstep(0, F32(gathering_ticks), F32(@ticks_since_day - @end_of_year()))
}

fn Weather.end_of_year(self) -> Int { evening_ticks + @months * month_ticks }

pub fn Weather.phase(self) -> Phase {
  if @ticks_since_day == 0 { return :day }
  if @ticks_since_day < evening_ticks { return :evening }
  if @ticks_since_day < @end_of_year() { :dry_year } else { :gathering }
}

// It's 0 as the dry year begins, and negative until then.
pub fn Weather.ticks_into_year(self) -> Int { @ticks_since_day - evening_ticks }

// How many of the dry year's months have ended.
pub fn Weather.months_passed(self) -> Size { (@ticks_into_year() / month_ticks).clamp(0, @months) }

// The seconds since the last of those ended, or since the year began.
pub fn Weather.month_age(self) -> F32 {
  F32(@ticks_into_year() - @months_passed() * month_ticks) * tick_seconds
}

// This is the first tick of the gathering storm.
pub fn Weather.has_year_just_ended(self) -> Bool { @ticks_since_day == @end_of_year() }

pub fn Weather.is_next_storm_due(self) -> Bool {
  @ticks_since_day >= @end_of_year() + gathering_ticks
}

// How hard it seems to be raining, from 0.0 to 1.0.
pub fn Weather.downpour(self) -> F32 {
  max(smoothstep(storm_seconds, storm_seconds - 3, @age), @gathering())
}

// How bright the lightning is, from 0.0 to 1.0.
pub fn Weather.flash(self) -> F32 {
  var brightest: F32 = 0
  for strike in strikes {
    if @age >= strike {
      brightest = max(brightest, smoothstep(0.45, 0, @age - strike).powi(2))
    }
  }

  brightest
}

pub fn Weather.step(edit self, is_season_over: Bool) {
  @age += tick_seconds
  if is_season_over { @ticks_since_day += 1 }
  @hour = match @phase() {
    :day => min(@hour + 0.8 / day_seconds * tick_seconds, 0.8)
    :evening => mix(@hour, 1, tick_seconds * 0.25)
    :dry_year | :gathering => mix(@hour, noon, tick_seconds * 1.5)
  }

  if @phase() == :dry_year {
    @withering = min(@withering + tick_seconds / withering_seconds, 1)
  }

  if @is_storming() {
    @withering = max(@withering - tick_seconds / reviving_seconds, 0)
  }

  @overcast = mix(@overcast, if @is_storming() { 1 } else { 0 }, tick_seconds * 0.45)
  @overcast = max(@overcast, @gathering())
}

// One tick of the storm's rain, which also silts up the channels. A storm that's only gathering
// brings drops to look at, and no water.
pub fn Weather.pour_storm(self, edit basin: Basin, edit splashes: Splashes, edit rng: Rng) {
  if @is_storming() {
    millimeters = @storm_rain()
    for cell in 0..grid.cell_count { basin.rain_on(cell, millimeters) }
    basin.silt_up()
  }

  for _ in 0..(@downpour() * 55).to_int_clamped() {
    splashes.add(:raindrop, chance.near(edit rng, grid.size / 2, 80), 2.2)
  }
}

test "the storm brings its rainfall, and then the sky clears" {
  var weather = Weather.new(120, 12), fallen: F32 = 0
  for _ in 0..900 {
    fallen += weather.storm_rain()
    weather.step(false)
  }

  expect fallen.is_near(120, 0.5) and weather.overcast < 0.01 and weather.flash() == 0
}

test "the evening lasts 6 seconds, each month 2, and the storm gathers for 4" {
  months: Months = each(10, 12, 14)
  var weather = Weather.new(120, months), ticks = List<(Phase, Int)>()
  weather.step(false)
  expect weather.phase() == :day
  while not weather.is_next_storm_due() {
    ticks.push((weather.phase(), weather.months_passed()))
    expect weather.phase() == :gathering or weather.gathering() == 0
    weather.step(true)
  }

  // The day gives way in the evening's first tick.
  expect ticks.count(tick => tick.0 is :day | :evening) == 6 * 30
  for month in 0..months {
    expect ticks.count(tick => tick == (:dry_year, month)) == 2 * 30
  }

  expect ticks.count(tick => tick == (:gathering, months)) == 4 * 30
  expect ticks.size == (6 + 2 * months + 4) * 30 and weather.gathering() == 1
}

test "until the shortest year ends, nothing tells it from the longest" {
  var short = Weather.new(120, 10), long = Weather.new(120, 14)
  for tick in 0..(20 + 6 + 20) * 30 {
    expect Weather { ..short, months: 14 } == long
    expect (short.phase(), short.gathering(), short.month_age())
      == (long.phase(), long.gathering(), long.month_age())
    short.step(tick >= 20 * 30)
    long.step(tick >= 20 * 30)
  }

  expect short.phase() == :gathering and short.withering == 1
}
