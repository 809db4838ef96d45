// A line for each season, which shows how the families change over the years.
import fields { Fields }
import ./brood { Brood }
import ./family { Family }
import ./heredity { Clutch }
import ./weather { Weather }

// `rainfall` is in millimeters. `daring` and `appetite` are the whole brood's averages, in percent.
// `typical_mass` is the median of the toadlets', and is 0 if there are none. There are no `months`
// or `survivors` until the dry year is over.
pub data Entry {
  season: Int,
  rainfall: Int,
  eggs: Int,
  hunters: Int,
  toadlets: Int,
  typical_mass: Int,
  daring: Int,
  appetite: Int,
  months: Int?,
  survivors: Int?,
}

pub Entry is Fields

pub fn Entry.new(season: Int, weather: Weather, brood: Brood) -> Entry {
  bodies = brood.web.bodies
  masses = bodies.filter(body => body.fate == :left).map(body => body.mass).sorted()
  is_year_over = weather.phase() == :gathering
  Entry {
    season,
    rainfall: weather.rainfall.round().to_int_clamped(),
    eggs: bodies.size,
    hunters: bodies.count(body => body.is_hunter),
    toadlets: masses.size,
    typical_mass: if masses.is_empty() { 0 } else { masses[masses.size / 2] },
    daring: average_percent(brood.tadpoles.map(tadpole => tadpole.genes.daring)),
    appetite: average_percent(brood.tadpoles.map(tadpole => tadpole.genes.appetite)),
    months: if is_year_over { weather.months_passed() } else { none },
    survivors: if is_year_over { brood.sleepers.living() } else { none },
  }
}

fn average_percent(shares: [F32]) -> Int {
  (shares.sum() * 100 / F32(max(shares.size, 1))).round().to_int_clamped()
}

expect average_percent([0.1, 0.2, 0.9]) == 40 and average_percent([]) == 0

// How one family came through the dry year that ended `season`.
pub data Outcome { season: Int, family: Family, toadlets: Int, survivors: Int, next_clutch: Int }

pub Outcome is Fields

pub fn Outcome.new(season: Int, brood: Brood, next: Clutch) -> Outcome {
  family = Int(next.family)
  Outcome {
    season,
    family: next.family,
    toadlets: brood.web.bodies.count(body => body.fate == :left and body.family == family),
    survivors: brood.sleepers.living_in(family),
    next_clutch: next.eggs,
  }
}
