// A line for each season, which shows how the families change over the years.
import fields { Fields }
import ./brood { Brood }

// `rainfall` is in millimeters. `daring` and `appetite` are the whole brood's averages, in percent.
// `typical_mass` is the median of the toadlets', and is 0 if there are none.
pub data Entry {
  season: Int,
  rainfall: Int,
  eggs: Int,
  hunters: Int,
  toadlets: Int,
  typical_mass: Int,
  daring: Int,
  appetite: Int,
}

pub Entry is Fields

pub fn Entry.new(season: Int, rainfall: F32, brood: Brood) -> Entry {
  bodies = brood.web.bodies
  masses = bodies.filter(body => body.fate == :left).map(body => body.mass).sorted()
  Entry {
    season,
    rainfall: rainfall.round().to_int_clamped(),
    eggs: bodies.size,
    hunters: bodies.count(body => body.is_hunter),
    toadlets: masses.size,
    typical_mass: if masses.is_empty() { 0 } else { masses[masses.size / 2] },
    daring: average_percent(brood.tadpoles.map(tadpole => tadpole.genes.daring)),
    appetite: average_percent(brood.tadpoles.map(tadpole => tadpole.genes.appetite)),
  }
}

fn average_percent(shares: [F32]) -> Int {
  (shares.sum() * 100 / F32(max(shares.size, 1))).round().to_int_clamped()
}

expect average_percent([0.1, 0.2, 0.9]) == 40 and average_percent([]) == 0
