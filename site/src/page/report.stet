// What the page says about the world. It's worked out a few times a second, and not on each frame.
import ../pond/census { Bar, Census }
import ../pond/dry_year
import ../pond/hunting { KinTally }
import ../pond/journal { Entry, Outcome }
import ../pond/weather { Phase }
import ../pond/world { World }

// `deepest` is in millimeters.
pub data Report {
  season: Size,
  phase: Phase,
  has_year_had_shower: Bool,
  story: Text,
  deepest: Int,
  census: Census,
  kin: KinTally,
  sizes: List<Bar>,
  journal: List<Entry>,
  last_year: List<Outcome>,
}

pub fn Report.new(world: World) -> Report {
  counts = Census(world.brood.web.bodies)
  Report {
    season: world.season,
    phase: world.weather.phase(),
    has_year_had_shower: dry_year.has_had_shower(world.weather, world.hand.showers),
    story: story_of(world, counts),
    deepest: world.basin.deepest().to_int_clamped(),
    census: counts,
    kin: world.brood.kin,
    sizes: census.leaving_sizes(world.brood.web.bodies, world.brood.sleepers),
    journal: world.journal(),
    last_year: world.last_year,
  }
}

fn story_of(world: World, counts: Census) -> Text {
  (months, living) = (world.brood.sleepers.months_passed, world.brood.sleepers.living())
  if world.weather.phase() == :dry_year {
    return "Month {months + 1} of the dry year. Under the sand: {living} alive, of {counts.toadlets.with_noun("toadlet", "toadlets")}."
  }

  if world.weather.phase() == :gathering {
    parents = if living == 0 {
      "The old pairs will come back."
    } else {
      "The parents are ringed in gold."
    }

    return "After {months} dry months, {living} of {counts.toadlets} survived. {parents}"
  }

  if counts.total() == 0 {
    return "Thunder. Spadefoot toads dig their way up out of the sand."
  }

  if counts.eggs > 0 {
    return "Six families lay their eggs in a pond that won’t last."
  }

  if counts.grazers + counts.hunters + counts.with_legs == 0 {
    return "{counts.toadlets} of {counts.total()} made it out. The mud keeps their tracks until the next storm."
  }

  if counts.toadlets >= 40 {
    return "Toadlets are leaving. The bigger they are, the better they’ll last the dry year."
  }

  if counts.with_legs + counts.toadlets >= 8 {
    return "The water is falling. Each must choose: make legs now, or dare to grow a little more."
  }

  if world.weather.age > 32 and world.brood.web.bodies.any(body => body.is_hunter) {
    return "Shrimp have made some into hunters, which spare the kin they know unless starving."
  }

  "Tadpoles swirl with their relatives, to stir up the algae that they eat."
}
