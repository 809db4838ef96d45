// When to stop growing. A bigger toadlet has the better chance in the desert, but legs take time,
// and the water may not last.
import shading { mix }
import ../rules/body { Body, leg_seconds, min_leg_mass }
import ./tadpole { Tadpole }

// At its `full_mass`, it has nothing to gain by staying. `hope` is how many units it expects from
// each further second.
table Diet | full_mass: F32 | hope: F32 {
  algae    | 66             | 0.7
  meat     | 180            | 4
}

// The mass at which it would start its legs now. That falls as the water does.
pub fn mass_to_settle_for(tadpole: Tadpole, body: Body) -> Int {
  diet = if body.is_hunter { Diet.meat } else { :algae }
  margin = mix(16, -34, tadpole.genes.daring)
  spare_seconds = max(tadpole.gauge.seconds_left() - F32(leg_seconds) - margin, 0)
  min(F32(min_leg_mass) + spare_seconds * diet.hope, diet.full_mass).to_int_clamped()
}
