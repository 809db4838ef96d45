// The toadlets that have left the water, and the tracks that they leave on their way to the sand.
import random { Rng }
import shading { Vec2, direction }
import ./basin { Basin }
import ./chance
import ./family { Family }
import ./splashes { Splashes }
import ./tadpole { Tadpole }
import ./toad { Toad }

// This many millimeters of water hide a print, for as long as they stand on it.
pub const hiding_depth: F32 = 20

// `id` is the one that it had as a tadpole.
pub data Toadlet { id: Size, toad: Toad, burrow: Vec2, took_off: Vec2 }

// The mark of one landing, and the line that the stub of its tail drew `from` the last.
pub data Print { id: Size, family: Family, from: Vec2, at: Vec2, heading: F32, length: F32 }

// A toadlet stays in `all` once it has burrowed.
pub type Toadlets { pub readonly all: List<Toadlet> = [], pub readonly prints: List<Print> = [] }
  claim every method { keeps_prints(old @prints, @prints) }

pub spec fn keeps_prints(was: [Print], now: [Print]) -> Bool {
  now.size >= was.size and every k in 0..was.size { identical(now[k], was[k]) }
}

pub fn Toadlets.new() -> Toadlets { Toadlets {} }

// It marks the mud where it climbs out.
pub fn Toadlets.add(
  edit self,
  id: Size,
  tadpole: Tadpole,
  length: F32,
  basin: Basin,
  edit rng: Rng,
) {
  heading = tadpole.heading + chance.between(edit rng, -0.3, 0.3)
  toadlet = Toadlet {
    id,
    toad: Toad {
      family: tadpole.family,
      length,
      at: tadpole.at,
      heading: tadpole.heading,
      hop_seconds: chance.between(edit rng, 0.5, 0.75),
    },
    burrow: choose_burrow(tadpole.at, heading, basin, edit rng),
    took_off: tadpole.at,
  }

  @prints.push(toadlet.print())
  @all.push(toadlet)
}

// It goes on the way that it was swimming, or turns as little as it must to miss the other pools.
fn choose_burrow(from: Vec2, heading: F32, basin: Basin, edit rng: Rng) -> Vec2 {
  beyond = chance.between(edit rng, 1, 7)
  for turn in turns {
    burrow = toad.burrow_from(from, direction(heading + turn), beyond)
    if [3, 5, 7, 9].all(tenths => not basin.is_wet(from.mix(burrow, F32(tenths) / 10))) {
      return burrow
    }
  }

  toad.burrow_from(from, direction(heading), beyond)
}

const turns: [F32; _] = [0, 0.4, -0.4, 0.8, -0.8, 1.3, -1.3]

fn Toadlet.print(self) -> Print {
  Print {
    id: @id,
    family: @toad.family,
    from: @took_off,
    at: @toad.at,
    heading: @toad.heading,
    length: @toad.length,
  }
}

pub fn Toadlets.find(self, id: Size) -> Toadlet? { @all.first_where(toadlet => toadlet.id == id) }

pub fn Toadlet.is_underground(self) -> Bool { @toad.buried == 1 }

pub fn Toadlets.step(edit self, basin: Basin, edit splashes: Splashes, edit rng: Rng) {
  for edit toadlet in @all {
    if toadlet.toad.has_reached(toadlet.burrow) {
      toadlet.toad.dig(0.35)
    } else if toadlet.toad.hop_toward(toadlet.burrow, edit rng) {
      if basin.is_wet(toadlet.toad.at) {
        splashes.add(:ripple, toadlet.toad.at, 2)
      } else {
        @prints.push(toadlet.print())
      }

      toadlet.took_off = toadlet.toad.at
    }
  }
}

// These are the prints that the viewer can see, and tap.
pub fn Toadlets.prints_on_show(self, basin: Basin) -> List<Print> {
  @prints.filter(print => basin.depth_at(print.at) < hiding_depth)
}
