// Colors that several parts of the picture share.
import shading { Rgb, srgb }
import ../pond/family { Family }

const family_colors: List<Rgb> = Family.all.map(family => srgb(family.color))

pub fn of_family(family: Family) -> Rgb { family_colors[Int(family)] }
