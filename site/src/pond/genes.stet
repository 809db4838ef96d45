// The leanings that a tadpole is born with. Each runs from 0.0 to 1.0.
import random { Rng }
import shading { saturate }
import ./chance

// With more `appetite`, it's keener to leave its swirl for shrimp, and to become a hunter.
// With more `daring`, it stays and grows for longer as the water falls.
pub data Genes { appetite: F32, daring: F32 }

pub fn wild(edit rng: Rng) -> Genes {
  Genes { appetite: chance.between(edit rng, 0.4, 0.6), daring: chance.between(edit rng, 0.3, 0.7) }
}

// Each egg differs a little from what its parents pass on.
pub fn Genes.varied(self, edit rng: Rng) -> Genes {
  Genes {
    appetite: saturate(@appetite + F32(rng.normal()) * 0.15),
    daring: saturate(@daring + F32(rng.normal()) * 0.17),
  }
}

pub fn Genes.blended_with(self, other: Genes) -> Genes {
  Genes { appetite: (@appetite + other.appetite) / 2, daring: (@daring + other.daring) / 2 }
}
