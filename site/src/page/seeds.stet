// Each visit gets a pond of its own. This is a port so that a test can choose the pond.
pub port Seeds {
  pick() -> Int
}

pub data RandomSeeds {}

pub RandomSeeds is Seeds {
  fn pick(self) -> Int { Random.below(1_000_000) }
}
