import shading { vec2 }

// Only the left half of the map is under water.
fn half_flooded() -> Basin {
  var basin = Basin()
  for cell in 0..grid.cell_count {
    if grid.center_of(cell).x < 64 { basin.rain_on(cell, 50) }
  }

  basin
}

fn living(shoal: Shoal) -> List<Shrimp> { shoal.all.filter(shrimp => not shrimp.is_gone) }

fn ages(shoal: Shoal) -> List<Int> {
  living(shoal).map(shrimp => (shrimp.age * 30).round().to_int_clamped()).sorted()
}

// Several may be scattered with no tick between them, as they are while the world is paused.
type Event = scatter_on_water | scatter_on_land | hatch | eat(place: u8) | tick

test "a shrimp that's scattered on water arrives, and replaces the oldest if there are 900" (
  events: List<Event>,
) {
  var shoal = Shoal(), web = FoodWeb.new(1), rng = random.new(1)
  basin = half_flooded()
  web.lay_egg(0, 0)
  web.hatch(0)
  for count in 0..898 {
    shoal.scatter(vec2(30, 40), edit web, basin, edit rng)
    if count is 0 | 1 | 3 | 500 { shoal.step(edit web, basin, edit rng) }
  }

  // These are the ages that there should be, from the youngest to the oldest.
  var expected = ages(shoal), spoiled = 0
  for event in events + [:scatter_on_water, :scatter_on_water, :scatter_on_water] {
    match event {
      :scatter_on_water => {
        at = chance.near(edit rng, vec2(30, 40), 20)
        shoal.scatter(at, edit web, basin, edit rng)
        expect living(shoal).any(shrimp => shrimp.at == at)
        expected.insert(0, 0)
        if expected.size > 900 {
          expected.truncate(900)
          spoiled += 2
        }
      }
      :scatter_on_land => shoal.scatter(vec2(100, 40), edit web, basin, edit rng)
      :hatch => {
        before = web.supplied
        shoal.hatch(20, edit web, basin, edit rng)
        for _ in 0..(web.supplied - before) / 2 { expected.insert(0, 0) }
      }
      :eat(place) => {
        shoal.feed_to(place, 0, edit web)
        expected = ages(shoal)
      }
      :tick => {
        shoal.step(edit web, basin, edit rng)
        expected = expected.map(age => age + 1)
      }
    }

    expect ages(shoal) == expected and web.shrimp == expected.size <= 900
    expect web.spoiled == spoiled
  }
}
