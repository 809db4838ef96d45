pub fn toadlet(mass: Size, family: Size = 0) -> Body {
  var body = Body.new(family, 0)
  body.hatch()
  body.eat(mass - 6)
  body.start_legs()
  for _ in 0..16 * 30 { body.pass_tick() }
  body.leave()
  body
}

// Its mass after a year of 12 months, and the month that it died in.
fn after_year(mass: Size) -> (Size, Size?) {
  var sleepers = Sleepers([toadlet(mass)])
  for _ in 1..=12 { sleepers.end_month() }
  sleeper = sleepers.all.get(0) else panic("it has gone")
  expect sleeper.mass + sleeper.burned == mass
  (sleeper.mass, sleeper.died_in)
}

test "with no rain, a toadlet needs 44 units to last 12 months" {
  expect after_year(44) == (20, none)
  expect after_year(43) == (19, some(12))
  expect after_year(30) == (18, some(6))
}

test "only those that left the pond sleep" {
  var stranded = Body.new(0, 0)
  stranded.strand()
  expect Sleepers([stranded, toadlet(30), Body.new(0, 0)]).all.keys() == [1]
}
