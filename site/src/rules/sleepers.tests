pub fn toadlet(mass: Size, family: Size = 0) -> Body {
  var body = Body.new(family, 0)
  body.hatch()
  body.eat(mass - 6)
  body.start_legs()
  for _ in 0..16 * 30 { body.pass_tick() }
  body.leave()
  body
}

// Its mass after a year of 12 months, and the month that it died in.
fn after_year(mass: Size, damp_months: [Int] = []) -> (Size, Size?) {
  var sleepers = Sleepers([toadlet(mass)])
  for month in 1..=12 {
    for _ in 0..(if damp_months.has(month) { 15 } else { 14 }) { sleepers.rain_on(0) }
    sleepers.end_month()
  }

  sleeper = sleepers.all.get(0) else panic("it has gone")
  expect sleeper.mass + sleeper.burned == mass
  (sleeper.mass, sleeper.died_in)
}

test "in a dry burrow, a toadlet needs 44 units to last 12 months" {
  expect after_year(44) == (20, none)
  expect after_year(43) == (19, some(12))
  expect after_year(30) == (18, some(6))
}

test "each damp month saves a unit, but rain does nothing for the dead" {
  expect after_year(43, damp_months: [each(1, 12)]) == (20, none)
  expect after_year(30, damp_months: [7, 8, 9, 10, 11, 12]) == (18, some(6))

  all_year = List.filled_by(12, k => k + 1)
  expect after_year(32, damp_months: all_year) == (20, none)
  expect after_year(31, damp_months: all_year) == (19, some(12))
}

test "only those that left the pond sleep" {
  var stranded = Body.new(0, 0)
  stranded.strand()
  expect Sleepers([stranded, toadlet(30), Body.new(0, 0)]).all.keys() == [1]
}

test "a sleeper lasts just the months that it has in reserve, whether or not it's damp now" {
  var sleepers = Sleepers([toadlet(each(30..34))])
  for _ in 0..each(0..=5) { sleepers.end_month() }
  for _ in 0..each(0, 15) { sleepers.rain_on(0) }
  for _ in 0..(sleepers.all.get(0)?.months_in_reserve() else 0) { sleepers.end_month() }
  expect sleepers.living() == 1
  sleepers.end_month()
  expect sleepers.living() == 0
}
