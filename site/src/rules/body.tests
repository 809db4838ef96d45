fn tadpole_of(mass: Size, family: Size = 0, scent: Scent = 0) -> Body {
  var body = Body.new(family, scent)
  body.hatch()
  body.eat(mass - 6)
  body
}

fn after(seconds: Int, take body: Body) -> Body {
  for _ in 0..seconds * 30 { body.pass_tick() }
  body
}

test "an egg has no mass until it hatches and eats its yolk, which it does once" {
  var body = Body.new(0, 0)
  expect body.mass == 0
  body.hatch()
  body.hatch()
  expect body.mass == 6 and body.stage == :tadpole
}

test "legs begin at 30 units, and not at 29" {
  var body = tadpole_of(29)
  body.start_legs()
  expect body.stage == :tadpole
  body.eat(1)
  body.start_legs()
  expect body.stage == :legs
}

test "a toadlet can leave after 16 seconds of legs, at the mass that it began them with" {
  var body = tadpole_of(41)
  body.start_legs()
  body = after(15, body)
  body.leave()
  expect body.fate == :in_pond
  body = after(1, body)
  body.leave()
  expect body.fate == :left and body.mass == 41
}

test "jaws take five shrimp" {
  var body = tadpole_of(10)
  for _ in 0..4 { body.eat_shrimp() }
  body.grow_jaws()
  expect not body.is_hunter
  body.eat_shrimp()
  body.grow_jaws()
  expect body.is_hunter and body.mass == 20
}

test "a tadpole starves after 12 seconds without food, wastes away, and dies" {
  expect not after(11, tadpole_of(10)).is_starving() and after(11, tadpole_of(10)).mass == 10
  expect after(12, tadpole_of(10)).is_starving() and after(18, tadpole_of(10)).mass == 7
  expect after(60, tadpole_of(10)).fate == :starved
}

test "a starving hunter burns a unit every second" {
  var hunter = tadpole_of(10)
  for _ in 0..5 { hunter.eat_shrimp() }
  hunter.grow_jaws()
  expect [11, 12, 18].map(seconds => after(seconds, hunter).mass) == [20, 19, 13]
}

test "a relative is recognized unless its scent is far off, and a stranger never is" {
  hunter = tadpole_of(50, family: 1, scent: 2)
  expect hunter.recognizes(tadpole_of(10, family: 1, scent: 8))
  expect not hunter.recognizes(tadpole_of(10, family: 1, scent: 9))
  expect not hunter.recognizes(tadpole_of(10, family: 2, scent: 2))
}
