import ../rules/sleepers { toadlet }

fn tadpole(shrimp: Int) -> Body {
  var body = Body.new(0, 0)
  body.hatch()
  for _ in 0..shrimp { body.eat_shrimp() }
  body.grow_jaws()
  body
}

fn changed(take body: Body, change: fn(edit Body)) -> Body {
  change(edit body)
  body
}

test "each of the young is counted under what has become of it" {
  bodies = List.filled(1, Body.new(0, 0))
    + List.filled(2, tadpole(4))
    + List.filled(3, tadpole(5))
    + List.filled(4, changed(tadpole(20), (edit body) => body.start_legs()))
    + List.filled(5, toadlet(30))
    + List.filled(6, changed(tadpole(5), (edit body) => body.be_eaten()))
    + List.filled(7, changed(tadpole(0), (edit body) => body.strand()))
    + List.filled(8, changed(tadpole(0), (edit body) => for _ in 0..99 * 30 { body.pass_tick() }))
  expect Census(bodies) == Census {
    eggs: 1,
    grazers: 2,
    hunters: 3,
    with_legs: 4,
    toadlets: 5,
    eaten: 6,
    stranded: 7,
    starved: 8,
  }
}

test "toadlets are sorted into bars by their mass, and tadpoles are left out" {
  bodies = [
    toadlet(30), toadlet(39), toadlet(40), toadlet(149), toadlet(150), toadlet(400), tadpole(20),
  ]
  expect leaving_sizes(bodies, Sleepers([])).map(bar => bar.count) == [2, 1, 0, 0, 0, 1, 2]
}

test "a sleeper stays in the bar of its mass on leaving, whether it lives or dies" {
  bodies = [tadpole(20), toadlet(30), toadlet(43), toadlet(44), toadlet(50)]
  var sleepers = Sleepers(bodies)
  for _ in 1..=12 { sleepers.end_month() }
  expect leaving_sizes(bodies, sleepers)[..3].map(bar => (bar.count, bar.alive))
    == [(1, 0), (2, 1), (1, 1)]
}
