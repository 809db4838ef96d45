// The signs' shader, run on the CPU. ../signs.tests looks for each sign in the real picture.
import ../pond/splashes { Kind }
import ../pond/weather { Weather }

// Draws the cells that are solidly covered, `progress` of the way through a sign's life.
fn sketch(kind: Kind, progress: F32, top_left: Vec2, cell: F32) -> List<Text> {
  sign = Splash { kind, at: Vec2.zero(), radius: 3, seconds: 1, age: progress }
  light = Light.new(Weather.new(100, 12), 0, 0.01)
  List.filled_by(9, row => {
    var line = ""
    for column in 0..9 {
      at = top_left + vec2(F32(column), F32(row)) * cell
      line.add(if color_at(sign, at, light).a > 0.5 { "#" } else { "." })
    }

    line
  })
}

test "the sign of a spared relative is a heart, the right way up" {
  expect sketch(:spared, 0, vec2(-0.72, -0.68), 0.18).join("\n") == """
    .........
    .###.###.
    .#######.
    .#######.
    .#######.
    .#######.
    ..#####..
    ...###...
    ....#....
    """
}

test "each sign has faded away by its end, and rain and ripples have none" {
  blank = List.filled(9, Text("........."))
  expect sketch(each(Kind.spared, :new_hunter, :swallowed), 1, vec2(-2.56, -2.8), 0.64) == blank
  expect sketch(each(Kind.raindrop, :ripple), 0.36, vec2(-1.52, -1.52), 0.38) == blank
}
