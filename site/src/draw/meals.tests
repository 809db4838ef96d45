// A meal's shader, run on the CPU. feeding.tests looks for a meal in the real picture.
import ../pond/weather { Weather }

// The places that the shrimp covers, along a line that runs through the mouth.
fn covered(age: F32) -> List<F32> {
  light = Light.new(Weather.new(100, 12), 0, 0.01)
  List
    .filled_by(57, step => F32(step) / 10 - reach)
    .filter(x => shrimp_at(vec2(x, 0), age, light).a > 0.5)
}

test "the shrimp goes into the mouth in half a second, and never shows behind it" {
  (waiting, going) = (covered(0), covered(0.4))
  expect waiting.size > 12 and waiting.all(x => x > 0.3)
  expect 0 < going.size < 8 and going.all(x => -0.01 < x < 0.8)
  expect covered(0.5).is_empty()
}
