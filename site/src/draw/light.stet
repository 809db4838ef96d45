// The light of one moment. Everything is drawn as it would look at noon, and then tinted by this.
import shading { Rgb, Rgba, Vec2, mix, noise, rgb, saturate, smoothstep, vec2, white }
import ../pond/weather { Weather }

// `shadow` is where the top of something one cell high casts its shadow, and `sunshine` is how
// strong shadows are, from 0.0 to 1.0. `pixel` is the width of one of the picture's pixels, in
// cells. `glare` is how much of a drought's harsh light there is, from 0.0 to 1.0.
pub data Light {
  time: F32,
  tint: Rgb,
  sky: Rgb,
  overcast: F32,
  shadow: Vec2,
  sunshine: F32,
  flash: F32,
  glare: F32,
  withering: F32,
  pixel: F32,
}

const dawn = rgb(0.95, 0.76, 0.7)
const sunset = rgb(1, 0.68, 0.56)
const heat = rgb(1, 0.95, 0.84)
const storm = rgb(0.62, 0.74, 1)

pub fn Light.new(weather: Weather, time: F32, pixel: F32) -> Light {
  (hour, overcast) = (weather.hour, weather.overcast)
  (early, late) = (smoothstep(0.26, 0.04, hour), smoothstep(0.62, 1, hour))
  sky = rgb(0.35, 0.66, 0.9).mix(rgb(0.95, 0.62, 0.6), max(early * 0.6, late))
  glare = smoothstep(0, 0.45, weather.withering) * smoothstep(0.9, 0, overcast)
  Light {
    time,
    tint: white.mix(dawn, early).mix(sunset, late).mix(heat, glare).mix(storm, overcast),
    sky: sky.mix(rgb(0.3, 0.55, 0.8), overcast),
    overcast,
    shadow: vec2(mix(-1, 1, hour) * (0.9 + early * 0.5 + late * 0.7), 0.55),
    sunshine: max(1 - overcast * 0.55, weather.flash()),
    flash: weather.flash(),
    glare,
    withering: weather.withering,
    pixel,
  }
}

// How much of a pixel a shape covers, given the distance to its outline, which is negative inside.
// `unit` is how many cells long a distance of 1.0 is.
pub fn Light.coverage(self, distance: F32, unit: F32 = 1) -> F32 {
  saturate(0.5 - distance * unit / (@pixel * 1.2))
}

// From -1.0 to 1.0, how far a slope that faces this way is turned toward the sun.
pub fn Light.facing(self, outward: Vec2) -> F32 { -outward.dot(@shadow.normalize_or_zero()) }

// What to multiply the finished picture by, at a place on the ground and in the window.
// `rain_cloud` is how much the viewer's showers shade that place, from 0.0 to 1.0.
pub fn Light.grade(self, at: Vec2, uv: Vec2, rain_cloud: F32) -> Rgb {
  cloud = smoothstep(0.6, 0.85, noise(at * 0.018 + vec2(@time * 0.03, 4))) * (1 - @glare)
  vignette = 1 - (uv - 0.5).length_squared() * 0.45
  (@tint.mix(storm * 0.75, rain_cloud) * white.mix(rgb(0.8, 0.78, 0.86), cloud)).mix(
    rgb(0.95, 0.95, 1),
    @flash * 0.7,
  ) * vignette
}

// The shadow of something that covers this much of a pixel.
pub fn Light.shade(self, coverage: F32) -> Rgba {
  rgb(0.07, 0.035, 0.06).with_alpha(coverage * @sunshine * 0.62)
}
