// The sky, the hills and the cutaway of the soil, which between them cover every pixel.
import shading {
  Rgb, Rgba, Vec2, abs, exp, floor, fract, noise, sin, smoothstep, transparent, vec2,
}
import ../flight
import ../land { Land }
import ../plot
import ./pits
import ./stage { Stage }

// The turf and all that's under it.
pub fn ground(stage: Stage, at: Vec2) -> Rgba {
  if at.y < -20 { return transparent }

  rest = stage.land.rest_of(at)
  depth = rest.y - plot.ground_at(rest.x)
  blade = abs(fract(rest.x * 1.3 + depth * sin(rest.x * 0.7) * 0.5) - 0.5)
  grass = blade * noise(vec2(rest.x, 0)) * 3.4 * (1 - stage.tear_at(rest.x))
  soil(stage, rest).with_alpha(stage.coverage(pits.dip(stage, rest.x) - depth - grass))
}

// The sky is a watercolor wash, so it's a little uneven.
pub fn sky(stage: Stage, at: Vec2) -> Rgb {
  level = at.y + noise(at * vec2(0.02, 0.09)) * 9 + noise(at * vec2(0.07, 0.4)) * 4
  height = smoothstep(-2, -27, level)
  color = stage.paint(:horizon)
    .mix(stage.paint(:low_sky), height)
    .mix(stage.paint(:sky) * (1 - smoothstep(-40, -150, level) * 0.55), smoothstep(-18, -58, level))
    .mix(stage.paint(:low_sky), glory(stage, at) * height)
  starlight = if stage.paints.is_night { stars(stage, at) * height } else { 0 }
  color + stage.paint(:sun) * starlight
}

// Rays wheel behind the turnip once it's aloft.
fn glory(stage: Stage, at: Vec2) -> F32 {
  out = at - vec2(0.01, -flight.height)
  rays = smoothstep(-0.12, 0.12, sin(out.y.atan2(out.x) * 16 + stage.time * 0.5))
  (rays * 0.2 + 0.12) * exp(out.length() / -42) * stage.airiness()
}

fn stars(stage: Stage, at: Vec2) -> F32 {
  square = (at / 6).map(floor)
  (across, down) = (noise(square), noise(square + 71))
  distance = (at - (square + vec2(across, down) * 0.8 + 0.1) * 6).length()
  twinkle = 0.6 + 0.4 * sin(stage.time * 2 + across * 60)
  stage.coverage(distance - fract(across * 37).powi(3) * 0.3) * twinkle
}

// The top of a line of hills. Ridge 0 is the farthest, and ridge 2 the nearest.
fn crest(x: F32, ridge: F32, gathering: F32) -> F32 {
  rolls = sin(x * (0.04 + ridge * 0.009) + ridge * 2.3 + 4) + sin(x * 0.093 + ridge * 4) * 0.4
  bunches = (sin(x * (0.15 + ridge * 0.03) + ridge * 1.2) + 0.7) * gathering * 0.9
  -16 + ridge * 5.2 - (rolls + bunches) * (4.2 - ridge)
}

// A full pull draws the hills in by this share of their distance from the turnip.
const squeeze = 0.1

// Where the place on a crest that rests at `x` is now.
pub fn on_crest(land: Land, x: F32, ridge: F32) -> Vec2 {
  moved = x / (1 + land.gathering(x) * squeeze)
  vec2(moved, crest(x, ridge, land.gathering(moved)))
}

// Hills are a patchwork of fields, each with its furrows.
pub fn hills(stage: Stage, at: Vec2, ridge: F32) -> Rgba {
  gathering = stage.land.gathering(at.x)
  x = at.x * (1 + gathering * squeeze)
  depth = at.y - crest(x, ridge, gathering)
  if depth < -1 or at.y > 15 { return transparent }

  across = (x + depth * sin(x * 0.03 + ridge * 2) * 2.2) / (15 + ridge * 7)
  crop = noise(vec2(floor(across), ridge * 9))
  furrows = smoothstep(0.2, 0.8, sin(if crop > 0.5 { across * 75 } else { depth * 5 }))
  field = stage.paint(:hill)
    .mix(stage.paint(:wheat), smoothstep(0.6, 0.9, crop))
    .mix(stage.paint(:grass), smoothstep(0.45, 0.1, crop) * 0.8 + furrows * 0.2)
  hedge = max(smoothstep(0.7, 0, depth), smoothstep(0.485, 0.497, abs(fract(across) - 0.5)))
  edged = field.mix(stage.paint(:leaf).mix(stage.paint(:grass), 0.6), hedge)
  hazy = edged.mix(stage.paint(:far_hill), 0.85 - ridge * 0.38)
  hazy.mix(stage.paint(:horizon), smoothstep(0, 14, depth) * 0.2).with_alpha(stage.coverage(-depth))
}

fn soil(stage: Stage, at: Vec2) -> Rgb {
  depth = at.y - plot.ground_at(at.x)
  turf = stage.paint(:grass).mix(stage.paint(:leaf), smoothstep(-0.8, 1.6, depth))
  lumps = noise(at * 1.3)
  hollow = smoothstep(0.25, 0.4, stage.burrow.at(at) + lumps * 0.08)
  earth = stratum(stage, at) * (0.7 + lumps * 0.25) * (1 - hollow * 0.72)
  earth.mix(turf, stage.coverage(depth - 1 - noise(vec2(at.x * 0.9, 3)) * 0.9))
}

// The color of the layer of earth at a place: loam, then bands of clay, and then bedrock.
pub fn stratum(stage: Stage, at: Vec2) -> Rgb {
  level = at.y + sin(at.x * 0.035 + at.y * 0.06) * 3 + noise(at * 0.09) * 4
  bands = smoothstep(0.35, 0.65, noise(vec2(at.x * 0.004, level * 0.19)))
  dry = stage.paint(:topsoil)
    .mix(stage.paint(:clay), smoothstep(6, 40, level) * (0.35 + bands * 0.65))
    .mix(stage.paint(:bedrock) * (0.8 + bands * 0.5), smoothstep(2.4, 3.6, level - plot.depth))
  dry.mix(dry * 0.3 + stage.paint(:water) * 0.012, smoothstep(0, 0.7, stage.wetness.at(at)))
}
