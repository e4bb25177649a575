// The sky, and the hills and woods along the horizon.
import shading {
  Rgb, Vec2, abs, exp, floor, fract, mix, noise, random, rgb, saturate, sin, smoothstep, vec2,
  white,
}
import ../scene/lens { Lens }
import ./light { Light }

pub fn color_at(point: Vec2, lens: Lens, light: Light) -> Rgb {
  // From here on, y is the height above the horizon.
  at = vec2(point.x, lens.horizon() - point.y)
  up = saturate(at.y / lens.horizon())
  from_orb = at - vec2(light.orb.x * lens.size.x, mix(4, lens.horizon() * 0.8, light.orb.y))
  warmth = exp(-up * 2.2 - abs(from_orb.x) * 0.009)

  var color = light.colors.zenith.mix(light.colors.horizon, warmth)
  if light.dark > 0 {
    color += (white * twinkle(at, 2.2, lens, light) + aurora(at.x, up, light)) * light.dark
  }

  color += if light.is_moon { moon(from_orb, lens) * light.dark } else { sun(from_orb, light) }
  color = color.mix(light.colors.horizon.mix(light.colors.snow, 0.45), clouds(at, light) * 0.5)
  with_land(color, at, lens, light)
}

fn sun(offset: Vec2, light: Light) -> Rgb {
  distance = offset.length()
  glare =
    smoothstep(2.6, 2.3, distance) * 2 + exp(-distance * 0.3) * 0.9 + exp(-distance * 0.07) * 0.14
  rgb(1, 0.42, 0.14).mix(rgb(1, 0.88, 0.62), light.orb.y) * (glare * light.shadow_depth())
}

fn moon(offset: Vec2, lens: Lens) -> Rgb {
  disc = smoothstep(lens.pixel, 0, offset.length() - 2.2)
  bite = smoothstep(-0.2, 0.2, (offset - vec2(1.1, 0.5)).length() - 2)
  rgb(0.8, 0.86, 1) * (disc * bite + exp(-offset.length() * 0.25) * 0.08)
}

// One speck of light in each square of this size, most of them faint. These are the stars, and the
// glitter on the snow.
pub fn twinkle(at: Vec2, spacing: F32, lens: Lens, light: Light) -> F32 {
  cell = (at / spacing).map(floor)
  seed = (cell.x * 3 + cell.y * 2011).to_int_clamped(0, 1_000_000)
  center = (cell + vec2(random(seed), random(seed + 1)) * 0.7 + 0.15) * spacing
  brightness = random(seed + 2).powi(6) * (0.65 + 0.35 * sin(light.time * 2 + center.x * 9))
  smoothstep(0.08 + lens.pixel, 0, (at - center).length()) * brightness
}

// The colder the night, the brighter the northern lights.
fn aurora(x: F32, up: F32, light: Light) -> Rgb {
  above_hem = up - 0.25 - noise(vec2(x * 0.028 + light.time * 0.04, light.time * 0.07)) * 0.45
  rays = 0.45 + 0.55 * noise(vec2(x * 0.7 + up * 2, light.time * 0.5))
  curtain = smoothstep(-0.05, 0.03, above_hem) * exp(-abs(above_hem) * 5.5) * rays
  rgb(0.03, 0.55, 0.28).mix(rgb(0.35, 0.08, 0.6), saturate(above_hem * 2.6))
    * (curtain * light.cold * light.cold)
}

// The coldest days are the clearest.
fn clouds(at: Vec2, light: Light) -> F32 {
  drifted = vec2(at.x * 0.03 - light.time * 0.012, at.y * 0.26)
  density = noise(drifted) * 0.6 + noise(drifted * 2.3) * 0.27 + noise(drifted * 6.1) * 0.13
  smoothstep(0.45, 0.8, density - light.cold * 0.15)
}

fn with_land(sky: Rgb, at: Vec2, lens: Lens, light: Light) -> Rgb {
  haze = light.colors.shade.mix(light.colors.horizon, 0.3)
  pines = light.colors.shade * rgb(0.26, 0.34, 0.38)
  far_hills = 3.5 + noise(vec2(at.x * 0.03, 4.5)) * 6 + noise(vec2(at.x * 0.13, 1.5)) * 1.2

  // The hills sink toward the west, which lets the sun be seen to set.
  valley = mix(1, 0.35, smoothstep(0.55, 0.85, at.x / lens.size.x))
  var color = sky.mix(haze, smoothstep(lens.pixel, 0, at.y - far_hills * valley))
  color =
    color.mix(haze.mix(pines, 0.5), smoothstep(lens.pixel * 3, 0, at.y - treeline(at.x, 0.9, 3)))
  color = color.mix(pines, smoothstep(lens.pixel * 3, 0, at.y - treeline(at.x, 1.5, 8) + 1.6))
  color.mix(haze, smoothstep(2.4, -0.6, at.y) * 0.7)
}

// The height of a wood whose trees are this wide.
fn treeline(x: F32, width: F32, seed: F32) -> F32 {
  tree = floor(x / width)
  spire = (1 - abs(fract(x / width) * 2 - 1)) * width * (0.7 + noise(vec2(tree * 1.7, seed)))
  noise(vec2(tree * width * 0.06, seed)) * 3.6 + spire
}
