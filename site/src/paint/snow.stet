// The snow, with its drifts, its glitter and the shadows that fall on it.
import shading { Rgb, Vec2, exp, noise, saturate, smoothstep, vec2 }
import ../scene/lens { Lens }
import ./light { Light }
import ./sky

// `shadow` runs from 0.0 in the open to 1.0 behind something solid.
pub fn color_at(point: Vec2, shadow: F32, lens: Lens, light: Light) -> Rgb {
  place = lens.ground_at(point)

  // Drifts crowd together toward the horizon.
  depth = max(place.y, 0) + 26
  at = vec2((point.x - lens.size.x / 2) * 2.2 / depth, 420 / depth)
  slope = drifts(at) - drifts(at + vec2(light.shadow().x * -0.04, 0.09))
  sunlit =
    saturate(0.72 + slope * (3.6 - light.orb.y * 1.4)) * (1 - shadow * light.shadow_depth() * 0.9)

  // A low sun lays a path of its own color across the field.
  beside_orb = (point.x - light.orb.x * lens.size.x) / (depth * 0.5)
  path = exp(-beside_orb * beside_orb - place.y * 0.028) * light.shadow_depth()
  glitter = sky.twinkle(point, 1.3, lens, light) * (0.25 + path + light.cold * 0.4)

  color = light.colors.shade.mix(light.colors.snow, sunlit)
    + (light.colors.horizon * (path * (0.42 - light.orb.y * 0.28)) + light.colors.tint * glitter)
      * sunlit
  color.mix(light.colors.shade.mix(light.colors.horizon, 0.3), smoothstep(7, -2, place.y) * 0.7)
}

fn drifts(at: Vec2) -> F32 {
  swell = noise(at + 20)
  swell
    + noise(at * vec2(2.2, 3.4) + swell * 2 + 40) * 0.16
    + noise(at * vec2(7, 22) + swell * 9 + 80) * 0.018
}
