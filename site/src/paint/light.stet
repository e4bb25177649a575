// The light at each hour. Everything is colored by it, so that the parts look like one place.
import math { pi }
import shading { Rgb, Vec2, fract, mix, sin, smoothstep, srgb, vec2 }

// `shade` and `snow` are the colors of snow in shadow and in the open. `tint` multiplies the color
// of whatever stands on it.
pub data Palette { zenith: Rgb, horizon: Rgb, shade: Rgb, snow: Rgb, tint: Rgb }

fn palette(zenith: u32, horizon: u32, shade: u32, snow: u32, tint: u32) -> Palette {
  Palette {
    zenith: srgb(zenith),
    horizon: srgb(horizon),
    shade: srgb(shade),
    snow: srgb(snow),
    tint: srgb(tint),
  }
}

const sunrise = palette(0x4a66ae, 0xf9c6a6, 0x718acb, 0xc3c6ec, 0xe6dcee)
const midnight = palette(0x050a22, 0x172854, 0x16224e, 0x2b4180, 0x5868a8)

const hours: List<(F32, Palette)> = [
  (0.0, sunrise),
  (0.15, palette(0x4f88d4, 0xe6e2e0, 0x80a3de, 0xcadcf8, 0xf6f4fa)),
  (0.5, palette(0x3f86da, 0xc8e2f6, 0x86ade6, 0xd4e7fd, 0xffffff)),
  (0.75, palette(0x4874c0, 0xf8d8a4, 0x7896d6, 0xd2d8f2, 0xfff0e0)),
  (0.92, palette(0x37448e, 0xff9450, 0x4f68b6, 0xa6a9da, 0xf2c8c4)),
  (1.0, palette(0x222a68, 0xdc5a58, 0x374c9a, 0x5c6cb6, 0xa898c8)),
  (1.2, midnight),
  (1.8, midnight),
  (2.0, sunrise),
]

fn palette_at(phase: F32) -> Palette {
  next = hours.find_where(((hour, _)) => hour > phase) else (hours.size - 1)
  ((from, a), (to, b)) = (hours[next - 1], hours[next])
  t = (phase - from) / (to - from)
  Palette {
    zenith: a.zenith.mix(b.zenith, t),
    horizon: a.horizon.mix(b.horizon, t),
    shade: a.shade.mix(b.shade, t),
    snow: a.snow.mix(b.snow, t),
    tint: a.tint.mix(b.tint, t),
  }
}

// `orb` is the sun or the moon. Its x runs from 0.0 to 1.0 across the sky, and its y from 0.0 at
// the horizon to 1.0 at its highest. `dark`, `cold` and `fresh_snow` run from 0.0 to 1.0 too.
pub data Light {
  colors: Palette,
  orb: Vec2,
  is_moon: Bool,
  dark: F32,
  cold: F32,
  fresh_snow: F32,
  time: F32,
}

pub fn Light.new(phase: F32, cold: F32, time: F32) -> Light {
  Light {
    colors: palette_at(phase),
    orb: vec2(mix(0.3, 0.86, fract(phase)), sin(fract(phase) * pi)),
    is_moon: phase >= 1,
    dark: smoothstep(0.93, 1.2, phase) * smoothstep(2, 1.8, phase),
    cold,
    fresh_snow: smoothstep(1.35, 1.98, phase),
    time,
  }
}

// Where the shadow of something one unit tall ends. The viewer faces south, so shadows come
// toward them.
pub fn Light.shadow(self) -> Vec2 { vec2((0.58 - @orb.x) * 4.4, mix(0.85, 0.42, @orb.y)) }

// Shadows fade as the orb nears the horizon, so that they don't jump when the other one rises.
pub fn Light.shadow_depth(self) -> F32 { smoothstep(0, 0.08, @orb.y) }
