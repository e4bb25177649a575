// The cover: the old spruce and the three hedges.
import math { pi }
import random { Rng }
import shading { Vec2, direction, mix, sin, sqrt, srgb, vec2 }
import ../scene/ground { between, spruce_height, spruce_reach }
import ./brush { Brush }

const snow = srgb(0xeef4ff)
const shaded_snow = srgb(0xa4bce8)
const bark = srgb(0x3a2c33)
const berry = srgb(0xd42a2e)
const deep_green = srgb(0x0b2229)
const needle_green = srgb(0x28574f)
const holly_green = srgb(0x2f6e4a)
const cane = srgb(0x5c2c42)
const dead_leaf = srgb(0xa86a3c)

pub fn spruce(edit brush: Brush, edit rng: Rng) {
  brush.line(vec2(0, 1), vec2(0, spruce_height), 1.1, 0.1, bark)
  for side in [-1, 1] {
    brush.line(vec2(0, 0.9), vec2(F32(side) * 2, 0), 0.9, 0.1, bark)
  }

  for tier in 0..20 {
    height = 9 + F32(tier) * 2.08

    // The outer boughs are drawn first, since the short ones point toward the viewer.
    for spread in [-1.0, 1.0, -0.7, 0.7, -0.35, 0.35, 0.0] {
      reach = spruce_reach(height - 3) * (F32(spread) + between(-0.12, 0.12, edit rng))
      droop = between(2, 3, edit rng) + spruce_reach(height) * 0.16
      bough(edit brush, vec2(0, height), vec2(reach, -droop), edit rng)
    }
  }
}

fn bough(edit brush: Brush, base: Vec2, span: Vec2, edit rng: Rng) {
  tufts = (span.length() * 3).to_int_clamped(4, 60)
  for tuft in 0..=tufts {
    t = F32(tuft) / F32(tufts)
    at = along_bough(base, span, t)
    hang = direction(between(-2.4, -0.7, edit rng)) * (2.4 - t * 1.3) + vec2(span.x * 0.04, 0)
    brush.line(
      at,
      at + hang,
      0.42,
      0.04,
      deep_green.mix(needle_green, t * between(0.1, 1, edit rng)),
    )
  }

  if span.x.abs() < 1.5 or rng.chance(0.35) { return }
  from = along_bough(base, span, between(0.55, 0.8, edit rng))
  tip = base + span
  snow_clump(edit brush, vec2(from.x, mix(from.y, tip.y, 0.5)), tip, edit rng)
}

fn snow_clump(edit brush: Brush, from: Vec2, to: Vec2, edit rng: Rng) {
  count = ((to - from).length() * 3).to_int_clamped(5, 30)
  along = vec2(0.28, 0)
  lumps = List.filled_by(count, lump => {
    t = F32(lump) / F32(count - 1)
    jitter = vec2(between(-0.6, 0.6, edit rng), between(-0.15, 0.15, edit rng))
    (from.mix(to, t) + jitter, between(0.06, 0.22, edit rng) + t * (1 - t))
  })

  for (at, radius) in lumps {
    brush.line(at - along, at + along, radius, radius, shaded_snow)
  }

  for (at, radius) in lumps {
    top = at + vec2(0, 0.16)
    brush.line(top - along, top + along, radius, radius * 0.7, snow)
  }
}

// A bough sags near the trunk, and levels out at its tip.
fn along_bough(base: Vec2, span: Vec2, t: F32) -> Vec2 {
  base + span * vec2(t, t * (1.7 - 0.7 * t))
}

// scene/spruce.stet has the room that these bushes take, and keeps a crowd of birds off them.
pub fn holly(edit brush: Brush, edit rng: Rng) {
  brush.line(vec2(-1.4, 2.2), vec2(1.4, 2.2), 2.2, 2.2, deep_green)
  brush.dot(vec2(0, 4), 2.6, deep_green)
  for _ in 0..130 {
    at = in_dome(vec2(4.4, 7.2), edit rng)
    tip = at + direction(between(-0.6, pi + 0.6, edit rng))
    brush.line(
      at,
      tip,
      0.4,
      0.04,
      deep_green.mix(holly_green, between(0.1, 0.3 + at.y * 0.1, edit rng)),
    )
  }

  snow_on_dome(edit brush, vec2(4.2, 7.6), edit rng)
  for _ in 0..12 { brush.dot(in_dome(vec2(4, 6), edit rng), 0.19, berry) }
}

fn snow_on_dome(edit brush: Brush, radii: Vec2, edit rng: Rng) {
  for _ in 0..4 {
    angle = between(0.6, pi - 1.2, edit rng)
    rim = radii * vec2(1, between(0.72, 1.05, edit rng))
    snow_clump(edit brush, direction(angle) * rim, direction(angle + 0.6) * rim, edit rng)
  }
}

fn in_dome(radii: Vec2, edit rng: Rng) -> Vec2 {
  outward = direction(between(0, pi, edit rng))
  outward * radii * sqrt(between(0, 1, edit rng)) + vec2(0, 0.3)
}

pub fn hawthorn(edit brush: Brush, edit rng: Rng) {
  for stem in -2..=2 {
    angle = pi / 2 + F32(stem) * 0.42 + between(-0.15, 0.15, edit rng)
    twig(edit brush, Vec2.zero(), angle, 3.1 - F32(stem.abs()) * 0.45, edit rng)
  }
}

fn twig(edit brush: Brush, from: Vec2, angle: F32, length: F32, edit rng: Rng) {
  to = from + direction(angle) * length
  is_tip = length < 1.1
  brush.line(
    from,
    to,
    length * 0.075,
    length * 0.05,
    if is_tip and rng.chance(0.4) { snow } else { bark },
  )
  if is_tip {
    if rng.chance(0.2) { brush.dot(to, 0.2, berry) }
    return
  }

  for side in [-1, 1] {
    turn = F32(side) * between(0.1, 0.6, edit rng)
    twig(edit brush, to, angle + turn, length * between(0.66, 0.86, edit rng), edit rng)
  }
}

pub fn bramble(edit brush: Brush, edit rng: Rng) {
  for _ in 0..70 {
    at = in_dome(vec2(4, 4.4), edit rng)
    tip = at + direction(between(0, pi, edit rng)) * 0.8
    brush.line(at, tip, 0.45, 0.08, bark.mix(dead_leaf, between(0, at.y * 0.22, edit rng)))
  }

  snow_on_dome(edit brush, vec2(3.8, 4.6), edit rng)
  for _ in 0..6 {
    width = between(-7, 7, edit rng)
    arch(edit brush, vec2(width, between(4, 9, edit rng)))
  }
}

fn arch(edit brush: Brush, size: Vec2) {
  var from = Vec2.zero()
  for joint in 1..=10 {
    t = F32(joint) / 10
    to = size * vec2(t * (0.5 + t * 0.5), sin(t * 2.7))
    brush.line(from, to, 0.1, 0.09, cane)
    if 6 <= joint <= 7 {
      brush.line(from + vec2(0, 0.2), to + vec2(0, 0.2), 0.15, 0.15, snow)
    }

    from = to
  }
}
