// The dry stalks that stand in the clearings.
import random { Rng }
import shading { Vec2, direction, srgb, vec2 }
import ../scene/ground { between }
import ./brush { Brush }

const straw = srgb(0xd2a860)
const husk = srgb(0x7c5a3c)
const thistledown = srgb(0xb98ab8)
const frost = srgb(0xf4f7ff)

pub fn stubble(edit brush: Brush, edit rng: Rng) {
  for _ in 0..4 {
    lean = direction(between(1.1, 2, edit rng))
    tip = lean * between(0.7, 2, edit rng)
    brush.line(vec2(lean.x * 0.5, 0), tip, 0.09, 0.04, straw.mix(husk, between(0, 0.7, edit rng)))
  }
}

pub fn thistle(edit brush: Brush, edit rng: Rng) {
  head = stalk(edit brush, between(2, 4, edit rng), edit rng)
  for ray in 0..5 {
    brush.line(head, head + direction(0.9 + F32(ray) * 0.33) * 0.85, 0.1, 0.05, thistledown)
  }

  brush.dot(head, 0.28, husk)
}

pub fn teasel(edit brush: Brush, edit rng: Rng) {
  head = stalk(edit brush, between(2.6, 5.4, edit rng), edit rng)
  for side in [-1, 1] {
    brush.line(head - vec2(0, 0.3), head + vec2(F32(side) * 0.65, 0.4), 0.05, 0.02, husk)
  }

  brush.line(head, head + vec2(0, 0.5), 0.32, 0.24, husk)
  brush.dot(head + vec2(0, 0.7), 0.2, frost)
}

// Returns the top of the stalk.
fn stalk(edit brush: Brush, height: F32, edit rng: Rng) -> Vec2 {
  top = vec2(between(-0.6, 0.6, edit rng), height)
  color = husk.mix(straw, 0.3)
  brush.line(Vec2.zero(), top, 0.08, 0.05, color)
  brush.line(top * 0.3, top * 0.5 + vec2(0.7, 0), 0.08, 0.02, color)
  brush.line(top * 0.45, top * 0.65 - vec2(0.6, 0), 0.08, 0.02, color)
  top
}
