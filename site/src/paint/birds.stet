// The birds, which are great tits. The fatter one is, the rounder it's drawn.
import math { pi }
import shading { Vec2, direction, mix, sin, srgb, vec2 }
import ../scene/figure { Figure }
import ./brush { Brush, Pose }
import ./light { Light }

const yellow = srgb(0xffd23c)
const gold = srgb(0xeaa428)
const olive = srgb(0x7f9a48)
const slate = srgb(0x44608c)
const ink = srgb(0x121828)
const cheek = srgb(0xffffff)

// A bird on its feet has to fit in `figure.bulk`, by which the scene keeps it off the boughs.
pub fn paint(edit pen: Brush, bird: Figure, light: Light) {
  spot = bird.spot()
  girth = mix(0.72, 1.9, bird.plumpness)

  // A sleeping bird keeps some of its color, as long as it has fat to burn.
  warmth = if bird.errand == :die { 0 } else { min(0.12 + bird.plumpness * 1.3, 0.8) }
  pen.pose = Pose {
    root: spot.place,
    lift: spot.lift + vec2(0, girth + 0.35),
    facing: bird.facing,
    tilt: tilt(bird),
    glow: warmth,
    alpha: 1 - bird.faded,
  }

  is_flying = bird.move.gait is :flying | :dodging
  if not is_flying { legs(edit pen, girth) }
  body(edit pen, girth)
  head(edit pen, direction(0.75) * (girth + 0.2))
  if is_flying {
    open_wing(edit pen, sin(light.time * 38 + spot.place.x * 0.2))
  } else {
    folded_wing(edit pen, girth)
  }
}

fn tilt(bird: Figure) -> F32 {
  match bird.move.gait {
    :standing => 0.12
    :pecking => sin(bird.move.progress * pi) * -1.1
    :hopping => -0.1
    :flying => -0.4
    :dodging => 0.5
    :falling => bird.move.progress * 2.5
  }
}

fn legs(edit pen: Brush, girth: F32) {
  pen.line(vec2(-0.2, 0), vec2(-0.25, -girth - 0.35), 0.07, 0.06, ink)
  pen.line(vec2(0, 0), vec2(0.25, -girth - 0.35), 0.07, 0.06, ink)
}

fn body(edit pen: Brush, girth: F32) {
  pen.line(vec2(-girth, 0), vec2(-girth - 1.6, 0.3), 0.26, 0.17, slate)
  pen.line(vec2(-0.06, 0.1), vec2(-girth - 0.4, 0.1), girth, 0.25, olive)
  pen.line(vec2(0.06, -0.06), vec2(-girth, -0.1), girth * 0.96, 0.2, gold)
  pen.dot(vec2(0.16, 0.02) * girth, girth * 0.84, yellow)
}

fn head(edit pen: Brush, at: Vec2) {
  pen.line(at + vec2(0.5, 0), at + vec2(1.08, -0.08), 0.17, 0.02, ink)
  pen.line(at + vec2(0.15, -0.4), at + vec2(0.12, -1.2), 0.3, 0.06, ink)
  pen.dot(at, 0.68, ink)
  pen.line(at + vec2(-0.24, -0.14), at + vec2(0.26, -0.14), 0.32, 0.16, cheek)
}

fn folded_wing(edit pen: Brush, girth: F32) {
  shoulder = vec2(-0.2, 0.32) * girth
  pen.line(shoulder, vec2(-girth - 0.55, -0.05), 0.22 + girth * 0.26, 0.1, slate)
  pen.line(shoulder + vec2(-0.35, 0.2), shoulder + vec2(-0.15, -0.3), 0.07, 0.07, cheek)
}

// `beat` runs from -1.0 at the bottom of a stroke to 1.0 at the top.
fn open_wing(edit pen: Brush, beat: F32) {
  for feather in 0..4 {
    tip = vec2(0.1 - F32(feather) * 0.5, 0.3 + beat * (2.8 - F32(feather) * 0.3))
    pen.line(vec2(-0.1, 0.3), tip, 0.42, 0.16, slate.mix(cheek, F32(feather) * 0.04))
  }
}

// A pointer over the bird that the viewer is following.
pub fn mark(edit pen: Brush, bird: Figure) {
  spot = bird.spot().raised(4.6)
  pen.pose = Pose { root: spot.place, lift: spot.lift, glow: 1, alpha: 1 - bird.faded }
  pen.line(vec2(0, 1.7), Vec2.zero(), 0.85, 0.2, ink)
  pen.line(vec2(0, 1.7), Vec2.zero(), 0.66, 0.04, cheek)
}
