// The hawk, seen from above.
import shading { Vec2, direction, mix, sin, srgb, vec2 }
import ../scene/hawk { Hawk }
import ./brush { Brush, Pose }

const umber = srgb(0x35241f)
const brown = srgb(0x6e452c)
const rust = srgb(0xb0622e)
const cream = srgb(0xead7b4)
const amber = srgb(0xffc020)

pub fn paint(edit pen: Brush, hunter: Hawk) {
  pen.pose = Pose {
    root: hunter.spot.place,
    lift: hunter.spot.lift + vec2(0, 3),
    tilt: hunter.heading.y.atan2(hunter.heading.x),
  }

  spread = mix(0.86 + sin(hunter.seconds * 11) * 0.16, 0.5, hunter.tuck)
  wing(edit pen, vec2(1, spread), hunter.tuck)
  wing(edit pen, vec2(1, -spread), hunter.tuck)
  tail(edit pen, mix(0.34, 0.14, hunter.tuck))
  pen.line(vec2(0.8, 0), vec2(-3, 0), 1.2, 0.55, brown)
  pen.line(vec2(0.6, 0), vec2(-2.2, 0), 0.6, 0.2, umber.mix(brown, 0.4))
  pen.line(vec2(3, 0), vec2(3.9, 0), 0.38, 0.03, amber)
  pen.line(vec2(1.6, 0), vec2(2.5, 0), 0.95, 0.8, brown.mix(rust, 0.4))
  for side in [-1, 1] { pen.dot(vec2(2.8, F32(side) * 0.5), 0.16, amber) }
}

// The feathers fan round from the body to the wing's tip, where they part like fingers.
fn wing(edit pen: Brush, stretch: Vec2, tuck: F32) {
  (shoulder, wrist) = (vec2(0.6, 0.6), vec2(1.6, 5.6))
  for feather in 0..16 {
    t = F32(feather) / 15
    quill = shoulder.mix(wrist, min(t * 1.5, 1))
    vane = direction(3.1 - t.powi(3) * mix(1.5, 0.7, tuck)) * (3.3 + t * t * 1.7)
    pen.line(quill * stretch, (quill + vane) * stretch, 0.62, mix(0.4, 0.16, t), umber)
    pen.line(quill * stretch, (quill + vane * 0.55) * stretch, 0.55, 0.3, brown)
    pen.dot((quill + vane * 0.7) * stretch, 0.13, cream)
  }

  pen.line(shoulder * stretch, wrist * stretch, 0.8, 0.55, rust)
}

fn tail(edit pen: Brush, fan: F32) {
  for feather in -3..=3 {
    (base, tip) = (vec2(-2.4, 0), vec2(-6.6 + F32(feather.abs()) * 0.12, F32(feather) * fan))
    pen.line(base, tip, 0.3, 0.3, rust)
    for bar in 2..=4 { pen.dot(base.mix(tip, F32(bar) * 0.23), 0.2, umber) }
  }
}
