// Where things are. A place on the ground has x from left to right, and y from the horizon toward
// the viewer.
import math { tau }
import random { Rng }
import shading { Vec2, direction, fract, mix, smoothstep, sqrt, vec2 }
import ../rules/clock { Seat, flock_size }
import ../rules/field { Landmark }
import ../rules/habitat { Exposure }

pub const size: Vec2 = vec2(160, 80)

// A hedge runs from `center - reach` to `center + reach`. For anything else, `reach` has the radii
// of an ellipse.
pub data Plot { center: Vec2, reach: Vec2 }

pub fn plot(mark: Landmark) -> Plot {
  match mark {
    :spruce => Plot { center: vec2(24, 23), reach: vec2(12, 3) }
    :holly => Plot { center: vec2(25, 54), reach: vec2(21, 4) }
    :hawthorn => Plot { center: vec2(76, 10), reach: vec2(22, -1) }
    :bramble => Plot { center: vec2(137, 21), reach: vec2(18, 4) }
    :thistles => Plot { center: vec2(62, 33), reach: vec2(14, 7) }
    :stubble => Plot { center: vec2(88, 55), reach: vec2(21, 10) }
    :teasels => Plot { center: vec2(131, 47), reach: vec2(16, 8) }
  }
}

pub fn between(low: F32, high: F32, edit rng: Rng) -> F32 { mix(low, high, F32(rng.float())) }

pub fn Plot.somewhere_inside(self, edit rng: Rng) -> Vec2 {
  angle = between(0, tau, edit rng)
  @center + direction(angle) * @reach * sqrt(between(0, 1, edit rng))
}

// `t` runs from 0.0 at one end of a hedge to 1.0 at the other.
pub fn Plot.along(self, t: F32) -> Vec2 { @center + @reach * (2 * t - 1) }

pub const spruce_height = 50

// How far the spruce's boughs reach to each side at this height.
pub fn spruce_reach(height: F32) -> F32 { (spruce_height - height) * 0.36 }

// A point in the air. `lift` is measured sideways and upward from `place`, at the scale of whatever
// stands there, so a perch stays on its tree in a window of any shape.
pub data Spot { place: Vec2, lift: Vec2 = Vec2.zero() }

pub fn Spot.mix(self, other: Spot, t: F32) -> Spot {
  Spot { place: @place.mix(other.place, t), lift: @lift.mix(other.lift, t) }
}

pub fn Spot.raised(self, height: F32) -> Spot {
  Spot { place: @place, lift: @lift + vec2(0, height) }
}

// Each bird has its own perch in the spruce. Steps of the golden ratio spread them evenly.
pub fn perch(seat: Seat) -> Spot {
  height = spruce_height - 44 * sqrt((F32(seat) + 1) / flock_size)
  side = fract(F32(seat) * 0.618 + 0.5) * 2 - 1
  Spot { place: plot(:spruce).center, lift: vec2(side * spruce_reach(height) * 0.88, height) }
}

// A place that's under a hedge or the spruce.
pub data Cover { mark: Landmark, place: Vec2 }

pub fn cover_near(place: Vec2) -> Cover {
  var nearest = Cover { mark: :spruce, place: plot(:spruce).center }
  for mark in Landmark.all {
    if mark.habitat != :hedge { continue }
    hedge = plot(mark)
    t = (place - hedge.center).dot(hedge.reach) / hedge.reach.length_squared()
    candidate = hedge.center + hedge.reach * t.clamp(-1, 1)
    if (candidate - place).length() < (nearest.place - place).length() {
      nearest = Cover { mark, place: candidate }
    }
  }

  nearest
}

pub fn exposure_at(place: Vec2) -> Exposure {
  distance = (cover_near(place).place - place).length()
  mix(4, 100, smoothstep(6, 32, distance)).to_int_clamped(0, 100)
}
