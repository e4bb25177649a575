// A hawk's flight: it sweeps in, stoops at one bird, and climbs away.
import random { Rng }
import shading { Vec2, mix, vec2 }
import ../rules/clock { Seat }
import ./ground { Spot, between }

const cruising_speed = 42
const stooping_speed = 95
const beyond_sight: F32 = 24

// Whether a stoop succeeds is settled a moment before it ends. The hawk then either seizes the
// bird as it flees, or misses and hits the snow where it was.
pub type Stage = searching | stooping(Seat) | seizing(Seat) | missing(Spot) | leaving(prey: Seat?)

// `heading` is the way that it seems to point, with y up. `tuck` runs from 0.0 for spread wings to
// 1.0 for folded ones.
pub type Hawk {
  pub stage: Stage = :searching,
  pub readonly spot: Spot,
  pub readonly heading: Vec2,
  pub readonly tuck: F32 = 0,
  pub readonly seconds: F32 = 0,
}

pub fn Hawk.new(edit rng: Rng) -> Hawk {
  is_from_left = rng.chance(0.5)
  x = if is_from_left { -beyond_sight / 2 } else { ground.size.x + beyond_sight / 2 }
  Hawk {
    spot: Spot { place: vec2(x, between(20, 28, edit rng)) }.raised(38),
    heading: vec2(if is_from_left { 1 } else { -1 }, 0),
  }
}

pub fn Hawk.is_gone(self) -> Bool {
  not (-beyond_sight < @spot.place.x < ground.size.x + beyond_sight)
}

pub fn Hawk.soar(edit self, climb: F32, seconds: F32) {
  ahead = Spot { ..@spot, place: @spot.place + vec2(if @heading.x < 0 { -100 } else { 100 }, 0) }
  @tuck = mix(@tuck, 0, seconds * 8)
  _ = @fly(ahead.raised(climb * 100), cruising_speed, seconds)
}

// Returns how far there is still to go.
pub fn Hawk.dive(edit self, goal: Spot, seconds: F32) -> F32 {
  @tuck = mix(@tuck, 1, seconds * 4)
  @fly(goal, mix(cruising_speed, stooping_speed, @tuck), seconds)
}

fn Hawk.fly(edit self, goal: Spot, speed: F32, seconds: F32) -> F32 {
  (over, up) = (goal.place - @spot.place, goal.lift - @spot.lift)
  (distance, stride) = (vec2(over.length(), up.length()).length(), speed * seconds)
  @heading = @heading.mix((over * vec2(1, -1) + up).normalize_or_zero(), seconds * 9)
  @spot = if distance <= stride { goal } else { @spot.mix(goal, stride / distance) }
  @seconds += seconds
  max(distance - stride, 0)
}
