// Small things that fly up and fall. They're only for show.
import math { pi }
import random { Rng }
import shading { Vec2, direction, vec2 }
import ./ground { Spot, between }

pub table Kind | seconds: F32 | speed: F32 | weight: F32 | drag: F32 {
  grain        | 0.8          | 9          | 50          | 1
  crumb        | 0.9          | 13         | 6           | 3.5
  powder       | 1            | 34         | 20          | 3
  feather      | 5            | 26         | 3           | 3.5
}

// `age` runs from 0.0 to 1.0.
pub data Speck { kind: Kind, spot: Spot, velocity: Vec2, age: F32 = 0 }

pub fn burst(kind: Kind, spot: Spot, count: Size, edit rng: Rng) -> List<Speck> {
  List.filled_by(count, _ => {
    heading = direction(between(0, pi, edit rng))
    Speck { kind, spot, velocity: heading * (kind.speed * between(0.3, 1, edit rng)) }
  })
}

// Removes the latest specks of this kind, if they're still in the air.
pub fn recall(edit specks: List<Speck>, kind: Kind, count: Size) {
  for _ in 0..count {
    latest = specks.find_last_where(speck => speck.kind == kind) else return
    _ = specks.remove(latest)
  }
}

pub fn drift(edit specks: List<Speck>, seconds: F32) {
  for edit speck in specks {
    speck.age += seconds / speck.kind.seconds
    speck.velocity -= (speck.velocity * speck.kind.drag + vec2(0, speck.kind.weight)) * seconds
    if speck.spot.lift.y >= 0 { speck.spot.lift += speck.velocity * seconds }
  }

  specks.retain(speck => speck.age < 1)
}
