// Seed on the snow, and specks in the air.
import shading { Vec2, direction, mix, random, sin, smoothstep, sqrt, srgb, vec2, white }
import ../scene/heap
import ../scene/lens { Lens }
import ../scene/specks { Speck }
import ../scene/spruce
import ./brush { Brush, Pose }

const millet = srgb(0xe08a1c)
const sunflower = srgb(0x3c2a20)
const spark = srgb(0xffb428)
const down = srgb(0xffe488)

const golden_angle = 2.4
const grain_bulk: Vec2 = vec2(0.35, 0.35)

// The grains lie in a spiral, so a pile shrinks from its edge as it's eaten.
pub fn pile(edit pen: Brush, place: Vec2, meals: Int, lens: Lens) {
  // Asking about the whole pile first saves asking about each grain of most piles.
  is_by_the_spruce = spruce.may_hide_grains(place, heap.outline(meals), lens)
  for grain in 0..meals * heap.grains_per_meal {
    distance = sqrt(F32(grain)) * mix(0.22, heap.loosest, random(grain))
    root = place + direction(F32(grain) * golden_angle + place.x) * heap.shape * distance
    if is_by_the_spruce and spruce.hides_grain(root, grain_bulk, lens) { continue }
    pen.pose = Pose { root }
    color = if grain % 3 == 0 { sunflower } else { millet }
    pen.line(Vec2.zero(), direction(F32(grain)) * 0.25, 0.17, 0.08, color)
  }
}

pub fn speck(edit pen: Brush, bit: Speck) {
  pen.pose = Pose {
    root: bit.spot.place,
    lift: bit.spot.lift,
    alpha: smoothstep(1, 0.6, bit.age),
    glow: 0.5,
  }

  match bit.kind {
    :grain => pen.dot(Vec2.zero(), 0.18, millet)
    :crumb => pen.line(Vec2.zero(), bit.velocity * -0.06, 0.19, 0.05, spark)
    :powder => pen.dot(Vec2.zero(), 0.45 - bit.age * 0.3, white)
    :feather => {
      rocking = sin(bit.age * 16 + bit.spot.lift.x * 5)
      pen.line(Vec2.zero(), direction(rocking) * 0.8, 0.22, 0.05, down)
    }
  }
}
