// How much snow a pile's seed covers, and where a handful comes down.
import shading { Vec2, sqrt, vec2 }
import ./boughs
import ./ground
import ./lens { Lens }

pub const grains_per_meal = 5

// A pile is half as deep as it's wide.
pub const shape: Vec2 = vec2(1, 0.5)

// No grain lies farther to the side than this, times the square root of how many came before it.
pub const loosest = 0.48

// A pile's reach takes in the whole of its outermost grains, and is never less than `least_reach`.
const slack = 1
const least_reach = 3

const edge: Vec2 = vec2(9, 4.5)

// All but a few grains of a handful lie this near its middle.
const handful_spread: Vec2 = vec2(3, 1.5)

pub fn reaches(pile: Vec2, meals: Int, aim: Vec2, lens: Lens) -> Bool {
  // What's aimed at the spruce isn't meant for a pile that it hides.
  if boughs.overlap(lens, aim) and boughs.overlap(lens, pile) { return false }

  radius = loosest * sqrt(F32(meals) * grains_per_meal)
  ((aim - pile) / shape).length() < radius + slack or (aim - pile).length() < least_reach
}

// Seed that's thrown at the sky or past an edge lands as near as it can, and any that would lie on
// the spruce falls to its foot.
pub fn landing(aim: Vec2, lens: Lens) -> Vec2 {
  place = aim.max(edge).min(ground.size - edge)
  if boughs.overlap(lens, place, spread: handful_spread) { ground.spruce_foot } else { place }
}
