// How much snow a pile's seed covers, and where a handful comes down.
import shading { Vec2, sqrt, vec2 }
import ./ground
import ./lens { Lens }
import ./spruce

pub const grains_per_meal = 5

// A pile is half as deep as it's wide.
pub const shape: Vec2 = vec2(1, 0.5)

// No grain lies farther to the side than this, times the square root of how many came before it.
pub const loosest = 0.48

// However small a pile is, a handful that's aimed this near its middle goes to it.
const least_reach = 3

// No pile is nearer than this to an edge of the snow.
const edge: Vec2 = vec2(9, 4.5)

// All but a few grains of a handful lie this near its middle.
const handful_spread: Vec2 = vec2(3, 1.5)

// The radii of an oval that takes in the whole of a pile's outermost grains.
pub fn outline(meals: Int) -> Vec2 { shape * (loosest * sqrt(F32(meals) * grains_per_meal) + 1) }

pub fn reaches(pile: Vec2, meals: Int, aim: Vec2, lens: Lens) -> Bool {
  if spruce.blocks_aim(aim, pile, lens) { return false }
  ((aim - pile) / outline(meals)).length() < 1 or (aim - pile).length() < least_reach
}

// Seed that's thrown at the sky or past an edge lands as near as it can, unless the spruce is
// there.
pub fn landing(aim: Vec2, lens: Lens) -> Vec2 {
  spruce.let_fall(aim.max(edge).min(ground.size - edge), handful_spread, lens)
}
