// Helpers for the tests that run a World.
import shading { Vec2, vec2 }
import ../rules/field { Refusal }
import ./lens { Lens }
import ./world { World }

// Where seed should fall from the spruce. It's written out so that the tests check the code's own.
pub const trunk_foot: Vec2 = vec2(24, 27.5)

// Places for as many piles as the snow holds, none within reach of another.
pub const far_apart: List<Vec2> = List.filled_by(8, i => vec2(F32(16 + 18 * i), 66))

// The field in a spell, in a window of 1280 by 784.
pub const screen: Lens = Lens(960, 660)

// The place that's drawn so many pixels from the left and the top.
pub fn at(x: F32, y: F32, lens: Lens = screen) -> Vec2 { lens.ground_at(vec2(x, y) * lens.pixel) }

pub fn run(edit world: World, seconds: F64) {
  for _ in 0..(seconds * 50.0).to_int_clamped() { world.step(0.02) }
}

pub fn meals_shown(world: World) -> Int { world.piles().sum(((_, meals)) => meals) }

pub fn throw(edit world: World, aim: Vec2) {
  (meals, specks_before) = (meals_shown(world), world.specks.size)
  world.scatter(aim, screen) catch _ {
    expect (meals_shown(world), world.specks.size) == (meals, specks_before)
    return
  }

  expect (meals_shown(world), world.specks.size) == (meals + 20, specks_before + 30)
}

// Throws a handful and takes it back. Returns the pile that it went to, or none for a full one.
pub fn try_a_handful(edit world: World, aim: Vec2, lens: Lens) -> Vec2? {
  before = world.piles()
  world.scatter(aim, lens) catch failure {
    expect failure is Refusal(:pile_too_large)
    return none
  }

  (place, _) = world.piles().first_where(pile => not before.has(pile)) else panic("it's nowhere")
  world.take_back()
  place
}
