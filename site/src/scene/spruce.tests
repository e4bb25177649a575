// The spruce's rule, going by the painter's own strokes.
import ../paint/picture
import ../rules/field { Refusal }
import ./figure { Figure }
import ./helpers { at, far_apart, run, screen, throw, trunk_foot, try_a_handful }
import ./rings { check_crowd }
import ./world { World, load_the_dice, set_stage }

// A place on the spruce or near it, or in the sky over it.
fn near_the_spruce(aim: (u8, u8)) -> Vec2 {
  vec2(F32(aim.0), F32(aim.1)) / 255 * vec2(64, 66) - vec2(0, 30)
}

// The window may have changed since the seed was thrown.
fn check_piles(world: World) {
  for (place, meals) in world.piles() {
    for lens in picture.windows {
      expect picture.is_clear_of_the_boughs(picture.seed(place, meals, lens), lens)
    }
  }
}

fn is_in_the_air(bird: Figure) -> Bool { bird.move.gait is :flying | :dodging }

fn is_clear_of_the_spruce(bird: Figure) -> Bool {
  strokes = picture.bird(bird)
  picture.windows.all(lens => picture.is_clear_of_the_boughs(strokes, lens))
}

// No bird that a hawk could take is standing on the boughs.
pub fn check_quarry(world: World) {
  for seat, bird in world.winter.birds {
    shown = world.figures[seat]
    if bird.is_in_view() { expect is_in_the_air(shown) or is_clear_of_the_spruce(shown) }
  }
}

type Aims = List<(u8, u8)> where 1 <= it.size <= 4

test "wherever seed is thrown, no window has it on the boughs, or a bird that a hawk could take" (
  aims: Aims,
) {
  set_time_limit(480s)
  var world = World(2)
  world.set_forecast(30)
  for aim in aims {
    for _ in 0..3 {
      throw(edit world, near_the_spruce(aim))
      check_piles(world)
    }
  }

  for _ in 0..60 {
    run(edit world, 0.1)
    check_quarry(world)
  }
}

// ## Seed

// The boughs are ragged, so a grain counts if it's within a bird's length of them. None of the
// handful is hidden in a window as wide as this.
fn would_touch_the_boughs(place: Vec2, lens: Lens) -> Bool {
  picture.seed(place, 20, Lens(1e6, 100))
    .any(grain => { picture.is_on_the_boughs(lens.project(grain.root), 3, lens) })
}

test "in any window, a handful falls to the trunk's foot if it's on the boughs, and not if it's clear" {
  set_time_limit(240s)
  lens = picture.windows[each(0..picture.windows.size)]
  fresh = World(1)
  var fell = 0, stayed = 0
  for x in 9..=60 by 3 {
    for y in 5..=31 by 2 {
      aim = vec2(F32(x), F32(y))
      var world = copy fresh
      world.scatter(aim, lens)
      if world.piles() == [(aim, 20)] {
        stayed += 1
        expect not picture.is_on_the_boughs(lens.project(aim), 0, lens)
        expect picture.seed(aim, 20, lens).size >= 90
      } else {
        fell += 1
        expect world.piles() == [(trunk_foot, 20)]
        expect world.winter.field.sites.get(:pile(1))?.exposure == 4
        expect would_touch_the_boughs(aim, lens)
      }
    }
  }

  expect fell > 0 and stayed > 0
  expect picture.seed(trunk_foot, 60, lens).size == 300
}

test "a handful that falls from the spruce meets the usual limits at its foot" {
  var world = World(1)
  for place in far_apart { world.scatter(place, screen) }
  expect world.scatter(at(145, 200), screen) fails Refusal.too_many_piles
  world.take_back()
  for y in [200, 30, 300] { world.scatter(at(145, F32(y)), screen) }
  expect world.scatter(at(145, 100), screen) fails Refusal.pile_too_large
  expect world.piles()[7] == (trunk_foot, 60)
}

test "a handful aimed at the spruce falls past a pile that a change of window has hidden" {
  var world = World(1)
  place = vec2(33, 10)
  world.scatter(place, Lens(3000, 400))
  expect world.piles() == [(place, 20)] and picture.seed(place, 20, Lens(400, 600)).is_empty()
  expect try_a_handful(edit world, place, Lens(400, 600)) == trunk_foot
}

// ## Birds

test "birds at a pile under the spruce or beside it stand clear of it, the seed and each other" {
  var world = World.of_spell(1)
  (aim, place, handfuls) = each((at(145, 200), trunk_foot, 3), (at(265, 250), at(265, 250), 2))
  for _ in 0..handfuls { world.scatter(aim, screen) }
  expect world.piles() == [(place, 20 * handfuls)]
  run(edit world, 5.0)
  landed = world.figures.filter(bird => bird.errand is :feed(_, _) and not is_in_the_air(bird))
  expect landed.size >= 5 and landed.all(is_clear_of_the_spruce)
  expect not landed.any(bird => picture.is_on_the_holly(bird.spot().place, screen))
  check_crowd(landed, world.piles(), screen)
}

test "a bird that's struck beside the spruce neither stands on the boughs nor flies to them" {
  set_time_limit(480s)
  var world = World(each(1..=3)), taken = 0
  world.set_forecast(30)
  aim = each(vec2(24, 28), vec2(46, 20))
  for _ in 0..3 { world.scatter(aim, screen) }
  run(edit world, 4.0)
  world.send_hawk()
  while world.hawk?.stage == :searching { world.step(0.02) }
  for seat, bird in world.winter.birds {
    if bird.place().site is not :pile(_) { continue }
    var hunt = copy world
    set_stage(edit hunt, :stooping(seat))
    while hunt.hawk?.stage == :stooping(seat) and hunt.winter.birds[seat].is_in_view() {
      load_the_dice(edit hunt, seat)
      hunt.step(0.02)
    }

    taken += Int(hunt.hawk?.stage == :seizing(seat))
    while hunt.hawk?.stage == :seizing(seat) {
      shown = hunt.figures[seat]
      expect is_in_the_air(shown) or is_clear_of_the_spruce(shown)
      expect is_clear_of_the_spruce(Figure(shown.move.to, hunt.winter.birds[seat].fat()))
      hunt.step(0.02)
    }
  }

  expect taken >= 2
}
