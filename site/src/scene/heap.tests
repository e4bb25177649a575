// How far a pile reaches, as a viewer's handfuls find it.
import math { tau }
import shading { direction }
import ../paint/picture
import ./helpers { run, screen, try_a_handful }
import ./world { World }

type Heaps = List<(i8, i8, u8)> where 1 <= it.size <= 8

test "a handful aimed at any grain goes to that pile or a nearer one, and never makes a new one" (
  middle: (u8, u8),
  heaps: Heaps,
  windows: (u8, u8),
  is_picked_over: Bool,
) {
  set_time_limit(480s)
  (thrown_in, lens) = (picture.windows[windows.0 % 7], picture.windows[windows.1 % 7])
  var world = World(2)
  world.set_forecast(30)
  for (x, y, more) in heaps {
    aim = vec2(F32(middle.0), F32(middle.1)) / 255 * ground.size + vec2(F32(x), F32(y) / 2) / 6
    for _ in 0..=more % 3 {
      _ = world.scatter(aim, thrown_in) catch _ {}
    }
  }

  if is_picked_over { run(edit world, 5.5) }
  piles = world.piles()
  for (place, meals) in piles {
    for grain in picture.seed(place, meals, lens) {
      for (point, radius) in picture.ends(grain, lens) {
        edge = point + (point - lens.project(place)).normalize_or_zero() * radius
        within = (lens.project(place) - edge).length() + 0.01
        near = piles.filter(((other, _)) => (lens.project(other) - edge).length() <= within)
        match try_a_handful(edit world, lens.ground_at(edge), lens) {
          some(chosen) => expect near.any(((other, _)) => other == chosen)
          none => expect near.any(((_, size)) => size > 40)
        }
      }
    }
  }
}

test "as a pile is eaten, its reach stays a little wider than its seed, and never less than 3" {
  var world = World(1), sizes = Set<Int>()
  place = vec2(60, 62)
  world.set_forecast(30)
  for _ in 0..3 { world.scatter(place, screen) }
  while world.piles() is [(_, meals)] {
    if sizes.add(meals) {
      radius = 0.48 * (F32(meals) * 5).sqrt()
      for step in 0..12 {
        outward = direction(F32(step) * tau / 12)
        for offset in [outward * 2.99, outward * vec2(1, 0.5) * (radius + 0.99)] {
          expect try_a_handful(edit world, place + offset, screen)
            == if meals > 40 { none } else { some(place) }
        }

        beyond = outward * vec2(1, 0.5) * (radius + 1.01)
        clear = place + beyond * max(3.01 / beyond.length(), 1)
        expect try_a_handful(edit world, clear, screen) == clear
      }
    }

    world.step(0.02)
  }

  expect sizes.size == 60
}
