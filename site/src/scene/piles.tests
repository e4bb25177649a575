// Which pile a handful goes to, when it's within reach of two.
import shading { vec2 }
import ./helpers { at, screen, try_a_handful }
import ./world { World }

test "a handful midway between two piles goes to the older, and otherwise to the nearer, even if full" {
  fresh = World(1)
  for left in 500..540 {
    for (older, newer) in [(F32(left), F32(left + 70)), (F32(left + 70), F32(left))] {
      var world = copy fresh
      for x in [older, newer, older, newer] { world.scatter(at(x, 600), screen) }
      (midway, pixel) = ((older + newer) / 2, (newer - older) / 70)
      expect try_a_handful(edit world, at(midway, 603), screen) == at(older, 600)
      expect try_a_handful(edit world, at(midway + pixel, 603), screen) == at(newer, 600)

      world.scatter(at(newer, 600), screen)
      expect try_a_handful(edit world, at(midway, 603), screen) == at(older, 600)
      expect try_a_handful(edit world, at(midway + pixel, 603), screen) is none
    }
  }
}

test "which pile is nearer goes by the picture, however the ground is stretched" {
  var world = World(1)
  (beside, below) = (vec2(95, 50), vec2(100, 53.5))
  for place in [beside, below, beside, below] { world.scatter(place, screen) }
  expect try_a_handful(edit world, vec2(100, 50), Lens(300, 2000)) == beside
  expect try_a_handful(edit world, vec2(100, 50), Lens(3000, 400)) == below
}
