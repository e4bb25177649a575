import shading { mix }
import ./figure { Figure }
import ./helpers { run, screen, throw }
import ./lens { Lens, scale_at }
import ./world { World, crowd }

type Piles = List<(u8, u8)> where 1 <= it.size <= 8

test "the whole flock finds room at one pile, wherever it and the others lie" (scattered: Piles) {
  piles = scattered.map(((x, y)) => vec2(F32(x), F32(y)) / 255 * ground.size)
  var taken = List<Vec2>()
  for _ in 0..24 {
    place = free_place(piles[0], vec2(24, 23), piles, taken)
    expect taken.all(other => (other - place).length() > 5)
    taken.push(place)
  }
}

// The middle and the radius of a bird's body in the picture.
fn body(bird: Figure, lens: Lens) -> (Vec2, F32) {
  (place, girth) = (bird.spot().place, mix(0.72, 1.9, bird.plumpness))
  (lens.project(place) - vec2(0, (girth + 0.35) * scale_at(place)), girth * scale_at(place))
}

// Each bird is in the picture, and clear of the others and of the snow that a full pile covers.
pub fn check_crowd(birds: [Figure], piles: [(Vec2, Int)], lens: Lens) {
  for i, bird in birds {
    (middle, radius) = body(bird, lens)
    expect radius < middle.x < lens.size.x - radius and middle.y < lens.size.y - radius
    for other in birds[..i] {
      (other_middle, other_radius) = body(other, lens)
      expect (middle - other_middle).length() > radius + other_radius
    }

    for (place, _) in piles {
      for grain in 0..=36 {
        offset = direction(F32(grain) * 2.4) * vec2(6, 3) * (F32(grain) / 36).sqrt()
        expect (lens.project(place + offset) - middle).length() > radius
      }
    }
  }
}

test "a dozen birds stand round a pile, and hide neither each other nor the seed" {
  var world = World(2)
  run(edit world, 36.0)
  place = vec2(80, 26)
  for _ in 0..3 { world.scatter(place, screen) }
  run(edit world, 6.5)
  birds = crowd(edit world)
  expect birds.size >= 12
  check_crowd(birds, world.piles(), Lens(960, 720))

  // They're all near it, and there are some on every side.
  expect birds.all(bird => (bird.spot().place - place).length() < 20)
  for side in 0..4 {
    outward = direction(F32(side) * tau / 4)
    expect birds.any(bird => (bird.spot().place - place).normalize_or_zero().dot(outward) > 0.7)
  }
}

type Pixels = Int where 200 <= it <= 4000
type Nudges = List<(i8, i8)> where it.size <= 7

test "wherever piles lie, close together or at an edge, a window of any shape shows each bird" (
  first: (u8, u8),
  others: Nudges,
  width: Pixels,
  height: Pixels,
) {
  set_time_limit(240s)
  var world = World(2)

  // In this cold, most of the flock comes to seed wherever it is.
  world.set_forecast(30)
  run(edit world, 3.0)
  place = vec2(F32(first.0), F32(first.1)) / 255 * ground.size
  for _ in 0..3 { world.scatter(place, screen) }
  for (x, y) in others { throw(edit world, place + vec2(F32(x), F32(y)) / 6) }
  for _ in 0..3 {
    run(edit world, 3.0)
    birds = crowd(edit world)
    check_crowd(birds, world.piles(), Lens(F32(width), F32(height)))
  }
}
