import ../helpers { far_apart, meals_shown, run, screen, throw, trunk_foot }

// ## Scattering a handful

test "seed is as exposed as it's far from cover, and a second handful joins the first" {
  var world = World(1)
  for aim in [vec2(25, 58), vec2(95, 60), vec2(96, 60), vec2(210, -50), vec2(-50, -50)] {
    world.scatter(aim, screen)
  }

  // The snow that's nearest to the top left corner is behind the spruce.
  expect world.piles()
    == [(vec2(25, 58), 20), (vec2(95, 60), 40), (vec2(151, 4.5), 20), (trunk_foot, 20)]
  expect world.winter.field.sites.get(:pile(1))?.exposure == 4
  expect world.winter.field.sites.get(:pile(2))?.exposure == 100
}

test "a ninth pile is refused and buries none, until the birds have finished one" {
  var world = World(1)
  for place in far_apart { world.scatter(place, screen) }
  expect world.scatter(vec2(100, 30), screen) fails Refusal.too_many_piles
  expect world.piles() == far_apart.map(place => (place, 20))

  world.scatter(far_apart[0], screen)
  expect world.piles()[0] == (far_apart[0], 40)
  while world.piles().size == 8 { world.step(0.02) }
  world.scatter(vec2(100, 30), screen)
  expect world.piles().size == 8 and world.piles()[7] == (vec2(100, 30), 20)
}

test "a pile of 40 meals takes a handful, and one of 41 refuses it whole" {
  var world = World(1)
  place = vec2(25, 60)
  for _ in 0..3 { world.scatter(place, screen) }
  while world.piles() != [(place, 41)] { world.step(0.02) }
  expect world.scatter(place, screen) fails Refusal.pile_too_large
  expect world.piles() == [(place, 41)]

  while world.piles() != [(place, 40)] { world.step(0.02) }
  world.scatter(place, screen)
  expect world.piles() == [(place, 60)]
}

test "an empty sack refuses ahead of the other limits, and a refused handful stays in the sack" {
  var world = World.of_spell(1)
  for place in far_apart[..6] {
    for _ in 0..3 { world.scatter(place, screen) }
  }

  expect world.scatter(far_apart[0], screen) fails Refusal.pile_too_large
  expect world.winter.sack == 2
  for place in far_apart[6..] { world.scatter(place, screen) }
  expect (world.winter.sack, world.piles().size, meals_shown(world)) == (some(0), 8, 400)

  grains = world.specks.size
  for place in [vec2(100, 30), far_apart[0], far_apart[7]] {
    expect world.scatter(place, screen) fails Refusal.empty_sack
  }

  expect (world.specks.size, meals_shown(world)) == (grains, 400)
}

test "the endless winter has no sack" {
  var world = World(1)
  for handful_thrown in 0..18 { world.scatter(far_apart[handful_thrown / 3], screen) }
  for pile in [6, 7, 7] { world.scatter(far_apart[pile], screen) }
  expect world.winter.sack is none and meals_shown(world) == 420
}

// ## Taking back a handful

test "a top-up that's taken back leaves its pile in place, and a refused throw isn't the last" {
  var world = World.of_spell(1)
  place = vec2(95, 60)
  for nudge in [0, 1, 2] { world.scatter(place + vec2(F32(nudge), 0), screen) }
  expect world.scatter(place, screen) fails Refusal.pile_too_large
  for _ in 0..2 {
    world.take_back()
    expect world.piles() == [(place, 40)] and world.winter.sack == 18
  }

  world.scatter(place, screen)
  expect world.piles() == [(place, 60)] and world.winter.sack == 17
}

test "a pile that's taken back no longer counts among the eight" {
  var world = World(1)
  for place in far_apart { world.scatter(place, screen) }
  expect world.scatter(vec2(100, 30), screen) fails Refusal.too_many_piles
  world.take_back()
  seven = far_apart[..7].map(place => (place, 20))
  expect world.piles() == seven
  world.scatter(vec2(100, 30), screen)
  expect world.piles() == seven + [(vec2(100, 30), 20)] and world.winter.today.handfuls == 8
}

test "a handful goes back into an empty sack, and can be thrown again" {
  var world = World.of_spell(1)
  for handful_thrown in 0..20 { world.scatter(far_apart[handful_thrown / 3], screen) }
  expect world.scatter(far_apart[7], screen) fails Refusal.empty_sack
  world.take_back()
  seven = far_apart[..6].map(place => (place, 60)) + [(far_apart[6], 20)]
  expect world.piles() == seven and world.winter.sack == 1
  world.scatter(far_apart[7], screen)
  expect world.piles() == seven + [(far_apart[7], 20)] and world.winter.sack == 0
}

test "the grain in the air goes back with its handful, and no other speck does" {
  var world = World(1)
  run(edit world, 58.0)
  world.scatter(far_apart[0], screen)
  run(edit world, each(0.0, 0.4))
  world.scatter(far_apart[1], screen)
  run(edit world, each(0.0, 0.6, 1.0))
  others = world.specks.filter(speck => speck.kind != :grain or speck.spot.place != far_apart[1])
  world.take_back()
  expect world.specks == others and others.any(speck => speck.kind == :crumb)
}

// The model goes by what can be seen: the piles, and the day on the clock.
test "through throws, meals and dawns, a handful comes back just as a plain model says" {
  set_time_limit(120s)
  seed = each(1..=3)
  var world = each(World(seed), World.of_spell(seed)), rng = random.new(-seed)
  var last: (Vec2, Int)? = none, taken = 0, too_late = 0
  while world.winter.today.day < 4 {
    (piles, was) = (world.piles(), world.winter)
    match rng.below(4) {
      0 => {
        place = far_apart[rng.below(3)]
        throw(edit world, place)
        if world.piles() != piles { last = (place, was.today.day) }
      }
      1 => {
        source =
          piles.find_where(((place, meals)) => last == (place, was.today.day) and meals >= 20)
        expect was.can_take_back() == (source is not none)
        world.take_back()
        var expected = piles
        if source is some(i) { expected[i].1 -= 20 }
        returned = Int(source is not none)
        expect world.piles() == expected.filter(((_, meals)) => meals > 0)
        expect world.winter.sack == was.sack.map(left => left + returned)
        expect world.winter.today.handfuls == was.today.handfuls - returned
        expect world.winter.birds == was.birds and world.winter.journal == was.journal
        taken += returned
        too_late += Int(last is not none and source is none)
        last = none
      }
      else => run(edit world, 6.0 * rng.float())
    }
  }

  expect taken > 0 and too_late > 0
}
