import ../helpers { run }

test "a hawk comes unasked, and stoops once" {
  var world = World(1)
  run(edit world, 63.0)
  expect world.hawk is none and world.news.is_empty()
  run(edit world, 12.0)
  expect world.take_news().count(news => news is :caught(_, _) | :escaped(_)) == 1
}

test "a hawk that's sent as night falls finds nobody, and none flies after it" {
  var world = World(1)
  run(edit world, 98.9)
  before = world.winter.today.names(:caught)
  world.send_hawk()
  expect world.hawk is not none
  run(edit world, 6.0)
  world.send_hawk()
  expect world.hawk is none and world.winter.today.names(:caught) == before
}

test "a hawk passes over the birds in the hedges for one in the open" {
  var world = World(each(1..=4))
  run(edit world, 58.0)
  world.send_hawk()
  while world.hawk?.stage == :searching { world.step(0.02) }
  some(:stooping(seat)) = world.hawk?.stage else panic("it found nobody")
  expect world.winter.birds[seat].place().habitat == :clearing
  expect world.winter.birds.any(bird => bird.activity == :busy and bird.place().habitat == :hedge)
}

test "a hawk clears the open of all but those who risk it, takes one bird at most, and leaves" {
  var world = World(each(1..=4))
  run(edit world, 58.0)
  before = world.winter.living()
  expect world.winter.birds.any(bird => bird.is_in_the_open())
  world.send_hawk()
  while world.news.is_empty() { world.step(0.02) }
  expect world.winter.birds.any(bird => bird.activity == :hiding)
  for seat, bird in world.winter.birds {
    expect bird.is_in_the_open() == bird.is_risking_the_hawk()
    expect (world.figures[seat].errand is :forage(_)) == bird.is_risking_the_hawk()
  }

  run(edit world, 7.0)
  expect world.hawk is none
  caught = world.take_news().count(news => news is :caught(_, _))
  expect caught <= 1 and world.winter.living() == before - caught
  expect world.figures.count(bird => bird.errand == :die) == caught
}

test "a bird that the hawk misses flees, or dodges at no cost and settles, or feeds on in cover" {
  var world = World(1), outcomes = Set<Text>()

  // In this cold, some birds still need a meal in their last turns.
  world.set_forecast(24)
  for seconds in [58.0, 33.0] {
    run(edit world, seconds)
    for seat, was in world.winter.birds {
      // These birds have most of their turn still to come.
      if not was.is_in_view() or (seat - world.winter.tick).floor_mod(24) < 14 { continue }
      var missed = copy world
      if missed.strike(seat) is not :missing(_) { continue }
      (bird, before) = (missed.winter.birds[seat], world.figures[seat])
      if bird.activity == :hiding {
        _ = outcomes.add("fled")
        expect missed.figures[seat].errand is :sit(_)
      } else if not was.is_in_the_open() {
        _ = outcomes.add("fed on")
        expect missed.figures[seat] == before
      } else {
        _ = outcomes.add("dodged")
        run(edit missed, 0.4)
        expect (missed.figures[seat].spot().lift - before.spot().lift).length() > 8
        run(edit missed, 1.3)
        settled = missed.figures[seat]
        expect settled.errand == before.errand and settled.move.gait is not (:flying | :dodging)
        expect settled.move.to.lift == Vec2.zero()
        expect missed.winter.birds[seat].reserve == was.reserve
      }
    }
  }

  expect ["fled", "dodged", "fed on"].all(outcome => outcomes.has(outcome))
}

test "a hawk that finds nobody to stoop at is still seen" {
  var world = World(1)
  run(edit world, 98.9)
  before = world.winter.birds.map(bird => bird.experience.wariness)
  world.send_hawk()
  run(edit world, 2.0)
  expect world.hawk?.stage == :leaving(none)
  for seat, bird in world.winter.birds {
    if bird.is_alive() { expect bird.experience.wariness == before[seat] + 5 }
  }
}

test "the journal counts a wild hawk and a sent one, but not one that couldn't be sent" {
  var world = World(1)
  run(edit world, 80.0)
  expect world.winter.today.hawks == 1
  for _ in 0..2 { world.send_hawk() }
  run(edit world, 30.0)
  world.send_hawk()
  run(edit world, 7.1)
  expect world.winter.journal.lines.map(line => line.hawks) == [2]
}
