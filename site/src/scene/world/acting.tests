import ../helpers { run, screen }

test "before its turn ends, each bird has landed at the place that it chose" {
  var world = World(1)
  run(edit world, 3.0)
  while world.winter.tick < 32 * 24 {
    run(edit world, 0.12)
    seat = world.winter.tick % 24
    bird = world.winter.birds[seat]
    if bird.activity != :busy { continue }
    :landmark(mark) = bird.place().site else panic("nobody scattered seed")
    expect world.figures[seat].move.gait != :flying
    expect (world.figures[seat].spot().place - ground.plot(mark).center).length() < 30
  }
}

test "the morning's tracks keep to the hedges, late ones cross the stubble, and dawn has none" {
  var world = World(1)
  run(edit world, 24.0)
  expect world.tracks.size > 100
  expect world.tracks.all(track => track.heat == 0 and not is_in_stubble(track))
  run(edit world, 76.0)
  expect world.tracks.count(track => track.heat > 0.6 and is_in_stubble(track)) > 50
  run(edit world, 17.1)
  expect world.tracks.is_empty()
}

fn is_in_stubble(track: Track) -> Bool { (track.to - vec2(88, 55)).length() < 15 }

test "birds come to seed beside a hedge, and finish it" {
  var world = World(1)
  run(edit world, 50.0)
  world.scatter(vec2(50, 60), screen)
  run(edit world, 5.0)
  expect world.figures.count(bird => {
    bird.errand is :feed(pile, stand)
      and pile == vec2(50, 60)
      and (bird.spot().place - stand).length() < 2
  }) >= 3

  run(edit world, 20.0)
  expect world.piles().is_empty()
}

test "specks fly up from a meal, a catch and a miss, and are soon gone" {
  var world = World(1)
  run(edit world, 58.0)
  expect world.specks.any(speck => speck.kind == :crumb and speck.velocity.y > 0)
  seat = world.winter.birds.find_where(bird => bird.is_in_the_open()) else panic("none gambles")
  (stage, kind) = each(
    (hawk.Stage.seizing(seat), specks.Kind.feather),
    (hawk.Stage.missing(Spot { place: vec2(80, 40) }), specks.Kind.powder),
  )

  world.send_hawk()
  set_stage(edit world, stage)
  while world.hawk?.stage == stage { world.step(0.02) }
  expect world.specks.count(speck => speck.kind == kind and speck.velocity.y > 0) > 20
  run(edit world, 5.1)
  expect world.specks.all(speck => speck.kind != kind)
}
