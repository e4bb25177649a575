// Time, and whole days and spells. Each part in world/ has its own tests.
import ../rules/field { Landmark }
import ../rules/winter { SpellIsOver }
import ./spruce { check_quarry }
import ./helpers { far_apart, meals_shown, run, screen, throw }

test "at any frame rate, the scene runs eight ticks of the rules a second, and does no more to them" {
  frames_a_second = each(8, 64, 128)
  var world = World(1), plain = Winter(1)
  for _ in 0..60 * frames_a_second { world.step(1 / F32(frames_a_second)) }
  for _ in 0..60 * 8 { _ = plain.advance() }
  expect (world.winter.tick, world.winter.field) == (plain.tick, plain.field)
  expect world.winter.birds == plain.birds
}

// ## A viewer's meddling

// The viewer may touch the sky, or beyond an edge.
fn meddle(edit world: World, edit rng: Rng) {
  match rng.below(60) {
    0 | 1 => throw(edit world, vec2(between(-20, 180, edit rng), between(-30, 90, edit rng)))
    2 => {
      place = world.anywhere()
      throw(edit world, place)
    }
    3 => world.send_hawk()
    4 => world.set_forecast(rng.between(0, 30))
    5 => world.take_back()
    else => {}
  }
}

fn check_figure(world: World, seat: Seat) {
  (bird, errand) = (world.winter.birds[seat], world.figures[seat].errand)
  if not bird.is_alive() {
    expect errand == :die or world.hawk?.stage is some(:seizing(_) | :leaving(some(_)))
  } else if bird.activity != :busy or bird.place().habitat == :roost {
    expect errand is :sit(_)
  } else if bird.place().site is :landmark(mark) {
    expect errand is :glean(plot) | :forage(plot) and plot == ground.plot(mark)
  } else {
    expect errand is :feed(pile, _) and ground.exposure_at(pile) == bird.place().exposure
  }
}

test "whatever the viewer does for two days, each bird is shown where the rules have it" {
  set_time_limit(120s)
  seed = each(1..=3)
  var world = World(seed), rng = random.new(-seed)
  while world.winter.today.day < 3 {
    meddle(edit world, edit rng)
    run(edit world, 0.1)
    for seat in clock.seats { check_figure(world, seat) }
    check_quarry(world)
    expect world.piles().size <= 8
  }
}

fn living_names(world: World) -> List<Text> {
  world.winter.birds.filter(bird => bird.is_alive()).map(bird => bird.name)
}

// Meddles until the next dawn, and expects its line to have just what could be seen in the field.
fn watch_a_day(edit world: World, edit rng: Rng) {
  (day, at_sunrise) = (world.winter.today.day, living_names(world))
  var handfuls = 0, meals = 0, hawks = 0, forecast = 0
  var caught = List<Text>(), starved = List<Text>(), alive = copy at_sunrise
  while world.winter.today.day == day {
    for bird in world.winter.birds {
      if bird.is_alive() or not alive.has(bird.name) { continue }
      alive.retain(name => name != bird.name)
      if bird.fat() > 0 { caught.push(bird.name) } else { starved.push(bird.name) }
    }

    (meals_before, had_hawk) = (meals_shown(world), world.hawk is not none)
    if rng.chance(0.03) { meddle(edit world, edit rng) }
    meals_thrown = meals_shown(world)
    if not world.winter.is_night() { forecast = world.winter.forecast }
    world.step(0.02)
    handfuls += (meals_thrown - meals_before) / 20
    meals += meals_thrown - meals_shown(world)
    hawks += Int(not had_hawk and world.hawk is not none)
  }

  line = world.winter.journal.lines.last() else panic("a dawn writes a line")
  expect (line.day, line.forecast, line.survived) == (day, forecast, alive.size)
  expect (line.handfuls, line.meals, line.hawks) == (handfuls, meals, hawks)
  expect (line.names(:caught), line.names(:starved)) == (caught, starved)
  expect (caught + starved + alive).sorted() == at_sunrise.sorted()
}

test "whatever the viewer does for three days, each line of the journal tells what was seen" {
  set_time_limit(120s)
  seed = each(1..=3)
  var world = World(seed), rng = random.new(-seed)
  for _ in 0..3 { watch_a_day(edit world, edit rng) }
}

// ## A cold spell

fn clearings(world: World) -> List<Int> {
  [Landmark.thistles, :stubble, :teasels].map(
    mark => world.winter.field.sites[:landmark(mark)].stock
  )
}

// Plays to the end, and returns the real chills, and the clearings at each sunrise.
fn weather_seen(
  edit world: World,
  seconds: F32,
  hawks_to_send: Int,
) -> (List<Int>, List<List<Int>>) {
  var sunrises = [clearings(world)].list()
  while not world.winter.is_over() {
    // They're spread over the first day, which leaves no time for a wild one.
    due = if world.winter.today.day == 1 { min(world.winter.tick / 72, hawks_to_send) } else { 0 }
    if world.winter.today.hawks < due { world.send_hawk() }

    world.step(seconds)
    if world.winter.today.day > sunrises.size { sunrises.push(clearings(world)) }
  }

  (world.winter.journal.lines.map(line => line.chill), sunrises)
}

test "a spell has the same birds and weather, left alone or with all the seed and ten hawks" {
  set_time_limit(120s)
  number = each(1, 2)
  var quiet = World.of_spell(number), busy = World.of_spell(number)
  expect quiet.winter.birds == busy.winter.birds
  expect quiet.winter.birds != World.of_spell(number + 1).winter.birds
  expect quiet.winter.birds != World(number).winter.birds
  for handful_thrown in 0..20 { busy.scatter(far_apart[handful_thrown / 3], screen) }
  (chills, sunrises) = weather_seen(edit quiet, 0.02, 0)
  expect weather_seen(edit busy, 0.0125, 10) == (chills, sunrises)
  expect chills.size == 5 and Set.of(sunrises[..5]).size == 5
  expect (busy.winter.journal.lines[0].handfuls, busy.winter.journal.lines[0].hawks) == (20, 10)
  expect quiet.winter.birds != busy.winter.birds
}

test "whatever the viewer does in a spell, its lines tell what was seen and its meals add up" {
  set_time_limit(120s)
  number = each(1..=3)
  var world = World.of_spell(number), rng = random.new(-number)
  while not world.winter.is_over() {
    watch_a_day(edit world, edit rng)
    eaten = world.winter.journal.lines.sum(line => line.meals)
    expect world.winter.sack.map(left => left * 20 + meals_shown(world) + eaten) == 400
  }

  expect world.winter.sack == 0
}

test "once a spell is over, time, seed, hawks and the slider change nothing" {
  set_time_limit(120s)
  var world = World.of_spell(1)
  while not world.winter.is_over() { world.step(0.1) }
  ended = copy world
  run(edit world, 60.0)
  expect world.scatter(vec2(50, 60), screen) fails SpellIsOver {}
  world.take_back()
  world.send_hawk()
  world.set_forecast(0)
  (now, was) = (world.winter, ended.winter)
  expect (now.tick, now.forecast, now.today, now.field) == (0, 28, was.today, was.field)
  expect now.birds == was.birds and now.journal == was.journal
  expect world.figures == ended.figures and world.hawk is none and world.time == ended.time
}

// ## Helpers that reach inside a World, for the tests of other files

// Holds the rules still until every bird has arrived, and returns those that chose seed.
pub fn crowd(edit world: World) -> List<Figure> {
  for _ in 0..200 {
    for seat in clock.seats { world.move_bird(seat, 0.02) }
  }

  clock.seats
    .filter(seat => world.winter.birds[seat].activity == :busy)
    .filter(seat => world.winter.birds[seat].place().site is :pile(_))
    .map(seat => world.figures[seat])
}

pub fn set_stage(edit world: World, stage: hawk.Stage) {
  if edit world.hawk is some(hunter) { hunter.stage = stage }
}

// Uses up the dice that would miss, so that the next stoop at this bird takes it.
pub fn load_the_dice(edit world: World, seat: Seat) {
  loop {
    var trial = copy world.winter
    if trial.stoop_at(seat) { return }
    _ = world.winter.stoop_at(seat)
  }
}
