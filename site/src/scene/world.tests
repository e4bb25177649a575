import math { tau }
import shading { direction, mix }
import ../paint/picture
import ../rules/field { Landmark, Refusal }
import ../rules/winter { SpellIsOver }
import ./lens { Lens, scale_at }

// The field in a spell, in a window of 1280 by 784.
const screen: Lens = Lens(960, 660)

fn run(edit world: World, seconds: F64) {
  for _ in 0..(seconds * 50.0).to_int_clamped() { world.step(0.02) }
}

test "before its turn ends, each bird has landed at the place that it chose" {
  var world = World(1)
  run(edit world, 3.0)
  while world.winter.tick < 32 * 24 {
    run(edit world, 0.12)
    seat = world.winter.tick % 24
    bird = world.winter.birds[seat]
    if bird.activity != :busy { continue }
    :landmark(mark) = bird.place().site else panic("nobody scattered seed")
    expect world.figures[seat].move.gait != :flying
    expect (world.figures[seat].spot().place - ground.plot(mark).center).length() < 30
  }
}

test "a fat bird flies more slowly than a lean one" {
  var rng = random.new(1)
  start = Spot { place: vec2(80, 40) }
  var lean = Figure(start, 20), heavy = Figure(start, 220)
  lean.send(:sit(ground.perch(9)), edit rng)
  heavy.send(:sit(ground.perch(9)), edit rng)
  expect heavy.move.seconds > lean.move.seconds * 1.5
}

test "the morning's tracks keep to the hedges, late ones cross the stubble, and dawn has none" {
  var world = World(1)
  run(edit world, 24.0)
  expect world.tracks.size > 100
  expect world.tracks.all(track => track.heat == 0 and not is_in_stubble(track))
  run(edit world, 76.0)
  expect world.tracks.count(track => track.heat > 0.6 and is_in_stubble(track)) > 50
  run(edit world, 17.1)
  expect world.tracks.is_empty()
}

fn is_in_stubble(track: Track) -> Bool { (track.to - vec2(88, 55)).length() < 15 }

test "seed is as exposed as it's far from cover, and a second handful joins the first" {
  var world = World(1)
  for aim in [vec2(25, 58), vec2(95, 60), vec2(96, 60), vec2(210, -50), vec2(-50, -50)] {
    world.scatter(aim, screen)
  }

  // The snow that's nearest to the top left corner is behind the spruce.
  expect world.piles()
    == [(vec2(25, 58), 20), (vec2(95, 60), 40), (vec2(151, 4.5), 20), (vec2(24, 27.5), 20)]
  expect world.winter.field.sites.get(:pile(1))?.exposure == 4
  expect world.winter.field.sites.get(:pile(2))?.exposure == 100
}

test "a ninth pile is refused and buries none, until the birds have finished one" {
  var world = World(1)
  places = List.filled_by(8, i => vec2(F32(16 + 18 * i), 66))
  for place in places { world.scatter(place, screen) }
  expect world.scatter(vec2(100, 30), screen) fails Refusal.too_many_piles
  expect world.piles() == places.map(place => (place, 20))

  world.scatter(places[0], screen)
  expect world.piles()[0] == (places[0], 40)
  while world.piles().size == 8 { world.step(0.02) }
  world.scatter(vec2(100, 30), screen)
  expect world.piles().size == 8 and world.piles()[7] == (vec2(100, 30), 20)
}

test "a pile of 40 meals takes a handful, and one of 41 refuses it whole" {
  var world = World(1)
  place = vec2(25, 60)
  for _ in 0..3 { world.scatter(place, screen) }
  while world.piles() != [(place, 41)] { world.step(0.02) }
  expect world.scatter(place, screen) fails Refusal.pile_too_large
  expect world.piles() == [(place, 41)]

  while world.piles() != [(place, 40)] { world.step(0.02) }
  world.scatter(place, screen)
  expect world.piles() == [(place, 60)]
}

test "birds come to seed beside a hedge, and finish it" {
  var world = World(1)
  run(edit world, 50.0)
  world.scatter(vec2(50, 60), screen)
  run(edit world, 5.0)
  expect world.figures.count(bird => {
    bird.errand is :feed(pile, stand)
      and pile == vec2(50, 60)
      and (bird.spot().place - stand).length() < 2
  }) >= 3

  run(edit world, 20.0)
  expect world.piles().is_empty()
}

test "a hawk clears the open of all but those who risk it, takes one bird at most, and leaves" {
  var world = World(each(1..=4))
  run(edit world, 58.0)
  before = world.winter.living()
  expect world.winter.birds.any(bird => bird.is_in_the_open())
  world.send_hawk()
  while world.news.is_empty() { world.step(0.02) }
  expect world.winter.birds.any(bird => bird.activity == :hiding)
  for seat, bird in world.winter.birds {
    expect bird.is_in_the_open() == bird.is_risking_the_hawk()
    expect (world.figures[seat].errand is :forage(_)) == bird.is_risking_the_hawk()
  }

  run(edit world, 7.0)
  expect world.hawk is none
  caught = world.take_news().count(news => news is :caught(_, _))
  expect caught <= 1 and world.winter.living() == before - caught
  expect world.figures.count(bird => bird.errand == :die) == caught
}

test "a bird that the hawk misses flees, or dodges at no cost and settles, or feeds on in cover" {
  var world = World(1), outcomes = Set<Text>()

  // In this cold, some birds still need a meal in their last turns.
  world.set_forecast(24)
  for seconds in [58.0, 33.0] {
    run(edit world, seconds)
    for seat, was in world.winter.birds {
      // These birds have most of their turn still to come.
      if not was.is_in_view() or (seat - world.winter.tick).floor_mod(24) < 14 { continue }
      var missed = copy world
      if missed.strike(seat) is not :missing(_) { continue }
      (bird, before) = (missed.winter.birds[seat], world.figures[seat])
      if bird.activity == :hiding {
        _ = outcomes.add("fled")
        expect missed.figures[seat].errand is :sit(_)
      } else if not was.is_in_the_open() {
        _ = outcomes.add("fed on")
        expect missed.figures[seat] == before
      } else {
        _ = outcomes.add("dodged")
        run(edit missed, 0.4)
        expect (missed.figures[seat].spot().lift - before.spot().lift).length() > 8
        run(edit missed, 1.3)
        settled = missed.figures[seat]
        expect settled.errand == before.errand and settled.move.gait is not (:flying | :dodging)
        expect settled.move.to.lift == Vec2.zero()
        expect missed.winter.birds[seat].reserve == was.reserve
      }
    }
  }

  expect ["fled", "dodged", "fed on"].all(outcome => outcomes.has(outcome))
}

test "a hawk that's sent as night falls finds nobody, and none flies after it" {
  var world = World(1)
  run(edit world, 98.9)
  before = world.winter.today.names(:caught)
  world.send_hawk()
  expect world.hawk is not none
  run(edit world, 6.0)
  world.send_hawk()
  expect world.hawk is none and world.winter.today.names(:caught) == before
}

test "at any frame rate, the scene runs eight ticks of the rules a second, and does no more to them" {
  frames_a_second = each(8, 64, 128)
  var world = World(1), plain = Winter(1)
  for _ in 0..60 * frames_a_second { world.step(1 / F32(frames_a_second)) }
  for _ in 0..60 * 8 { _ = plain.advance() }
  expect (world.winter.tick, world.winter.field) == (plain.tick, plain.field)
  expect world.winter.birds == plain.birds
}

test "a hawk comes unasked, and stoops once" {
  var world = World(1)
  run(edit world, 63.0)
  expect world.hawk is none and world.news.is_empty()
  run(edit world, 12.0)
  expect world.take_news().count(news => news is :caught(_, _) | :escaped(_)) == 1
}

test "a hawk passes over the birds in the hedges for one in the open" {
  var world = World(each(1..=4))
  run(edit world, 58.0)
  world.send_hawk()
  while world.hawk?.stage == :searching { world.step(0.02) }
  some(:stooping(seat)) = world.hawk?.stage else panic("it found nobody")
  expect world.winter.birds[seat].place().habitat == :clearing
  expect world.winter.birds.any(bird => bird.activity == :busy and bird.place().habitat == :hedge)
}

fn meals_shown(world: World) -> Int { world.piles().sum(((_, meals)) => meals) }

fn throw(edit world: World, aim: Vec2) {
  (meals, specks_before) = (meals_shown(world), world.specks.size)
  world.scatter(aim, screen) catch _ {
    expect (meals_shown(world), world.specks.size) == (meals, specks_before)
    return
  }

  expect (meals_shown(world), world.specks.size) == (meals + 20, specks_before + 30)
}

// The viewer may touch the sky, or beyond an edge.
fn meddle(edit world: World, edit rng: Rng) {
  match rng.below(60) {
    0 | 1 => throw(edit world, vec2(between(-20, 180, edit rng), between(-30, 90, edit rng)))
    2 => {
      place = world.anywhere()
      throw(edit world, place)
    }
    3 => world.send_hawk()
    4 => world.set_forecast(rng.between(0, 30))
    5 => world.take_back()
    else => {}
  }
}

fn check_figure(world: World, seat: Seat) {
  (bird, errand) = (world.winter.birds[seat], world.figures[seat].errand)
  if not bird.is_alive() {
    expect errand == :die or world.hawk?.stage is some(:seizing(_) | :leaving(some(_)))
  } else if bird.activity != :busy or bird.place().habitat == :roost {
    expect errand is :sit(_)
  } else if bird.place().site is :landmark(mark) {
    expect errand is :glean(plot) | :forage(plot) and plot == ground.plot(mark)
  } else {
    expect errand is :feed(pile, _) and ground.exposure_at(pile) == bird.place().exposure
  }
}

test "whatever the viewer does for two days, each bird is shown where the rules have it" {
  set_time_limit(120s)
  seed = each(1..=3)
  var world = World(seed), rng = random.new(-seed)
  while world.winter.today.day < 3 {
    meddle(edit world, edit rng)
    run(edit world, 0.1)
    for seat in clock.seats { check_figure(world, seat) }
    check_quarry(world)
    expect world.piles().size <= 8
  }
}

fn living_names(world: World) -> List<Text> {
  world.winter.birds.filter(bird => bird.is_alive()).map(bird => bird.name)
}

// Meddles until the next dawn, and expects its line to have just what could be seen in the field.
fn watch_a_day(edit world: World, edit rng: Rng) {
  (day, at_sunrise) = (world.winter.today.day, living_names(world))
  var handfuls = 0, meals = 0, hawks = 0, forecast = 0
  var caught = List<Text>(), starved = List<Text>(), alive = copy at_sunrise
  while world.winter.today.day == day {
    for bird in world.winter.birds {
      if bird.is_alive() or not alive.has(bird.name) { continue }
      alive.retain(name => name != bird.name)
      if bird.fat() > 0 { caught.push(bird.name) } else { starved.push(bird.name) }
    }

    (meals_before, had_hawk) = (meals_shown(world), world.hawk is not none)
    if rng.chance(0.03) { meddle(edit world, edit rng) }
    meals_thrown = meals_shown(world)
    if not world.winter.is_night() { forecast = world.winter.forecast }
    world.step(0.02)
    handfuls += (meals_thrown - meals_before) / 20
    meals += meals_thrown - meals_shown(world)
    hawks += Int(not had_hawk and world.hawk is not none)
  }

  line = world.winter.journal.lines.last() else panic("a dawn writes a line")
  expect (line.day, line.forecast, line.survived) == (day, forecast, alive.size)
  expect (line.handfuls, line.meals, line.hawks) == (handfuls, meals, hawks)
  expect (line.names(:caught), line.names(:starved)) == (caught, starved)
  expect (caught + starved + alive).sorted() == at_sunrise.sorted()
}

test "whatever the viewer does for three days, each line of the journal tells what was seen" {
  set_time_limit(120s)
  seed = each(1..=3)
  var world = World(seed), rng = random.new(-seed)
  for _ in 0..3 { watch_a_day(edit world, edit rng) }
}

test "the journal counts a wild hawk and a sent one, but not one that couldn't be sent" {
  var world = World(1)
  run(edit world, 80.0)
  expect world.winter.today.hawks == 1
  for _ in 0..2 { world.send_hawk() }
  run(edit world, 30.0)
  world.send_hawk()
  run(edit world, 7.1)
  expect world.winter.journal.lines.map(line => line.hawks) == [2]
}

test "a hawk that finds nobody to stoop at is still seen" {
  var world = World(1)
  run(edit world, 98.9)
  before = world.winter.birds.map(bird => bird.experience.wariness)
  world.send_hawk()
  run(edit world, 2.0)
  expect world.hawk?.stage == :leaving(none)
  for seat, bird in world.winter.birds {
    if bird.is_alive() { expect bird.experience.wariness == before[seat] + 5 }
  }
}

test "specks fly up from a meal, a catch and a miss, and are soon gone" {
  var world = World(1)
  run(edit world, 58.0)
  expect world.specks.any(speck => speck.kind == :crumb and speck.velocity.y > 0)
  seat = world.winter.birds.find_where(bird => bird.is_in_the_open()) else panic("none gambles")
  (stage, kind) = each(
    (hawk.Stage.seizing(seat), specks.Kind.feather),
    (hawk.Stage.missing(Spot { place: vec2(80, 40) }), specks.Kind.powder),
  )

  world.send_hawk()
  if edit world.hawk is some(hunter) { hunter.stage = stage }
  while world.hawk?.stage == stage { world.step(0.02) }
  expect world.specks.count(speck => speck.kind == kind and speck.velocity.y > 0) > 20
  run(edit world, 5.1)
  expect world.specks.all(speck => speck.kind != kind)
}

// ## A cold spell

fn clearings(world: World) -> List<Int> {
  [Landmark.thistles, :stubble, :teasels].map(
    mark => world.winter.field.sites[:landmark(mark)].stock
  )
}

// Plays to the end, and returns the real chills, and the clearings at each sunrise.
fn weather_seen(
  edit world: World,
  seconds: F32,
  hawks_to_send: Int,
) -> (List<Int>, List<List<Int>>) {
  var sunrises = [clearings(world)].list()
  while not world.winter.is_over() {
    // They're spread over the first day, which leaves no time for a wild one.
    due = if world.winter.today.day == 1 { min(world.winter.tick / 72, hawks_to_send) } else { 0 }
    if world.winter.today.hawks < due { world.send_hawk() }

    world.step(seconds)
    if world.winter.today.day > sunrises.size { sunrises.push(clearings(world)) }
  }

  (world.winter.journal.lines.map(line => line.chill), sunrises)
}

test "a spell has the same birds and weather, left alone or with all the seed and ten hawks" {
  set_time_limit(120s)
  number = each(1, 2)
  var quiet = World.of_spell(number), busy = World.of_spell(number)
  expect quiet.winter.birds == busy.winter.birds
  expect quiet.winter.birds != World.of_spell(number + 1).winter.birds
  expect quiet.winter.birds != World(number).winter.birds
  for handful_thrown in 0..20 { busy.scatter(far_apart[handful_thrown / 3], screen) }
  (chills, sunrises) = weather_seen(edit quiet, 0.02, 0)
  expect weather_seen(edit busy, 0.0125, 10) == (chills, sunrises)
  expect chills.size == 5 and Set.of(sunrises[..5]).size == 5
  expect (busy.winter.journal.lines[0].handfuls, busy.winter.journal.lines[0].hawks) == (20, 10)
  expect quiet.winter.birds != busy.winter.birds
}

const far_apart: List<Vec2> = List.filled_by(8, i => vec2(F32(16 + 18 * i), 66))

test "an empty sack refuses ahead of the other limits, and a refused handful stays in the sack" {
  var world = World.of_spell(1)
  for place in far_apart[..6] {
    for _ in 0..3 { world.scatter(place, screen) }
  }

  expect world.scatter(far_apart[0], screen) fails Refusal.pile_too_large
  expect world.winter.sack == 2
  for place in far_apart[6..] { world.scatter(place, screen) }
  expect (world.winter.sack, world.piles().size, meals_shown(world)) == (some(0), 8, 400)

  grains = world.specks.size
  for place in [vec2(100, 30), far_apart[0], far_apart[7]] {
    expect world.scatter(place, screen) fails Refusal.empty_sack
  }

  expect (world.specks.size, meals_shown(world)) == (grains, 400)
}

test "the endless winter has no sack" {
  var world = World(1)
  for handful_thrown in 0..18 { world.scatter(far_apart[handful_thrown / 3], screen) }
  for pile in [6, 7, 7] { world.scatter(far_apart[pile], screen) }
  expect world.winter.sack is none and meals_shown(world) == 420
}

test "whatever the viewer does in a spell, its lines tell what was seen and its meals add up" {
  set_time_limit(120s)
  number = each(1..=3)
  var world = World.of_spell(number), rng = random.new(-number)
  while not world.winter.is_over() {
    watch_a_day(edit world, edit rng)
    eaten = world.winter.journal.lines.sum(line => line.meals)
    expect world.winter.sack.map(left => left * 20 + meals_shown(world) + eaten) == 400
  }

  expect world.winter.sack == 0
}

test "once a spell is over, time, seed, hawks and the slider change nothing" {
  set_time_limit(120s)
  var world = World.of_spell(1)
  while not world.winter.is_over() { world.step(0.1) }
  ended = copy world
  run(edit world, 60.0)
  expect world.scatter(vec2(50, 60), screen) fails SpellIsOver {}
  world.take_back()
  world.send_hawk()
  world.set_forecast(0)
  (now, was) = (world.winter, ended.winter)
  expect (now.tick, now.forecast, now.today, now.field) == (0, 28, was.today, was.field)
  expect now.birds == was.birds and now.journal == was.journal
  expect world.figures == ended.figures and world.hawk is none and world.time == ended.time
}

// ## Taking back a handful

test "a top-up that's taken back leaves its pile in place, and a refused throw isn't the last" {
  var world = World.of_spell(1)
  place = vec2(95, 60)
  for nudge in [0, 1, 2] { world.scatter(place + vec2(F32(nudge), 0), screen) }
  expect world.scatter(place, screen) fails Refusal.pile_too_large
  for _ in 0..2 {
    world.take_back()
    expect world.piles() == [(place, 40)] and world.winter.sack == 18
  }

  world.scatter(place, screen)
  expect world.piles() == [(place, 60)] and world.winter.sack == 17
}

test "a pile that's taken back no longer counts among the eight" {
  var world = World(1)
  for place in far_apart { world.scatter(place, screen) }
  expect world.scatter(vec2(100, 30), screen) fails Refusal.too_many_piles
  world.take_back()
  seven = far_apart[..7].map(place => (place, 20))
  expect world.piles() == seven
  world.scatter(vec2(100, 30), screen)
  expect world.piles() == seven + [(vec2(100, 30), 20)] and world.winter.today.handfuls == 8
}

test "a handful goes back into an empty sack, and can be thrown again" {
  var world = World.of_spell(1)
  for handful_thrown in 0..20 { world.scatter(far_apart[handful_thrown / 3], screen) }
  expect world.scatter(far_apart[7], screen) fails Refusal.empty_sack
  world.take_back()
  seven = far_apart[..6].map(place => (place, 60)) + [(far_apart[6], 20)]
  expect world.piles() == seven and world.winter.sack == 1
  world.scatter(far_apart[7], screen)
  expect world.piles() == seven + [(far_apart[7], 20)] and world.winter.sack == 0
}

test "the grain in the air goes back with its handful, and no other speck does" {
  var world = World(1)
  run(edit world, 58.0)
  world.scatter(far_apart[0], screen)
  run(edit world, each(0.0, 0.4))
  world.scatter(far_apart[1], screen)
  run(edit world, each(0.0, 0.6, 1.0))
  others = world.specks.filter(speck => speck.kind != :grain or speck.spot.place != far_apart[1])
  world.take_back()
  expect world.specks == others and others.any(speck => speck.kind == :crumb)
}

// The model goes by what can be seen: the piles, and the day on the clock.
test "through throws, meals and dawns, a handful comes back just as a plain model says" {
  set_time_limit(120s)
  seed = each(1..=3)
  var world = each(World(seed), World.of_spell(seed)), rng = random.new(-seed)
  var last: (Vec2, Int)? = none, taken = 0, too_late = 0
  while world.winter.today.day < 4 {
    (piles, was) = (world.piles(), world.winter)
    match rng.below(4) {
      0 => {
        place = far_apart[rng.below(3)]
        throw(edit world, place)
        if world.piles() != piles { last = (place, was.today.day) }
      }
      1 => {
        source =
          piles.find_where(((place, meals)) => last == (place, was.today.day) and meals >= 20)
        expect was.can_take_back() == (source is not none)
        world.take_back()
        var expected = piles
        if source is some(i) { expected[i].1 -= 20 }
        returned = Int(source is not none)
        expect world.piles() == expected.filter(((_, meals)) => meals > 0)
        expect world.winter.sack == was.sack.map(left => left + returned)
        expect world.winter.today.handfuls == was.today.handfuls - returned
        expect world.winter.birds == was.birds and world.winter.journal == was.journal
        taken += returned
        too_late += Int(last is not none and source is none)
        last = none
      }
      else => run(edit world, 6.0 * rng.float())
    }
  }

  expect taken > 0 and too_late > 0
}

// ## A crowd at a pile

// Holds the rules still until every bird has arrived, and returns those that chose seed.
fn crowd(edit world: World) -> List<Figure> {
  for _ in 0..200 {
    for seat in clock.seats { world.move_bird(seat, 0.02) }
  }

  clock.seats
    .filter(seat => world.winter.birds[seat].activity == :busy)
    .filter(seat => world.winter.birds[seat].place().site is :pile(_))
    .map(seat => world.figures[seat])
}

// The middle and the radius of a bird's body in the picture.
fn body(bird: Figure, lens: Lens) -> (Vec2, F32) {
  (place, girth) = (bird.spot().place, mix(0.72, 1.9, bird.plumpness))
  (lens.project(place) - vec2(0, (girth + 0.35) * scale_at(place)), girth * scale_at(place))
}

// Each bird is in the picture, and clear of the others and of the snow that a full pile covers.
fn check_crowd(birds: [Figure], piles: [(Vec2, Int)], lens: Lens) {
  for i, bird in birds {
    (middle, radius) = body(bird, lens)
    expect radius < middle.x < lens.size.x - radius and middle.y < lens.size.y - radius
    for other in birds[..i] {
      (other_middle, other_radius) = body(other, lens)
      expect (middle - other_middle).length() > radius + other_radius
    }

    for (place, _) in piles {
      for grain in 0..=36 {
        offset = direction(F32(grain) * 2.4) * vec2(6, 3) * (F32(grain) / 36).sqrt()
        expect (lens.project(place + offset) - middle).length() > radius
      }
    }
  }
}

test "a dozen birds stand round a pile, and hide neither each other nor the seed" {
  var world = World(2)
  run(edit world, 36.0)
  place = vec2(80, 26)
  for _ in 0..3 { world.scatter(place, screen) }
  run(edit world, 6.5)
  birds = crowd(edit world)
  expect birds.size >= 12
  check_crowd(birds, world.piles(), Lens(960, 720))

  // They're all near it, and there are some on every side.
  expect birds.all(bird => (bird.spot().place - place).length() < 20)
  for side in 0..4 {
    outward = direction(F32(side) * tau / 4)
    expect birds.any(bird => (bird.spot().place - place).normalize_or_zero().dot(outward) > 0.7)
  }
}

type Pixels = Int where 200 <= it <= 4000
type Nudges = List<(i8, i8)> where it.size <= 7

test "wherever piles lie, close together or at an edge, a window of any shape shows each bird" (
  first: (u8, u8),
  others: Nudges,
  width: Pixels,
  height: Pixels,
) {
  set_time_limit(240s)
  var world = World(2)

  // In this cold, most of the flock comes to seed wherever it is.
  world.set_forecast(30)
  run(edit world, 3.0)
  place = vec2(F32(first.0), F32(first.1)) / 255 * ground.size
  for _ in 0..3 { world.scatter(place, screen) }
  for (x, y) in others { throw(edit world, place + vec2(F32(x), F32(y)) / 6) }
  for _ in 0..3 {
    run(edit world, 3.0)
    birds = crowd(edit world)
    check_crowd(birds, world.piles(), Lens(F32(width), F32(height)))
  }
}

// ## The spruce

// A place on the spruce or near it, or in the sky over it.
fn near_the_spruce(aim: (u8, u8)) -> Vec2 {
  vec2(F32(aim.0), F32(aim.1)) / 255 * vec2(64, 66) - vec2(0, 30)
}

// The window may have changed since the seed was thrown.
fn check_piles(world: World) {
  for (place, meals) in world.piles() {
    for lens in picture.windows {
      expect picture.is_clear_of_the_boughs(picture.seed(place, meals, lens), lens)
    }
  }
}

fn is_in_the_air(bird: Figure) -> Bool { bird.move.gait is :flying | :dodging }

fn is_clear_of_the_spruce(bird: Figure) -> Bool {
  strokes = picture.bird(bird)
  picture.windows.all(lens => picture.is_clear_of_the_boughs(strokes, lens))
}

// No bird that a hawk could take is standing on the boughs.
fn check_quarry(world: World) {
  for seat, bird in world.winter.birds {
    shown = world.figures[seat]
    if bird.is_in_view() { expect is_in_the_air(shown) or is_clear_of_the_spruce(shown) }
  }
}

type Aims = List<(u8, u8)> where 1 <= it.size <= 4

test "wherever seed is thrown, no window has it on the boughs, or a bird that a hawk could take" (
  aims: Aims,
) {
  set_time_limit(480s)
  var world = World(2)
  world.set_forecast(30)
  for aim in aims {
    for _ in 0..3 {
      throw(edit world, near_the_spruce(aim))
      check_piles(world)
    }
  }

  for _ in 0..60 {
    run(edit world, 0.1)
    check_quarry(world)
  }
}

// The place that's drawn so many pixels from the left and the top.
fn at(x: F32, y: F32, lens: Lens = screen) -> Vec2 { lens.ground_at(vec2(x, y) * lens.pixel) }

// The boughs are ragged, so a grain counts if it's within a bird's length of them. None of the
// handful is hidden in a window as wide as this.
fn would_touch_the_boughs(place: Vec2, lens: Lens) -> Bool {
  picture.seed(place, 20, Lens(1e6, 100))
    .any(grain => { picture.is_on_the_boughs(lens.project(grain.root), 3, lens) })
}

test "in any window, a handful falls to the trunk's foot if it's on the boughs, and not if it's clear" {
  set_time_limit(240s)
  lens = picture.windows[each(0..picture.windows.size)]
  fresh = World(1)
  var fell = 0, stayed = 0
  for x in 9..=60 by 3 {
    for y in 5..=31 by 2 {
      aim = vec2(F32(x), F32(y))
      var world = copy fresh
      world.scatter(aim, lens)
      if world.piles() == [(aim, 20)] {
        stayed += 1
        expect not picture.is_on_the_boughs(lens.project(aim), 0, lens)
        expect picture.seed(aim, 20, lens).size >= 90
      } else {
        fell += 1
        expect world.piles() == [(vec2(24, 27.5), 20)]
        expect world.winter.field.sites.get(:pile(1))?.exposure == 4
        expect would_touch_the_boughs(aim, lens)
      }
    }
  }

  expect fell > 0 and stayed > 0
  expect picture.seed(vec2(24, 27.5), 60, lens).size == 300
}

test "a handful that falls from the spruce meets the usual limits at its foot" {
  var world = World(1)
  for place in far_apart { world.scatter(place, screen) }
  expect world.scatter(at(145, 200), screen) fails Refusal.too_many_piles
  world.take_back()
  for y in [200, 30, 300] { world.scatter(at(145, F32(y)), screen) }
  expect world.scatter(at(145, 100), screen) fails Refusal.pile_too_large
  expect world.piles()[7] == (vec2(24, 27.5), 60)
}

test "birds at a pile under the spruce or beside it stand clear of it, the seed and each other" {
  var world = World.of_spell(1)
  (aim, place, handfuls) = each((at(145, 200), vec2(24, 27.5), 3), (at(265, 250), at(265, 250), 2))
  for _ in 0..handfuls { world.scatter(aim, screen) }
  expect world.piles() == [(place, 20 * handfuls)]
  run(edit world, 5.0)
  landed = world.figures.filter(bird => bird.errand is :feed(_, _) and not is_in_the_air(bird))
  expect landed.size >= 5 and landed.all(is_clear_of_the_spruce)
  expect not landed.any(bird => picture.is_on_the_holly(bird.spot().place, screen))
  check_crowd(landed, world.piles(), screen)
}

// Uses up the dice that would miss, so that the next stoop at this bird takes it.
fn load_the_dice(edit world: World, seat: Seat) {
  loop {
    var trial = copy world.winter
    if trial.stoop_at(seat) { return }
    _ = world.winter.stoop_at(seat)
  }
}

test "a bird that's struck beside the spruce neither stands on the boughs nor flies to them" {
  set_time_limit(480s)
  var world = World(each(1..=3)), taken = 0
  world.set_forecast(30)
  aim = each(vec2(24, 28), vec2(46, 20))
  for _ in 0..3 { world.scatter(aim, screen) }
  run(edit world, 4.0)
  world.send_hawk()
  while world.hawk?.stage == :searching { world.step(0.02) }
  for seat, bird in world.winter.birds {
    if bird.place().site is not :pile(_) { continue }
    var hunt = copy world
    if edit hunt.hawk is some(hunter) { hunter.stage = :stooping(seat) }
    while hunt.hawk?.stage == :stooping(seat) and hunt.winter.birds[seat].is_in_view() {
      load_the_dice(edit hunt, seat)
      hunt.step(0.02)
    }

    taken += Int(hunt.hawk?.stage == :seizing(seat))
    while hunt.hawk?.stage == :seizing(seat) {
      shown = hunt.figures[seat]
      expect is_in_the_air(shown) or is_clear_of_the_spruce(shown)
      expect is_clear_of_the_spruce(Figure(shown.move.to, hunt.winter.birds[seat].fat()))
      hunt.step(0.02)
    }
  }

  expect taken >= 2
}

// ## A pile's reach

// Throws a handful and takes it back. Returns the pile that it went to, or none for a full one.
fn try_a_handful(edit world: World, aim: Vec2, lens: Lens) -> Vec2? {
  before = world.piles()
  world.scatter(aim, lens) catch failure {
    expect failure is Refusal(:pile_too_large)
    return none
  }

  (place, _) = world.piles().first_where(pile => not before.has(pile)) else panic("it's nowhere")
  world.take_back()
  place
}

type Heaps = List<(i8, i8, u8)> where 1 <= it.size <= 8

test "a handful aimed at any grain goes to that pile or a nearer one, and never makes a new one" (
  middle: (u8, u8),
  heaps: Heaps,
  windows: (u8, u8),
  is_picked_over: Bool,
) {
  set_time_limit(480s)
  (thrown_in, lens) = (picture.windows[windows.0 % 7], picture.windows[windows.1 % 7])
  var world = World(2)
  world.set_forecast(30)
  for (x, y, more) in heaps {
    aim = vec2(F32(middle.0), F32(middle.1)) / 255 * ground.size + vec2(F32(x), F32(y) / 2) / 6
    for _ in 0..=more % 3 {
      _ = world.scatter(aim, thrown_in) catch _ {}
    }
  }

  if is_picked_over { run(edit world, 5.5) }
  piles = world.piles()
  for (place, meals) in piles {
    for grain in picture.seed(place, meals, lens) {
      for (point, radius) in picture.ends(grain, lens) {
        edge = point + (point - lens.project(place)).normalize_or_zero() * radius
        within = (lens.project(place) - edge).length() + 0.01
        near = piles.filter(((other, _)) => (lens.project(other) - edge).length() <= within)
        match try_a_handful(edit world, lens.ground_at(edge), lens) {
          some(chosen) => expect near.any(((other, _)) => other == chosen)
          none => expect near.any(((_, size)) => size > 40)
        }
      }
    }
  }
}

test "as a pile is eaten, its reach stays a little wider than its seed, and never less than 3" {
  var world = World(1), sizes = Set<Int>()
  place = vec2(60, 62)
  world.set_forecast(30)
  for _ in 0..3 { world.scatter(place, screen) }
  while world.piles() is [(_, meals)] {
    if sizes.add(meals) {
      radius = 0.48 * (F32(meals) * 5).sqrt()
      for step in 0..12 {
        outward = direction(F32(step) * tau / 12)
        for offset in [outward * 2.99, outward * vec2(1, 0.5) * (radius + 0.99)] {
          expect try_a_handful(edit world, place + offset, screen)
            == if meals > 40 { none } else { some(place) }
        }

        beyond = outward * vec2(1, 0.5) * (radius + 1.01)
        clear = place + beyond * max(3.01 / beyond.length(), 1)
        expect try_a_handful(edit world, clear, screen) == clear
      }
    }

    world.step(0.02)
  }

  expect sizes.size == 60
}

test "a handful midway between two piles goes to the older, and otherwise to the nearer, even if full" {
  fresh = World(1)
  for left in 500..540 {
    for (older, newer) in [(F32(left), F32(left + 70)), (F32(left + 70), F32(left))] {
      var world = copy fresh
      for x in [older, newer, older, newer] { world.scatter(at(x, 600), screen) }
      (midway, pixel) = ((older + newer) / 2, (newer - older) / 70)
      expect try_a_handful(edit world, at(midway, 603), screen) == at(older, 600)
      expect try_a_handful(edit world, at(midway + pixel, 603), screen) == at(newer, 600)

      world.scatter(at(newer, 600), screen)
      expect try_a_handful(edit world, at(midway, 603), screen) == at(older, 600)
      expect try_a_handful(edit world, at(midway + pixel, 603), screen) is none
    }
  }
}

test "which pile is nearer goes by the picture, however the ground is stretched" {
  var world = World(1)
  (beside, below) = (vec2(95, 50), vec2(100, 53.5))
  for place in [beside, below, beside, below] { world.scatter(place, screen) }
  expect try_a_handful(edit world, vec2(100, 50), Lens(300, 2000)) == beside
  expect try_a_handful(edit world, vec2(100, 50), Lens(3000, 400)) == below
}

test "a handful aimed at the spruce falls past a pile that a change of window has hidden" {
  var world = World(1)
  place = vec2(33, 10)
  world.scatter(place, Lens(3000, 400))
  expect world.piles() == [(place, 20)] and picture.seed(place, 20, Lens(400, 600)).is_empty()
  expect try_a_handful(edit world, place, Lens(400, 600)) == vec2(24, 27.5)
}
