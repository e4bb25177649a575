// Whole days and spells. Each part in winter/ has its own tests, which share the helpers here.
import ./ending

fn until_dawn(edit winter: Winter) -> Report {
  loop {
    for event in winter.advance() {
      if event is :dawned(report) { return report }
    }
  }
}

// Puts a desperate bird of the same name in the open, and stoops at it until it's caught.
fn catch_now(edit winter: Winter, seat: Seat, carrying: Fat = 100) {
  var quarry = Bird(winter.birds[seat].name, carrying, 12, edit winter.rng)
  quarry.begin_turn(31, 12, Field(Clearings(edit winter.rng)), edit winter.rng)
  expect quarry.is_in_the_open()
  winter.birds[seat] = quarry
  while not winter.stoop_at(seat) {}
}

// Sends every living bird to roost now, with plenty of fat unless it's one of the `lean`.
fn skip_to_nightfall(edit winter: Winter, lean: [Text]) {
  for edit member in winter.birds {
    if not member.is_alive() { continue }
    member = Bird(member.name, if lean.has(member.name) { 100 } else { 200 }, 12, edit winter.rng)
  }

  winter.tick = day_ticks - 1
  _ = winter.advance()
}

// ## A viewer's meddling

fn has_arrived(seat: Seat, events: [Event]) -> Bool {
  events.any(event => event is :arrived(taken, _) and taken == seat)
}

fn check_one_tick(edit winter: Winter) {
  before = winter.birds.map(member => member.fat())
  events = winter.advance()
  for seat, member in winter.birds {
    has_eaten = events.any(event => event is :ate(eater, _) and eater == seat)
    expect member.fat() <= before[seat] or has_eaten or has_arrived(seat, events)
    if events.has(:chose(seat)) {
      expect member.plan.from == (winter.tick - 1) / 24
      expect member.plan.outlook.forecast == winter.forecast
    }
  }
}

fn make_a_pile(edit winter: Winter, edit rng: Rng) {
  _ = winter.scatter(:new_pile(rng.between(0, 100))) catch :too_many_piles {}
}

fn meddle(edit winter: Winter, edit rng: Rng) {
  match rng.below(40) {
    0 => make_a_pile(edit winter, edit rng)
    1 => winter.forecast = rng.between(0, 30)
    2 => _ = winter.raise_alarm()
    3 => _ = winter.stoop_at(rng.below(24))
    else => {}
  }
}

test "through two days of meddling, birds plan for the present and only a meal adds fat" {
  seed = each(1..=4)
  var winter = Winter(seed), rng = random.new(-seed)
  while winter.today.day < 3 {
    meddle(edit winter, edit rng)
    check_one_tick(edit winter)
  }
}

// ## What the flock reports

data Glimpse { is_alive: Bool, is_in_the_open: Bool, eaten: Int }

fn glimpse(winter: Winter) -> List<Glimpse> {
  winter.birds.map(member => Glimpse {
    is_alive: member.is_alive(),
    is_in_the_open: member.is_in_the_open(),
    eaten: member.reserve.eaten,
  })
}

// The scene and the news go by the events, so each has to be told once, and only if it happened.
fn check_events(before: [Glimpse], winter: Winter, events: [Event], is_alarm: Bool) {
  for seat, was in before {
    member = winter.birds[seat]
    if has_arrived(seat, events) {
      expect not was.is_alive and 14 <= member.fat() <= 40
      expect winter.birds.count(other => other.name == member.name) == 1
      continue
    }

    expect events.count(event => event == :starved(seat)) == Int(was.is_alive and member.fat() == 0)

    // A bird this far from full has swallowed the whole meal.
    if member.reserve.eaten > was.eaten and member.fat() < 200 {
      expect events.has(:ate(seat, member.reserve.eaten - was.eaten))
    }

    has_fled = is_alarm and was.is_in_the_open and member.activity == :hiding
    expect events.count(event => event == :fled(seat)) == Int(has_fled)
    expect events.any(event => event is :ate(eater, _) and eater == seat)
      == (member.reserve.eaten > was.eaten)
  }
}

test "through three hard days, each event is told once, and each dawn's report adds up" {
  seed = each(1..=3)
  var winter = Winter(seed), rng = random.new(-seed), at_sunrise = flock_size
  winter.forecast = 10 * seed
  while winter.today.day < 4 {
    if rng.chance(0.01) { make_a_pile(edit winter, edit rng) }
    if rng.chance(0.1) { _ = winter.stoop_at(rng.below(24)) }
    (before, is_alarm) = (glimpse(winter), rng.chance(0.02))
    events = if is_alarm { winter.raise_alarm() } else { winter.advance() }
    check_events(before, winter, events, is_alarm)
    if winter.is_night() {
      expect winter.birds.all(member => member.activity == :idle or not member.is_alive())
    }

    for event in events {
      :dawned(report) = event else continue
      expect report.survived == before.count(was => was.is_alive)
      expect report.names(:caught).size + report.names(:starved).size + report.survived
        == at_sunrise
      at_sunrise = winter.living()
    }
  }
}

// ## A cold spell

test "each of a spell's forecasts takes effect as its day begins, and no other can be set" {
  set_time_limit(120s)
  var winter = Winter.of_spell(1)
  expect (winter.today.day, winter.tick, winter.living()) == (1, 0, 24)
  for (forecast, target) in [(12, 137), (20, 169), (30, 209), (10, 129), (28, 201)] {
    winter.set_forecast(25)
    for _ in 0..flock_size { _ = winter.advance() }
    for member in winter.birds.filter(other => other.is_alive()) {
      expect (member.plan.from, member.plan.outlook.forecast) == (0, forecast)
    }

    while not winter.is_night() { _ = winter.advance() }
    expect clock.seats.all(seat => winter.bar(seat).need == target)
    expect not winter.is_over()
    line = until_dawn(edit winter)
    expect line.forecast == forecast and (line.chill - forecast).abs() <= 4

    // No newcomer has arrived.
    expect winter.living() == line.survived
  }

  expect winter.is_over() and winter.journal.lines.size == 5
  expect winter.birds.map(member => member.name)
    == Winter.of_spell(1).birds.map(member => member.name)
}

test "if the last bird dies at noon on Day 3, the spell ends at the next dawn" {
  var winter = Winter.of_spell(1)
  while winter.today.day < 3 or clock.label(winter.tick) != "12:00" { _ = winter.advance() }
  for seat in clock.seats {
    if winter.birds[seat].is_alive() { catch_now(edit winter, seat) }
  }

  expect winter.living() == 0
  while winter.today.day == 3 {
    expect not winter.is_over()
    _ = winter.advance()
  }

  expect winter.is_over() and winter.tick == 0
  expect winter.journal.lines.map(line => line.day) == [1, 2, 3]
  end = ending.of(winter) else panic("it's over")
  expect (winter.journal.lines[2].survived, end.through, end.caught + end.starved) == (0, 0, 24)
}

// Only a pile of more than 40 can refuse one of a spell's first handfuls. So a day that has a
// refusal has its third handful before the birds have eaten, and not at 23:00.
test "a first day with three handfuls, 33 meals, two hawks and three deaths" {
  has_refusal = each(false, true)
  var winter = Winter.of_spell(1)
  pile = winter.scatter(:new_pile(4))
  _ = winter.scatter(:top_up(pile))
  if has_refusal {
    _ = winter.scatter(:top_up(pile))
    expect winter.scatter(:top_up(pile)) fails Refusal.pile_too_large
  }

  while winter.field.sites[pile].stock > winter.today.handfuls * 20 - 33 { _ = winter.advance() }
  for _ in 0..2 { winter.count_hawk() }
  (burr, time_of_strike) = (13, winter.tick)
  catch_now(edit winter, burr)
  strike = (1, Loss { name: "Burr", cause: :caught, tick: time_of_strike })
  expect winter.loss_of(burr) == strike

  skip_to_nightfall(edit winter, ["Fitch", "Ember"])
  while clock.label(winter.tick) != "23:00" { _ = winter.advance() }
  if not has_refusal { _ = winter.scatter(:top_up(pile)) }
  line = until_dawn(edit winter)
  expect winter.journal.lines == [line]
  expect (line.handfuls, line.meals, line.hawks, line.survived) == (3, 33, 2, 21)
  expect line.names(:caught) == ["Burr"] and line.names(:starved) == ["Fitch", "Ember"]
  expect (winter.living(), winter.field.sites[pile].stock, winter.sack) == (21, 27, some(17))

  _ = until_dawn(edit winter)
  expect winter.birds[burr].name == "Burr" and winter.loss_of(burr) == strike
  for seat, member in winter.birds { expect (winter.loss_of(seat) is none) == member.is_alive() }
}
