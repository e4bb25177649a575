import ./ending

// The percentage of the birds that are out feeding in these turns which are in a clearing.
fn gambling(edit winter: Winter, turns: Int) -> Int {
  var feeding = 0, in_clearings = 0
  for _ in 0..turns * flock_size {
    for event in winter.advance() {
      :chose(seat) = event else continue
      kind = winter.birds[seat].place().habitat
      if kind != :roost { feeding += 1 }
      if kind == :clearing { in_clearings += 1 }
    }
  }

  100 * in_clearings / feeding
}

fn until_dawn(edit winter: Winter) -> Report {
  loop {
    for event in winter.advance() {
      if event is :dawned(report) { return report }
    }
  }
}

test "the morning's caution gives way to late gambles" {
  var winter = Winter(each(1..=5))
  expect gambling(edit winter, 8) == 0
  expect gambling(edit winter, 8) < 20
  expect gambling(edit winter, 16) > 30
}

test "a colder forecast sends more birds into the open" {
  var mild = Winter(1), bitter = Winter(1)
  (mild.forecast, bitter.forecast) = (2, 26)
  expect gambling(edit bitter, 32) > 2 * gambling(edit mild, 32)
}

test "a night costs every bird the same, and exactly those who can't pay die" {
  var winter = Winter(each(1..=3))
  winter.forecast = 28
  while not winter.is_night() { _ = winter.advance() }
  at_dusk = winter.birds.map(member => (member.name, member.fat()))
  winter.forecast = 0
  report = until_dawn(edit winter)
  expect 24 <= report.chill <= 32
  cost = 72 + 4 * report.chill
  expect report.survived == at_dusk.count(((_, reserves)) => reserves > cost)
  expect report.names(:starved).size == 24 - report.survived
  expect winter.living() == min(report.survived + 4, 24)
  for seat, (name, reserves) in at_dusk {
    member = winter.birds[seat]
    if member.name == name { expect member.fat() == max(reserves - cost, 0) }
  }
}

test "the bars count down what the night could still cost, and a move of the slider changes none" {
  var winter = Winter(1)
  while not winter.is_night() { _ = winter.advance() }
  winter.today.chill = 12
  winter.birds[0] = Bird("Sure", 137, 12, edit winter.rng)
  winter.birds[1] = Bird("Lucky", 130, 12, edit winter.rng)
  winter.set_forecast(each(12, 30, 0))

  var seen = List<(Int, Int, Bool)>()
  while winter.is_night() {
    expect winter.bar(0).is_gold()
    bar = winter.bar(1)
    if seen.last() != (bar.need, bar.fat, bar.is_gold()) {
      seen.push((bar.need, bar.fat, bar.is_gold()))
    }

    _ = winter.advance()
  }

  expect seen
    == [(137, 130, false), (103, 100, false), (69, 70, true), (35, 40, true), (1, 10, true)]
  expect winter.bar(1) == Bar { fat: 10, need: night.target(winter.forecast) }
}

test "a hawk catches a bird as often as its weight and its place say" {
  var winter = Winter(1)
  while winter.birds.all(member => member.place().site != :landmark(:stubble)) {
    _ = winter.advance()
  }

  seat = winter.birds.find_where(member => member.place().site == :landmark(:stubble))
    else panic("found above")
  quarry = copy winter.birds[seat]
  for _ in 0..4000 {
    _ = winter.stoop_at(seat)
    winter.birds[seat] = quarry
  }

  expect (winter.today.names(:caught).size - 4 * (100 + 3 * quarry.fat())).abs() < 100
}

fn has_arrived(seat: Seat, events: [Event]) -> Bool {
  events.any(event => event is :arrived(taken, _) and taken == seat)
}

fn check_one_tick(edit winter: Winter) {
  before = winter.birds.map(member => member.fat())
  events = winter.advance()
  for seat, member in winter.birds {
    has_eaten = events.any(event => event is :ate(eater, _) and eater == seat)
    expect member.fat() <= before[seat] or has_eaten or has_arrived(seat, events)
    if events.has(:chose(seat)) {
      expect member.plan.from == (winter.tick - 1) / 24
      expect member.plan.outlook.forecast == winter.forecast
    }
  }
}

fn scatter(edit winter: Winter, edit rng: Rng) {
  _ = winter.scatter(:new_pile(rng.between(0, 100))) catch :too_many_piles {}
}

fn meddle(edit winter: Winter, edit rng: Rng) {
  match rng.below(40) {
    0 => scatter(edit winter, edit rng)
    1 => winter.forecast = rng.between(0, 30)
    2 => _ = winter.raise_alarm()
    3 => _ = winter.stoop_at(rng.below(24))
    else => {}
  }
}

test "through two days of meddling, birds plan for the present and only a meal adds fat" {
  seed = each(1..=4)
  var winter = Winter(seed), rng = random.new(-seed)
  while winter.today.day < 3 {
    meddle(edit winter, edit rng)
    check_one_tick(edit winter)
  }
}

test "a hawk at sunrise alarms a bird that's still roosting for two turns, and not all day" {
  var winter = Winter(1)
  _ = until_dawn(edit winter)
  _ = winter.raise_alarm()
  for _ in 0..flock_size { _ = winter.advance() }
  for member in winter.birds.filter(other => other.is_alive()) {
    beliefs = member.plan.outlook
    expect [beliefs.threat(0), beliefs.threat(1), beliefs.threat(2)] == [250, 250, beliefs.wariness]
  }
}

test "a bird that can't afford a dash outlives the alarm, and is counted once if it then starves" {
  var winter = Winter(1)
  while winter.tick < 30 * flock_size { _ = winter.advance() }
  winter.birds[0] = Bird("Last", 2, winter.forecast, edit winter.rng)
  _ = winter.advance()
  expect winter.birds[0].is_in_the_open()

  var events = winter.raise_alarm()
  expect winter.birds[0].fat() == 2 and not events.has(:fled(0))

  // Its clearing is picked bare, so that it finds nothing.
  for _ in 0..5000 {
    _ = winter.field.search(winter.birds[0].place().site, edit winter.rng)
  }

  for _ in 0..flock_size { events.append(winter.advance()) }
  expect events.count(event => event == :starved(0)) == 1
  expect winter.today.names(:starved).size == flock_size - winter.living()
}

test "most birds in the open flee before 13:00, and most stay in their last two turns" {
  var winter = Winter(each(1..=3)), early = List<Bool>(), late = List<Bool>()
  while winter.today.day < 5 {
    for _ in 0..flock_size { _ = winter.advance() }
    var alarmed = copy winter
    events = alarmed.raise_alarm()
    for seat, member in winter.birds {
      if not member.is_in_the_open() { continue }
      if member.plan.from < 20 { early.push(events.has(:fled(seat))) }
      if member.plan.from >= 30 { late.push(events.has(:fled(seat))) }
    }
  }

  expect 2 * early.count(has_fled => has_fled) > early.size
  expect 2 * late.count(has_fled => not has_fled) > late.size
}

// ## What the flock reports

data Glimpse { is_alive: Bool, is_in_the_open: Bool, eaten: Int }

fn glimpse(winter: Winter) -> List<Glimpse> {
  winter.birds.map(member => Glimpse {
    is_alive: member.is_alive(),
    is_in_the_open: member.is_in_the_open(),
    eaten: member.reserve.eaten,
  })
}

// The scene and the news go by the events, so each has to be told once, and only if it happened.
fn check_events(before: [Glimpse], winter: Winter, events: [Event], is_alarm: Bool) {
  for seat, was in before {
    member = winter.birds[seat]
    if has_arrived(seat, events) {
      expect not was.is_alive and 14 <= member.fat() <= 40
      expect winter.birds.count(other => other.name == member.name) == 1
      continue
    }

    expect events.count(event => event == :starved(seat)) == Int(was.is_alive and member.fat() == 0)

    // A bird this far from full has swallowed the whole meal.
    if member.reserve.eaten > was.eaten and member.fat() < 200 {
      expect events.has(:ate(seat, member.reserve.eaten - was.eaten))
    }

    has_fled = is_alarm and was.is_in_the_open and member.activity == :hiding
    expect events.count(event => event == :fled(seat)) == Int(has_fled)
    expect events.any(event => event is :ate(eater, _) and eater == seat)
      == (member.reserve.eaten > was.eaten)
  }
}

test "through three hard days, each event is told once, and each dawn's report adds up" {
  seed = each(1..=3)
  var winter = Winter(seed), rng = random.new(-seed), at_sunrise = flock_size
  winter.forecast = 10 * seed
  while winter.today.day < 4 {
    if rng.chance(0.01) { scatter(edit winter, edit rng) }
    if rng.chance(0.1) { _ = winter.stoop_at(rng.below(24)) }
    (before, is_alarm) = (glimpse(winter), rng.chance(0.02))
    events = if is_alarm { winter.raise_alarm() } else { winter.advance() }
    check_events(before, winter, events, is_alarm)
    if winter.is_night() {
      expect winter.birds.all(member => member.activity == :idle or not member.is_alive())
    }

    for event in events {
      :dawned(report) = event else continue
      expect report.survived == before.count(was => was.is_alive)
      expect report.names(:caught).size + report.names(:starved).size + report.survived
        == at_sunrise
      at_sunrise = winter.living()
    }
  }
}

test "nights fall around the forecast as often as the birds' plans expect" {
  var winter = Winter(1), nights = List.filled(9, 0)
  for _ in 0..25_000 {
    winter.fall_night()
    nights[winter.today.chill - usual_forecast + 4] += 1
  }

  expect nights.map(count => (count + 500) / 1000) == [1, 2, 3, 4, 5, 4, 3, 2, 1]
}

test "a hawk catches a bird at a pile as often as the pile is far from cover" {
  exposure = each(4, 100)
  var winter = Winter(1)
  pile = winter.scatter(:new_pile(exposure))
  var quarry = Bird("Lured", 60, 12, edit winter.rng)
  for _ in 0..20 { quarry.begin_turn(20, 12, winter.field, edit winter.rng) }
  expect quarry.place().site == pile
  for _ in 0..4000 {
    winter.birds[0] = quarry
    _ = winter.stoop_at(0)
  }

  // With 0.60 g of fat, 28 stoops in a hundred succeed in the middle of a field.
  expected = 4000 * 28 * exposure / 10_000
  expect (winter.today.names(:caught).size - expected).abs() < expected / 10 + 15
}

// ## The journal

test "a line has the forecast at nightfall, and doesn't count the newcomers" {
  var winter = Winter(1)
  while not winter.is_night() { _ = winter.advance() }
  for seat in clock.seats {
    reserves = if seat is 4 | 9 | 16 { 100 } else { 137 }
    winter.birds[seat] = Bird(winter.birds[seat].name, reserves, 12, edit winter.rng)
  }

  while clock.label(winter.tick) != "00:00" { _ = winter.advance() }
  winter.set_forecast(30)
  expect winter.journal.lines.is_empty()
  _ = until_dawn(edit winter)
  [line] = winter.journal.lines else panic("one dawn writes one line")
  expect (line.day, line.forecast, line.survived) == (1, 12, 21) and 8 <= line.chill <= 16
  expect line.names(:starved) == ["Fitch", "Sprig", "Ember"] and line.names(:caught).is_empty()
  expect winter.living() == 24
}

test "the endless winter keeps its last ten lines, each as it was written" {
  set_time_limit(120s)
  var winter = Winter(1), written = List<Report>()
  for _ in 0..10 { written.push(until_dawn(edit winter)) }
  expect winter.journal.lines == written
  written.push(until_dawn(edit winter))
  expect winter.journal.lines == written[1..]
  expect winter.journal.lines.map(line => line.day) == [2, 3, 4, 5, 6, 7, 8, 9, 10, 11]
}

// ## A cold spell

test "each of a spell's forecasts takes effect as its day begins, and no other can be set" {
  set_time_limit(120s)
  var winter = Winter.of_spell(1)
  expect (winter.today.day, winter.tick, winter.living()) == (1, 0, 24)
  for (forecast, target) in [(12, 137), (20, 169), (30, 209), (10, 129), (28, 201)] {
    winter.set_forecast(25)
    for _ in 0..flock_size { _ = winter.advance() }
    for member in winter.birds.filter(other => other.is_alive()) {
      expect (member.plan.from, member.plan.outlook.forecast) == (0, forecast)
    }

    while not winter.is_night() { _ = winter.advance() }
    expect clock.seats.all(seat => winter.bar(seat).need == target)
    expect not winter.is_over()
    line = until_dawn(edit winter)
    expect line.forecast == forecast and (line.chill - forecast).abs() <= 4

    // No newcomer has arrived.
    expect winter.living() == line.survived
  }

  expect winter.is_over() and winter.journal.lines.size == 5
  expect winter.birds.map(member => member.name)
    == Winter.of_spell(1).birds.map(member => member.name)
}

// Puts a desperate bird of the same name in the open, and stoops at it until it's caught.
fn catch_now(edit winter: Winter, seat: Seat, carrying: Fat = 100) {
  var quarry = Bird(winter.birds[seat].name, carrying, 12, edit winter.rng)
  quarry.begin_turn(31, 12, Field(Clearings(edit winter.rng)), edit winter.rng)
  expect quarry.is_in_the_open()
  winter.birds[seat] = quarry
  while not winter.stoop_at(seat) {}
}

test "if the last bird dies at noon on Day 3, the spell ends at the next dawn" {
  var winter = Winter.of_spell(1)
  while winter.today.day < 3 or clock.label(winter.tick) != "12:00" { _ = winter.advance() }
  for seat in clock.seats {
    if winter.birds[seat].is_alive() { catch_now(edit winter, seat) }
  }

  expect winter.living() == 0
  while winter.today.day == 3 {
    expect not winter.is_over()
    _ = winter.advance()
  }

  expect winter.is_over() and winter.tick == 0
  expect winter.journal.lines.map(line => line.day) == [1, 2, 3]
  end = ending.of(winter) else panic("it's over")
  expect (winter.journal.lines[2].survived, end.through, end.caught + end.starved) == (0, 0, 24)
}

// Sends every living bird to roost now, with plenty of fat unless it's one of the `lean`.
fn skip_to_nightfall(edit winter: Winter, lean: [Text]) {
  for edit member in winter.birds {
    if not member.is_alive() { continue }
    member = Bird(member.name, if lean.has(member.name) { 100 } else { 200 }, 12, edit winter.rng)
  }

  winter.tick = day_ticks - 1
  _ = winter.advance()
}

// Only a pile of more than 40 can refuse one of a spell's first handfuls. So a day that has a
// refusal has its third handful before the birds have eaten, and not at 23:00.
test "a first day with three handfuls, 33 meals, two hawks and three deaths" {
  has_refusal = each(false, true)
  var winter = Winter.of_spell(1)
  pile = winter.scatter(:new_pile(4))
  _ = winter.scatter(:top_up(pile))
  if has_refusal {
    _ = winter.scatter(:top_up(pile))
    expect winter.scatter(:top_up(pile)) fails Refusal.pile_too_large
  }

  while winter.field.sites[pile].stock > winter.today.handfuls * 20 - 33 { _ = winter.advance() }
  for _ in 0..2 { winter.count_hawk() }
  (burr, time_of_strike) = (13, winter.tick)
  catch_now(edit winter, burr)
  strike = (1, Loss { name: "Burr", cause: :caught, tick: time_of_strike })
  expect winter.loss_of(burr) == strike

  skip_to_nightfall(edit winter, ["Fitch", "Ember"])
  while clock.label(winter.tick) != "23:00" { _ = winter.advance() }
  if not has_refusal { _ = winter.scatter(:top_up(pile)) }
  line = until_dawn(edit winter)
  expect winter.journal.lines == [line]
  expect (line.handfuls, line.meals, line.hawks, line.survived) == (3, 33, 2, 21)
  expect line.names(:caught) == ["Burr"] and line.names(:starved) == ["Fitch", "Ember"]
  expect (winter.living(), winter.field.sites[pile].stock, winter.sack) == (21, 27, some(17))

  _ = until_dawn(edit winter)
  expect winter.birds[burr].name == "Burr" and winter.loss_of(burr) == strike
  for seat, member in winter.birds { expect (winter.loss_of(seat) is none) == member.is_alive() }
}

// ## A lost bird's bar

fn has_empty_bar(winter: Winter, seat: Seat) -> Bool {
  winter.bar(seat).fat == 0 and not winter.bar(seat).is_gold()
}

test "on a spell's Day 4, 1.35 g makes a living bird's bar gold, and leaves a caught one's empty" {
  var winter = Winter.of_spell(1)
  while winter.today.day < 4 { _ = winter.advance() }
  for seat in [0, 1] {
    winter.birds[seat] = Bird(winter.birds[seat].name, 135, 10, edit winter.rng)
  }

  winter.birds[1].be_caught()
  expect winter.bar(0) == Bar { fat: 135, need: 129 } and winter.bar(0).is_gold()
  expect has_empty_bar(winter, 1) and winter.birds[1].fat() == 135
}

test "a caught bird's bar stays empty under a milder forecast, until a newcomer takes its seat" {
  var winter = Winter(1)
  for seat in 0..6 { catch_now(edit winter, seat, carrying: 110) }
  expect has_empty_bar(winter, 0)
  winter.set_forecast(0)
  expect has_empty_bar(winter, 0) and winter.bar(6).need == 89 and winter.birds[0].fat() == 110

  skip_to_nightfall(edit winter, [])
  expect until_dawn(edit winter).losses.size == 6
  expect winter.birds[..4].all(member => member.is_alive() and 14 <= member.fat() <= 40)
  while not winter.is_night() {
    for seat in 0..4 {
      expect winter.bar(seat) == Bar { fat: winter.birds[seat].fat(), need: 89 }
    }

    expect has_empty_bar(winter, 4) and has_empty_bar(winter, 5)
    _ = winter.advance()
  }
}

// ## Taking back a handful

fn piles(winter: Winter) -> List<Int> {
  winter.field.sites.filter((id, _) => id is :pile(_)).map((_, site) => Int(site.stock))
}

fn advance_to(edit winter: Winter, time: Str) {
  while clock.label(winter.tick) != time { _ = winter.advance() }
}

test "only the last handful can be taken back, and only once" {
  var winter = each(Winter(1), Winter.of_spell(1))
  expect not winter.can_take_back()
  first = winter.scatter(:new_pile(4))
  _ = winter.scatter(:new_pile(100))
  _ = winter.scatter(:top_up(first))
  winter.take_back()
  expect piles(winter) == [20, 20] and winter.today.handfuls == 2 and not winter.can_take_back()
}

test "a bird that chose a pile which is taken back gets no meal, pays, and chooses again" {
  var winter = Winter.of_spell(1)
  advance_to(edit winter, "11:00")
  pile = winter.scatter(:new_pile(4))
  while winter.birds.all(member => member.place().site != pile) { _ = winter.advance() }
  (seat, before) = ((winter.tick - 1) % 24, winter.birds)
  winter.take_back()
  expect winter.birds == before and before[seat].place().site == pile

  for _ in 0..flock_size { _ = winter.advance() }
  (was, now) = (before[seat], winter.birds[seat])
  expect now.reserve.eaten == was.reserve.eaten and now.fat() == was.fat() - 2 - was.fat() / 80
  expect now.plan.from == was.plan.from + 1 and now.place().site is :landmark(_)
  line = until_dawn(edit winter)
  expect (line.handfuls, line.meals, winter.sack) == (0, 0, some(20))
}

test "a handful can be taken back for just as long as the birds leave 20 meals in its pile" {
  var winter = each(Winter(1), Winter.of_spell(1))
  thrown = each(1, 2, 3)
  advance_to(edit winter, "11:00")
  pile = winter.scatter(:new_pile(4))
  for _ in 1..thrown { _ = winter.scatter(:top_up(pile)) }
  while piles(winter) is [meals] {
    expect winter.can_take_back() == (meals >= 20)
    if meals >= 20 {
      var undone = copy winter
      undone.take_back()
      expect piles(undone) == [meals - 20].filter(left => left > 0)
      expect (undone.today.handfuls, undone.today.meals) == (thrown - 1, 20 * thrown - meals)
      expect undone.sack == winter.sack.map(_ => 21 - thrown)
    }

    _ = winter.advance()
  }

  expect not winter.can_take_back() and winter.today.day == 1
}

test "a night's handful can be taken back until the dawn writes it in the journal" {
  var winter = each(Winter(1), Winter.of_spell(1))
  advance_to(edit winter, "20:00")
  _ = winter.scatter(:new_pile(4))
  while winter.is_night() {
    expect winter.can_take_back()
    _ = winter.advance()
  }

  expect piles(winter) == [20] and not winter.can_take_back()
  _ = winter.scatter(:new_pile(100))
  winter.take_back()
  expect piles(winter) == [20]
  expect (winter.journal.lines[0].handfuls, winter.today.handfuls) == (1, 0)
}
