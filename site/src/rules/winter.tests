// The percentage of the birds that are out feeding in these turns which are in a clearing.
fn gambling(edit winter: Winter, turns: Int) -> Int {
  var feeding = 0, in_clearings = 0
  for _ in 0..turns * flock_size {
    for event in winter.advance() {
      :chose(seat) = event else continue
      kind = winter.birds[seat].place().habitat
      if kind != :roost { feeding += 1 }
      if kind == :clearing { in_clearings += 1 }
    }
  }

  100 * in_clearings / feeding
}

fn until_dawn(edit winter: Winter) -> Report {
  loop {
    for event in winter.advance() {
      if event is :dawned(report) { return report }
    }
  }
}

test "the morning's caution gives way to late gambles" {
  var winter = Winter(each(1..=5))
  expect gambling(edit winter, 8) == 0
  expect gambling(edit winter, 8) < 20
  expect gambling(edit winter, 16) > 30
}

test "a colder forecast sends more birds into the open" {
  var mild = Winter(1), bitter = Winter(1)
  (mild.forecast, bitter.forecast) = (2, 26)
  expect gambling(edit bitter, 32) > 2 * gambling(edit mild, 32)
}

test "a night costs every bird the same, and exactly those who can't pay die" {
  var winter = Winter(each(1..=3))
  winter.forecast = 28
  while not winter.is_night() { _ = winter.advance() }
  at_dusk = winter.birds.map(member => (member.name, member.fat()))
  winter.forecast = 0
  report = until_dawn(edit winter)
  expect 24 <= report.chill <= 32
  cost = 72 + 4 * report.chill
  expect report.survived == at_dusk.count(((_, reserves)) => reserves > cost)
  expect report.starved == 24 - report.survived
  expect winter.living() == min(report.survived + 4, 24)
  for seat, (name, reserves) in at_dusk {
    member = winter.birds[seat]
    if member.name == name { expect member.fat() == max(reserves - cost, 0) }
  }
}

test "a hawk catches a bird as often as its weight and its place say" {
  var winter = Winter(1)
  while winter.birds.all(member => member.place().site != :landmark(:stubble)) {
    _ = winter.advance()
  }

  seat = winter.birds.find_where(member => member.place().site == :landmark(:stubble))
    else panic("found above")
  quarry = copy winter.birds[seat]
  for _ in 0..4000 {
    _ = winter.stoop_at(seat)
    winter.birds[seat] = quarry
  }

  expect (winter.today.caught - 4 * (100 + 3 * quarry.fat())).abs() < 100
}

fn check_one_tick(edit winter: Winter) {
  before = winter.birds.map(member => member.fat())
  events = winter.advance()
  for seat, member in winter.birds {
    has_eaten = events.any(event => event is :ate(eater, _) and eater == seat)
    expect member.fat() <= before[seat] or has_eaten or events.has(:arrived(seat))
    if events.has(:chose(seat)) {
      expect member.plan.from == (winter.tick - 1) / 24
      expect member.plan.outlook.forecast == winter.forecast
    }
  }
}

fn meddle(edit winter: Winter, edit rng: Rng) {
  match rng.below(40) {
    0 => _ = winter.add_pile(rng.between(0, 100))
    1 => winter.forecast = rng.between(0, 30)
    2 => _ = winter.raise_alarm()
    3 => _ = winter.stoop_at(rng.below(24))
    else => {}
  }
}

test "through two days of meddling, birds plan for the present and only a meal adds fat" {
  seed = each(1..=4)
  var winter = Winter(seed), rng = random.new(-seed)
  while winter.today.day < 3 {
    meddle(edit winter, edit rng)
    check_one_tick(edit winter)
  }
}

test "a hawk at sunrise alarms a bird that's still roosting for two turns, and not all day" {
  var winter = Winter(1)
  _ = until_dawn(edit winter)
  _ = winter.raise_alarm()
  for _ in 0..flock_size { _ = winter.advance() }
  for member in winter.birds.filter(other => other.is_alive()) {
    beliefs = member.plan.outlook
    expect [beliefs.threat(0), beliefs.threat(1), beliefs.threat(2)] == [250, 250, beliefs.wariness]
  }
}

test "a bird whose dash from a hawk takes the last of its fat is counted as starved once" {
  var winter = Winter(1)
  while winter.tick < 30 * flock_size { _ = winter.advance() }
  winter.birds[0] = Bird("Last", 2, winter.forecast, edit winter.rng)
  _ = winter.advance()
  expect winter.birds[0].is_in_the_open()

  var events = winter.raise_alarm()
  for _ in 0..flock_size { events.append(winter.advance()) }
  expect events.count(event => event == :starved(0)) == 1
  expect winter.today.starved == flock_size - winter.living()
}
