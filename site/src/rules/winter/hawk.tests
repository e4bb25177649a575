test "a hawk catches a bird as often as its weight and its place say" {
  var winter = Winter(1)
  while winter.birds.all(member => member.place().site != :landmark(:stubble)) {
    _ = winter.advance()
  }

  seat = winter.birds.find_where(member => member.place().site == :landmark(:stubble))
    else panic("found above")
  quarry = copy winter.birds[seat]
  for _ in 0..4000 {
    _ = winter.stoop_at(seat)
    winter.birds[seat] = quarry
  }

  expect (winter.today.names(:caught).size - 4 * (100 + 3 * quarry.fat())).abs() < 100
}

test "a hawk catches a bird at a pile as often as the pile is far from cover" {
  exposure = each(4, 100)
  var winter = Winter(1)
  pile = winter.scatter(:new_pile(exposure))
  var quarry = Bird("Lured", 60, 12, edit winter.rng)
  for _ in 0..20 { quarry.begin_turn(20, 12, winter.field, edit winter.rng) }
  expect quarry.place().site == pile
  for _ in 0..4000 {
    winter.birds[0] = quarry
    _ = winter.stoop_at(0)
  }

  // With 0.60 g of fat, 28 stoops in a hundred succeed in the middle of a field.
  expected = 4000 * 28 * exposure / 10_000
  expect (winter.today.names(:caught).size - expected).abs() < expected / 10 + 15
}

test "a hawk at sunrise alarms a bird that's still roosting for two turns, and not all day" {
  var winter = Winter(1)
  _ = until_dawn(edit winter)
  _ = winter.raise_alarm()
  for _ in 0..flock_size { _ = winter.advance() }
  for member in winter.birds.filter(other => other.is_alive()) {
    beliefs = member.plan.outlook
    expect [beliefs.threat(0), beliefs.threat(1), beliefs.threat(2)] == [250, 250, beliefs.wariness]
  }
}

test "a bird that can't afford a dash outlives the alarm, and is counted once if it then starves" {
  var winter = Winter(1)
  while winter.tick < 30 * flock_size { _ = winter.advance() }
  winter.birds[0] = Bird("Last", 2, winter.forecast, edit winter.rng)
  _ = winter.advance()
  expect winter.birds[0].is_in_the_open()

  var events = winter.raise_alarm()
  expect winter.birds[0].fat() == 2 and not events.has(:fled(0))

  // Its clearing is picked bare, so that it finds nothing.
  for _ in 0..5000 {
    _ = winter.field.search(winter.birds[0].place().site, edit winter.rng)
  }

  for _ in 0..flock_size { events.append(winter.advance()) }
  expect events.count(event => event == :starved(0)) == 1
  expect winter.today.names(:starved).size == flock_size - winter.living()
}

test "most birds in the open flee before 13:00, and most stay in their last two turns" {
  var winter = Winter(each(1..=3)), early = List<Bool>(), late = List<Bool>()
  while winter.today.day < 5 {
    for _ in 0..flock_size { _ = winter.advance() }
    var alarmed = copy winter
    events = alarmed.raise_alarm()
    for seat, member in winter.birds {
      if not member.is_in_the_open() { continue }
      if member.plan.from < 20 { early.push(events.has(:fled(seat))) }
      if member.plan.from >= 30 { late.push(events.has(:fled(seat))) }
    }
  }

  expect 2 * early.count(has_fled => has_fled) > early.size
  expect 2 * late.count(has_fled => not has_fled) > late.size
}
