// The percentage of the birds that are out feeding in these turns which are in a clearing.
fn gambling(edit winter: Winter, turns: Int) -> Int {
  var feeding = 0, in_clearings = 0
  for _ in 0..turns * flock_size {
    for event in winter.advance() {
      :chose(seat) = event else continue
      kind = winter.birds[seat].place().habitat
      if kind != :roost { feeding += 1 }
      if kind == :clearing { in_clearings += 1 }
    }
  }

  100 * in_clearings / feeding
}

test "the morning's caution gives way to late gambles" {
  var winter = Winter(each(1..=5))
  expect gambling(edit winter, 8) == 0
  expect gambling(edit winter, 8) < 20
  expect gambling(edit winter, 16) > 30
}

test "a colder forecast sends more birds into the open" {
  var mild = Winter(1), bitter = Winter(1)
  (mild.forecast, bitter.forecast) = (2, 26)
  expect gambling(edit bitter, 32) > 2 * gambling(edit mild, 32)
}

test "a night costs every bird the same, and exactly those who can't pay die" {
  var winter = Winter(each(1..=3))
  winter.forecast = 28
  while not winter.is_night() { _ = winter.advance() }
  at_dusk = winter.birds.map(member => (member.name, member.fat()))
  winter.forecast = 0
  report = until_dawn(edit winter)
  expect 24 <= report.chill <= 32
  cost = 72 + 4 * report.chill
  expect report.survived == at_dusk.count(((_, reserves)) => reserves > cost)
  expect report.names(:starved).size == 24 - report.survived
  expect winter.living() == min(report.survived + 4, 24)
  for seat, (name, reserves) in at_dusk {
    member = winter.birds[seat]
    if member.name == name { expect member.fat() == max(reserves - cost, 0) }
  }
}

test "nights fall around the forecast as often as the birds' plans expect" {
  var winter = Winter(1), nights = List.filled(9, 0)
  for _ in 0..25_000 {
    winter.fall_night()
    nights[winter.today.chill - usual_forecast + 4] += 1
  }

  expect nights.map(count => (count + 500) / 1000) == [1, 2, 3, 4, 5, 4, 3, 2, 1]
}
