test "a line has the forecast at nightfall, and doesn't count the newcomers" {
  var winter = Winter(1)
  while not winter.is_night() { _ = winter.advance() }
  for seat in clock.seats {
    reserves = if seat is 4 | 9 | 16 { 100 } else { 137 }
    winter.birds[seat] = Bird(winter.birds[seat].name, reserves, 12, edit winter.rng)
  }

  while clock.label(winter.tick) != "00:00" { _ = winter.advance() }
  winter.set_forecast(30)
  expect winter.journal.lines.is_empty()
  _ = until_dawn(edit winter)
  [line] = winter.journal.lines else panic("one dawn writes one line")
  expect (line.day, line.forecast, line.survived) == (1, 12, 21) and 8 <= line.chill <= 16
  expect line.names(:starved) == ["Fitch", "Sprig", "Ember"] and line.names(:caught).is_empty()
  expect winter.living() == 24
}

test "the endless winter keeps its last ten lines, each as it was written" {
  set_time_limit(120s)
  var winter = Winter(1), written = List<Report>()
  for _ in 0..10 { written.push(until_dawn(edit winter)) }
  expect winter.journal.lines == written
  written.push(until_dawn(edit winter))
  expect winter.journal.lines == written[1..]
  expect winter.journal.lines.map(line => line.day) == [2, 3, 4, 5, 6, 7, 8, 9, 10, 11]
}
