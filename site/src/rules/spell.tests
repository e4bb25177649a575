fn five(number: SpellNumber) -> List<Forecast> { Spell(number).days.map(day => day.forecast) }

test "spell 1 has the owner's forecasts" {
  expect five(1) == [12, 20, 30, 10, 28]
  expect five(1).map(night.target) == [137, 169, 209, 129, 201]
}

test "each of the first fifty spells has its own forecasts, with two bitter and two mild" {
  var seen = Set<List<Forecast>>()
  for number in 1..=50 {
    forecasts = five(number)
    expect forecasts.size == 5 and forecasts.all(chill => 0 <= chill <= 30)
    expect forecasts.count(chill => chill >= 26) >= 2 and forecasts.count(chill => chill <= 14) >= 2
    expect number == 1 or forecasts.count(chill => 15 <= chill <= 24) == 1
    expect seen.add(forecasts)
  }

  // The bitter nights don't always come on the same days.
  for day in 0..5 {
    expect 10 < seen.keys().count(forecasts => forecasts[day] >= 26) < 30
  }
}

test "a spell's nights fall around the forecast as often as the birds' plans expect" {
  var surprises = List.filled(9, 0)
  for number in 1..=5000 {
    for day in Spell(number).days { surprises[day.chill - day.forecast + 4] += 1 }
  }

  expect surprises.map(count => (count + 500) / 1000) == [1, 2, 3, 4, 5, 4, 3, 2, 1]
}
