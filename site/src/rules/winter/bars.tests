test "the bars count down what the night could still cost, and a move of the slider changes none" {
  var winter = Winter(1)
  while not winter.is_night() { _ = winter.advance() }
  winter.today.chill = 12
  winter.birds[0] = Bird("Sure", 137, 12, edit winter.rng)
  winter.birds[1] = Bird("Lucky", 130, 12, edit winter.rng)
  winter.set_forecast(each(12, 30, 0))

  var seen = List<(Int, Int, Bool)>()
  while winter.is_night() {
    expect winter.bar(0).is_gold()
    bar = winter.bar(1)
    if seen.last() != (bar.need, bar.fat, bar.is_gold()) {
      seen.push((bar.need, bar.fat, bar.is_gold()))
    }

    _ = winter.advance()
  }

  expect seen
    == [(137, 130, false), (103, 100, false), (69, 70, true), (35, 40, true), (1, 10, true)]
  expect winter.bar(1) == Bar { fat: 10, need: night.target(winter.forecast) }
}

fn has_empty_bar(winter: Winter, seat: Seat) -> Bool {
  winter.bar(seat).fat == 0 and not winter.bar(seat).is_gold()
}

test "on a spell's Day 4, 1.35 g makes a living bird's bar gold, and leaves a caught one's empty" {
  var winter = Winter.of_spell(1)
  while winter.today.day < 4 { _ = winter.advance() }
  for seat in [0, 1] {
    winter.birds[seat] = Bird(winter.birds[seat].name, 135, 10, edit winter.rng)
  }

  winter.birds[1].be_caught()
  expect winter.bar(0) == Bar { fat: 135, need: 129 } and winter.bar(0).is_gold()
  expect has_empty_bar(winter, 1) and winter.birds[1].fat() == 135
}

test "a caught bird's bar stays empty under a milder forecast, until a newcomer takes its seat" {
  var winter = Winter(1)
  for seat in 0..6 { catch_now(edit winter, seat, carrying: 110) }
  expect has_empty_bar(winter, 0)
  winter.set_forecast(0)
  expect has_empty_bar(winter, 0) and winter.bar(6).need == 89 and winter.birds[0].fat() == 110

  skip_to_nightfall(edit winter, [])
  expect until_dawn(edit winter).losses.size == 6
  expect winter.birds[..4].all(member => member.is_alive() and 14 <= member.fat() <= 40)
  while not winter.is_night() {
    for seat in 0..4 {
      expect winter.bar(seat) == Bar { fat: winter.birds[seat].fat(), need: 89 }
    }

    expect has_empty_bar(winter, 4) and has_empty_bar(winter, 5)
    _ = winter.advance()
  }
}
