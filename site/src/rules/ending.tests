test "each spell's best is the most birds that any finished attempt brought through" {
  var bests = Bests()
  for (number, through, best) in [(1, 15, 15), (1, 19, 19), (1, 17, 19), (2, 0, 0), (1, 3, 19)] {
    bests.record(Ending { number, through, caught: 0, starved: 24 - through, handfuls: 0 })
    expect bests.through.get(number) == best
  }

  expect bests.through.get(3) is none
}

test "a spell has an ending only after its fifth night, and that accounts for every bird" {
  set_time_limit(120s)
  var season = Winter.of_spell(3), caught = 0
  _ = season.scatter(:new_pile(100))
  for _ in 0..5 * (clock.day_ticks + clock.night_ticks) {
    expect of(season) is none
    if caught < 2 and season.stoop_at(season.tick % 24) { caught += 1 }
    _ = season.advance()
  }

  starved = season.birds.count(member => member.fat() == 0)
  expect starved > 2
  expect of(season) == Ending { number: 3, through: 22 - starved, caught: 2, starved, handfuls: 19 }
}
