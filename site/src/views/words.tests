import ../rules/clock { day_ticks, flock_size, watch_ticks }
import ../rules/winter { Winter }

fn starved(day: Int, tick: clock.Tick) -> Text {
  mourn(day, Loss { name: "Pip", cause: :starved, tick })
}

test "a bird that starves at a watch did so in the night after its day" {
  first_watch = day_ticks + watch_ticks / 2
  expect starved(1, first_watch + 2 * watch_ticks)
    == "Ran out of fat in the night after Day 1, at 02:00."
  expect starved(2, first_watch) == "Ran out of fat in the night after Day 2, at 18:00."
  expect starved(5, first_watch + 3 * watch_ticks)
    == "Ran out of fat in the night after Day 5, at 06:00."
  expect starved(3, 16 * flock_size) == "Ran out of fat on Day 3, at 12:00."
}

test "from sunrise to sunrise, a death is told as in the night just when it's night in the field" {
  var season = Winter.of_spell(1)
  while season.today.day == 1 {
    date = if season.is_night() { "in the night after Day 1" } else { "on Day 1" }
    expect starved(1, season.tick) == "Ran out of fat {date}, at {clock.label(season.tick)}."
    _ = season.advance()
  }
}
