import random
import ../rules/experience { Experience }
import ../rules/field { Clearings, Field }
import ../rules/habitat { Exposure }
import ../rules/night { Forecast }

// A hawk was seen just before the turn `hawk`, if that has come, and a pile may be lying out now.
data Moment { seed: u8, forecast: Forecast, now: Turn, hawk: Turn, pile: Exposure? }

test "a hawk or a pile changes the map from the present on, and leaves the past as it was" (
  moment: Moment,
) {
  set_time_limit(240s)
  var rng = random.new(moment.seed)
  var land = Field(Clearings(edit rng)), knows = Experience(edit rng)
  var undisturbed = knows.outlook(moment.forecast)
  if moment.hawk <= moment.now { knows.see_hawk(moment.hawk) }
  if moment.pile is some(exposure) { _ = land.add_pile(exposure) }
  for _ in 0..20 { knows.look_around(moment.now, land, edit rng) }

  // The wariness that a hawk leaves behind is part of the bird's experience, at any hour.
  undisturbed.wariness = knows.wariness
  (past, current) = (Plan(undisturbed, 0), Plan(knows.outlook(moment.forecast), moment.now))
  columns = of_the_day(current)
  expect columns.size == 32
  for turn, column in columns {
    expect column == in_turn(if turn < moment.now { past } else { current }, turn)
  }
}
