// A dawn: the journal's line, the new day's weather, and newcomers. What it promises is among the
// claims of `advance`, in tick.stet.
part of winter

const newcomers_per_dawn = 4

// Winter's claims don't hold again until the new day's report is begun, so each step before that is
// given just the fields that it needs.
fn Winter.break_day(edit self, edit events: List<Event>) {
  proved require @tick == 0 and not @is_over()
  proved require every member in @birds { member.activity != :busy }

  report = Report { ..@today, survived: @living() }
  @journal.write(report)
  events.push(:dawned(report))

  // The line has counted this handful, and a line never changes.
  @last_handful = none

  day = report.day + 1
  (forecast, clearings) = morning_weather(day, @spell, @forecast, edit @rng)
  @forecast = forecast
  @field.renew(clearings)

  room = if @spell is none { newcomers_per_dawn } else { 0 }
  wake_the_flock(edit @birds, room, forecast, edit @names_given, edit @rng, edit events)
  @today = Report { day, flock: count_living(@birds) }
}

// A spell's weather is settled. The endless winter keeps its forecast, and draws its clearings.
fn morning_weather(
  day: Int,
  current: Spell?,
  forecast: Forecast,
  edit rng: Rng,
) -> (Forecast, Clearings) {
  cold = current else return (forecast, Clearings(edit rng))
  weather = cold.weather(day)
  (weather.forecast, weather.clearings)
}

// The living wake, and up to `room` newcomers take the first seats of the lost.
fn wake_the_flock(
  edit flock: List<Bird>,
  room: Int,
  forecast: Forecast,
  edit names_given: Size,
  edit rng: Rng,
  edit events: List<Event>,
) {
  var seated = 0
  for seat in 0..flock_size {
    match flock[seat].cause_of_death() {
      none => flock[seat].greet_dawn(edit rng)
      some(cause) => if seated < room {
        successor = newcomer(flock, names_given, forecast, edit rng)
        lost = replace(edit flock[seat], successor)
        events.push(:arrived(seat, Arrival {
          name: flock[seat].name,
          in_place_of: lost.name,
          cause,
        }))

        names_given += 1
        seated += 1
      }
    }
  }
}
