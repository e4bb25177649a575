// One tick of time: all that it may change, and a bird's turn, nightfall and the night's watches.
part of winter

// What a bird's own tick does to its fat. It may eat the meal of the place that it chose, and pays
// for the turn that it spent there.
spec fn pays_for_its_turn(was: Bird, now: Bird, land_was: Field, land_now: Field) -> Bool {
  if not was.is_alive() or was.activity == :idle { return now.reserve == was.reserve }
  place = was.place()
  has_eaten = was.activity == :busy and land_now.stock(place.site) < land_was.stock(place.site)
  meal = if has_eaten { place.habitat.meal(was.plan.from) } else { 0 }
  now.fat() == fat.after(was.fat(), meal, fat.turn_cost(place.habitat.effort, was.fat()))
}

// What this tick takes from each living bird at its roost.
spec fn Winter.night_charge(self) -> Int {
  is_watch = (@tick - day_ticks) % watch_ticks == watch_ticks / 2
  if is_watch { night.watch_cost(@today.chill) } else { 0 }
}

// Moves on by one tick, and says what happened.
pub fn Winter.advance(edit self) -> List<Event> {
  require not @is_over()
  spec by_day = old @tick < day_ticks
  spec acting = old @tick % flock_size
  spec turn = old @tick / flock_size

  // ## The clock and the weather

  claim @tick == (old @tick + 1) % (day_ticks + night_ticks)
  claim if @spell is none or @tick != 0 { @forecast == old @forecast }

  // The night's chill is settled at nightfall, and the field recovers at dawn.
  claim if @tick == day_ticks {
    @today.forecast == @forecast and (@today.chill - @forecast).abs() <= max_surprise
  }

  claim if @tick > day_ticks { @today.chill == old @today.chill }
  claim if @tick > day_ticks { @today.forecast == old @today.forecast }
  claim if @tick == 0 { @field.is_fresh() }

  // In a spell, both are as its weather has them, whatever has happened so far.
  claim if @spell is some(cold) {
    (if @tick == day_ticks { @today.chill == cold.weather(@today.day).chill })
      and (if @tick == 0 { @field.is_as_rich_as(cold.weather(@today.day).clearings) })
  }

  // ## The birds by day

  // One bird acts, and nothing at all happens to the others.
  claim if by_day {
    pays_for_its_turn(old @birds[acting], @birds[acting], old @field, @field)
  }

  claim every seat, was in old @birds {
    if by_day and seat != acting { @birds[seat] == was }
  }

  // A living bird plans at each of its ticks, for the time that's really left and today's forecast,
  // from what it has learned and any hawk that it has seen.
  claim if turn < turns_per_day and @birds[acting].is_alive() {
    @birds[acting].activity == :busy
      and @birds[acting].plan.from == turn
      and @birds[acting].plan.outlook.forecast == @forecast
      and @birds[acting].plan.outlook.prospects == @birds[acting].experience.prospects
      and @birds[acting].plan.outlook.calm_from == old @birds[acting].experience.calm_from
  }

  // ## Seed

  // The viewer's seed stays where it is, except for a meal that's eaten by the bird which chose it.
  claim every number: Int {
    pile = SiteId.pile(number)
    eater = old @birds[acting]
    is_chosen =
      by_day and eater.is_alive() and eater.activity == :busy and eater.place().site == pile
    @field.stock(pile) == max((old @field).stock(pile) - Int(is_chosen), 0)
  }

  // A meal that leaves the snow is counted.
  claim if @tick != 0 {
    @today.meals - old @today.meals == (old @field).meals() - @field.meals()
  }

  // ## The birds by night

  // The living all pay the same.
  claim every seat, was in old @birds {
    if not by_day and was.is_alive() {
      @birds[seat].fat() == max(was.fat() - old @night_charge(), 0)
        and @birds[seat].activity == was.activity
    }
  }

  // The bars measure against the target at nightfall, and each watch takes its worst cost off that.
  claim every seat: Seat {
    worst = night.watch_cost(@today.forecast + max_surprise)
    if @tick > day_ticks {
      @bar(seat).need
        == (old self).bar(seat).need - (if old @night_charge() > 0 { worst } else { 0 })
    } else {
      @bar(seat).need == night.target(@forecast)
    }
  }

  // No alarm outlasts the night.
  claim every seat, was in old @birds {
    if @tick == 0 and was.is_alive() { @birds[seat].experience.calm_from == 0 }
  }

  // ## Deaths and newcomers

  // Only a hawk catches a bird, so time alone can kill one only by taking all of its fat.
  claim every seat, was in old @birds {
    if was.is_alive() { @birds[seat].activity != :caught }
  }

  // A bird that runs out of fat joins the day's losses.
  claim every seat, was in old @birds {
    if was.is_alive() and not @birds[seat].is_alive() {
      @today.losses.has(Loss { name: was.name, cause: :starved, tick: old @tick })
    }
  }

  claim if @tick != 0 {
    every i, loss in old @today.losses { @today.losses.get(i) == loss }
  }

  // The dead stay as they are, until a newcomer takes the seat at an endless winter's dawn.
  // That's always told, with both of their names and how the bird was lost.
  claim every seat, was in old @birds {
    if not was.is_alive() {
      cause: Cause = if was.activity == :caught { :caught } else { :starved }
      arrival = Arrival { name: @birds[seat].name, in_place_of: was.name, cause }
      @birds[seat] == was or (@tick == 0 and @spell is none and result.has(:arrived(seat, arrival)))
    }
  }

  // ## The journal

  // Each dawn writes up the day that has ended, and the next begins with the birds that are there.
  claim if @tick == 0 {
    kept = (old @journal.lines)[Int(old @journal.lines.size == 10)..]
    @journal.lines == kept + [Report { ..old @today, survived: (old self).living() }]
      and @today == Report { day: old @today.day + 1, flock: @living() }
  } else {
    @journal == old @journal and @today.day == old @today.day and @today.flock == old @today.flock
  }

  // ## The tick itself

  var events = List<Event>()
  if not @is_night() {
    @act(@tick % flock_size, edit events)
  } else if (@tick - day_ticks) % watch_ticks == watch_ticks / 2 {
    @pass_watch(edit events)
  }

  @tick = (@tick + 1) % (day_ticks + night_ticks)
  if @tick == day_ticks { @fall_night() }
  if @tick == 0 { @break_day(edit events) }
  events
}

fn Winter.act(edit self, seat: Seat, edit events: List<Event>) {
  proved require not @is_over()

  edit member = @birds[seat]
  if not member.is_alive() { return }
  if member.activity is :busy | :hiding {
    meal = member.end_turn(edit @field, edit @rng)
    if meal > 0 { events.push(:ate(seat, meal)) }
    if meal > 0 and member.place().site is :pile(_) { @today.meals += 1 }
  }

  if not member.is_alive() {
    @today.losses.push(Loss { name: member.name, cause: :starved, tick: @tick })
    events.push(:starved(seat))
  } else if Turn.of(@tick / flock_size) is some(turn) {
    member.begin_turn(turn, @forecast, @field, edit @rng)
    events.push(:chose(seat))
  } else {
    events.push(:retired(seat))
  }
}

// The night's chill is settled here, so a later change to the forecast is for tomorrow.
fn Winter.fall_night(edit self) {
  @today.chill = match @spell {
    some(cold) => cold.weather(@today.day).chill
    none => night.draw_chill(@forecast, edit @rng)
  }

  @today.forecast = @forecast
}

fn Winter.pass_watch(edit self, edit events: List<Event>) {
  proved require not @is_over()

  for seat, edit member in @birds {
    if not member.is_alive() { continue }
    member.shiver(@today.chill)
    if not member.is_alive() {
      @today.losses.push(Loss { name: member.name, cause: :starved, tick: @tick })
      events.push(:starved(seat))
    }
  }
}
