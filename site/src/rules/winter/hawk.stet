// A hawk's alarm and its stoop.
part of winter

pub fn Winter.count_hawk(edit self) { @today.hawks += 1 }

pub fn Winter.raise_alarm(edit self) -> List<Event> {
  claim every seat, was in old @birds {
    if was.is_alive() { answers_the_alarm(was, @birds[seat]) } else { @birds[seat] == was }
  }

  // An alarm kills no bird.
  claim every seat, was in old @birds {
    if was.is_alive() { @birds[seat].is_alive() }
  }

  // Every living bird sees the hawk.
  claim every seat, was in old @birds {
    next_turn = if was.activity == :idle { 0 } else { was.plan.from + 1 }
    if was.is_alive() { @birds[seat].experience.calm_from == next_turn + alarm_turns }
  }

  var events = List<Event>()
  for seat, edit member in @birds {
    invariant every done in 0..seat {
      was = old @birds[done]
      if was.is_alive() { answers_the_alarm(was, @birds[done]) } else { @birds[done] == was }
    }

    if not member.is_alive() { continue }
    if member.see_hawk() { events.push(:fled(seat)) }
  }

  events
}

// Says whether the hawk caught the bird. Its chance is the one that the bird planned with.
pub fn Winter.stoop_at(edit self, seat: Seat) -> Bool {
  claim if result { old @birds[seat].place().exposure > 0 }
  claim if result {
    old @birds[seat].activity == :busy and @birds[seat].activity == :caught
  }

  claim every other: Seat {
    (result and other == seat) or @birds[other] == old @birds[other]
  }

  spec loss = Loss { name: old @birds[seat].name, cause: :caught, tick: old @tick }
  claim @today.losses == if result { old @today.losses + [loss] } else { old @today.losses }

  claim before habitat.catch_chance(exposure, load) {
    exposure == old @birds[seat].place().exposure and load == old @birds[seat].fat()
  }

  edit quarry = @birds[seat]
  chance = habitat.catch_chance(quarry.place().exposure, quarry.fat())
  if quarry.activity != :busy or @rng.below(habitat.sure_catch) >= chance { return false }
  quarry.be_caught()
  @today.losses.push(Loss { name: quarry.name, cause: :caught, tick: @tick })
  true
}
