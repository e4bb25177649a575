// The bar under each bird's name.
part of winter

// A bird's fat, and what that's measured against.
pub data Bar { fat: Fat, need: Fat }

pub fn Bar.is_gold(self) -> Bool { @fat >= @need }

// By day a bird needs its target. By night it needs to outlast the worst that the rest of the night
// could be, going by the forecast at nightfall, so that no bar gives away the real chill.
pub fn Winter.bar(self, seat: Seat) -> Bar {
  // A living bird's bar has its own fat. Any other's is empty, and is never gold.
  claim if @birds[seat].is_alive() {
    result.fat == @birds[seat].fat()
  } else {
    result.fat == 0 and not result.is_gold()
  }

  need = if @is_night() {
    night.need(@today.forecast, night.watches - @watches_passed())
  } else {
    night.target(@forecast)
  }

  // A bird that the hawk took still has its fat, but that won't get it to dawn.
  member = @birds[seat]
  Bar { fat: if member.is_alive() { member.fat() } else { 0 }, need }
}

// Each watch is paid for at its middle tick.
fn Winter.watches_passed(self) -> Int { (@tick - day_ticks + watch_ticks / 2 - 1) / watch_ticks }
