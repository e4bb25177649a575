// A proof about a whole night, where winter.stet's claims are each about one tick. The page never
// calls this.
import ./clock { Seat, day_ticks, night_ticks, watch_ticks }
import ./night
import ./winter { Winter }

// Runs any winter from the last tick of its day to the first of the next. The night takes exactly
// its cost from a bird, or all that it has, and one that roosts with its target sees the dawn.
pub fn the_night_keeps_its_promise(take season: Winter, seat: Seat) -> Bool {
  require season.tick == day_ticks - 1
  claim result

  target = night.target(season.forecast)
  _ = season.advance()
  if not season.birds[seat].is_alive() { return true }
  (at_dusk, chill) = (season.birds[seat].fat(), season.today.chill)
  for passed in 0..night_ticks - 1 {
    invariant season.tick == day_ticks + passed and season.today.chill == chill
    invariant season.birds[seat].activity != :caught
    invariant season.birds[seat].fat()
      == max(at_dusk - (passed + watch_ticks / 2 - 1) / watch_ticks * night.watch_cost(chill), 0)

    _ = season.advance()
  }

  // A bird that has starved may be replaced at dawn, so its account is read just before.
  left = season.birds[seat].fat()
  _ = season.advance()
  sees_dawn = left > 0 and season.tick == 0 and season.birds[seat].is_alive()
  left == max(at_dusk - night.cost(chill), 0) and (at_dusk < target or sees_dawn)
}
