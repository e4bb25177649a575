// A bird's plan, which is worked out backward from sunset.
import ./fat { Fat, dash_cost, max_fat }
import ./habitat { Turn, turns_per_day }
import ./night { Odds }
import ./outlook { Outlook, Row, a_worse_future_never_raises_a_rating, alarmed_wariness }

// `rows[n][fat]` is the odds of seeing dawn with n turns of daylight left, for a bird that chooses
// well from then on. The plan reaches back as far as the turn `from`.
pub type Plan { pub readonly outlook: Outlook, pub readonly from: Turn, rows: List<Row> }
  claim @rows.size == turns_per_day - @from + 1
  // At sunset, only the night is left to survive.
  claim every reserves: Fat {
    @rows[0][reserves] == night.dawn_odds(reserves, @outlook.forecast)
  }
  // A bird with no fat has no hope, at any hour.
  claim every row in @rows { row[0] == 0 }
  // Any earlier moment is as good as its best option.
  claim every left in 1..@rows.size {
    every reserves: Fat {
      @rows[left][reserves] == @outlook.best_rating(turns_per_day - left, reserves, @rows[left - 1])
    }
  }

pub fn Plan.new(take outlook: Outlook, from: Turn) -> Plan {
  claim result.outlook == outlook and result.from == from

  var rows: List<Row> = [
    List.filled_by(max_fat + 1, reserves => night.dawn_odds(reserves, outlook.forecast)),
  ]
  for left in 1..=turns_per_day - from {
    rows.push(row_before(outlook, turns_per_day - left, rows[left - 1]))
  }

  Plan { outlook, from, rows }
}

fn row_before(outlook: Outlook, turn: Turn, next: Row) -> Row {
  claim every reserves: Fat {
    result[reserves] == outlook.best_rating(turn, reserves, next)
  }

  List.filled_by(max_fat + 1, reserves => outlook.best_rating(turn, reserves, next))
}

// The fat that this plan aims to have at dusk.
pub fn Plan.target(self) -> Fat {
  claim every reserves: Fat {
    (@rows[0][reserves] == night.certain) == (reserves >= result)
  }

  night.target(@outlook.forecast)
}

// The odds of seeing dawn for a bird that follows the plan from this turn on.
pub fn Plan.odds(self, turn: Turn, reserves: Fat) -> Odds {
  require turn >= @from

  @rows[turns_per_day - turn][reserves]
}

// The same for a bird that takes this option first, and follows the plan after that.
pub fn Plan.rating(self, option: Size, turn: Turn, reserves: Fat) -> Odds {
  require turn >= @from and option < @outlook.prospects.size

  next = @rows[turns_per_day - turn - 1]
  @outlook.prospects[option].rate(turn, @outlook.threat(turn), reserves, next)
}

// The odds for a bird that an alarm finds at this option, if it stays there for the present turn.
pub fn Plan.rating_of_staying(self, option: Size, reserves: Fat) -> Odds {
  require option < @outlook.prospects.size

  next = @rows[turns_per_day - @from - 1]
  @outlook.prospects[option].rate(@from, alarmed_wariness, reserves, next)
}

// The same if it flees. It meets no danger and finds no meal, and pays for the dash and the turn.
pub fn Plan.rating_of_fleeing(self, option: Size, reserves: Fat) -> Odds {
  require option < @outlook.prospects.size

  in_cover = fat.after(reserves, 0, dash_cost)
  cost = fat.turn_cost(@outlook.prospects[option].habitat.effort, in_cover)
  @rows[turns_per_day - @from - 1][fat.after(in_cover, 0, cost)]
}

// A tie goes to the place with the most food, so a bird with no hope left still tries.
pub fn Plan.best(self, turn: Turn, reserves: Fat) -> Size {
  require turn >= @from
  claim result < @outlook.prospects.size
  claim every option in 0..@outlook.prospects.size {
    @rating(option, turn, reserves) <= @rating(result, turn, reserves)
  }

  claim @rating(result, turn, reserves) == @odds(turn, reserves)

  var best: Size = 0
  for option in 1..@outlook.prospects.size {
    gain = @rating(option, turn, reserves) - @rating(best, turn, reserves)
    if gain > 0 or (gain == 0 and @yield(option, turn) > @yield(best, turn)) { best = option }
  }

  best
}

fn Plan.yield(self, option: Size, turn: Turn) -> Int {
  prospect = @outlook.prospects[option]
  prospect.luck_in(turn) * prospect.habitat.meal(turn)
}

pub proof fn a_colder_night_never_lowers_the_target(mild: Plan, cold: Plan) {
  claim if mild.outlook.forecast <= cold.outlook.forecast { mild.target() <= cold.target() }
}

// So at any hour, the least fat that gives a bird some level of safety is never lowered either.
pub proof fn a_colder_night_never_improves_the_odds(mild: Plan, cold: Plan, left: Size) {
  require mild.outlook.forecast <= cold.outlook.forecast
  require cold.outlook == Outlook { ..mild.outlook, forecast: cold.outlook.forecast }
  require left < mild.rows.size and left < cold.rows.size
  claim every reserves: Fat { cold.rows[left][reserves] <= mild.rows[left][reserves] }

  if left > 0 {
    a_colder_night_never_improves_the_odds(mild, cold, left - 1)
    turn = turns_per_day - left
    (threat, worse, better) = (mild.outlook.threat(turn), cold.rows[left - 1], mild.rows[left - 1])
    prove every reserves: Fat {
      every prospect in mild.outlook.prospects {
        prospect.rate(turn, threat, reserves, worse)
          <= prospect.rate(turn, threat, reserves, better)
      }
    } by {
      a_worse_future_never_raises_a_rating(prospect, turn, threat, reserves, worse, better)
    }
  }
}
