// A plan's choices, gathered into the bands that its map is drawn from.
import ../rules/fat { Fat, max_fat }
import ../rules/habitat { Habitat, Turn, turns_per_day }
import ../rules/plan { Plan }

// A run of weights that all lead to the same kind of place in one turn.
pub data Band { kind: Habitat, lowest: Fat, highest: Fat }

// The bands lie one above another, from the leanest living bird up to this weight, and each is of
// the kind of place that the plan chooses at every weight in it.
spec fn show_the_plan(bands: [Band], shown: Plan, turn: Turn, up_to: Int) -> Bool {
  (bands.last()?.highest else 0) == up_to and every i, band in bands {
    band.lowest == (if i == 0 { 1 } else { bands[i - 1].highest + 1 })
      and band.lowest <= band.highest
      and every reserves: Fat {
        if band.lowest <= reserves <= band.highest {
          band.kind == shown.outlook.prospects[shown.best(turn, reserves)].habitat
        }
      }
  }
}

// A bird only plans back to the present. The hours before that show how it would spend them on an
// ordinary day, since an alarm or a pile that it knows of now wasn't there all along.
pub fn of_the_day(current: Plan) -> List<List<Band>> {
  claim result.size == turns_per_day
  claim every turn in current.from..turns_per_day {
    show_the_plan(result[turn], current, turn, max_fat)
  }

  ordinary = Plan(current.outlook.on_an_ordinary_day(), 0)
  List.filled_by(turns_per_day, turn => {
    if turn < current.from { in_turn(ordinary, turn) } else { in_turn(current, turn) }
  })
}

fn in_turn(shown: Plan, turn: Turn) -> List<Band> {
  require turn >= shown.from
  claim show_the_plan(result, shown, turn, max_fat)

  var found = List<Band>()
  for reserves in 1..max_fat + 1 {
    kind = shown.outlook.prospects[shown.best(turn, reserves)].habitat
    if reserves > 1 and found[found.size - 1].kind == kind {
      found[found.size - 1].highest = reserves
    } else {
      found.push(Band { kind, lowest: reserves, highest: reserves })
    }
  }

  found
}
