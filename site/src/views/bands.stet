// A plan's choices, gathered into the bands that its map is drawn from.
import ../rules/fat { Fat, max_fat }
import ../rules/habitat { Habitat, Turn, turns_per_day }
import ../rules/plan { Plan }

// A run of weights that all lead to the same kind of place in one turn.
pub data Band { kind: Habitat, lowest: Fat, highest: Fat }

// The bands lie one above another, from the leanest living bird up to this weight, and each is of
// the kind of place that the plan chooses at every weight in it.
spec fn show_the_plan(bands: [Band], whole_day: Plan, turn: Turn, up_to: Int) -> Bool {
  (bands.last()?.highest else 0) == up_to and every i, band in bands {
    band.lowest == (if i == 0 { 1 } else { bands[i - 1].highest + 1 })
      and band.lowest <= band.highest
      and every reserves: Fat {
        if band.lowest <= reserves <= band.highest {
          band.kind == whole_day.outlook.prospects[whole_day.best(turn, reserves)].habitat
        }
      }
  }
}

// A bird only plans back to the present, so this takes the same beliefs back to sunrise.
pub fn of_the_day(current: Plan) -> List<List<Band>> {
  whole_day = Plan(current.outlook, 0)
  List.filled_by(turns_per_day, turn => in_turn(whole_day, turn))
}

fn in_turn(whole_day: Plan, turn: Turn) -> List<Band> {
  require turn >= whole_day.from
  claim show_the_plan(result, whole_day, turn, max_fat)

  var found = List<Band>()
  for reserves in 1..max_fat + 1 {
    kind = whole_day.outlook.prospects[whole_day.best(turn, reserves)].habitat
    if reserves > 1 and found[found.size - 1].kind == kind {
      found[found.size - 1].highest = reserves
    } else {
      found.push(Band { kind, lowest: reserves, highest: reserves })
    }
  }

  found
}
