// How the world's numbers and news are put into words.
import ../rules/clock
import ../rules/fat { Fat }
import ../rules/field { Refusal, handful, largest_pile, max_piles }
import ../rules/journal { Cause, Loss }
import ../rules/spell { full_sack }
import ../rules/winter { Arrival }
import ../scene/world { News }

pub fn grams(amount: Fat) -> Text { "{amount / 100}.{(amount % 100).zero_pad(2)} g" }

pub fn temperature(chill: Int) -> Text {
  if chill > 0 { "−{chill} °C" } else { "{-chill} °C" }
}

pub fn list(names: [Text]) -> Text {
  if names.is_empty() { "None" } else { names.join(", ") }
}

pub fn tell(news: News) -> Text {
  match news {
    :caught(name, load) => "The hawk took {name}, who was carrying {grams(load)} of fat."
    :escaped(name) => "The hawk stooped at {name}, who got away."
    :dawned(report) => {
      starved = report.names(:starved).size
      toll = if starved == 0 { "Nobody" } else { starved.with_noun("bird", "birds") }
      "The night fell to {temperature(report.chill)}. {toll} ran out of fat, and {report.survived} saw the dawn."
    }
  }
}

// How a bird died, in words that open a sentence, and in words that follow "who".
data Fate { opening: Str, after_who: Str }

table fate(cause: Cause) -> Fate {
  :caught  => Fate { opening: "Taken by the hawk", after_who: "was taken by the hawk" }
  :starved => Fate { opening: "Ran out of fat", after_who: "ran out of fat" }
}

pub fn mourn_undated(cause: Cause) -> Text { "{fate(cause).opening}." }

pub fn mourn(day: Int, loss: Loss) -> Text {
  date = if loss.tick < clock.day_ticks { "on Day {day}" } else { "in the night after Day {day}" }
  "{fate(loss.cause).opening} {date}, at {clock.label(loss.tick)}."
}

pub fn introduce(arrival: Arrival) -> Text {
  "{arrival.name} came in place of {arrival.in_place_of}, who {fate(arrival.cause).after_who}."
}

pub fn explain(refusal: Refusal) -> Text {
  match refusal {
    :empty_sack => "The sack is empty. A spell gives {full_sack} handfuls, and no more."
    :too_many_piles =>
      "The snow holds {max_piles} piles at most. Add to one, or wait until the birds finish one."
    :pile_too_large =>
      "A pile holds {largest_pile} meals at most, and that one has no room for {handful} more."
  }
}

expect [grams(5), grams(137)] == ["0.05 g", "1.37 g"]
expect [temperature(12), temperature(0), temperature(-3)] == ["−12 °C", "0 °C", "3 °C"]
