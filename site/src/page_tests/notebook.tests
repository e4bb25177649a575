// The notebook: the followed bird, the map of its plan, the flock's bars and newcomers.
import test_tabs { BrowserTab, css, wait }
import ../rules/plan { Plan }
import ../rules/winter { Winter }
import ./tabs { open_page, says_only, touch, wait_for }

with test_tabs

// Opens the page and pauses it partway through a tick, and runs the rules alone up to that tick.
fn open_beside_the_rules(forecast: Int, seconds: Int) -> (BrowserTab, Winter) {
  tab = open_page(frames_a_second: 5)
  tab.type("Forecast chill", "{forecast}")
  wait(Duration.from_ms(seconds * 1000 + 500))
  tab.click("Pause")

  var season = Winter(2)
  season.set_forecast(forecast)

  // A second has eight ticks, and the frames of the last half second have three more.
  for _ in 0..seconds * 8 + 3 { _ = season.advance() }
  (tab, season)
}

// The fat that the notebook gives for the followed bird.
fn fat_in_words(tab: BrowserTab) -> Int {
  heading = tab.texts(css(".notebook h2"))[0]
  heading.words().list()[2].replace(".", "").to_int() else panic("no fat in {heading}")
}

// ## The followed bird

test "the notebook follows the bird that's picked, and maps its plan" {
  set_time_limit(120s)
  tab = open_page()
  tab.click("Tuft")
  wait(2s)
  expect tab.has_text(css(".notebook h2"), "Tuft · 0.")
  expect tab.has_text(css(".doing"), "hedge. Rates its odds of dawn at 9")
  expect tab.attribute(css(".chart .target"), "y") == "103"
  expect tab.count(css(".chart .kind-clearing")) > 10
}

test "the notebook says that a bird which stays under a hawk is risking it, and at what odds" {
  set_time_limit(240s)
  tab = open_page()
  tab.click("Fitch")
  wait(93250ms)
  expect tab.texts(css(".clock")) == ["Day 1 · 15:45"]
  tab.click("Send a hawk")
  wait(1s)
  expect tab.texts(css(".doing")) == ["Thistle patch. Rates its odds of dawn at 34%."]

  // A stoop in one turn of four takes 7% of the birds that have 0.99 g in the thistles.
  wait(1s)
  expect tab.texts(css(".doing"))
    == ["Thistle patch, risking the hawk. Rates its odds of dawn at 32%."]
  expect tab.texts(css(".notebook h2")) == ["Fitch · 0.99 g of fat"]
  wait(2s)
  expect tab.texts(css(".doing")) == ["Roosting."]
}

// ## The map

fn number(tab: BrowserTab, target: Str, name: Str) -> Int {
  tab.attribute(target, name)?.to_int() else panic("{target} has no whole {name}")
}

// The class that the map gives each turn and each weight, from the fattest down.
fn read_map(tab: BrowserTab) -> List<List<Text>> {
  var cells = List.filled(32, List.filled(240, Text()))
  for nth in 1..=tab.count(css(".chart rect:not(.target)")) {
    band = css(".chart rect:nth-of-type({nth})")
    (x, top, height) = (number(tab, band, "x"), number(tab, band, "y"), number(tab, band, "height"))
    expect x % 14 == 0 and number(tab, band, "width") == 14
    kind = tab.attribute(band, "class") else ""
    for y in top..top + height { cells[x / 14][y].add(kind) }
  }

  cells
}

test "the map shows what the followed bird's plan would choose, and where the bird is on it" {
  set_time_limit(240s)
  (tab, season) = open_beside_the_rules(20, 13)
  tab.click("Fitch")
  fitch = season.birds[4]
  expect tab.texts(css(".notebook h2")) == ["Fitch · 0.{fitch.fat()} g of fat"]
  expect tab.attribute(css(".chart"), "viewBox") == "-68 0 550 284"
  expect number(tab, css(".chart .target"), "y") == 240 - 169
  expect number(tab, css(".chart circle"), "cx") == 4 * 14 + 7
  expect number(tab, css(".chart circle"), "cy") == 240 - fitch.fat()

  (cells, whole_day) = (read_map(tab), Plan(fitch.plan.outlook, 0))
  expect cells[4][240 - fitch.fat()] == "kind-{fitch.place().habitat.name}"
  for turn, column in cells {
    for y, shown in column {
      chosen = whole_day.outlook.prospects[whole_day.best(turn, 240 - y)]
      expect shown == "kind-{chosen.habitat.name}"
    }
  }
}

// The turn and the fat that the map's dot is at.
fn dot(tab: BrowserTab) -> (Int, Int) {
  (number(tab, css(".chart circle"), "cx") / 14, 240 - number(tab, css(".chart circle"), "cy"))
}

test "all night, the map's dot stays at the fat that the bird roosted with" {
  set_time_limit(240s)
  tab = open_page()
  wait(99500ms)
  tab.click(tab.texts(css(".flock button:has(.enough)"))[0])
  at_dusk = fat_in_words(tab)
  expect tab.texts(css(".clock")) == ["Day 1 · 16:30"] and at_dusk >= 137

  while tab.texts(css(".doing")) == ["Roosting."] {
    expect dot(tab) == (31, at_dusk)
    wait(250ms)
  }

  expect tab.texts(css(".clock")) == ["Day 2 · 08:00"]
  expect dot(tab) == (0, fat_in_words(tab)) and fat_in_words(tab) < at_dusk - 100
}

test "the map doesn't show seed in the hours before it was scattered" {
  set_time_limit(240s)
  tab = open_page()
  wait(40s)
  touch(tab, 330.0, 550.0)
  wait(6s)
  tab.click("Pause")
  expect tab.texts(css(".clock")) == ["Day 1 · 11:45"]
  cells = read_map(tab)
  for turn, column in cells { expect column.has("kind-seed") == (turn == 15) }
}

test "the map doesn't show a hawk's alarm in the hours before the hawk came" {
  set_time_limit(240s)
  tab = open_page()
  wait(68s)
  tab.click("Pause")
  expect tab.texts(css(".clock")) == ["Day 1 · 13:30"] and tab.has_text(css(".toast"), "The hawk")

  // With 0.70 g of fat, Pip would have gambled at 13:00, but keeps to a hedge for two turns now.
  cells = read_map(tab)
  expect [20, 22, 23, 24].map(turn => cells[turn][240 - 70])
    == ["kind-clearing", "kind-hedge", "kind-hedge", "kind-clearing"]
}

// ## The bars

test "each bird's bar shows its share of the target, and turns gold once it has enough" {
  set_time_limit(240s)
  (tab, season) = open_beside_the_rules(20, 55)
  expect tab.texts(css(".flock button")) == season.birds.map(bird => bird.name)
  expect season.birds.any(bird => bird.fat() < 89) and season.birds.any(bird => bird.fat() > 89)
  for (forecast, target) in [("0", 89), ("30", 209)] {
    tab.type("Forecast chill", forecast)
    for seat, bird in season.birds {
      bar = ".flock button:nth-child({seat + 1}) span"
      expect tab.attribute(css(bar), "style") == "width: {min(100 * bird.fat() / target, 100)}%;"
      expect tab.count(css("{bar}.enough")) == Int(bird.fat() >= target)
    }
  }
}

// Reads the fat of each bird in the notebook, and expects its bar to measure that against `need`.
fn check_bars(tab: BrowserTab, need: Int) {
  tab.click("Pause")
  for seat, name in tab.texts(css(".flock button")) {
    tab.click(name)
    carried = fat_in_words(tab)
    reserves = if tab.has_text(css(".doing"), "Taken by the hawk.") { 0 } else { carried }
    bar = ".flock button:nth-child({seat + 1}) span"
    expect tab.attribute(css(bar), "style") == "width: {min(100 * reserves / need, 100)}%;"
    expect tab.count(css("{bar}.enough")) == Int(reserves >= need)
  }

  tab.click("Play")
}

test "at night the bars measure against the rest of the night, wherever the slider is moved" {
  set_time_limit(480s)
  tab = open_page()
  wait(83s)
  tab.click("Send a hawk")
  wait(3s)
  expect tab.has_text(css(".toasts"), "The hawk took Sprig, who was carrying 0.96 g of fat.")

  // Night has just fallen.
  wait(13500ms)
  tab.type("Forecast chill", "30")
  for (clock, need) in [
    ("16:30", 137), ("20:00", 103), ("23:30", 69), ("03:00", 35), ("06:30", 1),
  ] {
    wait_for(tab, clock)
    check_bars(tab, need)
  }
}

test "on a fresh page at 23:30, most bars are gold" {
  set_time_limit(240s)
  tab = open_page()
  wait(107500ms)
  expect tab.texts(css(".clock")) == ["Day 1 · 23:30"]
  expect tab.count(css(".flock .enough")) > 12
}

test "the birds that a bitter night takes are struck out, and the dawn's news counts the rest" {
  set_time_limit(240s)
  tab = open_page()
  tab.type("Forecast chill", "30")
  tab.click("Fast")
  expect tab.count(css(".flock .lost")) == 0
  wait(38750ms)
  lost = tab.texts(css(".flock .lost"))
  expect 4 < lost.size < 24
  tab.click(lost[0])
  expect tab.texts(css(".doing")) == ["Ran out of fat."]
  wait(1s)
  expect tab.has_text(css(".toasts"), ", and {24 - lost.size} saw the dawn.")
  expect tab.count(css(".flock .lost")) == lost.size - 4
}

// ## Newcomers

const nib_for_lichen = "Nib came in place of Lichen, who ran out of fat."

fn followed(tab: BrowserTab) -> Text { "{tab.texts(css(".notebook h2"))[0].cut(' ').0}" }

// Whatever the notebook says besides what its bird is doing.
fn remarks(tab: BrowserTab) -> List<Text> { tab.texts(css(".notebook p:not(.doing)")) }

fn follow_to_day_2(name: Str) -> BrowserTab {
  tab = open_page()
  tab.click(name)
  wait_for(tab, "Day 2")
  tab
}

test "the notebook says whose place a newcomer took, until a name is picked" {
  set_time_limit(480s)
  tab = follow_to_day_2("Lichen")
  expect followed(tab) == "Nib" and remarks(tab) == [nib_for_lichen]
  wait_for(tab, "Day 2 · 12:00")
  expect remarks(tab) == [nib_for_lichen]
  for name in [each("Pip", "Nib"), "Nib"] {
    tab.click(name)
    wait(1s)
    expect followed(tab) == name and remarks(tab).is_empty()
  }
}

test "the notebook says nothing of a newcomer in another bird's place" {
  set_time_limit(480s)
  tab = follow_to_day_2("Pip")
  expect followed(tab) == "Pip" and remarks(tab).is_empty()
  tab.click("Nib")
  expect remarks(tab).is_empty()
}

test "a bitter forecast at 16:00 starves the whole flock, and four newcomers carry on" {
  set_time_limit(480s)
  tab = open_page()
  flock = tab.texts(css(".flock button"))
  wait_for(tab, "16:00")
  tab.type("Forecast chill", "30")
  wait_for(tab, "Day 2")
  expect says_only(tab, "The night fell to −27 °C. 24 birds ran out of fat, and 0 saw the dawn.")
  expect remarks(tab) == ["Moss came in place of Pip, who ran out of fat."]
  wait_for(tab, "Day 2 · 08:15")
  expect tab.texts(css(".flock button:not(.lost)")) == ["Moss", "Nib", "Oat", "Pebble"]
  expect tab.texts(css(".flock .lost")) == flock[4..] and flock.size == 24
}

// Only four newcomers come at a dawn, so in this cold a lost bird may wait days for one.
test "through bitter days, the followed bird never changes unless the notebook says why, for a day" {
  set_time_limit(960s)
  tab = open_page()
  tab.type("Forecast chill", "30")
  tab.click("Fast")
  var expected = List<Text>(), told = List<Text>(), days_lost = 0, longest_wait = 0
  for day in 1..=7 {
    while not tab.has_text(css(".clock"), "· 07:") {
      if tab.is_enabled("Send a hawk") and day == 1 { tab.click("Send a hawk") }
      expect remarks(tab) == expected
      wait(250ms)
    }

    // It turns to a bird that the hawk took, then to one that starved, and then picks no more.
    if day == 1 or day == 3 {
      lost = tab.texts(css(".flock .lost"))
      wanted = if day == 1 { "Taken by the hawk." } else { "Ran out of fat." }
      for name in lost[if day == 1 { 0 } else { 4 }..] {
        tab.click(name)
        if tab.texts(css(".doing")) == [wanted] { break }
      }
    }

    (name, doing) = (followed(tab), tab.texts(css(".doing"))[0])
    wait_for(tab, "Day {day + 1}")
    expected.clear()
    if followed(tab) != name {
      fate = if doing == "Taken by the hawk." { "was taken by the hawk" } else { "ran out of fat" }
      expected.push("{followed(tab)} came in place of {name}, who {fate}.")
      told.push(fate)
      longest_wait = max(longest_wait, days_lost)
    }

    days_lost = if followed(tab) == name and doing != "Roosting." { days_lost + 1 } else { 0 }
    expect remarks(tab) == expected
  }

  expect told.has("was taken by the hawk") and told.has("ran out of fat") and longest_wait > 0
}

test "the line goes when a spell begins, and is back only when the next winter has its newcomer" {
  set_time_limit(480s)
  tab = follow_to_day_2("Lichen")
  expect remarks(tab) == [nib_for_lichen]
  tab.click("Start a cold spell")
  expect remarks(tab).is_empty()

  // The pick is made on a later day than the one that the fresh winter will have reached.
  wait_for(tab, "Day 2")
  tab.click("Lichen")
  for label in ["Leave the spell", "Abandon it"] { tab.click(label) }
  expect followed(tab) == "Lichen" and remarks(tab).is_empty()
  wait_for(tab, "Day 2")
  expect remarks(tab) == [nib_for_lichen]
}

test "a spell that's started while paused stays paused, and follows the bird in a newcomer's seat" {
  set_time_limit(480s)
  tab = open_page()
  wait_for(tab, "Day 2")
  for label in ["Nib", "Pause", "Start a cold spell"] { tab.click(label) }
  expect tab.texts(css(".notebook h2")) == ["Lichen · 0.14 g of fat"] and remarks(tab).is_empty()
  wait(3s)
  expect tab.texts(css(".clock, .controls [aria-pressed=true]")) == ["Day 1 · 08:00", "Pause"]
}
