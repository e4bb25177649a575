// A cold spell, as the page shows it.
import test_tabs { BrowserTab, becomes_true, css, wait }
import ./tabs { canvas, open_page, read_journal, sack, small_phone, touch, wait_for }

with test_tabs

fn is_fresh_spell(tab: BrowserTab, number: Int) -> Bool {
  tab.texts(css(".almanac h2, .living, .sack"))
      == ["Spell {number}", "24 birds", "20 handfuls left"]
    and tab.texts(css(".clock")) == ["Day 1 · 08:00"]
    and tab.count(css(".flock .lost")) == 0
    and read_journal(tab).is_empty()
}

test "a spell starts afresh, whatever was going on, and its forecasts take the slider's place" {
  set_time_limit(480s)
  tab = open_page()
  expect tab.count(css(".almanac")) == 0
  tab.type("Forecast chill", "25")
  tab.click("Fast")
  wait_for(tab, "Day 2 · 09:00")
  tab.click("Scatter seed")
  tab.click("Send a hawk")
  wait(250ms)
  expect tab.is_disabled("Send a hawk") and read_journal(tab).size == 1

  tab.click("Start a cold spell")
  expect is_fresh_spell(tab, 1) and tab.is_enabled("Send a hawk")
  expect tab.texts(css(".almanac b")) == ["−12 °C", "−20 °C", "−30 °C", "−10 °C", "−28 °C"]
  expect tab.texts(css(".almanac b + small")) == ["1.37 g", "1.69 g", "2.09 g", "1.29 g", "2.01 g"]
  expect tab.texts(css(".almanac small:first-child"))
    == ["Tonight", "Day 2", "Day 3", "Day 4", "Day 5"]
  expect tab.is_disabled("Forecast chill") and tab.value("Forecast chill") == "12"

  wait_for(tab, "Day 2 · 08:15")
  expect tab.texts(css(".almanac [aria-current=true] :is(small:first-child, b)"))
    == ["Tonight", "−20 °C"]
  expect tab.value("Forecast chill") == "20" and tab.is_visible("Forecast −20 °C · target 1.69 g")
  expect read_journal(tab)[0][3..5] == ["0", "0"]
}

test "neither a drag nor a key moves the slider in a spell, though both do in the endless winter" {
  set_time_limit(240s)
  is_spell = each(false, true)
  tab = open_page()
  if is_spell { tab.click("Start a cold spell") }
  tab.focus("Send a hawk")
  tab.press("tab")
  tab.press("right")
  expect tab.value("Forecast chill") == if is_spell { "12" } else { "13" }

  // The label round the slider takes the pointer even when the slider doesn't.
  label = tab.bounding_box(css(".forecast"))
  tab.point_at(css(".forecast"), label.width * 0.42, label.height - 10.0)
  tab.pointer_down()
  tab.point_at(css(".forecast"), label.width - 2.0, label.height - 10.0)
  tab.pointer_up()
  expect tab.value("Forecast chill") == if is_spell { "12" } else { "30" }
}

fn what_is_at_stake(tab: BrowserTab) -> List<Text> {
  tab.texts(css(".clock, .almanac, .notebook h2, .flock .lost, .journal td"))
}

test "the page asks before it abandons a spell, which waits for the answer" {
  set_time_limit(480s)
  tab = open_page()
  tab.click("Start a cold spell")
  tab.click("Scatter seed")
  tab.click("Fast")
  wait_for(tab, "Day 2 · 09:00")
  before = what_is_at_stake(tab)
  expect sack(tab) == 19 and read_journal(tab).size == 1
  tab.click("Leave the spell")
  expect tab.is_visible("Abandon spell 1?")
  wait(60s)
  tab.click("Keep going")
  tab.click("Leave the spell")
  tab.press("escape")
  expect what_is_at_stake(tab) == before and tab.is_focused("Leave the spell")
  wait(1s)
  expect tab.texts(css(".clock")) == ["Day 2 · 09:15"]

  tab.click("Leave the spell")
  tab.click("Abandon it")
  expect tab.texts(css(".clock")) == ["Day 1 · 08:00"] and tab.count(css(".almanac")) == 0
  expect tab.is_visible("Forecast −12 °C · target 1.37 g") and read_journal(tab).is_empty()
  tab.type("Forecast chill", "25")
  expect tab.is_visible("Forecast −25 °C · target 1.89 g")
}

test "a lost bird stays struck through, and following it tells when and how it died" {
  set_time_limit(480s)
  tab = open_page()
  tab.click("Start a cold spell")
  wait(86250ms)
  tab.click("Send a hawk")
  expect becomes_true(5s, () => tab.count(css(".flock .lost")) == 1)
  expect tab.texts(css(".clock, .living, .flock .lost")) == ["Day 1 · 15:15", "23 birds", "Fleck"]
  tab.click("Fleck")
  expect tab.texts(css(".doing")) == ["Taken by the hawk on Day 1, at 15:15."]
  expect becomes_true(30s, () => tab.count(css(".flock .lost")) == 2)
  expect tab.texts(css(".clock")) == ["Day 1 · 02:00"]

  wait_for(tab, "Day 2 · 08:15")
  expect tab.texts(css(".living, .flock .lost")) == ["22 birds", "Ember", "Fleck"]
  expect tab.texts(css(".doing")) == ["Taken by the hawk on Day 1, at 15:15."]
  tab.click("Ember")
  expect tab.texts(css(".doing")) == ["Ran out of fat in the night after Day 1, at 02:00."]
  expect read_journal(tab)[0][5..] == ["2", "Fleck", "Ember", "22"]
}

// ## The end

// Plays on to the ending, and returns its figures.
fn finish(tab: BrowserTab) -> List<Text> {
  tab.click("Fast")
  while tab.count(css(".epilogue")) == 0 { wait(5s) }
  tab.texts(css(".epilogue dd"))
}

test "left alone, spell 1 brings 15 birds through its five nights" {
  set_time_limit(960s)
  tab = open_page(start: :paused_in_a_spell)
  expect finish(tab) == ["15 of 24", "0", "9", "20", "15"]
  lines = read_journal(tab)
  expect lines.map(line => line[2]) == ["−12 °C", "−20 °C", "−28 °C", "−9 °C", "−27 °C"]
  expect lines.map(line => line[8]) == ["24", "23", "17", "17", "15"]
}

test "the bar of a bird that the hawk took is empty at once, and stays so to the ending" {
  set_time_limit(960s)
  tab = open_page()
  tab.click("Start a cold spell")
  tab.click("Fleck")
  bar = css(".flock [aria-pressed=true] span")
  wait(86250ms)
  tab.click("Send a hawk")
  expect tab.attribute(bar, "style") != "width: 0%;"
  expect becomes_true(5s, () => tab.texts(css(".flock .lost")) == ["Fleck"])

  tab.click("Fast")
  for time in ["Day 1 · 15:15", "Day 1 · 23:", "Day 2 · 08:15", "Day 4 · 08:15", "Day 6 · 08:00"] {
    wait_for(tab, time)
    expect tab.attribute(bar, "style") == "width: 0%;" and tab.count(css(".lost .enough")) == 0
    expect tab.texts(css(".notebook h2")) == ["Fleck · 1.35 g of fat"]
  }

  expect tab.is_visible("Spell 1 is over")
}

fn count_names(cell: Str) -> Int {
  if cell == "None" { 0 } else { cell.split(',').list().size }
}

test "the ending accounts for every bird, stays as it is, and works by keyboard on a small phone" {
  set_time_limit(960s)
  tab = open_page(window: small_phone)
  tab.click("Start a cold spell")
  for _ in 0..2 { tab.click("Scatter seed") }
  figures = finish(tab)
  (lines, through) = (read_journal(tab), 24 - tab.count(css(".flock .lost")))
  expect lines.map(line => line[1]) == ["−12 °C", "−20 °C", "−30 °C", "−10 °C", "−28 °C"]
  (caught, starved) =
    (lines.sum(line => count_names(line[6])), lines.sum(line => count_names(line[7])))
  expect through + caught + starved == 24 and caught != starved and lines[4][8] == "{through}"
  expect figures == ["{through} of 24", "{caught}", "{starved}", "18", "{through}"]
  expect tab.texts(css(".epilogue dt"))
    == ["Came through", "Caught", "Starved", "Handfuls left", "Your best"]

  expect tab.is_focused(css(".epilogue > h2"))
  for box in tab.bounding_boxes(css(".epilogue :is(dl, button)")) {
    expect box.y >= 0.0 and box.y + box.height <= 568.0
  }

  for width in [761, 844, 1024, 1040, 1280, 2560, 667, 390, 320] {
    tab.resize(width, 568)
    (card, cells) = (tab.bounding_box(css(".epilogue")), tab.bounding_boxes(css(".journal td")))
    expect not card.overlaps(tab.bounding_box(css("aside")))
      and not tab.overflows_horizontally(css("html"))
    for i, cell in cells {
      expect cell.x >= card.x and cell.x + cell.width <= card.x + card.width
      expect not cells[..i].any(other => other.overlaps(cell))
    }
  }

  // The last dawn's news goes by itself.
  wait(10s)
  ended = tab.screen()
  wait(60s)
  tab.press_in(canvas, "enter")
  touch(tab, 200.0, 250.0)
  expect ["Scatter seed", "Take it back", "Send a hawk", "Pause", "Play", "Fast"].all(
    label => tab.is_disabled(label)
  )
  wait(1s)
  expect tab.screen() == ended and tab.texts(css(".clock")) == ["Day 6 · 08:00"]

  // A spell that's over is left with no question.
  tab.focus(css(".epilogue > h2"))
  for _ in 0..3 { tab.press("tab") }
  expect tab.is_focused("Endless winter")
  tab.press("enter")
  expect tab.texts(css(".clock")) == ["Day 1 · 08:00"]
    and tab.count(css(".epilogue, .almanac")) == 0
  expect tab.is_focused("Start a cold spell") and tab.bounding_box(canvas).y == 0.0
}

// Feeds the flock by the holly through the afternoons of the two bitter days.
fn feed(tab: BrowserTab) {
  for day in [3, 5] {
    for hour in 11..=15 {
      wait_for(tab, "Day {day} · {hour}:")
      for _ in 0..2 { touch(tab, 150.0, 540.0) }
    }
  }
}

// How many came through, and the best.
fn score(figures: [Text]) -> (Int, Int) {
  (
    figures[0].cut(' ').0.to_int() else panic("no number"),
    figures[4].to_int() else panic("no best"),
  )
}

test "the best is the most of any finished attempt, and each spell has its own" {
  set_time_limit(1920s)
  tab = open_page()
  tab.click("Start a cold spell")
  (unfed, best) = score(finish(tab))
  expect best == unfed

  tab.click("Try spell 1 again")
  expect is_fresh_spell(tab, 1)
  feed(tab)
  (fed, second_best) = score(finish(tab))
  expect fed > unfed and second_best == fed

  // This attempt is abandoned with all 24 alive.
  tab.click("Try spell 1 again")
  tab.click("Leave the spell")
  tab.click("Abandon it")
  tab.click("Start a cold spell")
  (unfed_again, third_best) = score(finish(tab))
  expect unfed_again < fed < 24 and third_best == fed

  tab.click("Start spell 2")
  expect is_fresh_spell(tab, 2)
  expect tab.texts(css(".almanac b")) == ["−10 °C", "0 °C", "−23 °C", "−26 °C", "−26 °C"]
  (next, its_best) = score(finish(tab))
  expect next < fed and its_best == next
  expect tab.texts(css(".epilogue .row button"))
    == ["Try spell 2 again", "Start spell 3", "Endless winter"]
}
