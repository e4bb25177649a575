// A cold spell, as the page shows it.
import test_tabs { BrowserTab, becomes_true, css, open_tab, wait }
import ./tabs { read_journal }

with test_tabs

fn open_page() -> BrowserTab {
  tab = open_tab("/")
  tab.set_frame_rate(4)
  tab
}

fn wait_for(tab: BrowserTab, time: Str) {
  while not tab.has_text(css(".clock"), time) { wait(250ms) }
}

fn is_fresh_spell(tab: BrowserTab, number: Int) -> Bool {
  tab.texts(css(".almanac h2, .living, .sack"))
      == ["Spell {number}", "24 birds", "20 handfuls left"]
    and tab.texts(css(".clock")) == ["Day 1 · 08:00"]
    and tab.count(css(".flock .lost")) == 0
    and read_journal(tab).is_empty()
}

test "a spell starts afresh, whatever was going on, and its forecasts take the slider's place" {
  set_time_limit(480s)
  tab = open_page()
  expect tab.count(css(".almanac")) == 0
  tab.type("Forecast chill", "25")
  tab.click("Fast")
  wait_for(tab, "Day 2 · 09:00")
  tab.click("Scatter seed")
  tab.click("Send a hawk")
  wait(250ms)
  expect tab.is_disabled("Send a hawk") and read_journal(tab).size == 1

  tab.click("Start a cold spell")
  expect is_fresh_spell(tab, 1) and tab.is_enabled("Send a hawk")
  expect tab.texts(css(".almanac b")) == ["−12 °C", "−20 °C", "−30 °C", "−10 °C", "−28 °C"]
  expect tab.texts(css(".almanac b + small")) == ["1.37 g", "1.69 g", "2.09 g", "1.29 g", "2.01 g"]
  expect tab.texts(css(".almanac small:first-child"))
    == ["Tonight", "Day 2", "Day 3", "Day 4", "Day 5"]
  expect tab.is_disabled("Forecast chill") and tab.value("Forecast chill") == "12"

  wait_for(tab, "Day 2 · 08:15")
  expect tab.texts(css(".almanac [aria-current=true] :is(small:first-child, b)"))
    == ["Tonight", "−20 °C"]
  expect tab.value("Forecast chill") == "20" and tab.is_visible("Forecast −20 °C · target 1.69 g")
  expect read_journal(tab)[0][3..5] == ["0", "0"]
}

test "neither a drag nor a key moves the slider in a spell, though both do in the endless winter" {
  set_time_limit(240s)
  is_spell = each(false, true)
  tab = open_page()
  if is_spell { tab.click("Start a cold spell") }
  tab.focus("Send a hawk")
  tab.press("tab")
  tab.press("right")
  expect tab.value("Forecast chill") == if is_spell { "12" } else { "13" }

  // The label round the slider takes the pointer even when the slider doesn't.
  label = tab.bounding_box(css(".forecast"))
  tab.point_at(css(".forecast"), label.width * 0.42, label.height - 10.0)
  tab.pointer_down()
  tab.point_at(css(".forecast"), label.width - 2.0, label.height - 10.0)
  tab.pointer_up()
  expect tab.value("Forecast chill") == if is_spell { "12" } else { "30" }
}

fn what_is_at_stake(tab: BrowserTab) -> List<Text> {
  tab.texts(css(".clock, .almanac, .notebook h2, .flock .lost, .journal td"))
}

test "the page asks before it abandons a spell, which waits for the answer" {
  set_time_limit(480s)
  tab = open_page()
  tab.click("Start a cold spell")
  tab.click("Scatter seed")
  tab.click("Fast")
  wait_for(tab, "Day 2 · 09:00")
  before = what_is_at_stake(tab)
  expect tab.texts(css(".sack")) == ["19 handfuls left"] and read_journal(tab).size == 1
  tab.click("Leave the spell")
  expect tab.is_visible("Abandon spell 1?")
  wait(60s)
  tab.click("Keep going")
  tab.click("Leave the spell")
  tab.press("escape")
  expect what_is_at_stake(tab) == before and tab.is_focused("Leave the spell")
  wait(1s)
  expect tab.texts(css(".clock")) == ["Day 2 · 09:15"]

  tab.click("Leave the spell")
  tab.click("Abandon it")
  expect tab.texts(css(".clock")) == ["Day 1 · 08:00"] and tab.count(css(".almanac")) == 0
  expect tab.is_visible("Forecast −12 °C · target 1.37 g") and read_journal(tab).is_empty()
  tab.type("Forecast chill", "25")
  expect tab.is_visible("Forecast −25 °C · target 1.89 g")
}

test "a lost bird stays struck through, and following it tells when and how it died" {
  set_time_limit(480s)
  tab = open_page()
  tab.click("Start a cold spell")
  wait(86250ms)
  tab.click("Send a hawk")
  expect becomes_true(5s, () => tab.count(css(".flock .lost")) == 1)
  expect tab.texts(css(".clock, .living, .flock .lost")) == ["Day 1 · 15:15", "23 birds", "Fleck"]
  tab.click("Fleck")
  expect tab.texts(css(".doing")) == ["Taken by the hawk on Day 1, at 15:15."]
  expect becomes_true(30s, () => tab.count(css(".flock .lost")) == 2)
  expect tab.texts(css(".clock")) == ["Day 1 · 02:00"]

  wait_for(tab, "Day 2 · 08:15")
  expect tab.texts(css(".living, .flock .lost")) == ["22 birds", "Ember", "Fleck"]
  expect tab.texts(css(".doing")) == ["Taken by the hawk on Day 1, at 15:15."]
  tab.click("Ember")
  expect tab.texts(css(".doing")) == ["Ran out of fat on Day 1, at 02:00."]
  expect read_journal(tab)[0][5..] == ["2", "Fleck", "Ember", "22"]
}
