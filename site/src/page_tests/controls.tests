// The forecast's slider, the pace and "Send a hawk".
import test_tabs { BrowserTab, css, wait }
import ./tabs { is_quiet, open_page, says_only, wait_for }

with test_tabs

const slider = "Forecast chill"

test "the controls raise the target with the chill, and stop or hurry the clock" {
  tab = open_page()
  expect tab.is_visible("Forecast −12 °C · target 1.37 g")
  tab.type(slider, "25")
  expect tab.is_visible("Forecast −25 °C · target 1.89 g")
  tab.click("Pause")
  wait(5s)
  expect tab.texts(css(".clock")) == ["Day 1 · 08:00"]
  tab.click("Fast")
  wait(2500ms)
  expect tab.texts(css(".clock")) == ["Day 1 · 08:30"]
}

test "a hawk that's sent while the page is paused waits for Play" {
  set_time_limit(240s)
  tab = open_page(start: :paused_in_a_spell)
  tab.click("Send a hawk")
  wait(30s)
  expect tab.texts(css(".clock")) == ["Day 1 · 08:00"]
  expect tab.is_disabled("Send a hawk") and is_quiet(tab)
  tab.click("Play")
  wait(4s)
  expect says_only(tab, "The hawk stooped at Sorrel, who got away.")
}

fn spoken(tab: BrowserTab) -> Text {
  tab.attribute(slider, "aria-valuetext") else tab.value(slider)
}

test "a screen reader is given the slider's temperature, in either kind of winter" {
  set_time_limit(240s)
  tab = open_page()
  expect spoken(tab) == "−12 °C"
  for (key, end) in [("home", "0 °C"), ("end", "−30 °C")] {
    tab.press_in(slider, key)
    expect spoken(tab) == end
  }

  for label in ["Start a cold spell", "Fast"] { tab.click(label) }
  expect spoken(tab) == "−12 °C"
  wait_for(tab, "Day 2")
  expect spoken(tab) == "−20 °C"
}

test "wherever the slider is, a screen reader is given the temperature that's shown" {
  tab = open_page(start: :paused)
  for position in 0..=30 {
    tab.type(slider, "{position}")
    expect tab.has_text(css(".forecast span"), "Forecast {spoken(tab)} · target")
  }
}
