// What a screen reader is given for the forecast's slider.
import test_tabs { BrowserTab, css }
import ./tabs { open_page, wait_for }

with test_tabs

const slider = "Forecast chill"

fn spoken(tab: BrowserTab) -> Text {
  tab.attribute(slider, "aria-valuetext") else tab.value(slider)
}

test "a screen reader is given the slider's temperature, in either kind of winter" {
  set_time_limit(240s)
  tab = open_page()
  expect spoken(tab) == "−12 °C"
  for (key, end) in [("home", "0 °C"), ("end", "−30 °C")] {
    tab.press_in(slider, key)
    expect spoken(tab) == end
  }

  for label in ["Start a cold spell", "Fast"] { tab.click(label) }
  expect spoken(tab) == "−12 °C"
  wait_for(tab, "Day 2")
  expect spoken(tab) == "−20 °C"
}

test "wherever the slider is, a screen reader is given the temperature that's shown" {
  tab = open_page(start: :paused)
  for position in 0..=30 {
    tab.type(slider, "{position}")
    expect tab.has_text(css(".forecast span"), "Forecast {spoken(tab)} · target")
  }
}
