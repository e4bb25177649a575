// What the page does with a handful that it can't take.
import test_tabs { BrowserTab, css, open_tab, wait }
import ./tabs { touch }

with test_tabs

const too_many = "The snow holds 8 piles at most. Add to one, or wait until the birds finish one."
const too_full = "A pile holds 60 meals at most, and that one has no room for 20 more."

fn open_paused() -> BrowserTab {
  tab = open_tab("/")
  tab.resize(1280, 784)
  tab.set_frame_rate(4)
  tab.click("Pause")
  tab
}

fn says_only(tab: BrowserTab, message: Str) -> Bool {
  tab.count(css(".toast")) == 1 and tab.has_text(css(".toast"), message)
}

test "a ninth pile is refused with one message, by a touch, the keyboard or the button" {
  set_time_limit(240s)
  tab = open_paused()
  for pile in 1..=8 { touch(tab, 100.0 * F64(pile), 680.0) }
  expect tab.count(css(".toast")) == 0

  touch(tab, 700.0, 400.0)
  expect says_only(tab, too_many)
  wait(15s)
  expect tab.count(css(".toast")) == 0
  tab.press_in(css(".field canvas"), "enter")
  expect says_only(tab, too_many)
  wait(15s)
  for _ in 0..3 { tab.click("Scatter seed") }
  expect says_only(tab, too_many)

  // A handful that's taken puts the message away.
  touch(tab, 100.0, 680.0)
  expect tab.count(css(".toast")) == 0
}

test "five handfuls too many for a pile leave one message, which gives way to another limit's" {
  set_time_limit(240s)
  tab = open_paused()
  for _ in 0..3 { touch(tab, 100.0, 680.0) }
  expect tab.count(css(".toast")) == 0
  for _ in 0..5 {
    touch(tab, 100.0, 680.0)
    expect says_only(tab, too_full)
  }

  for pile in 2..=8 { touch(tab, 100.0 * F64(pile), 680.0) }
  touch(tab, 100.0, 680.0)
  touch(tab, 700.0, 400.0)
  expect says_only(tab, too_many)
}
