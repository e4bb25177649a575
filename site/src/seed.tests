// What the page does with a handful that it can't take.
import test_tabs { BrowserTab, css, open_tab, wait }
import ./tabs { touch }

with test_tabs

const too_many = "The snow holds 8 piles at most. Add to one, or wait until the birds finish one."
const too_full = "A pile holds 60 meals at most, and that one has no room for 20 more."
const empty_sack = "The sack is empty. A spell gives 20 handfuls, and no more."

fn open_paused() -> BrowserTab {
  tab = open_tab("/")
  tab.resize(1280, 784)
  tab.set_frame_rate(4)
  tab.click("Pause")
  tab
}

fn says_only(tab: BrowserTab, message: Str) -> Bool {
  tab.count(css(".toast")) == 1 and tab.has_text(css(".toast"), message)
}

test "a ninth pile is refused with one message, by a touch, the keyboard or the button" {
  set_time_limit(240s)
  tab = open_paused()
  for pile in 1..=8 { touch(tab, 100.0 * F64(pile), 680.0) }
  expect tab.count(css(".toast")) == 0

  touch(tab, 700.0, 400.0)
  expect says_only(tab, too_many)
  wait(15s)
  expect tab.count(css(".toast")) == 0
  tab.press_in(css(".field canvas"), "enter")
  expect says_only(tab, too_many)
  wait(15s)
  for _ in 0..3 { tab.click("Scatter seed") }
  expect says_only(tab, too_many)

  // A handful that's taken puts the message away.
  touch(tab, 100.0, 680.0)
  expect tab.count(css(".toast")) == 0
}

test "a spell's empty sack refuses with one message of its own, ahead of the other two limits" {
  set_time_limit(240s)
  tab = open_paused()
  tab.click("Start a cold spell")
  for handful in 0..18 { touch(tab, 100.0 * F64(1 + handful / 3), 620.0) }
  touch(tab, 100.0, 620.0)
  expect says_only(tab, too_full) and tab.texts(css(".sack")) == ["2 handfuls left"]
  for x in [700.0, 800.0] { touch(tab, x, 620.0) }
  expect tab.count(css(".toast")) == 0 and tab.texts(css(".sack")) == ["0 handfuls left"]

  // These are bare snow, a full pile and a pile of 20.
  for (x, y) in [(700.0, 400.0), (100.0, 620.0), (800.0, 620.0)] {
    touch(tab, x, y)
    expect says_only(tab, empty_sack)
    wait(15s)
    expect tab.count(css(".toast")) == 0
  }

  tab.press_in(css(".field canvas"), "enter")
  expect says_only(tab, empty_sack)
  wait(15s)
  for _ in 0..3 { tab.click("Scatter seed") }
  expect says_only(tab, empty_sack)

  // The message doesn't follow the viewer into a winter that has no sack.
  tab.click("Leave the spell")
  tab.click("Abandon it")
  for handful in 0..18 { touch(tab, 100.0 * F64(1 + handful / 3), 620.0) }
  for x in [700.0, 800.0, 800.0] {
    touch(tab, x, 620.0)
    expect tab.count(css(".toast")) == 0
  }
}

test "five handfuls too many for a pile leave one message, which gives way to another limit's" {
  set_time_limit(240s)
  tab = open_paused()
  for _ in 0..3 { touch(tab, 100.0, 680.0) }
  expect tab.count(css(".toast")) == 0
  for _ in 0..5 {
    touch(tab, 100.0, 680.0)
    expect says_only(tab, too_full)
  }

  for pile in 2..=8 { touch(tab, 100.0 * F64(pile), 680.0) }
  touch(tab, 100.0, 680.0)
  touch(tab, 700.0, 400.0)
  expect says_only(tab, too_many)
}
