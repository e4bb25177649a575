// The page's messages: how long they stay, and where they lie.
import sim { always }
import test_tabs { BrowserTab, becomes_true, css, wait }
import ./tabs { open_page, wait_for }

with test_tabs

// The words of each message that shows, if it's where a screen reader will find it.
fn messages(tab: BrowserTab) -> List<Text> {
  tab.texts(css("[aria-live] .toast")).map(text => "{text.cut_last('.').0}.")
}

fn tells_only(tab: BrowserTab, opening: Str) -> Bool {
  messages(tab) is [message] and message.starts_with(opening)
}

// No new winter has news of its own this soon, even on Fast.
fn expect_silence(tab: BrowserTab) {
  expect tab.texts(css(".clock")) == ["Day 1 · 08:00"]
  always(() => tab.count(css(".toast")) == 0, () => wait(6s))
}

test "a spell's last dawn isn't news in whatever is played next, which has its own" {
  set_time_limit(960s)
  choice = each("Try spell 1 again", "Start spell 2", "Endless winter")
  tab = open_page()
  tab.click("Start a cold spell")
  tab.click("Fast")
  wait_for(tab, "Day 6")
  wait(1s)
  expect tells_only(tab, "The night fell to −27 °C.")
  tab.click(choice)
  expect_silence(tab)
  wait_for(tab, "Day 2")
  expect tells_only(tab, "The night fell to")
}

test "a hawk in the endless winter isn't news in a spell" {
  set_time_limit(240s)
  tab = open_page()
  wait(4s)
  tab.click("Send a hawk")
  expect becomes_true(5s, () => tells_only(tab, "The hawk"))
  tab.click("Start a cold spell")
  expect_silence(tab)
}

test "a dawn's message stays if the viewer keeps going, and goes if the spell is abandoned" {
  set_time_limit(240s)
  tab = open_page()
  tab.click("Start a cold spell")
  tab.click("Fast")
  wait_for(tab, "Day 2")
  tab.click("Leave the spell")
  tab.click("Keep going")
  expect tells_only(tab, "The night fell to −12 °C.")
  tab.click("Leave the spell")
  tab.click("Abandon it")
  expect_silence(tab)
}
