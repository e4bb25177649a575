// The page's messages: how long they stay, and where they lie.
import random
import sim { always }
import test_tabs { BrowserTab, becomes_true, css, wait }
import ./tabs { canvas, is_quiet, open_page, sack, small_phone, touch, wait_for }

with test_tabs

// The words of each message that shows, if it's where a screen reader will find it.
fn messages(tab: BrowserTab) -> List<Text> {
  tab.texts(css("[aria-live] .toast")).map(text => "{text.cut_last('.').0}.")
}

fn tells_only(tab: BrowserTab, opening: Str) -> Bool {
  messages(tab) is [message] and message.starts_with(opening)
}

// A pile takes three handfuls at most, so the last of these is refused.
fn overfeed(tab: BrowserTab) {
  for _ in 0..4 { tab.press_in(canvas, "enter") }
}

// No new winter has news of its own this soon, even on Fast.
fn expect_silence(tab: BrowserTab) {
  expect tab.texts(css(".clock")) == ["Day 1 · 08:00"]
  always(() => is_quiet(tab), () => wait(6s))
}

test "a spell's last dawn isn't news in whatever is played next, which has its own" {
  set_time_limit(960s)
  choice = each("Try spell 1 again", "Start spell 2", "Endless winter")
  tab = open_page()
  tab.click("Start a cold spell")
  tab.click("Fast")
  wait_for(tab, "Day 6")
  wait(1s)
  expect tells_only(tab, "The night fell to −27 °C.")
  tab.click(choice)
  expect_silence(tab)
  wait_for(tab, "Day 2")
  expect tells_only(tab, "The night fell to")
}

test "a hawk in the endless winter isn't news in a spell" {
  set_time_limit(240s)
  tab = open_page()
  wait(4s)
  tab.click("Send a hawk")
  expect becomes_true(5s, () => tells_only(tab, "The hawk"))
  tab.click("Start a cold spell")
  expect_silence(tab)
}

test "a dawn's message stays if the viewer keeps going, and goes if the spell is abandoned" {
  set_time_limit(240s)
  tab = open_page()
  tab.click("Start a cold spell")
  tab.click("Fast")
  wait_for(tab, "Day 2")
  tab.click("Leave the spell")
  tab.click("Keep going")
  expect tells_only(tab, "The night fell to −12 °C.")
  tab.click("Leave the spell")
  tab.click("Abandon it")
  expect_silence(tab)
}

type Step = send_hawk | overfeed | let_a_second_pass | keep_going | change_winter

// Eighteen steps are too few for a dawn or a wild hawk, so each message has a step behind it.
test "whatever the viewer does, each message is about the winter on the page" {
  set_time_limit(240s)
  var rng = random.new(each(1..=8))
  tab = open_page()
  tab.click("Fast")
  var in_spell = false, hawks = 0, refusals = 0
  for _ in 0..18 {
    shown = messages(tab)
    match Step.all[rng.below(Step.all.size)] {
      :send_hawk => if tab.is_enabled("Send a hawk") {
        tab.click("Send a hawk")
        hawks += 1
        wait(1s)
      }
      :overfeed => {
        overfeed(tab)
        refusals = 1
      }
      :let_a_second_pass => wait(1s)
      :keep_going => if in_spell {
        for label in ["Leave the spell", "Keep going"] { tab.click(label) }
        expect messages(tab) == shown
      }
      :change_winter => {
        tab.click(css("#spell-button"))
        if in_spell { tab.click("Abandon it") }
        (in_spell, hawks, refusals) = (not in_spell, 0, 0)
      }
    }

    of_hawks = messages(tab).count(message => message.starts_with("The hawk"))
    expect of_hawks <= hawks and tab.count(css(".toast")) - of_hawks <= refusals
  }
}

test "a message goes after five seconds, or when it's dismissed" {
  set_time_limit(240s)
  tab = open_page()
  wait(4s)
  tab.click("Send a hawk")
  expect becomes_true(5s, () => tells_only(tab, "The hawk"))
  wait(4750ms)
  expect tells_only(tab, "The hawk")
  wait(500ms)
  expect is_quiet(tab)

  tab.click("Send a hawk")
  expect becomes_true(5s, () => tells_only(tab, "The hawk"))
  tab.click("Dismiss")
  expect is_quiet(tab)
}

test "news that's held by the pointer stacks up no higher than three" {
  set_time_limit(240s)
  tab = open_page()
  tab.click("Fast")
  wait(2s)
  for hawk in 1..=5 {
    tab.press_in("Send a hawk", "enter")
    expect becomes_true(5s, () => tab.is_enabled("Send a hawk"))
    tab.hover(css(".toast:first-child"))
    expect messages(tab).size == min(hawk, 3)
  }
}

// ## On a phone

fn covers(tab: BrowserTab, target: Str) -> Bool {
  kept_clear = tab.bounding_boxes(target)
  tab.bounding_boxes(css(".toast")).any(message => kept_clear.any(box => box.overlaps(message)))
}

const instruments = css(".clock, .almanac, .controls")
const answers = css("dialog button:not(.toast *)")
const outcome = css(".epilogue :is(dl, button)")

fn has_newest(tab: BrowserTab, opening: Str) -> Bool {
  messages(tab) is [newest, ..] and newest.starts_with(opening)
}

// The newest message is all in the window, and no other lies over it.
fn can_be_read(tab: BrowserTab, width: Int, height: Int) -> Bool {
  boxes = tab.bounding_boxes(css(".toast"))
  newest = boxes[0]
  (newest.x >= 0.0 and newest.x + newest.width <= F64(width))
    and (newest.y >= 0.0 and newest.y + newest.height <= F64(height))
    and not boxes[1..].any(other => other.overlaps(newest))
    and not tab.overflows_horizontally(css(".toast:first-child"))
}

fn is_at_the_top(tab: BrowserTab) -> Bool { tab.bounding_box(canvas).y == 0.0 }

test "on a phone, a dawn, a hawk and a refusal can each be read, and leave Pause to be tapped" {
  set_time_limit(480s)
  (width, height) = each((320, 568), (360, 640))
  tab = open_page(window: (width, height), has_touch: true)
  if each(true, false) { tab.tap("Start a cold spell") }
  tab.tap("Fast")
  wait_for(tab, "Day 2")
  for opening in ["The night fell", "The hawk", "A pile holds"] {
    if opening == "The hawk" { tab.tap("Send a hawk") }
    if opening == "A pile holds" { overfeed(tab) }
    expect becomes_true(2s, () => has_newest(tab, opening))
    expect is_at_the_top(tab) and can_be_read(tab, width, height)
    expect not covers(tab, instruments)
  }

  tab.tap("Pause")
  paused_at = tab.texts(css(".clock"))
  wait(2s)
  expect tab.texts(css(".clock")) == paused_at and is_at_the_top(tab)

  // Those that gave way to the refusal still go by themselves.
  tab.tap(css(".toast:first-child button", text: "OK"))
  expect tells_only(tab, "The hawk")
  wait(5s)
  expect is_quiet(tab)
}

test "on a phone, upright or sideways, the last dawn's message leaves the ending clear" {
  set_time_limit(960s)
  (width, height) = each((320, 568), (360, 640), (844, 390))
  tab = open_page(window: (width, height), has_touch: true)
  tab.tap("Start a cold spell")
  tab.tap("Fast")
  while tab.count(css(".epilogue")) == 0 { wait(2s) }
  expect tells_only(tab, "The night fell") and can_be_read(tab, width, height)
  expect not covers(tab, outcome)
}

// Phones upright and sideways, some with a browser's bars showing, then tablets and screens, and
// then small windows that are no phone's.
const windows = [
  (320, 454), (320, 568), (360, 640), (390, 844), (430, 932), (568, 320), (640, 360), (667, 331),
  (760, 360), (761, 360), (844, 340), (932, 430), (768, 1024), (1024, 768), (1200, 600),
  (1280, 784), (2560, 1300), (761, 481), (761, 540), (761, 620), (900, 481), (1280, 481),
]

// A dawn, two hawks and a refusal, all within five seconds.
fn bring_four_messages(tab: BrowserTab) {
  tab.click("Fast")
  wait_for(tab, "Day 2")
  for _ in 0..2 {
    tab.click("Send a hawk")
    expect becomes_true(3s, () => tab.is_enabled("Send a hawk"))
  }

  overfeed(tab)
}

test "in any window, with the most messages that can be up, the clock and controls are clear" {
  set_time_limit(480s)
  tab = open_page(has_touch: true)
  if each(true, false) { tab.tap("Start a cold spell") }
  bring_four_messages(tab)
  expect messages(tab).size == 4
  for (width, height) in windows {
    tab.resize(width, height)
    expect has_newest(tab, "A pile holds") and can_be_read(tab, width, height)
    expect is_at_the_top(tab) and not covers(tab, instruments)
  }
}

test "in a small window, older messages give way to the controls, and to a question's buttons" {
  set_time_limit(480s)
  tab = open_page(window: (761, 481))
  tab.click("Start a cold spell")
  bring_four_messages(tab)
  expect has_newest(tab, "A pile holds") and can_be_read(tab, 761, 481)
  expect messages(tab).size == 2 and not covers(tab, instruments)

  tab.click("Leave the spell")
  for (width, height) in windows {
    tab.resize(width, height)
    expect has_newest(tab, "A pile holds") and can_be_read(tab, width, height)
    expect tab.count(answers) == 2 and not covers(tab, answers)
  }

  // They're back where there's room, and the snow under the last of them can still be touched.
  tab.click("Keep going")
  tab.resize(1366, 625)
  expect messages(tab).size == 4
  touch(tab, 900.0, 450.0)
  expect sack(tab) == 16
}

test "in any window, a message at the ending is clear of it, and of the controls above it" {
  set_time_limit(960s)
  tab = open_page(window: small_phone, has_touch: true)
  tab.tap("Start a cold spell")
  tab.tap("Fast")
  while tab.count(css(".epilogue")) == 0 { wait(2s) }
  for (width, height) in windows {
    tab.resize(width, height)
    tab.scroll_by(css("main"), 0.0, -10_000.0)
    expect is_at_the_top(tab) and not covers(tab, instruments) and not covers(tab, outcome)
    if width <= 760 {
      tab.scroll_by(css("main"), 0.0, tab.bounding_box(css(".epilogue")).y)
    }

    expect tells_only(tab, "The night fell") and can_be_read(tab, width, height)
    expect not covers(tab, outcome)
  }
}
