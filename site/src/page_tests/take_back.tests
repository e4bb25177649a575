// Taking back a handful, as the page shows it. The meals in each pile are counted in
// scene/world/seed.tests.
import test_tabs { BrowserTab, css, wait }
import ./pixels { is_bare, look_after, shows_seed }
import ./tabs { canvas, open_page, read_journal, sack, small_phone, touch, wait_for }

with test_tabs

const button = "Take it back"

fn is_refused(tab: BrowserTab) -> Bool { tab.count(css(".toast[data-kind=warning]")) == 1 }

// Plays on, and returns the handfuls and the meals of seed in Day 1's line.
fn first_line(tab: BrowserTab) -> List<Text> {
  tab.click("Fast")
  wait_for(tab, "Day 2")
  read_journal(tab)[0][3..5]
}

test "a handful that's taken back leaves bare snow, a full sack and nothing in the journal" {
  set_time_limit(1920s)
  tab = open_page(start: :paused_in_a_spell, has_gpu: true)
  expect tab.is_disabled(button)

  // The pile, and the grain that hangs over it while the page is paused.
  places = [(790, 595, 810, 605), (790, 544, 810, 564)]
  touch(tab, 800.0, 600.0)
  look_after(tab, 0s)
  expect places.all(area => shows_seed(tab, area, spacing: 1))
  expect sack(tab) == 19

  tab.click(button)
  look_after(tab, 0s)
  expect places.all(area => is_bare(tab, area, spacing: 1))
  expect sack(tab) == 20 and tab.is_disabled(button)
  expect first_line(tab) == ["0", "0"]
}

test "a full pile's last handful is taken back after a refusal, which goes, and it lands again" {
  set_time_limit(240s)
  tab = open_page(start: :paused_in_a_spell)
  for _ in 0..4 { touch(tab, 100.0, 620.0) }
  expect sack(tab) == 17 and is_refused(tab)
  tab.click(button)
  expect sack(tab) == 18 and tab.is_disabled(button) and not is_refused(tab)
  touch(tab, 100.0, 620.0)
  expect sack(tab) == 17 and tab.is_enabled(button) and not is_refused(tab)
  touch(tab, 100.0, 620.0)
  expect is_refused(tab)
}

test "in the endless winter, taking back the eighth pile makes room for the ninth" {
  set_time_limit(240s)
  tab = open_page(start: :paused)
  expect tab.is_disabled(button)
  for pile in 1..=8 { touch(tab, 100.0 * F64(pile), 680.0) }
  touch(tab, 700.0, 400.0)
  expect is_refused(tab)
  tab.click(button)
  touch(tab, 700.0, 400.0)
  expect not is_refused(tab) and first_line(tab)[0] == "8"
}

test "an empty sack gets its last handful back, which can make an eighth pile" {
  set_time_limit(240s)
  tab = open_page(start: :paused_in_a_spell)
  for handful in 0..21 { touch(tab, 100.0 * F64(1 + handful / 3), 620.0) }
  expect sack(tab) == 0 and is_refused(tab)
  tab.click(button)
  expect sack(tab) == 1 and not is_refused(tab)
  touch(tab, 800.0, 620.0)
  expect sack(tab) == 0 and not is_refused(tab)
}

test "the keyboard takes back a handful at night, and the focus moves to Scatter seed" {
  set_time_limit(240s)
  tab = open_page()
  tab.click("Start a cold spell")
  wait_for(tab, "Day 1 · 17:")
  tab.press_in(canvas, "enter")
  for _ in 0..2 { tab.press("tab") }
  expect tab.is_focused(button) and sack(tab) == 19
  tab.press(each("enter", "space"))
  expect tab.is_focused("Scatter seed") and sack(tab) == 20
  expect first_line(tab) == ["0", "0"]
}

test "a second Enter after taking a handful back scatters another" {
  set_time_limit(240s)
  tab = open_page(start: :paused_in_a_spell)
  touch(tab, 800.0, 600.0)
  tab.press_in(button, "enter")
  expect sack(tab) == 20
  tab.press("enter")
  expect sack(tab) == 19 and tab.is_enabled(button)
}

// Follows each bird in turn, and returns what the notebook says of its fat and its place.
fn read_flock(tab: BrowserTab) -> List<List<Text>> {
  tab.texts(css(".flock button")).map(name => {
    tab.click(name)
    tab.texts(css(".notebook h2, .doing"))
  })
}

test "taking back a pile that a bird has chosen changes no bird's fat, and none eats from it" {
  set_time_limit(480s)
  tab = open_page()
  tab.click("Start a cold spell")
  wait_for(tab, "Day 1 · 11:00")
  touch(tab, 150.0, 540.0)
  wait(1s)
  tab.click("Pause")
  before = read_flock(tab)
  expect before.any(page => page[1].starts_with("Your seed."))
  tab.click(button)
  expect read_flock(tab) == before

  tab.click("Play")
  wait(3s)
  expect not read_flock(tab).any(page => page[1].starts_with("Your seed."))
  expect first_line(tab) == ["0", "0"]
}

test "the button is disabled once the birds have eaten from a pile of one handful" {
  set_time_limit(240s)
  tab = open_page()
  tab.click("Start a cold spell")
  wait_for(tab, "Day 1 · 11:00")
  touch(tab, 150.0, 540.0)
  expect tab.is_enabled(button)
  wait(4s)
  expect tab.is_disabled(button) and sack(tab) == 19
  expect first_line(tab) == ["1", "20"]
}

test "there's no handful to take back when a spell or a winter begins, or at the ending" {
  set_time_limit(960s)
  tab = open_page()
  tab.click("Scatter seed")
  expect tab.is_enabled(button)
  tab.click("Start a cold spell")
  expect tab.is_disabled(button) and sack(tab) == 20

  tab.click("Fast")
  wait_for(tab, "Day 5 · 22:")
  tab.click("Scatter seed")
  expect tab.is_enabled(button)
  wait_for(tab, "Day 6")
  expect tab.is_visible("Spell 1 is over") and tab.is_disabled(button)
  expect sack(tab) == 19 and tab.texts(css(".epilogue dd"))[3] == "19"

  tab.click("Try spell 1 again")
  tab.click("Scatter seed")
  for label in ["Leave the spell", "Abandon it"] { tab.click(label) }
  expect tab.is_disabled(button)
}

test "on a small phone, every control is in sight under the field, and a tap takes a handful back" {
  set_time_limit(240s)
  tab = open_page(window: small_phone, has_touch: true)
  if each(true, false) { tab.tap("Start a cold spell") }
  tab.tap(canvas)
  tab.tap(button)
  expect tab.is_disabled(button) and tab.is_focused("Scatter seed")

  field = tab.bounding_box(canvas)
  expect field.y == 0.0 and field.height >= 568.0 * 0.45
  controls = tab.bounding_boxes(css(".controls :is(button, input)"))
  expect controls.size == 8 and controls[0].y == controls[1].y
  for box in controls {
    expect box.x >= 0.0 and box.x + box.width <= 320.0
    expect box.y >= field.height and box.y + box.height <= 568.0
  }

  expect first_line(tab) == ["0", "0"]
}
