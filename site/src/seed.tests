// What the page does with a handful that it can't take.
import test_tabs { wait }
import ./tabs {
  canvas, empty_sack, is_quiet, open_page, sack, says_only, too_full, too_many, touch,
}

with test_tabs

test "a ninth pile is refused with one message, by a touch, the keyboard or the button" {
  set_time_limit(240s)
  tab = open_page(start: :paused)
  for pile in 1..=8 { touch(tab, 100.0 * F64(pile), 680.0) }
  expect is_quiet(tab)

  touch(tab, 700.0, 400.0)
  expect says_only(tab, too_many)
  wait(15s)
  expect is_quiet(tab)
  tab.press_in(canvas, "enter")
  expect says_only(tab, too_many)
  wait(15s)
  for _ in 0..3 { tab.click("Scatter seed") }
  expect says_only(tab, too_many)

  // A handful that's taken puts the message away.
  touch(tab, 100.0, 680.0)
  expect is_quiet(tab)
}

test "a spell's empty sack refuses with one message of its own, ahead of the other two limits" {
  set_time_limit(240s)
  tab = open_page(start: :paused_in_a_spell)
  for handful in 0..18 { touch(tab, 100.0 * F64(1 + handful / 3), 620.0) }
  touch(tab, 100.0, 620.0)
  expect says_only(tab, too_full) and sack(tab) == 2
  for x in [700.0, 800.0] { touch(tab, x, 620.0) }
  expect is_quiet(tab) and sack(tab) == 0

  // These are bare snow, a full pile and a pile of 20.
  for (x, y) in [(700.0, 400.0), (100.0, 620.0), (800.0, 620.0)] {
    touch(tab, x, y)
    expect says_only(tab, empty_sack)
    wait(15s)
    expect is_quiet(tab)
  }

  tab.press_in(canvas, "enter")
  expect says_only(tab, empty_sack)
  wait(15s)
  for _ in 0..3 { tab.click("Scatter seed") }
  expect says_only(tab, empty_sack)

  // The message doesn't follow the viewer into a winter that has no sack.
  tab.click("Leave the spell")
  tab.click("Abandon it")
  for handful in 0..18 { touch(tab, 100.0 * F64(1 + handful / 3), 620.0) }
  for x in [700.0, 800.0, 800.0] {
    touch(tab, x, 620.0)
    expect is_quiet(tab)
  }
}

test "five handfuls too many for a pile leave one message, which gives way to another limit's" {
  set_time_limit(240s)
  tab = open_page(start: :paused)
  for _ in 0..3 { touch(tab, 100.0, 680.0) }
  expect is_quiet(tab)
  for _ in 0..5 {
    touch(tab, 100.0, 680.0)
    expect says_only(tab, too_full)
  }

  for pile in 2..=8 { touch(tab, 100.0 * F64(pile), 680.0) }
  touch(tab, 100.0, 680.0)
  touch(tab, 700.0, 400.0)
  expect says_only(tab, too_many)
}
