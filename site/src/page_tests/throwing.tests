// Throwing seed: what throws a handful, where it lands, and when it's refused.
import random
import test_tabs { BrowserTab, TestColor, css, wait }
import ./pixels { Area, color, is_bare, look_after, shows_seed }
import ./tabs {
  canvas, empty_sack, is_quiet, open_page, sack, says_only, small_phone, tap, too_full, too_many,
  touch,
}

with test_tabs

// It has a GPU so that no notice lies over its small field.
fn open_phone_in_a_spell() -> BrowserTab {
  open_page(start: :paused_in_a_spell, window: small_phone, has_touch: true, has_gpu: true)
}

// ## Clicks, taps and keys

test "seed lands where the snow is touched" {
  set_time_limit(1920s)
  tab = open_page(has_gpu: true)
  look_after(tab, 1s)
  expect is_bare(tab, (790, 595, 810, 605))
  touch(tab, 800.0, 600.0)
  look_after(tab, 1s)
  expect shows_seed(tab, (790, 595, 810, 605))
}

fn around(x: Int, y: Int) -> Area { (x - 10, y - 4, x + 10, y + 4) }

test "a tap scatters seed, but a right click doesn't, nor does a drag that ends on the snow" {
  set_time_limit(1920s)
  tab = open_page(start: :paused, has_gpu: true)
  tap(tab, 400.0, 660.0)

  tab.point_at(canvas, 500.0, 660.0)
  tab.right_click(canvas)
  for (start, x) in [("Send a hawk", 600.0), (css("h1"), 700.0)] {
    tab.hover(start)
    tab.pointer_down()
    tab.point_at(canvas, x, 660.0)
    tab.pointer_up()
  }

  look_after(tab, 0s)
  expect shows_seed(tab, around(400, 660))
  for x in [500, 600, 700] { expect is_bare(tab, around(x, 660)) }
}

test "the keyboard alone can put seed in a chosen place, which a ring marks" {
  set_time_limit(1920s)
  tab = open_page(has_gpu: true)
  expect not tab.is_visible(css(".aim"))
  tab.press("tab")

  // The ring stops short of the right edge, and then takes three steps back.
  for (key, times) in [("right", 12), ("left", 3), ("down", 7), ("up", 1)] {
    for _ in 0..times { tab.press(key) }
  }

  tab.press("enter")
  look_after(tab, 0s)
  expect shows_seed(tab, around(768, 648))
  ring = tab.bounding_box(css(".aim"))
  expect (ring.x + ring.width / 2.0, ring.y + ring.height / 2.0) == (768.0, 648.0)

  tab.press("tab")
  expect tab.is_focused("Scatter seed") and not tab.is_visible(css(".aim"))
}

// The middle of the keyboard's ring, in percent of the field's width and height.
fn ring_place(tab: BrowserTab) -> (F64, F64) {
  (ring, field) = (tab.bounding_box(css(".aim")), tab.bounding_box(canvas))
  (across, down) = (ring.x + ring.width / 2.0, ring.y + ring.height / 2.0)
  ((100.0 * across / field.width).round(), (100.0 * down / field.height).round())
}

test "the ring stays over the snow, the space bar throws, and a key with Ctrl or Alt does nothing" {
  set_time_limit(240s)
  tab = open_page(start: :paused_in_a_spell)
  tab.focus(canvas)
  for key in ["left", "down"] {
    for _ in 0..20 { tab.press(key) }
  }

  expect ring_place(tab) == (5.0, 95.0)
  for key in ["ctrl+enter", "alt+enter"] { tab.press(key) }
  expect sack(tab) == 20
  tab.press("space")
  expect sack(tab) == 19

  for _ in 0..20 { tab.press("up") }
  expect ring_place(tab) == (5.0, 30.0)
  tab.press("ctrl+right")
  expect ring_place(tab) == (5.0, 30.0)
}

test "a double click throws twice, a held Enter keeps throwing, and a touch on the sky lands" {
  set_time_limit(240s)
  tab = open_page(start: :paused_in_a_spell)
  tab.point_at(canvas, 500.0, 600.0)
  tab.double_click(canvas)
  expect sack(tab) == 18
  tab.key_down("enter")
  tab.key_repeat("enter")
  tab.key_up("enter")
  expect sack(tab) == 16
  touch(tab, 600.0, 60.0)
  expect sack(tab) == 15 and is_quiet(tab)
}

// ## Drags

// Presses the mouse at the first point, and lets go at the last.
fn drag(tab: BrowserTab, path: [(F64, F64)]) {
  for i, (x, y) in path {
    tab.point_at(canvas, x, y)
    if i == 0 { tab.pointer_down() }
  }

  tab.pointer_up()
}

test "a drag throws nothing and gets no message, even if it comes back, but a wobble is a touch" {
  set_time_limit(240s)
  tab = open_page(start: :paused_in_a_spell)
  drag(tab, [(300.0, 500.0), (700.0, 400.0)])
  drag(tab, [(700.0, 400.0), (600.0, 400.0), (700.0, 400.0)])
  expect sack(tab) == 20 and is_quiet(tab) and tab.is_disabled("Take it back")

  drag(tab, [(500.0, 500.0), (504.0, 503.0)])
  expect sack(tab) == 19
  for _ in 0..3 { touch(tab, 504.0, 503.0) }
  expect sack(tab) == 17 and says_only(tab, too_full)
}

fn slide(tab: BrowserTab, path: [(F64, F64)]) {
  for i, (x, y) in path {
    if i == 0 { tab.finger_down(canvas, x, y) } else { tab.finger_move(canvas, x, y) }
  }

  tab.finger_up()
}

test "by mouse or finger, a press throws a handful just if it never strays more than 10 pixels" {
  set_time_limit(480s)
  tab = open_page(start: :paused, has_touch: true)
  is_finger = each(false, true)
  var rng = random.new(1)
  var wanders: List<List<(Int, Int)>> = [
    [(6, 8)],
    [(0, 11)],
    [(-10, 0), (10, 0)],
    [(6, 0), (12, 0)],
    [(8, 8), (0, 0)],
  ]
  for _ in 0..30 {
    wanders.push(List.filled_by(rng.between(1, 3), _ => (rng.between(-10, 10), rng.between(-9, 9))))
  }

  for wander in wanders {
    path = [(500.0, 500.0)] + wander.map(((x, y)) => (F64(500 + x), F64(500 + y)))
    if is_finger { slide(tab, path) } else { drag(tab, path) }
    is_touch = wander.all(((x, y)) => x * x + y * y <= 100)
    expect tab.is_enabled("Take it back") == is_touch and is_quiet(tab)
    if is_touch { tab.click("Take it back") }
  }
}

test "a drag off the field and back, or onto a full pile, gets no message, and holds nothing up" {
  set_time_limit(240s)
  tab = open_page(start: :paused_in_a_spell)
  for _ in 0..3 { touch(tab, 955.0, 600.0) }
  drag(tab, [(700.0, 600.0), (955.0, 600.0)])
  tab.pointer_down()
  tab.hover(css("h1"))
  tab.point_at(canvas, 955.0, 600.0)
  tab.pointer_up()
  expect sack(tab) == 17 and is_quiet(tab)

  tab.press_in(canvas, "enter")
  expect sack(tab) == 16

  // This is how a screen reader clicks.
  tab.fire_event(canvas, "click")
  expect sack(tab) == 15
}

test "a finger scrolls the page from the field, and throws nothing" {
  set_time_limit(960s)
  tab = open_phone_in_a_spell()
  slide(tab, [(160.0, 260.0), (160.0, 230.0), (160.0, 160.0), (160.0, 150.0)])
  wait(1s)
  expect tab.bounding_box(canvas).y < -50.0 and sack(tab) == 20 and is_quiet(tab)
  tab.fire_event(canvas, "click")
  expect sack(tab) == 19
}

// ## The spruce

// The colors across the tree and down it, through the place that the test clicks.
fn boughs(tab: BrowserTab) -> List<TestColor> {
  List.filled_by(30, i => color(tab, F64(115 + 2 * i), 200.0))
    + List.filled_by(50, i => color(tab, 145.0, F64(100 + 4 * i)))
}

test "seed that's thrown at the spruce falls to the foot of its trunk, and none stays on the boughs" {
  set_time_limit(1920s)
  tab = open_page(start: :paused_in_a_spell, has_gpu: true)
  foot = (130, 335, 160, 350)
  look_after(tab, 0s)
  bare = boughs(tab)
  expect is_bare(tab, foot, spacing: 3)

  for _ in 0..3 { touch(tab, 145.0, 200.0) }
  look_after(tab, 0s)
  expect boughs(tab) == bare and shows_seed(tab, foot, spacing: 3)
  expect sack(tab) == 17 and is_quiet(tab)
  touch(tab, 145.0, 100.0)
  expect sack(tab) == 17 and says_only(tab, too_full)
}

test "on a phone, two taps on the spruce make one pile of 40 at its foot" {
  set_time_limit(960s)
  tab = open_phone_in_a_spell()
  for _ in 0..2 { tap(tab, 48.0, 100.0) }
  expect sack(tab) == 18

  // The trunk stands 48% of the way down the picture.
  foot = tab.bounding_box(canvas).height * 0.52
  tap(tab, 48.0, foot)
  expect sack(tab) == 17 and is_quiet(tab)
  tap(tab, 48.0, foot)
  expect sack(tab) == 17 and says_only(tab, too_full)
}

test "the keyboard's handful falls from the spruce too, going by the picture in this window" {
  set_time_limit(960s)
  tab = open_phone_in_a_spell()
  (width, is_on_the_tree) = each((390, true), (2200, false))
  tab.resize(width, 784)
  tab.focus(canvas)
  for (key, times) in [("left", 5), ("up", 4), ("enter", 3)] {
    for _ in 0..times { tab.press(key) }
  }

  // That was a quarter of the way across, and this is the foot of the trunk.
  field = tab.bounding_box(canvas)
  tap(tab, field.width * 0.15, field.height * 0.52)
  expect if is_on_the_tree { says_only(tab, too_full) } else { is_quiet(tab) }
  expect sack(tab) == 16 + Int(is_on_the_tree)
}

// ## A pile's reach

test "on a phone with eight piles, a tap on the seed of one tops it up" {
  set_time_limit(960s)
  tab = open_phone_in_a_spell()
  for pile in 1..=8 { tap(tab, 35.0 * F64(pile), 265.0) }
  for x in [175.0, 182.0] { tap(tab, x, 265.0) }
  expect sack(tab) == 10 and is_quiet(tab)
  tap(tab, 175.0, 265.0)
  expect sack(tab) == 10 and says_only(tab, too_full)
}

test "a click inside a full pile is refused, and one clear of it makes another" {
  set_time_limit(240s)
  tab = open_page(start: :paused_in_a_spell)
  for _ in 0..3 { touch(tab, 800.0, 600.0) }
  for x in [820.0, 780.0] {
    touch(tab, x, 600.0)
    expect sack(tab) == 17 and says_only(tab, too_full)
  }

  tab.click("Take it back")
  expect sack(tab) == 18

  // The first pile still has room for just one more.
  for x in [700.0, 800.0] { touch(tab, x, 600.0) }
  expect sack(tab) == 16 and is_quiet(tab)
  touch(tab, 800.0, 600.0)
  expect sack(tab) == 16 and says_only(tab, too_full)
}

test "a click within reach of two piles goes to the one whose middle is nearer" {
  set_time_limit(240s)
  tab = open_page(start: :paused_in_a_spell)
  for x in [760.0, 830.0, 760.0, 760.0, 830.0] { touch(tab, x, 600.0) }
  expect sack(tab) == 15
  touch(tab, 802.0, 600.0)
  expect sack(tab) == 14 and is_quiet(tab)
  for x in [830.0, 760.0] {
    touch(tab, x, 600.0)
    expect sack(tab) == 14 and says_only(tab, too_full)
  }
}

// ## Refusals

test "a ninth pile is refused with one message, by a touch, the keyboard or the button" {
  set_time_limit(240s)
  tab = open_page(start: :paused)
  for pile in 1..=8 { touch(tab, 100.0 * F64(pile), 680.0) }
  expect is_quiet(tab)

  touch(tab, 700.0, 400.0)
  expect says_only(tab, too_many)
  wait(15s)
  expect is_quiet(tab)
  tab.press_in(canvas, "enter")
  expect says_only(tab, too_many)
  wait(15s)
  for _ in 0..3 { tab.click("Scatter seed") }
  expect says_only(tab, too_many)

  // A handful that's taken puts the message away.
  touch(tab, 100.0, 680.0)
  expect is_quiet(tab)
}

test "the button makes eight piles, and is then refused until a handful lands on one of them" {
  set_time_limit(240s)
  tab = open_page(start: :paused_in_a_spell)
  for _ in 0..8 { tab.click("Scatter seed") }
  expect sack(tab) == 12 and is_quiet(tab)
  for _ in 0..3 {
    tab.click("Scatter seed")
    expect sack(tab) == 12 and says_only(tab, too_many)
  }

  tab.click("Scatter seed")
  expect sack(tab) == 11 and is_quiet(tab)
}

test "a spell's empty sack refuses with one message of its own, ahead of the other two limits" {
  set_time_limit(240s)
  tab = open_page(start: :paused_in_a_spell)
  for handful in 0..18 { touch(tab, 100.0 * F64(1 + handful / 3), 620.0) }
  touch(tab, 100.0, 620.0)
  expect says_only(tab, too_full) and sack(tab) == 2
  for x in [700.0, 800.0] { touch(tab, x, 620.0) }
  expect is_quiet(tab) and sack(tab) == 0

  // These are bare snow, a full pile and a pile of 20.
  for (x, y) in [(700.0, 400.0), (100.0, 620.0), (800.0, 620.0)] {
    touch(tab, x, y)
    expect says_only(tab, empty_sack)
    wait(15s)
    expect is_quiet(tab)
  }

  tab.press_in(canvas, "enter")
  expect says_only(tab, empty_sack)
  wait(15s)
  for _ in 0..3 { tab.click("Scatter seed") }
  expect says_only(tab, empty_sack)

  // The message doesn't follow the viewer into a winter that has no sack.
  tab.click("Leave the spell")
  tab.click("Abandon it")
  for handful in 0..18 { touch(tab, 100.0 * F64(1 + handful / 3), 620.0) }
  for x in [700.0, 800.0, 800.0] {
    touch(tab, x, 620.0)
    expect is_quiet(tab)
  }
}

test "five handfuls too many for a pile leave one message, which gives way to another limit's" {
  set_time_limit(240s)
  tab = open_page(start: :paused)
  for _ in 0..3 { touch(tab, 100.0, 680.0) }
  expect is_quiet(tab)
  for _ in 0..5 {
    touch(tab, 100.0, 680.0)
    expect says_only(tab, too_full)
  }

  for pile in 2..=8 { touch(tab, 100.0 * F64(pile), 680.0) }
  touch(tab, 100.0, 680.0)
  touch(tab, 700.0, 400.0)
  expect says_only(tab, too_many)
}
