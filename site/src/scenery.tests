// The parts of the picture that are only for show. Each has a test that needs none of the others.
import test_tabs { BrowserTab, TestColor, css, wait }
import ./tabs { brightness, color, look_after, open_field, shows, touch }

with test_tabs

// Says whether this pixel is brighter than the sky on each side of it, as a cloud isn't.
fn is_dot(tab: BrowserTab, x: Int, y: Int) -> Bool {
  here = brightness(color(tab, F64(x), F64(y)))
  [x - 8, x + 8].all(beside => here > brightness(color(tab, F64(beside), F64(y))) + 25)
}

// The pixels of the dots in a box, which is given by its left, top, right and bottom.
fn dots(tab: BrowserTab, box: (Int, Int, Int, Int)) -> List<(Int, Int)> {
  (left, top, right, bottom) = box
  var found = List<(Int, Int)>()
  for y in top..=bottom by 2 {
    for x in left..=right by 2 {
      if is_dot(tab, x, y) { found.push((x, y)) }
    }
  }

  found
}

test "snow falls in the morning" {
  set_time_limit(1920s)
  tab = open_field()
  above = (656, 74, 676, 94)
  below = (678, 118, 698, 138)
  look_after(tab, 24s)
  expect tab.texts(css(".clock")) == ["Day 1 · 10:00"]
  expect not dots(tab, above).is_empty() and dots(tab, below).is_empty()
  look_after(tab, 500ms)
  expect dots(tab, above).is_empty() and not dots(tab, below).is_empty()
}

fn is_grain(seen: TestColor) -> Bool { seen.r > seen.b + 80 }

test "grain flies above a handful, and then comes down" {
  set_time_limit(1920s)
  tab = open_field()
  over_the_pile = (790, 544, 810, 564)
  tab.click("Pause")
  touch(tab, 800.0, 600.0)
  look_after(tab, 0s)
  expect shows(tab, over_the_pile, is_grain, spacing: 1)
  tab.click("Play")
  look_after(tab, 1s)
  expect not shows(tab, over_the_pile, is_grain, spacing: 1)
}

fn open_at_night() -> BrowserTab {
  tab = open_field()
  look_after(tab, 107s)
  expect tab.texts(css(".clock")) == ["Day 1 · 23:30"]
  tab
}

test "the night has stars, which stay where they are as the snow falls past them" {
  set_time_limit(1920s)
  tab = open_at_night()
  seen = dots(tab, (690, 90, 750, 120))
  look_after(tab, 0s)
  expect seen.count(((x, y)) => is_dot(tab, x, y)) >= 4
}

fn is_aurora(seen: TestColor) -> Bool { seen.g > seen.r + 30 and seen.g > seen.b - 10 }

test "the night has an aurora, right across the sky" {
  set_time_limit(1920s)
  tab = open_at_night()
  for x in [30, 350, 660, 900] { expect shows(tab, (x, 40, x, 130), is_aurora, spacing: 2) }
}
