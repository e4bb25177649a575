// The parts of the picture that are only for show. Each has a test that needs none of the others.
import test_tabs { BrowserTab, TestColor, css, wait }
import ./pixels { Area, brightness, color, is_bare, look_after, shows, shows_seed }
import ./tabs { open_page, touch }

with test_tabs

// Says whether this pixel is brighter than the sky on each side of it, as a cloud isn't.
fn is_dot(tab: BrowserTab, x: Int, y: Int) -> Bool {
  here = brightness(color(tab, F64(x), F64(y)))
  [x - 8, x + 8].all(beside => here > brightness(color(tab, F64(beside), F64(y))) + 25)
}

// The pixels of the dots in an area.
fn dots(tab: BrowserTab, area: Area) -> List<(Int, Int)> {
  (left, top, right, bottom) = area
  var found = List<(Int, Int)>()
  for y in top..=bottom by 2 {
    for x in left..=right by 2 {
      if is_dot(tab, x, y) { found.push((x, y)) }
    }
  }

  found
}

test "snow falls in the morning" {
  set_time_limit(1920s)
  tab = open_page(has_gpu: true)
  above = (656, 74, 676, 94)
  below = (678, 118, 698, 138)
  look_after(tab, 24s)
  expect tab.texts(css(".clock")) == ["Day 1 · 10:00"]
  expect not dots(tab, above).is_empty() and dots(tab, below).is_empty()
  look_after(tab, 500ms)
  expect dots(tab, above).is_empty() and not dots(tab, below).is_empty()
}

test "grain flies above a handful, and then comes down" {
  set_time_limit(1920s)
  tab = open_page(start: :paused, has_gpu: true)
  over_the_pile = (790, 544, 810, 564)
  touch(tab, 800.0, 600.0)
  look_after(tab, 0s)
  expect shows_seed(tab, over_the_pile, spacing: 1)
  tab.click("Play")
  look_after(tab, 1s)
  expect is_bare(tab, over_the_pile, spacing: 1)
}

fn open_at_night() -> BrowserTab {
  tab = open_page(has_gpu: true)
  look_after(tab, 107s)
  expect tab.texts(css(".clock")) == ["Day 1 · 23:30"]
  tab
}

test "the night has stars, which stay where they are as the snow falls past them" {
  set_time_limit(1920s)
  tab = open_at_night()
  seen = dots(tab, (690, 90, 750, 120))
  look_after(tab, 0s)
  expect seen.count(((x, y)) => is_dot(tab, x, y)) >= 4
}

fn is_aurora(seen: TestColor) -> Bool { seen.g > seen.r + 30 and seen.g > seen.b - 10 }

test "the night has an aurora, right across the sky" {
  set_time_limit(1920s)
  tab = open_at_night()
  for x in [30, 350, 660, 900] { expect shows(tab, (x, 40, x, 130), is_aurora, spacing: 2) }
}
