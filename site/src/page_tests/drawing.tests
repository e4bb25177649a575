// What the GPU draws in the field, and what the page does without one.
import test_tabs { BrowserTab, TestColor, css, wait }
import ./pixels { Area, brightness, color, is_bare, is_brown, look_after, shows, shows_seed }
import ./tabs { open_page, touch }

with test_tabs

// ## The land and the sky

test "the snow is blue under a blue sky by day, the west is red at sunset, and night is dark" {
  set_time_limit(1920s)
  tab = open_page(has_gpu: true)
  look_after(tab, 25s)
  expect tab.texts(css(".clock")) == ["Day 1 · 10:00"]
  (sky, snow) = (color(tab, 900.0, 10.0), color(tab, 480.0, 620.0))
  expect sky.b > sky.r + 50
  expect snow.b > snow.r + 20 and brightness(snow) > 180

  look_after(tab, 69s)
  west = color(tab, 900.0, 140.0)
  expect west.r > west.b + 30

  look_after(tab, 12s)
  expect brightness(color(tab, 480.0, 620.0)) < 90
}

fn is_evergreen(seen: TestColor) -> Bool { seen.g > seen.r + 15 and brightness(seen) < 80 }

test "each landmark stands in its place, and the morning sun casts its shadow to the right" {
  set_time_limit(1920s)
  tab = open_page(has_gpu: true)
  look_after(tab, 12s)
  expect shows(tab, (130, 150, 160, 170), is_evergreen)
  expect shows(tab, (100, 525, 160, 540), is_evergreen)
  expect shows(tab, (400, 210, 500, 230), is_brown)
  expect shows(tab, (760, 290, 860, 315), is_brown)
  expect shows(tab, (300, 380, 400, 420), is_brown, spacing: 3)
  expect shows(tab, (480, 520, 600, 560), is_brown, spacing: 3)
  expect shows(tab, (740, 440, 840, 480), is_brown, spacing: 3)
  expect color(tab, 260.0, 425.0).r + 20 < color(tab, 30.0, 425.0).r
}

// Says whether this pixel is brighter than the sky on each side of it, as a cloud isn't.
fn is_dot(tab: BrowserTab, x: Int, y: Int) -> Bool {
  here = brightness(color(tab, F64(x), F64(y)))
  [x - 8, x + 8].all(beside => here > brightness(color(tab, F64(beside), F64(y))) + 25)
}

// The pixels of the dots in an area.
fn dots(tab: BrowserTab, area: Area) -> List<(Int, Int)> {
  (left, top, right, bottom) = area
  var found = List<(Int, Int)>()
  for y in top..=bottom by 2 {
    for x in left..=right by 2 {
      if is_dot(tab, x, y) { found.push((x, y)) }
    }
  }

  found
}

test "snow falls in the morning" {
  set_time_limit(1920s)
  tab = open_page(has_gpu: true)
  above = (656, 74, 676, 94)
  below = (678, 118, 698, 138)
  look_after(tab, 24s)
  expect tab.texts(css(".clock")) == ["Day 1 · 10:00"]
  expect not dots(tab, above).is_empty() and dots(tab, below).is_empty()
  look_after(tab, 500ms)
  expect dots(tab, above).is_empty() and not dots(tab, below).is_empty()
}

fn open_at_night() -> BrowserTab {
  tab = open_page(has_gpu: true)
  look_after(tab, 107s)
  expect tab.texts(css(".clock")) == ["Day 1 · 23:30"]
  tab
}

test "the night has stars, which stay where they are as the snow falls past them" {
  set_time_limit(1920s)
  tab = open_at_night()
  seen = dots(tab, (690, 90, 750, 120))
  look_after(tab, 0s)
  expect seen.count(((x, y)) => is_dot(tab, x, y)) >= 4
}

fn is_aurora(seen: TestColor) -> Bool { seen.g > seen.r + 30 and seen.g > seen.b - 10 }

test "the night has an aurora, right across the sky" {
  set_time_limit(1920s)
  tab = open_at_night()
  for x in [30, 350, 660, 900] { expect shows(tab, (x, 40, x, 130), is_aurora, spacing: 2) }
}

// ## Birds, grain and the hawk

fn is_bird(seen: TestColor) -> Bool { seen.r > 170 and seen.g > 135 and seen.b < 70 }

fn is_early_track(seen: TestColor) -> Bool { seen.r < 110 and seen.b > 180 }
fn is_late_track(seen: TestColor) -> Bool { seen.r > 190 and seen.g < 130 }

const spruce = (60, 200, 230, 310)
const under_the_holly = (30, 540, 280, 620)
const stubble = (400, 480, 660, 620)

test "birds and their tracks go from the hedges to the open, and the night clears the snow" {
  set_time_limit(1920s)
  tab = open_page(has_gpu: true)
  look_after(tab, 8s)
  expect shows(tab, under_the_holly, is_bird)
  expect shows(tab, under_the_holly, is_early_track, spacing: 3)
  look_after(tab, 70s)
  expect shows(tab, stubble, is_bird)
  look_after(tab, 21s)
  expect shows(tab, spruce, is_bird)
  expect not shows(tab, stubble, is_bird, spacing: 10)
  expect shows(tab, stubble, is_late_track, spacing: 10)
  look_after(tab, 17s)
  expect not shows(tab, stubble, is_late_track, spacing: 10)
}

// Just above two of the perches in the spruce.
const over_pip = (140, 48, 148, 56)
const over_lichen = (177, 267, 185, 275)

// Nothing else on the ground is pure white.
fn is_marker(seen: TestColor) -> Bool { min(seen.r, min(seen.g, seen.b)) > 252 }

test "the marker is over the followed bird alone, and goes where it goes" {
  set_time_limit(1920s)
  tab = open_page(start: :paused, has_gpu: true)
  look_after(tab, 0s)
  expect shows(tab, over_pip, is_marker, spacing: 4)
  expect not shows(tab, over_lichen, is_marker, spacing: 4)

  tab.click("Lichen")
  look_after(tab, 0s)
  expect shows(tab, over_lichen, is_marker, spacing: 4)
  expect not shows(tab, over_pip, is_marker, spacing: 4)

  tab.click("Pip")
  tab.click("Play")
  wait(8s)
  tab.click("Pause")
  look_after(tab, 0s)
  expect tab.has_text(css(".doing"), "Hawthorn hedge.")
  expect shows(tab, (300, 210, 630, 290), is_marker)
  expect not shows(tab, over_pip, is_marker, spacing: 4)
}

test "in a wide window, the bird at the top of the spruce is still in the picture" {
  set_time_limit(1920s)
  tab = open_page(start: :paused, has_gpu: true)
  tab.resize(1600, 560)
  look_after(tab, 0s)
  expect shows(tab, (192, 0, 192, 60), is_marker, spacing: 2)
}

test "grain flies above a handful, and then comes down" {
  set_time_limit(1920s)
  tab = open_page(start: :paused, has_gpu: true)
  over_the_pile = (790, 544, 810, 564)
  touch(tab, 800.0, 600.0)
  look_after(tab, 0s)
  expect shows_seed(tab, over_the_pile, spacing: 1)
  tab.click("Play")
  look_after(tab, 1s)
  expect is_bare(tab, over_the_pile, spacing: 1)
}

fn is_hawk(seen: TestColor) -> Bool { is_brown(seen) and brightness(seen) < 100 }

test "a hawk crosses the sky, and the page says how its stoop ended" {
  set_time_limit(1920s)
  tab = open_page(has_gpu: true)
  look_after(tab, 24s)
  left = (200, 60, 330, 170)
  right = (630, 60, 760, 170)
  expect not (shows(tab, left, is_hawk, spacing: 10) or shows(tab, right, is_hawk, spacing: 10))
  tab.click("Send a hawk")
  look_after(tab, 750ms)
  expect shows(tab, left, is_hawk, spacing: 10) or shows(tab, right, is_hawk, spacing: 10)
  expect tab.is_disabled("Send a hawk")
  wait(2s)
  expect tab.has_text(css(".toast"), "got away.")
}

// ## Without a GPU

test "a browser with no GPU is told so" {
  tab = open_page()
  wait(100ms)
  expect tab.is_visible("This page needs WebGPU to draw the field.")
}

test "the winter goes on while the GPU is away, and is drawn again when it's back" {
  set_time_limit(1920s)
  notice = "This page needs WebGPU to draw the field."
  tab = open_page(has_gpu: true)
  look_after(tab, 1s)
  expect not tab.is_visible(notice)
  expect is_bare(tab, (790, 595, 810, 605))

  tab.lose_gpu(missing_for: 5s)
  wait(3s)
  expect tab.is_visible(notice)
  touch(tab, 800.0, 600.0)

  look_after(tab, 5s)
  expect not tab.is_visible(notice)
  expect tab.texts(css(".clock")) == ["Day 1 · 08:45"]
  expect shows(tab, (130, 150, 160, 170), is_evergreen)
  expect shows_seed(tab, (790, 595, 810, 605))
}
