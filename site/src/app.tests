import test_tabs { BrowserTab, TestColor, css, wait }
import ./rules/plan { Plan }
import ./rules/winter { Winter }
import ./pixels { Area, brightness, color, is_bare, is_brown, look_after, shows, shows_seed }
import ./tabs { canvas, open_page, read_journal, tap, touch, wait_for }

with test_tabs

test "the snow is blue under a blue sky by day, the west is red at sunset, and night is dark" {
  set_time_limit(1920s)
  tab = open_page(has_gpu: true)
  look_after(tab, 25s)
  expect tab.texts(css(".clock")) == ["Day 1 · 10:00"]
  (sky, snow) = (color(tab, 900.0, 10.0), color(tab, 480.0, 620.0))
  expect sky.b > sky.r + 50
  expect snow.b > snow.r + 20 and brightness(snow) > 180

  look_after(tab, 69s)
  west = color(tab, 900.0, 140.0)
  expect west.r > west.b + 30

  look_after(tab, 12s)
  expect brightness(color(tab, 480.0, 620.0)) < 90
}

test "a browser with no GPU is told so" {
  tab = open_page()
  wait(100ms)
  expect tab.is_visible("This page needs WebGPU to draw the field.")
}

fn is_evergreen(seen: TestColor) -> Bool { seen.g > seen.r + 15 and brightness(seen) < 80 }

test "each landmark stands in its place, and the morning sun casts its shadow to the right" {
  set_time_limit(1920s)
  tab = open_page(has_gpu: true)
  look_after(tab, 12s)
  expect shows(tab, (130, 150, 160, 170), is_evergreen)
  expect shows(tab, (100, 525, 160, 540), is_evergreen)
  expect shows(tab, (400, 210, 500, 230), is_brown)
  expect shows(tab, (760, 290, 860, 315), is_brown)
  expect shows(tab, (300, 380, 400, 420), is_brown, spacing: 3)
  expect shows(tab, (480, 520, 600, 560), is_brown, spacing: 3)
  expect shows(tab, (740, 440, 840, 480), is_brown, spacing: 3)
  expect color(tab, 260.0, 425.0).r + 20 < color(tab, 30.0, 425.0).r
}

fn is_bird(seen: TestColor) -> Bool { seen.r > 170 and seen.g > 135 and seen.b < 70 }

fn is_early_track(seen: TestColor) -> Bool { seen.r < 110 and seen.b > 180 }
fn is_late_track(seen: TestColor) -> Bool { seen.r > 190 and seen.g < 130 }

const spruce = (60, 200, 230, 310)
const under_the_holly = (30, 540, 280, 620)
const stubble = (400, 480, 660, 620)

test "birds and their tracks go from the hedges to the open, and the night clears the snow" {
  set_time_limit(1920s)
  tab = open_page(has_gpu: true)
  look_after(tab, 8s)
  expect shows(tab, under_the_holly, is_bird)
  expect shows(tab, under_the_holly, is_early_track, spacing: 3)
  look_after(tab, 70s)
  expect shows(tab, stubble, is_bird)
  look_after(tab, 21s)
  expect shows(tab, spruce, is_bird)
  expect not shows(tab, stubble, is_bird, spacing: 10)
  expect shows(tab, stubble, is_late_track, spacing: 10)
  look_after(tab, 17s)
  expect not shows(tab, stubble, is_late_track, spacing: 10)
}

test "seed lands where the snow is touched" {
  set_time_limit(1920s)
  tab = open_page(has_gpu: true)
  look_after(tab, 1s)
  expect is_bare(tab, (790, 595, 810, 605))
  touch(tab, 800.0, 600.0)
  look_after(tab, 1s)
  expect shows_seed(tab, (790, 595, 810, 605))
}

fn around(x: Int, y: Int) -> Area { (x - 10, y - 4, x + 10, y + 4) }

test "a tap scatters seed, but a right click doesn't, nor does a drag that ends on the snow" {
  set_time_limit(1920s)
  tab = open_page(start: :paused, has_gpu: true)
  tap(tab, 400.0, 660.0)

  tab.point_at(canvas, 500.0, 660.0)
  tab.right_click(canvas)
  for (start, x) in [("Send a hawk", 600.0), (css("h1"), 700.0)] {
    tab.hover(start)
    tab.pointer_down()
    tab.point_at(canvas, x, 660.0)
    tab.pointer_up()
  }

  look_after(tab, 0s)
  expect shows_seed(tab, around(400, 660))
  for x in [500, 600, 700] { expect is_bare(tab, around(x, 660)) }
}

test "the keyboard alone can put seed in a chosen place, which a ring marks" {
  set_time_limit(1920s)
  tab = open_page(has_gpu: true)
  expect not tab.is_visible(css(".aim"))
  tab.press("tab")

  // The ring stops short of the right edge, and then takes three steps back.
  for (key, times) in [("right", 12), ("left", 3), ("down", 7), ("up", 1)] {
    for _ in 0..times { tab.press(key) }
  }

  tab.press("enter")
  look_after(tab, 0s)
  expect shows_seed(tab, around(768, 648))
  ring = tab.bounding_box(css(".aim"))
  expect (ring.x + ring.width / 2.0, ring.y + ring.height / 2.0) == (768.0, 648.0)

  tab.press("tab")
  expect tab.is_focused("Scatter seed") and not tab.is_visible(css(".aim"))
}

test "a hawk crosses the sky, and the page says how its stoop ended" {
  set_time_limit(1920s)
  tab = open_page(has_gpu: true)
  look_after(tab, 24s)
  left = (200, 60, 330, 170)
  right = (630, 60, 760, 170)
  expect not (shows(tab, left, is_hawk, spacing: 10) or shows(tab, right, is_hawk, spacing: 10))
  tab.click("Send a hawk")
  look_after(tab, 750ms)
  expect shows(tab, left, is_hawk, spacing: 10) or shows(tab, right, is_hawk, spacing: 10)
  expect tab.is_disabled("Send a hawk")
  wait(2s)
  expect tab.has_text(css(".toast"), "got away.")
}

fn is_hawk(seen: TestColor) -> Bool { is_brown(seen) and brightness(seen) < 100 }

test "the controls raise the target with the chill, and stop or hurry the clock" {
  tab = open_page()
  expect tab.is_visible("Forecast −12 °C · target 1.37 g")
  tab.type("Forecast chill", "25")
  expect tab.is_visible("Forecast −25 °C · target 1.89 g")
  tab.click("Pause")
  wait(5s)
  expect tab.texts(css(".clock")) == ["Day 1 · 08:00"]
  tab.click("Fast")
  wait(2500ms)
  expect tab.texts(css(".clock")) == ["Day 1 · 08:30"]
}

test "the notebook follows the bird that's picked, and maps its plan" {
  set_time_limit(120s)
  tab = open_page()
  tab.click("Tuft")
  wait(2s)
  expect tab.has_text(css(".notebook h2"), "Tuft · 0.")
  expect tab.has_text(css(".doing"), "hedge. Rates its odds of dawn at 9")
  expect tab.attribute(css(".chart .target"), "y") == "103"
  expect tab.count(css(".chart .kind-clearing")) > 10
}

test "the notebook says that a bird which stays under a hawk is risking it, and at what odds" {
  set_time_limit(240s)
  tab = open_page()
  tab.click("Fitch")
  wait(93250ms)
  expect tab.texts(css(".clock")) == ["Day 1 · 15:45"]
  tab.click("Send a hawk")
  wait(1s)
  expect tab.texts(css(".doing")) == ["Thistle patch. Rates its odds of dawn at 34%."]

  // A stoop in one turn of four takes 7% of the birds that have 0.99 g in the thistles.
  wait(1s)
  expect tab.texts(css(".doing"))
    == ["Thistle patch, risking the hawk. Rates its odds of dawn at 32%."]
  expect tab.texts(css(".notebook h2")) == ["Fitch · 0.99 g of fat"]
  wait(2s)
  expect tab.texts(css(".doing")) == ["Roosting."]
}

// Opens the page and pauses it partway through a tick, and runs the rules alone up to that tick.
fn open_beside_the_rules(forecast: Int, seconds: Int) -> (BrowserTab, Winter) {
  tab = open_page(frames_a_second: 5)
  tab.type("Forecast chill", "{forecast}")
  wait(Duration.from_ms(seconds * 1000 + 500))
  tab.click("Pause")

  var season = Winter(2)
  season.set_forecast(forecast)

  // A second has eight ticks, and the frames of the last half second have three more.
  for _ in 0..seconds * 8 + 3 { _ = season.advance() }
  (tab, season)
}

fn number(tab: BrowserTab, target: Str, name: Str) -> Int {
  tab.attribute(target, name)?.to_int() else panic("{target} has no whole {name}")
}

// The class that the map gives each turn and each weight, from the fattest down.
fn read_map(tab: BrowserTab) -> List<List<Text>> {
  var cells = List.filled(32, List.filled(240, Text()))
  for nth in 1..=tab.count(css(".chart rect:not(.target)")) {
    band = css(".chart rect:nth-of-type({nth})")
    (x, top, height) = (number(tab, band, "x"), number(tab, band, "y"), number(tab, band, "height"))
    expect x % 14 == 0 and number(tab, band, "width") == 14
    kind = tab.attribute(band, "class") else ""
    for y in top..top + height { cells[x / 14][y].add(kind) }
  }

  cells
}

test "the map shows what the followed bird's plan would choose, and where the bird is on it" {
  set_time_limit(240s)
  (tab, season) = open_beside_the_rules(20, 13)
  tab.click("Fitch")
  fitch = season.birds[4]
  expect tab.texts(css(".notebook h2")) == ["Fitch · 0.{fitch.fat()} g of fat"]
  expect tab.attribute(css(".chart"), "viewBox") == "-68 0 550 284"
  expect number(tab, css(".chart .target"), "y") == 240 - 169
  expect number(tab, css(".chart circle"), "cx") == 4 * 14 + 7
  expect number(tab, css(".chart circle"), "cy") == 240 - fitch.fat()

  (cells, whole_day) = (read_map(tab), Plan(fitch.plan.outlook, 0))
  expect cells[4][240 - fitch.fat()] == "kind-{fitch.place().habitat.name}"
  for turn, column in cells {
    for y, shown in column {
      chosen = whole_day.outlook.prospects[whole_day.best(turn, 240 - y)]
      expect shown == "kind-{chosen.habitat.name}"
    }
  }
}

// The fat that the notebook gives for the followed bird.
fn fat_in_words(tab: BrowserTab) -> Int {
  heading = tab.texts(css(".notebook h2"))[0]
  heading.words().list()[2].replace(".", "").to_int() else panic("no fat in {heading}")
}

// The turn and the fat that the map's dot is at.
fn dot(tab: BrowserTab) -> (Int, Int) {
  (number(tab, css(".chart circle"), "cx") / 14, 240 - number(tab, css(".chart circle"), "cy"))
}

test "all night, the map's dot stays at the fat that the bird roosted with" {
  set_time_limit(240s)
  tab = open_page()
  wait(99500ms)
  tab.click(tab.texts(css(".flock button:has(.enough)"))[0])
  at_dusk = fat_in_words(tab)
  expect tab.texts(css(".clock")) == ["Day 1 · 16:30"] and at_dusk >= 137

  while tab.texts(css(".doing")) == ["Roosting."] {
    expect dot(tab) == (31, at_dusk)
    wait(250ms)
  }

  expect tab.texts(css(".clock")) == ["Day 2 · 08:00"]
  expect dot(tab) == (0, fat_in_words(tab)) and fat_in_words(tab) < at_dusk - 100
}

test "the map doesn't show seed in the hours before it was scattered" {
  set_time_limit(240s)
  tab = open_page()
  wait(40s)
  touch(tab, 330.0, 550.0)
  wait(6s)
  tab.click("Pause")
  expect tab.texts(css(".clock")) == ["Day 1 · 11:45"]
  cells = read_map(tab)
  for turn, column in cells { expect column.has("kind-seed") == (turn == 15) }
}

test "the map doesn't show a hawk's alarm in the hours before the hawk came" {
  set_time_limit(240s)
  tab = open_page()
  wait(68s)
  tab.click("Pause")
  expect tab.texts(css(".clock")) == ["Day 1 · 13:30"] and tab.has_text(css(".toast"), "The hawk")

  // With 0.70 g of fat, Pip would have gambled at 13:00, but keeps to a hedge for two turns now.
  cells = read_map(tab)
  expect [20, 22, 23, 24].map(turn => cells[turn][240 - 70])
    == ["kind-clearing", "kind-hedge", "kind-hedge", "kind-clearing"]
}

test "each bird's bar shows its share of the target, and turns gold once it has enough" {
  set_time_limit(240s)
  (tab, season) = open_beside_the_rules(20, 55)
  expect tab.texts(css(".flock button")) == season.birds.map(bird => bird.name)
  expect season.birds.any(bird => bird.fat() < 89) and season.birds.any(bird => bird.fat() > 89)
  for (forecast, target) in [("0", 89), ("30", 209)] {
    tab.type("Forecast chill", forecast)
    for seat, bird in season.birds {
      bar = ".flock button:nth-child({seat + 1}) span"
      expect tab.attribute(css(bar), "style") == "width: {min(100 * bird.fat() / target, 100)}%;"
      expect tab.count(css("{bar}.enough")) == Int(bird.fat() >= target)
    }
  }
}

// Reads the fat of each bird in the notebook, and expects its bar to measure that against `need`.
fn check_bars(tab: BrowserTab, need: Int) {
  tab.click("Pause")
  for seat, name in tab.texts(css(".flock button")) {
    tab.click(name)
    carried = fat_in_words(tab)
    reserves = if tab.has_text(css(".doing"), "Taken by the hawk.") { 0 } else { carried }
    bar = ".flock button:nth-child({seat + 1}) span"
    expect tab.attribute(css(bar), "style") == "width: {min(100 * reserves / need, 100)}%;"
    expect tab.count(css("{bar}.enough")) == Int(reserves >= need)
  }

  tab.click("Play")
}

test "at night the bars measure against the rest of the night, wherever the slider is moved" {
  set_time_limit(480s)
  tab = open_page()
  wait(83s)
  tab.click("Send a hawk")
  wait(3s)
  expect tab.has_text(css(".toasts"), "The hawk took Sprig, who was carrying 0.96 g of fat.")

  // Night has just fallen.
  wait(13500ms)
  tab.type("Forecast chill", "30")
  for (clock, need) in [
    ("16:30", 137), ("20:00", 103), ("23:30", 69), ("03:00", 35), ("06:30", 1),
  ] {
    wait_for(tab, clock)
    check_bars(tab, need)
  }
}

test "on a fresh page at 23:30, most bars are gold" {
  set_time_limit(240s)
  tab = open_page()
  wait(107500ms)
  expect tab.texts(css(".clock")) == ["Day 1 · 23:30"]
  expect tab.count(css(".flock .enough")) > 12
}

test "the birds that a bitter night takes are struck out, and the dawn's news counts the rest" {
  set_time_limit(240s)
  tab = open_page()
  tab.type("Forecast chill", "30")
  tab.click("Fast")
  expect tab.count(css(".flock .lost")) == 0
  wait(38750ms)
  lost = tab.texts(css(".flock .lost"))
  expect 4 < lost.size < 24
  tab.click(lost[0])
  expect tab.texts(css(".doing")) == ["Ran out of fat."]
  wait(1s)
  expect tab.has_text(css(".toasts"), ", and {24 - lost.size} saw the dawn.")
  expect tab.count(css(".flock .lost")) == lost.size - 4
}

test "a dawn adds a line to the journal, which tells of that day and stays as it is" {
  set_time_limit(480s)
  tab = open_page()
  expect tab.is_visible("Each dawn adds a line.") and read_journal(tab).is_empty()
  wait(83s)
  tab.click("Send a hawk")
  wait(3s)
  expect tab.has_text(css(".toasts"), "The hawk took Sprig")

  // It's midnight, so no bird finds this seed until the morning.
  wait(22s)
  for _ in 0..3 { tab.click("Scatter seed") }
  tab.type("Forecast chill", "30")
  wait(8s)
  lost = tab.texts(css(".flock .lost"))
  expect read_journal(tab).is_empty()
  wait(2s)

  // One hawk was sent and one was wild. Dab ran out of fat a watch before the others.
  starved = "Dab, Tuft, Fitch, Alder, Ember, Fleck, Gorse, Hazel, Kip"
  line: List<Text> = ["Day 1", "−12 °C", "−15 °C", "3", "0", "2", "Sprig", starved, "14"]
  expect lost.sorted() == "Sprig, {starved}".split_text(", ").list().map(name => "{name}").sorted()
  expect tab.has_text(css(".toasts"), "−15 °C. 9 birds ran out of fat, and 14 saw the dawn.")
  labels =
    "Forecast,Real chill,Handfuls,Meals of seed,Hawks,Caught,Starved,Saw dawn".split(',').list()
  for i, label in labels {
    expect tab.attribute(css(".journal td:nth-child({i + 2})"), "data-label") == "{label}"
  }

  expect read_journal(tab) == [line]

  tab.click("Fast")
  wait(39s)
  [first, second] = read_journal(tab) else panic("two dawns have passed")
  expect first == line
  expect second[..2] == ["Day 2", "−30 °C"] and second[3..5] == ["0", "60"]
}

// Just above two of the perches in the spruce.
const over_pip = (140, 48, 148, 56)
const over_lichen = (177, 267, 185, 275)

// Nothing else on the ground is pure white.
fn is_marker(seen: TestColor) -> Bool { min(seen.r, min(seen.g, seen.b)) > 252 }

test "the marker is over the followed bird alone, and goes where it goes" {
  set_time_limit(1920s)
  tab = open_page(start: :paused, has_gpu: true)
  look_after(tab, 0s)
  expect shows(tab, over_pip, is_marker, spacing: 4)
  expect not shows(tab, over_lichen, is_marker, spacing: 4)

  tab.click("Lichen")
  look_after(tab, 0s)
  expect shows(tab, over_lichen, is_marker, spacing: 4)
  expect not shows(tab, over_pip, is_marker, spacing: 4)

  tab.click("Pip")
  tab.click("Play")
  wait(8s)
  tab.click("Pause")
  look_after(tab, 0s)
  expect tab.has_text(css(".doing"), "Hawthorn hedge.")
  expect shows(tab, (300, 210, 630, 290), is_marker)
  expect not shows(tab, over_pip, is_marker, spacing: 4)
}

test "in a wide window, the bird at the top of the spruce is still in the picture" {
  set_time_limit(1920s)
  tab = open_page(start: :paused, has_gpu: true)
  tab.resize(1600, 560)
  look_after(tab, 0s)
  expect shows(tab, (192, 0, 192, 60), is_marker, spacing: 2)
}

test "the winter goes on while the GPU is away, and is drawn again when it's back" {
  set_time_limit(1920s)
  notice = "This page needs WebGPU to draw the field."
  tab = open_page(has_gpu: true)
  look_after(tab, 1s)
  expect not tab.is_visible(notice)
  expect is_bare(tab, (790, 595, 810, 605))

  tab.lose_gpu(missing_for: 5s)
  wait(3s)
  expect tab.is_visible(notice)
  touch(tab, 800.0, 600.0)

  look_after(tab, 5s)
  expect not tab.is_visible(notice)
  expect tab.texts(css(".clock")) == ["Day 1 · 08:45"]
  expect shows(tab, (130, 150, 160, 170), is_evergreen)
  expect shows_seed(tab, (790, 595, 810, 605))
}
