// Helpers for the tests that look at the field's picture. They need a page that has a GPU.
import test_tabs { BrowserTab, TestColor, wait }
import ./tabs { canvas }

// The left, top, right and bottom of a part of the field, in pixels.
pub type Area = (Int, Int, Int, Int)

// Lets this much time pass, and then half a second more, in which the field is drawn.
pub fn look_after(tab: BrowserTab, time: Duration) {
  wait(time)
  tab.set_gpu_drawing(true)
  wait(500ms)
  tab.set_gpu_drawing(false)
}

pub fn color(tab: BrowserTab, x: F64, y: F64) -> TestColor { tab.color_at(canvas, x, y) }

pub fn brightness(seen: TestColor) -> Int { (seen.r + seen.g + seen.b) / 3 }

pub fn is_brown(seen: TestColor) -> Bool { seen.r > seen.b and seen.r < 215 }

// Looks at a grid of points in the area.
pub fn shows(
  tab: BrowserTab,
  area: Area,
  is_wanted: fn(TestColor) -> Bool,
  spacing: Int = 5,
) -> Bool {
  (left, top, right, bottom) = area
  for row in 0..=(bottom - top) / spacing {
    for column in 0..=(right - left) / spacing {
      if is_wanted(color(tab, F64(left + column * spacing), F64(top + row * spacing))) {
        return true
      }
    }
  }

  false
}

// Seed on the snow or in the air. It takes a grain's full color to show that there's some, and not
// even a tinge of it to show that there's none, so an area may pass neither of these.
pub fn shows_seed(tab: BrowserTab, area: Area, spacing: Int = 2) -> Bool {
  shows(tab, area, seen => seen.r > seen.b + 80, spacing: spacing)
}

pub fn is_bare(tab: BrowserTab, area: Area, spacing: Int = 2) -> Bool {
  not shows(tab, area, seen => seen.r > seen.b + 40 or is_brown(seen), spacing: spacing)
}
