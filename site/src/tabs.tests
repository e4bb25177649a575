// Helpers for the tests that open the page.
import test_tabs { BrowserTab, TestColor, css, open_blank_tab, open_tab, wait }

pub fn open_page() -> BrowserTab {
  tab = open_tab("/")
  tab.set_frame_rate(4)
  tab
}

pub fn open_phone(width: Int, height: Int) -> BrowserTab {
  tab = open_blank_tab()
  tab.add_touch_screen()
  tab.resize(width, height)
  tab.set_frame_rate(4)
  tab.visit("/")
  tab
}

pub fn wait_for(tab: BrowserTab, time: Str) {
  while not tab.has_text(css(".clock"), time) { wait(250ms) }
}

// Beside the notebook and above the controls, this window leaves 960 by 720 for the field. The GPU
// is drawn in software, so it only draws when a test looks.
pub fn open_field() -> BrowserTab {
  tab = open_blank_tab()
  tab.add_gpu()
  tab.resize(1280, 784)
  tab.set_frame_rate(4)
  tab.visit("/")
  tab.set_gpu_drawing(false)
  tab
}

// A small phone's field, which no notice about the GPU lies over.
pub fn open_phone_field() -> BrowserTab {
  tab = open_blank_tab()
  tab.add_touch_screen()
  tab.add_gpu()
  tab.resize(320, 568)
  tab.set_frame_rate(4)
  tab.visit("/")
  tab.set_gpu_drawing(false)
  tab
}

pub fn look_after(tab: BrowserTab, time: Duration) {
  wait(time)
  tab.set_gpu_drawing(true)
  wait(500ms)
  tab.set_gpu_drawing(false)
}

// Clicks the field, at so many pixels from its left and its top.
pub fn touch(tab: BrowserTab, x: F64, y: F64) {
  tab.point_at(css(".field canvas"), x, y)
  tab.pointer_down()
  tab.pointer_up()
}

// Taps the field with a finger, in the same way.
pub fn tap(tab: BrowserTab, x: F64, y: F64) {
  tab.finger_down(css(".field canvas"), x, y)
  tab.finger_up()
}

pub fn color(tab: BrowserTab, x: F64, y: F64) -> TestColor {
  tab.color_at(css(".field canvas"), x, y)
}

pub fn brightness(seen: TestColor) -> Int { (seen.r + seen.g + seen.b) / 3 }

// Looks at a grid of points in a box, which is given by its left, top, right and bottom.
pub fn shows(
  tab: BrowserTab,
  box: (Int, Int, Int, Int),
  is_wanted: fn(TestColor) -> Bool,
  spacing: Int = 5,
) -> Bool {
  (left, top, right, bottom) = box
  for row in 0..=(bottom - top) / spacing {
    for column in 0..=(right - left) / spacing {
      if is_wanted(color(tab, F64(left + column * spacing), F64(top + row * spacing))) {
        return true
      }
    }
  }

  false
}

// The cells of each line in the journal.
pub fn read_journal(tab: BrowserTab) -> List<List<Text>> {
  List.filled_by(tab.count(css(".journal tbody tr")), row => {
    tab.texts(css(".journal tbody tr:nth-child({row + 1}) td"))
  })
}
