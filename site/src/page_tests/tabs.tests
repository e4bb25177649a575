// Helpers for the tests of the page: opening it, acting on it and reading it back.
import test_tabs { BrowserTab, css, open_blank_tab, wait }

pub const canvas = css(".field canvas")

// ## Opening the page

pub type Start = playing | paused | paused_in_a_spell

pub const small_phone = (320, 568)

// The usual window leaves 960 by 720 for the field, or 960 by 660 in a spell. Without a GPU, a
// notice lies over the field. With one, it's drawn in software, so it only draws when a test looks.
pub fn open_page(
  start: Start = :playing,
  window: (Int, Int) = (1280, 784),
  has_touch: Bool = false,
  has_gpu: Bool = false,
  frames_a_second: Int = 4,
) -> BrowserTab {
  tab = open_blank_tab()
  if has_touch { tab.add_touch_screen() }
  if has_gpu { tab.add_gpu() }
  tab.resize(window.0, window.1)
  tab.set_frame_rate(frames_a_second)
  tab.visit("/")
  if has_gpu { tab.set_gpu_drawing(false) }
  if start != :playing { tab.click("Pause") }
  if start == :paused_in_a_spell { tab.click("Start a cold spell") }
  tab
}

// ## Acting

pub fn wait_for(tab: BrowserTab, time: Str) {
  while not tab.has_text(css(".clock"), time) { wait(250ms) }
}

// Clicks the field, at so many pixels from its left and its top.
pub fn touch(tab: BrowserTab, x: F64, y: F64) {
  tab.point_at(canvas, x, y)
  tab.pointer_down()
  tab.pointer_up()
}

// Taps the field with a finger, in the same way.
pub fn tap(tab: BrowserTab, x: F64, y: F64) {
  tab.finger_down(canvas, x, y)
  tab.finger_up()
}

// ## Reading

// The handfuls that are left, which have to be in the right words too.
pub fn sack(tab: BrowserTab) -> Int {
  shown = tab.texts(css(".sack"))
  left = shown[0].cut(' ').0.to_int() else panic("the sack has no number")
  expect shown == [if left == 1 { "1 handful left" } else { "{left} handfuls left" }]
  left
}

pub fn is_quiet(tab: BrowserTab) -> Bool { tab.count(css(".toast")) == 0 }

pub fn says_only(tab: BrowserTab, message: Str) -> Bool {
  tab.count(css(".toast")) == 1 and tab.has_text(css(".toast"), message)
}

// The cells of each line in the journal.
pub fn read_journal(tab: BrowserTab) -> List<List<Text>> {
  List.filled_by(tab.count(css(".journal tbody tr")), row => {
    tab.texts(css(".journal tbody tr:nth-child({row + 1}) td"))
  })
}

// What the page says when it refuses a handful.
pub const too_many =
  "The snow holds 8 piles at most. Add to one, or wait until the birds finish one."

pub const too_full = "A pile holds 60 meals at most, and that one has no room for 20 more."
pub const empty_sack = "The sack is empty. A spell gives 20 handfuls, and no more."
