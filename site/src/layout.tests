// Whether the whole field can be seen, in windows of other shapes.
import test_tabs { css, open_tab }

with test_tabs

test "on a phone, the controls don't hide the holly hedge and the stubble" {
  tab = open_tab("/")
  tab.set_frame_rate(4)
  tab.resize(390, 800)
  field = tab.bounding_box(css(".field canvas"))

  // Birds feed as far down as nine tenths of the picture.
  expect tab.bounding_box(css(".controls")).y > field.y + field.height * 0.9
}

test "in a window of any size, the field is in view and the controls and words are clear of it" {
  set_time_limit(240s)
  tab = open_tab("/")
  tab.set_frame_rate(4)
  for width in [320, 390, 667, 760, 761, 844, 1024, 1280, 2560] {
    for height in [360, 568, 800, 1300] {
      tab.resize(width, height)
      (field, controls) =
        (tab.bounding_box(css(".field canvas")), tab.bounding_box(css(".controls")))
      expect not field.overlaps(controls) and not field.overlaps(tab.bounding_box(css("aside")))
      expect field.y == 0.0 and field.height >= F64(height) * 0.45
      expect controls.y + controls.height <= F64(height)
      expect not tab.overflows_horizontally(css("html"))
    }
  }
}
