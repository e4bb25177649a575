// Whether the whole field can be seen, in windows of other shapes.
import test_tabs { css, open_tab }

with test_tabs

test "on a phone, the controls don't hide the holly hedge and the stubble" {
  tab = open_tab("/")
  tab.set_frame_rate(4)
  tab.resize(390, 800)
  field = tab.bounding_box(css(".field canvas"))

  // Birds feed as far down as nine tenths of the picture.
  expect tab.bounding_box(css(".controls")).y > field.y + field.height * 0.9
}
