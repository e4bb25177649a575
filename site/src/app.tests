import test_tabs { css, open_tab, wait }
import ./tabs { brightness, color, look_after, open_field }

with test_tabs

test "the snow is blue under a blue sky by day, the west is red at sunset, and night is dark" {
  set_time_limit(120s)
  tab = open_field()
  look_after(tab, 25s)
  expect tab.texts(css(".clock")) == ["Day 1 · 10:00"]
  (sky, snow) = (color(tab, 900.0, 10.0), color(tab, 480.0, 620.0))
  expect sky.b > sky.r + 50
  expect snow.b > snow.r + 20 and brightness(snow) > 180

  look_after(tab, 69s)
  west = color(tab, 900.0, 140.0)
  expect west.r > west.b + 30

  look_after(tab, 12s)
  expect brightness(color(tab, 480.0, 620.0)) < 90
}

test "a browser with no GPU is told so" {
  tab = open_tab("/")
  wait(100ms)
  expect tab.is_visible("This page needs WebGPU to draw the field.")
}
