// Whether the whole field can be seen, and the map read, in windows of other shapes.
import test_tabs { BoundingBox, css }
import ./tabs { canvas, open_page }

with test_tabs

test "on a phone, the controls don't hide the holly hedge and the stubble" {
  tab = open_page(window: (390, 800))
  field = tab.bounding_box(canvas)

  // Birds feed as far down as nine tenths of the picture.
  expect tab.bounding_box(css(".controls")).y > field.y + field.height * 0.9
}

test "in a window of any size, the field is in view and the controls and words are clear of it" {
  set_time_limit(240s)
  tab = open_page()
  for width in [320, 390, 667, 760, 761, 844, 1024, 1280, 2560] {
    for height in [360, 568, 800, 1300] {
      tab.resize(width, height)
      (field, controls) = (tab.bounding_box(canvas), tab.bounding_box(css(".controls")))
      expect not field.overlaps(controls) and not field.overlaps(tab.bounding_box(css("aside")))
      expect field.y == 0.0 and field.height >= F64(height) * 0.45
      expect controls.y + controls.height <= F64(height)
      expect not tab.overflows_horizontally(css("html"))
    }
  }
}

fn middle(box: BoundingBox) -> (F64, F64) { (box.x + box.width / 2.0, box.y + box.height / 2.0) }

test "the map has hours along it and grams up it, in their places and readable on a phone" {
  set_time_limit(240s)
  tab = open_page(start: :paused)
  expect tab.texts(css(".hours text")) == ["08:00", "10:00", "12:00", "14:00", "16:00"]
  expect tab.texts(css(".grams text")) == ["0.0 g", "0.5 g", "1.0 g", "1.5 g", "2.0 g"]
  for width in [320, 390, 1280] {
    tab.resize(width, 800)
    bands = tab.bounding_boxes(css(".chart rect:not(.target)"))

    // The first band is at the bottom left of the map, and the last at its top right.
    (first, last) = (bands[0], bands[bands.size - 1])
    (left, right, top, bottom) = (first.x, last.x + last.width, last.y, first.y + first.height)
    hours = tab.bounding_boxes(css(".hours text"))
    for i, label in hours {
      expect (middle(label).0 - left - (right - left) * F64(i) / 4.0).abs() < 1.5
      expect label.y >= bottom
    }

    grams = tab.bounding_boxes(css(".grams text"))
    for i, label in grams {
      expect (bottom - middle(label).1 - (bottom - top) * 0.5 * F64(i) / 2.4).abs() < 1.5
      expect label.x + label.width <= left
    }

    (labels, notebook) = (hours + grams, tab.bounding_box(css("aside")))
    for i, label in labels {
      expect label.height >= 13.0 and not labels[..i].any(other => other.overlaps(label))
      expect notebook.x < label.x and label.x + label.width < notebook.x + notebook.width
    }
  }
}

test "in a window of any size, a spell's forecasts and sack are in sight, and clear of the field" {
  set_time_limit(240s)
  tab = open_page()
  tab.click("Start a cold spell")
  for width in [320, 390, 667, 760, 761, 844, 1024, 1280, 2560] {
    for height in [360, 568, 800, 1300] {
      tab.resize(width, height)
      (field, controls) = (tab.bounding_box(canvas), tab.bounding_box(css(".controls")))
      labels = tab.bounding_boxes(css(".almanac :is(h2, small:first-child, b, p)"))
      expect labels.size == 13
      for i, label in labels {
        expect label.y >= field.y + field.height and label.y + label.height <= controls.y
        expect label.x >= 0.0 and label.x + label.width <= field.width and label.height >= 13.0
        expect not labels[..i].any(other => other.overlaps(label))
      }

      expect field.y == 0.0 and field.height >= F64(height) * 0.45
      expect controls.y + controls.height <= F64(height)
      expect not tab.overflows_horizontally(css("html"))
    }
  }
}
