// What the notebook says when a newcomer takes the place of the bird that's followed.
import test_tabs { BrowserTab, css, wait }
import ./tabs { open_page, wait_for }

with test_tabs

const nib_for_lichen = "Nib came in place of Lichen, who ran out of fat."

fn followed(tab: BrowserTab) -> Text { "{tab.texts(css(".notebook h2"))[0].cut(' ').0}" }

// Whatever the notebook says besides what its bird is doing.
fn remarks(tab: BrowserTab) -> List<Text> { tab.texts(css(".notebook p:not(.doing)")) }

fn follow_to_day_2(name: Str) -> BrowserTab {
  tab = open_page()
  tab.click(name)
  wait_for(tab, "Day 2")
  tab
}

test "the notebook says whose place a newcomer took, until a name is picked" {
  set_time_limit(480s)
  tab = follow_to_day_2("Lichen")
  expect followed(tab) == "Nib" and remarks(tab) == [nib_for_lichen]
  wait_for(tab, "Day 2 · 12:00")
  expect remarks(tab) == [nib_for_lichen]
  for name in [each("Pip", "Nib"), "Nib"] {
    tab.click(name)
    wait(1s)
    expect followed(tab) == name and remarks(tab).is_empty()
  }
}

test "the notebook says nothing of a newcomer in another bird's place" {
  set_time_limit(480s)
  tab = follow_to_day_2("Pip")
  expect followed(tab) == "Pip" and remarks(tab).is_empty()
  tab.click("Nib")
  expect remarks(tab).is_empty()
}
