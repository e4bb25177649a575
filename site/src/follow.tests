// What the notebook says when a newcomer takes the place of the bird that's followed.
import test_tabs { BrowserTab, css, wait }
import ./tabs { open_page, wait_for }

with test_tabs

const nib_for_lichen = "Nib came in place of Lichen, who ran out of fat."

fn followed(tab: BrowserTab) -> Text { "{tab.texts(css(".notebook h2"))[0].cut(' ').0}" }

// Whatever the notebook says besides what its bird is doing.
fn remarks(tab: BrowserTab) -> List<Text> { tab.texts(css(".notebook p:not(.doing)")) }

fn follow_to_day_2(name: Str) -> BrowserTab {
  tab = open_page()
  tab.click(name)
  wait_for(tab, "Day 2")
  tab
}

test "the notebook says whose place a newcomer took, until a name is picked" {
  set_time_limit(480s)
  tab = follow_to_day_2("Lichen")
  expect followed(tab) == "Nib" and remarks(tab) == [nib_for_lichen]
  wait_for(tab, "Day 2 · 12:00")
  expect remarks(tab) == [nib_for_lichen]
  for name in [each("Pip", "Nib"), "Nib"] {
    tab.click(name)
    wait(1s)
    expect followed(tab) == name and remarks(tab).is_empty()
  }
}

test "the notebook says nothing of a newcomer in another bird's place" {
  set_time_limit(480s)
  tab = follow_to_day_2("Pip")
  expect followed(tab) == "Pip" and remarks(tab).is_empty()
  tab.click("Nib")
  expect remarks(tab).is_empty()
}

// Only four newcomers come at a dawn, so in this cold a lost bird may wait days for one.
test "through bitter days, the followed bird never changes unless the notebook says why, for a day" {
  set_time_limit(960s)
  tab = open_page()
  tab.type("Forecast chill", "30")
  tab.click("Fast")
  var expected = List<Text>(), told = List<Text>(), days_lost = 0, longest_wait = 0
  for day in 1..=7 {
    while not tab.has_text(css(".clock"), "· 07:") {
      if tab.is_enabled("Send a hawk") and day == 1 { tab.click("Send a hawk") }
      expect remarks(tab) == expected
      wait(250ms)
    }

    // It turns to a bird that the hawk took, then to one that starved, and then picks no more.
    if day == 1 or day == 3 {
      lost = tab.texts(css(".flock .lost"))
      wanted = if day == 1 { "Taken by the hawk." } else { "Ran out of fat." }
      for name in lost[if day == 1 { 0 } else { 4 }..] {
        tab.click(name)
        if tab.texts(css(".doing")) == [wanted] { break }
      }
    }

    (name, doing) = (followed(tab), tab.texts(css(".doing"))[0])
    wait_for(tab, "Day {day + 1}")
    expected.clear()
    if followed(tab) != name {
      fate = if doing == "Taken by the hawk." { "was taken by the hawk" } else { "ran out of fat" }
      expected.push("{followed(tab)} came in place of {name}, who {fate}.")
      told.push(fate)
      longest_wait = max(longest_wait, days_lost)
    }

    days_lost = if followed(tab) == name and doing != "Roosting." { days_lost + 1 } else { 0 }
    expect remarks(tab) == expected
  }

  expect told.has("was taken by the hawk") and told.has("ran out of fat") and longest_wait > 0
}

test "the line goes when a spell begins, and is back only when the next winter has its newcomer" {
  set_time_limit(480s)
  tab = follow_to_day_2("Lichen")
  expect remarks(tab) == [nib_for_lichen]
  tab.click("Start a cold spell")
  expect remarks(tab).is_empty()

  // The pick is made on a later day than the one that the fresh winter will have reached.
  wait_for(tab, "Day 2")
  tab.click("Lichen")
  for label in ["Leave the spell", "Abandon it"] { tab.click(label) }
  expect followed(tab) == "Lichen" and remarks(tab).is_empty()
  wait_for(tab, "Day 2")
  expect remarks(tab) == [nib_for_lichen]
}
