// The journal of the endless winter. spell.tests reads a spell's.
import test_tabs { css, wait }
import ./tabs { open_page, read_journal, says_only, wait_for }

with test_tabs

test "left alone, the first day has one hawk, and its night starves two birds" {
  set_time_limit(480s)
  tab = open_page()
  wait_for(tab, "Day 2")
  expect says_only(tab, "The night fell to −9 °C. 2 birds ran out of fat, and 22 saw the dawn.")
  expect read_journal(tab)
    == [["Day 1", "−12 °C", "−9 °C", "0", "0", "1", "None", "Fitch, Lichen", "22"]]
}

test "a dawn adds a line to the journal, which tells of that day and stays as it is" {
  set_time_limit(480s)
  tab = open_page()
  expect tab.is_visible("Each dawn adds a line.") and read_journal(tab).is_empty()
  wait(83s)
  tab.click("Send a hawk")
  wait(3s)
  expect tab.has_text(css(".toasts"), "The hawk took Sprig")

  // It's midnight, so no bird finds this seed until the morning.
  wait(22s)
  for _ in 0..3 { tab.click("Scatter seed") }
  tab.type("Forecast chill", "30")
  wait(8s)
  lost = tab.texts(css(".flock .lost"))
  expect read_journal(tab).is_empty()
  wait(2s)

  // One hawk was sent and one was wild. Dab ran out of fat a watch before the others.
  starved = "Dab, Tuft, Fitch, Alder, Ember, Fleck, Gorse, Hazel, Kip"
  line: List<Text> = ["Day 1", "−12 °C", "−15 °C", "3", "0", "2", "Sprig", starved, "14"]
  expect lost.sorted() == "Sprig, {starved}".split_text(", ").list().map(name => "{name}").sorted()
  expect tab.has_text(css(".toasts"), "−15 °C. 9 birds ran out of fat, and 14 saw the dawn.")
  labels =
    "Forecast,Real chill,Handfuls,Meals of seed,Hawks,Caught,Starved,Saw dawn".split(',').list()
  for i, label in labels {
    expect tab.attribute(css(".journal td:nth-child({i + 2})"), "data-label") == "{label}"
  }

  expect read_journal(tab) == [line]

  tab.click("Fast")
  wait(39s)
  [first, second] = read_journal(tab) else panic("two dawns have passed")
  expect first == line
  expect second[..2] == ["Day 2", "−30 °C"] and second[3..5] == ["0", "60"]
}
