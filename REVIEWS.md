# Reviews

## 2027-01-09, at d2225f7

Two bugs, both in how a touch becomes a handful. Places are in pixels from the field's top left corner, in Chromium.

### Bugs

**1. A touch on a pile's seed often doesn't go to that pile.** Only a touch near its middle does. Each case starts paused, in a new spell 1.

- **A pile with room refuses a handful.** On a 320 by 568 phone, tap at x = 35, 70, … 280, all at y = 265, for eight piles. Tap (175, 265) again, for a pile of 40. Then tap (182, 265), which is 7 pixels from its middle and within its seed.
  - Right: the pile has 60 and the sack has 10, since it's no ninth pile and doesn't pass 60 meals.
  - Seen: "The snow holds 8 piles at most. Add to one, or wait until the birds finish one." The sack stays at 11, though adding to one is what the viewer just tried. The same happens at 1280 by 784, 20 pixels from the middle of a pile of 40, right on a grain.
- **A full pile takes more.** At 1280 by 784, click (800, 600) three times, for a pile of 60 that's drawn about 40 pixels to each side. Click (820, 600) and then (780, 600), which are well inside it.
  - Right: both are refused, and the sack stays at 17. README.md says that a handful which would take a pile past 60 meals is refused whole.
  - Seen: both land with no message, and the sack has 15. The picture shows one heap, hardly wider than before, which holds 100 meals and counts as three of the eight piles. Only the second handful can be taken back.
- **The wrong pile answers.** As in the last case, make a pile of 60 at (800, 600) and one of 20 at (820, 600). Click (816, 600), which is 4 pixels from the middle of the small pile and 16 from that of the full one.
  - Right: if these are two piles, the small one has 40.
  - Seen: "A pile holds 60 meals at most, and that one has no room for 20 more."

**2. A drag across the field spends a handful.** This one is small. At 1280 by 784, paused in a new spell, press the mouse at (300, 500), move to (700, 400) and let go.

- Right: no seed, and a sack of 20. README.md says that a stray drag puts none.
- Seen: a handful lands, and the sack has 19. The one test of this has only drags that begin off the field.

### For the owner to decide

- **There's little time to take back a slip.** In spell 1 at 1280 by 784, I put a handful on the stubble at (520, 520) at about 10:00. "Take it back" was disabled 3.25 seconds later on Play, and 1.25 seconds later on Fast. One meal is enough to do that, so the other 19 stay to lure birds under the hawk, which is what the ticket wanted to stop. A handful thrown at 07:00 on Fast was past taking back in half a second, at dawn. Nothing says why the button went gray. These are README.md's two open questions.
- **One slip can cost several handfuls.** A double click on the snow throws two, and holding Enter on the field throws three. Only the last comes back.
- **A touch on the sky spends a handful,** though the page and README.md speak only of touching the snow.

### Also tried, with no bug found

- Twenty spells and ten endless winters of five days each, in the scene, with random handfuls, takings back, hawks and forecasts, and with piles crowded into a corner in half of them. After each step, the 400 meals added up, each busy bird had its plan's best option, and each lost bird's bar was empty. Taking back changed no bird, and nothing panicked.
- On the page: spell 1 to its ending, twelve days of the endless winter's journal, holding Enter on "Take it back", and double clicks on it and on "Keep going".
- The controls on a touch screen in 17 sizes of window. Four messages at once in 15 sizes, with and without the question about leaving, and two at the ending, with the notebook scrolled to either end.

I tried no other browser, and no real GPU or phone.

## 2027-01-09, a second review, at 480af1a

One more bug. The code hasn't changed since the review above, so its two still stand. I drove the built page in Chromium, and ran the scene from tests that aren't committed.

### Bug

**Seed hangs in the spruce, and the hawk takes birds that are drawn in it.** At 1280 by 784, pause and start spell 1. Click the middle of the spruce, at (145, 200), three times. Press "Send a hawk", and then "Play".

- Right: the picture and the danger agree. README.md says that a strike never takes a bird in the spruce, and the picture is all that tells a viewer whether seed is in cover. So seed and birds that are shown in the tree are safe, or else they aren't shown there.
- Seen: the pile is drawn halfway up the tree, and birds stand on the boughs round it, as they do at roost. About two seconds later, "The hawk took Sprig, who was carrying 0.34 g of fat." Sprig was drawn inside the tree, at about (182, 262). It happened in five runs of five.
- That pile has an exposure of 49 out of 100, where one at the foot of the trunk has 4. Of 150 hawks, each sent at a different moment of the first hour, 17 made a catch, and 7 of those were of a bird drawn in the tree. With the pile at the trunk's foot, or beside the holly, none did.

### For the owner to decide

- **A forecast can change tonight after the birds' last plan.** On a fresh page, I moved the slider to −30 °C while the clock read 16:00, when no bird had a turn left. Thirteen bars were gold, and all 24 birds starved. The same move at 16:30 was for the next night, and 22 lived. README.md says that a night is settled at nightfall, but the page doesn't say which night the slider is for.
- **In the endless winter, a followed bird turns into another without a word.** Follow Lichen on a fresh page. It starves at 06:00, and about two seconds later on Play the notebook shows Nib, alive and roosting. Only the journal still names Lichen.
- **With forced colors, as in a high-contrast theme, the notebook loses its bars.** In Chromium's emulation of a light theme, only the followed bird has one. The map's hours and grams are white on white, and its legend is all black.
- **A screen reader is given the slider's value as 12 for −12 °C,** so the number rises as the forecast falls.

### Also tried, with no bug found

- Double clicks on "Try spell 1 again", "Start spell 2", "Abandon it" and a message's OK, and double taps on the first in four sizes of window. None threw seed on the field underneath.
- Messages that were hovered, tapped or focused, and then hidden, withdrawn or dismissed, with and without the question about leaving. None got stuck.
- 120 days of the endless winter under constant hawks, at −30 °C, at 0 °C and with the forecast dropped each dusk. Nothing panicked, and each hawk was gone within six seconds.
- About 4,300 stoops, from hawks sent all through Day 1 of spells 1 and 2. None took a bird from its perch, or took one that was still drawn in cover at a clearing's odds.
- Spells 1 to 30, each played five ways. Seed by the holly brought 492 to 580 of the 720 birds through, against 368 with none. Over 60 days at −12 °C and at −30 °C, the odds and survival were within about two points of README.md's.
- Spells 1 to 3 on the page under constant hawks, whose endings and journals added up, and the last ending in ten sizes of window. The slider across a change of winter, and windows from 60 pixels high to 9,000 wide.

I tried no other browser, no screen reader, and no real GPU or phone.
