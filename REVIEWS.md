# Reviews

## 2027-01-09, at d2225f7

Two bugs, both in how a touch becomes a handful. Places are in pixels from the field's top left corner, in Chromium.

### Bugs

**1. A touch on a pile's seed often doesn't go to that pile.** Only a touch near its middle does. Each case starts paused, in a new spell 1.

- **A pile with room refuses a handful.** On a 320 by 568 phone, tap at x = 35, 70, … 280, all at y = 265, for eight piles. Tap (175, 265) again, for a pile of 40. Then tap (182, 265), which is 7 pixels from its middle and within its seed.
  - Right: the pile has 60 and the sack has 10, since it's no ninth pile and doesn't pass 60 meals.
  - Seen: "The snow holds 8 piles at most. Add to one, or wait until the birds finish one." The sack stays at 11, though adding to one is what the viewer just tried. The same happens at 1280 by 784, 20 pixels from the middle of a pile of 40, right on a grain.
- **A full pile takes more.** At 1280 by 784, click (800, 600) three times, for a pile of 60 that's drawn about 40 pixels to each side. Click (820, 600) and then (780, 600), which are well inside it.
  - Right: both are refused, and the sack stays at 17. README.md says that a handful which would take a pile past 60 meals is refused whole.
  - Seen: both land with no message, and the sack has 15. The picture shows one heap, hardly wider than before, which holds 100 meals and counts as three of the eight piles. Only the second handful can be taken back.
- **The wrong pile answers.** As in the last case, make a pile of 60 at (800, 600) and one of 20 at (820, 600). Click (816, 600), which is 4 pixels from the middle of the small pile and 16 from that of the full one.
  - Right: if these are two piles, the small one has 40.
  - Seen: "A pile holds 60 meals at most, and that one has no room for 20 more."

**2. A drag across the field spends a handful.** This one is small. At 1280 by 784, paused in a new spell, press the mouse at (300, 500), move to (700, 400) and let go.

- Right: no seed, and a sack of 20. README.md says that a stray drag puts none.
- Seen: a handful lands, and the sack has 19. The one test of this has only drags that begin off the field.

### For the owner to decide

- **There's little time to take back a slip.** In spell 1 at 1280 by 784, I put a handful on the stubble at (520, 520) at about 10:00. "Take it back" was disabled 3.25 seconds later on Play, and 1.25 seconds later on Fast. One meal is enough to do that, so the other 19 stay to lure birds under the hawk, which is what the ticket wanted to stop. A handful thrown at 07:00 on Fast was past taking back in half a second, at dawn. Nothing says why the button went gray. These are README.md's two open questions.
- **One slip can cost several handfuls.** A double click on the snow throws two, and holding Enter on the field throws three. Only the last comes back.
- **A touch on the sky spends a handful,** though the page and README.md speak only of touching the snow.

### Also tried, with no bug found

- Twenty spells and ten endless winters of five days each, in the scene, with random handfuls, takings back, hawks and forecasts, and with piles crowded into a corner in half of them. After each step, the 400 meals added up, each busy bird had its plan's best option, and each lost bird's bar was empty. Taking back changed no bird, and nothing panicked.
- On the page: spell 1 to its ending, twelve days of the endless winter's journal, holding Enter on "Take it back", and double clicks on it and on "Keep going".
- The controls on a touch screen in 17 sizes of window. Four messages at once in 15 sizes, with and without the question about leaving, and two at the ending, with the notebook scrolled to either end.

I tried no other browser, and no real GPU or phone.
