# Fat Enough by Dusk

Twenty-four small birds have one short winter day to put on the fat that the night will burn. Hedges are safe and meager, clearings are rich and unreliable, and a heavy bird is easier for a hawk to catch. Every quarter of an hour, each bird plans backward from sunset, from its own experience. Their tracks are blue near cover, and burn from violet to orange in the open as the light runs out. A day and a night take two minutes.

- **Touch the snow** to scatter seed. It's safe beside a hedge, and a lure in the open. A press that ever strays more than 10 pixels from where it began is a drag, by mouse or finger, which throws nothing and gets no message. A finger can scroll the page from the field. With a keyboard, Tab to the field, aim with the arrows and press Enter. A handful is 20 meals. One that would make a ninth pile, or take a pile past 60 meals, is refused whole, and the page says why.
- **Touch a pile** to add to it. A handful that's aimed within its reach, in any way, tops it up or is refused. The reach is an oval a little wider than the seed. On a field of 160 by 80 paces, it goes 1 + 0.48 × √(5 × meals) paces to each side and half as far up and down, but never less than 3 in any direction. At 1280 by 784, that's 35, 47 and 56 pixels to each side for 20, 40 and 60 meals. Within reach of two piles, a handful goes to the one whose middle is nearer in the picture, even if it's full, and a tie goes to the older.
- **Seed never lies in the spruce.** A handful that would lie on the boughs falls to the snow at the foot of the trunk. It's as exposed as any seed there, and the usual limits apply at that spot. No pile, and no bird that stands at one, is drawn on the boughs in any window, so a hawk never takes a bird that's shown standing in the tree.
- **Take it back** undoes the last handful that landed, once, by day, by night or while paused. Its 20 meals leave its pile, which goes if that leaves none, and the journal doesn't count it. No other pile changes, and no bird's fat. A bird that had chosen a pile which goes finds nothing there, and pays for its turn. It's too late once the birds have left fewer than 20 meals in that pile, or a dawn has written the handful in the journal. The button is disabled when there's none to take back, and pressing it moves the focus to "Scatter seed".
- **Send a hawk.** One also comes unasked now and then.
- **Change the forecast,** and every bird plans for it at its next turn. A screen reader is given the slider's value as the temperature that's shown, such as "−12 °C".
- **Pick a bird's name** to follow it, and see a map of its plan. The bar under a name turns gold once the bird has its target, or at night, enough for the worst that the rest of the night could cost. A lost bird's bar is empty, though following it still gives the fat that it died with. At night, the map's dot stays at the fat that the bird roosted with, until its next turn. When a newcomer takes the place of the followed bird, the notebook follows the newcomer, and says whose place it took and how that bird died. The line stays until a name is picked, the next dawn comes, or another spell or winter begins.
- **Read the journal.** Each dawn adds a line: the day, the forecast at nightfall and the real chill, the handfuls that landed and weren't taken back, the meals of seed eaten, the hawks that came, the names of the birds caught and starved, and how many saw the dawn. A line never changes, and the endless winter keeps its last ten.
- **Start a cold spell,** and see one flock through it. The page opens on an endless winter, and asks before it abandons a spell for a fresh one.

Dawns, hawks and refused handfuls each get a message, which goes after five seconds or when it's dismissed. Every message is about the spell or winter on the page, so they all go when another begins. Asking to leave and then keeping going withdraws none. On a phone with the page at its top, no message covers the clock, the forecasts, the sack or the controls, and in no window does one cover the ending's figures or buttons. In any window, older messages give way before they cover a control.

## A cold spell

- It's five days and nights, from 08:00 on Day 1, with 24 new birds, untouched snow and an empty journal. No newcomers arrive. Following a lost bird tells when and how it died.
- Spells are numbered, and the button starts spell 1, whose forecasts are −12, −20, −30, −10 and −28 °C. Each later spell has its own five, with two of −26 °C or colder and two of −14 °C or milder. Each takes effect as its day begins, and the slider can't be moved.
- A spell's number settles its starting birds, its forecasts, each night's real chill and each sunrise's clearings. Nothing that the viewer does changes them.
- The sack starts with 20 handfuls, and never has more. One that lands leaves it, and one that's refused doesn't. One that's taken back returns to it, even if it's empty. An empty sack refuses ahead of the other two limits. The meals in the sack, on the snow and eaten always add up to 400.
- It ends at the dawn after its fifth night, or at the first dawn with no bird alive. The clock stops, and seed, hawks and the pace change nothing. The page shows how it went, with the most birds brought through that spell since the page was opened, and offers it again, the next one or the endless winter.

## Running it

To run it, in a browser that has WebGPU:

    stet run     # serves the page
    stet prove   # proves the claims
    stet test    # runs the tests

In site/src, rules/ has the winter in whole numbers, scene/ acts out what it decides, paint/ draws that, and views/ has the words and controls.

## What's proved

Three limits apply to all of these:

- The proofs are about the winter's rules. That the page shows their results, and that its controls reach them, is only tested.
- A bird's odds are its own plan's ratings. That those are the true odds under its beliefs is only tested, at sunset and under a hawk as well.
- Most numbers in the claims are the code's own: the sizes of meals and costs, 24 birds, eight piles, 60 meals, 4 °C and an alarm's two turns. Tests check that they're the right ones.

### Birds

- **A bird keeps to its plan.** Each living bird plans at every turn, for the time that's left and the forecast of the moment. It takes an option that the plan rates best for its fat. The plan is worked out backward from sunset, and each earlier turn is as good as its best option.
- **The plan comes from that bird's own experience.** It weighs the spruce, every hedge and clearing, and each pile that the bird has spotted. A search moves the bird's belief about that place toward what it found, and changes no other. That birds spot piles at all is only tested.
- **Fat rises only by eating, and falls by exact costs.** A bird eats only a meal that it takes from the place it chose. It pays for each turn, each dash that it makes and each of the night's four watches. Each takes exactly its cost, or all that's left, and nothing else takes any. Scattering seed, taking it back, changing the forecast and sending a hawk change no bird directly.
- **A colder forecast never lowers the target,** which is the least fat at dusk that the plan rates as sure of dawn. Nor does it improve a bird's odds at any hour or weight, if its beliefs are the same.
- **A bird that roosts with its target sees the dawn,** going by the forecast at nightfall. The night takes its whole cost and no more.
- **A bar that's gold at night stays gold until dawn, and that bird sees the dawn.** At nightfall a bar measures against the target, and that falls at each watch by the most that the watch could cost. Moving the slider at night changes no bar until dawn. That a bar turns gold at all is only tested.
- **A bird that isn't alive has an empty bar, which is never gold.** A living bird's bar has its own fat.
- **From the present turn to sunset, the map has the kind of place that the plan would choose,** at every living weight. The past hours are only tested.

### Hawks

- **A bird keeps to its plan under a hawk, too.** One that an alarm finds in the open flees just when its plan rates that higher than staying. No other bird flees, and an alarm kills none.
- **Every living bird sees an alarm,** and takes it into its plans for its next two turns, or until dawn. That each hawk raises an alarm is only tested.
- **Weight slows escape.** Anywhere that a hawk can reach, its chance of a catch is greater for a fatter bird. The chance comes from that bird's own fat and place. That catches really follow that chance, or happen at all, is only tested.
- **Only a strike catches a bird.** It's one throw of the dice, made before the alarm. It can take only the bird that it's aimed at, and never one that has chosen the spruce. That no other is shown standing there, and that a hawk strikes no more than once, are only tested.
- **A place is as exposed in a bird's plan, and under a hawk, as it is in the field.** A pile's exposure never changes. Working it out from where the snow was touched is only tested.

### Seed

- **Seed is never lost.** A handful adds exactly 20 meals to the snow, or it's refused and changes nothing. A pile loses one meal for each bird that feeds there, and nothing else takes any but "Take it back".
- **The snow refuses a new pile just when there are eight, and a top-up just when it would pass 60 meals.**
- **A handful that's aimed within a pile's reach never makes a new pile.** That the reach covers the seed as it's drawn, which pile the handful joins, and that one aimed elsewhere makes a pile, are only tested.
- **Taking back a handful changes no other pile, and no bird.** It takes exactly 20 meals from the pile that the last handful landed on, and one from the day's count of handfuls. In a spell, it puts one in the sack. That piles keep their places is only tested.
- **A handful that lands can be taken back once.** It's too late only when another has landed, a dawn has come or its pile has fewer than 20 meals. With none to take back, as once a spell is over, nothing changes.
- **The sack never has more than 20 handfuls.** Those in it and those thrown and not taken back always add up to 20. While a spell runs, a handful is refused for an empty sack just when the sack is empty, whatever other limit it meets.
- **In a spell, the meals in the sack, on the snow and eaten always add up to 400.**
- **The field recovers.** At each dawn the hedges are full, and each clearing has some food.

### Spells and the journal

- **Nothing that the viewer does changes a spell's weather or sunrise clearings.** Its number settles each forecast, each night's real chill and each sunrise's clearings, and the chill is within 4 °C of the forecast. It starts with 24 living birds. That they're the same birds at every attempt is only tested.
- **Every spell has two forecasts of −26 °C or colder and two of −14 °C or milder,** and none repeats the five of the spell before. Spell 1's own five are only tested.
- **Every journal line adds up.** The birds lost and those that saw the dawn come to the birds that began the day. Each death is recorded with its name, cause and time. A line has the forecast at nightfall, the real chill, the handfuls that landed and weren't taken back, and the meals of seed eaten. Counting hawks, and finding a followed bird's death in the journal, are only tested.
- **A newcomer's arrival is always told,** with its name, the lost bird's, and whether the hawk took that one. When the notebook shows this is only tested.
- **A line never changes.** Only a dawn touches the journal. It adds one line, and drops the oldest if there were ten.
- **A spell ends just when its journal has five lines, or one with no survivor.** No newcomer arrives in it. Those that came through, were caught and starved add up to 24. After the end, nothing changes the birds, the snow or the clock.
- **Recording an ending keeps the greater of its score and that spell's best,** and touches no other spell's. That each ending is recorded, and no abandoned attempt, is only tested.

Some things are checked as the page runs instead, and would stop it if they failed: that each pile has a place on the snow, that a top-up is of a pile that's still there, that a bird finds room at a pile, that time never moves on in a spell that's over, and any index or range that the compiler couldn't prove.

## What's only tested

- That the ratings are the true odds under a bird's beliefs. Every hour and weight is compared with a plain model, for generated beliefs. One plan is also compared with a search of every future over the last five turns.
- That most birds in the open flee before 13:00 and stay in their last two turns, and that one which is missed and stays is seen to dodge.
- That nights fall and hawks catch as often as birds expect.
- That each meal, flight, death and arrival is told once, and that each dawn's report adds up.
- That each journal line tells what could be seen in the field, through days of a viewer's meddling in either kind of winter, and that the page shows it.
- Whole spells on the page: starting, leaving, the slider, the empty sack, lost birds, the ending and the best. A spell's forecasts and sack are in sight and clear of the field in any window, and its ending works by keyboard on a small phone.
- Taking back a handful on the page: when the button is disabled, the focus, the bare snow, and the controls on a 320 by 568 phone.
- That every message goes when a spell or a winter begins. The compiler only checks that each is shown in a way that can be withdrawn.
- That the newest message can be read whole, and that none covers the clock, the controls, the buttons of the question about leaving or the ending, in windows from a small phone's, upright or sideways, to a wide screen's.
- That the notebook says whose place a newcomer took, and for how long, through a week of bitter days. That the slider gives its temperature at every position. No real screen reader has been tried.
- That the map's dot stays put all night.
- That birds learn and forget, that caution gives way to gambles, and that the cold sends more of them into the open.
- That the scene runs eight ticks a second and does nothing more to the rules, and sends each bird where they have it, through two days of a viewer's meddling.
- The picture. Page tests look for the sky, snow, plants, shadows, birds, tracks, seed, hawk, falling snow, flying grain, stars, aurora and the followed bird's marker, and lose the GPU and get it back. They read the page's text, each fat bar by day and at each watch of the night, and every cell of one bird's map. The specks from meals and strikes are tested in the scene, and not in the picture.
- That the birds which have landed at a pile hide neither each other nor the seed, for any cluster of piles and any shape of window.
- That no seed, and no standing bird that a hawk could take, is drawn on the boughs, for handfuls thrown all over and round the tree and seen in seven shapes of window. That a handful falls to the trunk's foot if it's on the boughs, and stays if it's a bird's length clear of them.
- That a handful aimed at any grain that's drawn goes to that pile or a nearer one, the reach at each size of pile, and ties.
- That the controls are clear of the field in windows from a small phone's to a wide screen's, and that the whole roost is in a picture of any shape.
- That the map's hours and grams are in their places, and large enough to read on a small phone.
- That a click, a tap or the keyboard puts seed where it's aimed, that a right click or a drag puts none, and that a finger can still scroll the page.

## Choices

- A bird that an alarm finds in the open rates staying, with a stoop in one turn of four, against fleeing, which costs the dash and that turn's meal. A tie stays. If the hawk has just missed a bird that stays, it dodges and settles again, at no cost. Birds near cover feed on.
- Until its turn ends, the notebook says that a bird which stayed is risking the hawk, and gives the odds at which it rated staying.
- A hawk's alarm lasts for a bird's next two turns. For one that hasn't yet left its roost, those are the first two of the day.
- A bird only plans from the present on. The map's past hours show what it would do with what it knows now, on a day with no seed and no alarm.
- Clearings thaw as the day goes on, and the late gambles depend on it. Without that, the best plan is to gamble in the morning, while still light.
- Birds are hopeful. A plan assumes that each place stays as good as it seems now, though the flock picks it over. At −12 °C, birds rate their odds at sunrise at about 98%, and 94% see the next dawn. At −30 °C it's about 90% and 77%.
- A night may be 4 °C colder or milder than forecast, and is settled at nightfall. A later change of forecast is for the next one.
- Birds stand in rings round a pile, clear of each other and of any seed. That's only for show, and they all share the pile's exposure. They keep off any snow that the boughs would hide in a narrower or lower window, so near the tree they crowd to one side. At its foot they keep off the holly too.
- A handful falls from the spruce if the thick of it would touch the outline of the boughs, which runs just outside their tips. A pile never moves, so if it comes to reach behind that outline, as it grows or the window changes, the tree hides that much of it. Once its middle is hidden, a handful that's aimed at the tree falls past it.
- A bird that the hawk has caught makes a last dash for a hedge, but not for the spruce.
- Flying between places costs nothing extra. In the endless winter, up to four newcomers replace the lost at each dawn.
- Time stands still while the page asks about abandoning a spell. A spell that's over is left with no question. The pace carries over to each new spell or winter, and a fresh endless winter is the one that the page opens on.
- Each message has an OK button as well as its ×, since only such a toast can be withdrawn. A phone shows just the newest, under the clock and with no ×, and an older one that it hid comes back if it has time left. Elsewhere, three pieces of news and a refusal can show at once, and the oldest give way in the same manner where the longest messages wouldn't all fit over the field. At the ending, a message lies over the top of the journal on a narrow screen. On a wider one it lies over the page's title, as it always does if that window is low.
- A handful can't be taken back once its pile has fewer than 20 meals, since 20 couldn't leave the snow, and a whole handful in the sack would make more than 400. Birds eat a pile's older seed first, so a top-up can be taken back for as long as the pile has 20. The endless winter does the same.
- Nor can it be taken back after a dawn. It's then in a line of the journal, which never changes.
- A touch on the sky lands on the nearest snow, and falls to the trunk's foot if that's behind the spruce.
- A double click or a held Enter throws more than once.
- Taking back a handful puts away a refusal's message, which may no longer be true, and that handful's grain if it's still in the air. If a top-up is all that's left of a pile, the pile goes with it. When a bird or a dawn disables the button, the focus isn't moved, since an Enter that came just too late would then scatter seed.
- After spell 1, the fifth forecast is from −15 to −24 °C, and the five come in any order.
- Only a spell tells when a lost bird died, as the clock read then. From nightfall to dawn it says "in the night after Day 1", though the clock still reads Day 1. The journal names the lost in the order that they died.
- The ending lies over the field, or under the controls on a phone, and the birds can still be followed. The whole picture stops, with the clock at 08:00 of the next day. A touch on the snow then gets no message.

The page uses Stet's look, icons, toasts and dialog, and extra/data_table for the journal. It leaves out extra/zoomable, since the whole field is always in view and a touch means seed, and shortcuts and tooltips, since its few controls are all labeled and in sight, and its only keys belong to the field while that has the focus. The ending isn't a dialog, since that would shut the viewer out of the notebook.
