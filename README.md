# Fat Enough by Dusk

This page lets you watch small birds trade safety for food as a winter day runs out. Twenty-four of them have one short day to put on the fat that the night will burn. Hedges are safe and meager, clearings are rich and unreliable, and a heavy bird is easier for a hawk to catch. You can scatter seed, send a hawk and change the forecast, and see in the birds' tracks how the morning's caution gives way to late gambles.

## Running it

You need Stet, and a browser that has WebGPU. Run this in the project's folder, and open the address that it prints, http://127.0.0.1:8080.

    stet run

The page opens on an endless winter. To see one flock through a cold spell of five days:

1. Press "Pause", and then "Start a cold spell". The strip under the field shows five forecasts, 24 birds and 20 handfuls of seed.
2. Press "Fast", and do nothing else for about three and a quarter minutes. Each dawn tells you how the night went.
3. The page says "Spell 1 is over". Its journal has real chills of −12, −20, −28, −9 and −27 °C, and about half of the birds have come through.
4. Press "Try spell 1 again". On Days 3 and 5, click the snow just in front of the green holly hedge twice in each hour from 11:00 to 15:00, and most of the flock should live.

The chills are the same every time. The number of survivors isn't, since the hawks' timing varies with the browser's frames. This command plays the first three steps at a steady four frames a second, and checks that 15 birds come through:

    stet test site/src/page_tests/spell.tests --only "left alone"

## The rules

### Time and weather

- A day and a night take two minutes on "Play". The pace that you choose carries over to each new spell or winter.
- The slider changes the forecast, and every bird plans for it at its next turn. A screen reader is given the temperature that's shown, such as "−12 °C".
- A night's real chill may be up to 4 °C colder or milder than forecast. It's settled at nightfall, so a later change of forecast is for the next night.
- At each dawn the hedges are full again, and each clearing has some food.
- Clearings thaw as the day goes on. Without that, the best plan would be to gamble in the morning, while still light.

### Birds

- **A bird keeps to its plan.** At each turn, which is a quarter of an hour, it plans backward from sunset for the time that's left and the forecast of the moment, rating each earlier turn by its best option. It takes an option that the plan rates best for its fat.
- **The plan comes from its own experience.** It weighs the spruce, every hedge and clearing, and each pile of seed that the bird has spotted. A search moves its belief about that place toward what it found, and changes no other.
- **Fat rises only by eating, and falls by exact costs.** A bird eats only a meal that it takes from the place it chose. It pays for each turn, each dash from a hawk and each of the night's four watches, and nothing else takes any fat. Each takes exactly its cost, or all that's left. Flying between places costs nothing extra, and nothing that you do changes a bird directly.
- **A bird that roosts with its target sees the dawn,** going by the forecast at nightfall. The target is the least fat at dusk that the plan rates as sure of dawn. The night takes its whole cost and no more.
- **A colder forecast never lowers the target.** Nor does it improve a bird's odds at any hour or weight, if its beliefs are the same.
- Birds are hopeful. A plan assumes that each place stays as good as it seems now, though the flock picks it over. At −12 °C, birds rate their odds at sunrise at about 98%, and 94% see the next dawn. At −30 °C those figures are about 90% and 77%.
- Tracks are blue near cover. In the open, they burn from violet to orange as the light runs out.
- In the endless winter, up to four newcomers replace the lost at each dawn.

### Hawks

- A hawk comes when you send one, and now and then unasked.
- **Only a strike catches a bird.** A hawk's strike is one throw of the dice, made before it raises the alarm. It can take only the bird that it's aimed at, and never one that has chosen the spruce.
- **Weight slows escape.** Anywhere that a hawk can reach, its chance of a catch is greater for a fatter bird. The chance comes from that bird's own fat and place.
- **Exposure is the same for the plan and the hawk.** Both go by a place's real distance from cover, and a pile's exposure never changes.
- **Every living bird sees an alarm,** and plans with it for its next two turns, or until dawn. For a bird that hasn't yet left its roost, those are the first two of the day. An alarm kills none.
- **A bird keeps to its plan under a hawk.** One in the open rates staying, with a stoop in one turn of four, against fleeing, which costs the dash and that turn's meal. It flees just when that rates higher, so a tie stays. Birds near cover feed on.
- If the hawk has just missed a bird that stays, the bird dodges and settles again, at no cost.

### Seed

Seed is safe beside a hedge, and a lure in the open.

#### Throwing a handful

- Touch the snow to throw a handful there, or press "Scatter seed" to throw one anywhere. With a keyboard, Tab to the field, aim with the arrows, and press Enter or the space bar. A double click or a held Enter throws more than once.
- A press that ever strays more than 10 pixels from where it began is a drag, by mouse or finger. It throws nothing and gets no message, and a finger can scroll the page from the field.
- A touch on the sky lands on the nearest snow.
- **Seed is never lost.** A handful adds 20 meals to the snow, or it's refused whole and changes nothing. A pile loses one meal for each bird that feeds there, and nothing else takes any but "Take it back".
- **The snow has two limits.** It refuses a handful just when that would make a ninth pile, or take a pile past 60 meals.
- **A spell has a sack.** It starts with 20 handfuls, and never has more. A handful that lands leaves it, and one that's refused doesn't. An empty sack refuses ahead of the snow's limits. The meals in the sack, on the snow and eaten always add up to 400.

#### Piles

- A handful that's aimed within a pile's reach, in any way, tops it up or is refused.
- The reach is an oval a little wider than the seed. On a field of 160 by 80 paces, it goes 1 + 0.48 × √(5 × meals) paces to each side and half as far up and down, but never less than 3 in any direction. At 1280 by 784, that's 35, 47 and 56 pixels to each side for 20, 40 and 60 meals.
- Within reach of two piles, a handful goes to the one whose middle is nearer in the picture, even if it's full. A tie goes to the older.
- Birds stand in rings round a pile, clear of each other and of any seed. That's only for show, and they all share the pile's exposure.

#### The spruce

No seed, and no bird that stands at a pile, is drawn on the boughs in any window. So a hawk never takes a bird that's shown standing in the tree.

- A handful falls to the foot of the trunk if the thick of it would touch the outline of the boughs, which runs just outside their tips. That includes one from the sky whose nearest snow is behind the tree. It's as exposed as any seed at that spot, and the usual limits apply there.
- A pile never moves. If it comes to reach behind that outline, as it grows or the window changes, the tree hides that much of it. Once its middle is hidden, a handful that's aimed at the tree falls past it.
- Birds keep off any snow that the boughs would hide in a narrower or lower window, so near the tree they crowd to one side. At its foot they keep off the holly too.
- A bird that the hawk has caught makes a last dash for a hedge, but not for the spruce.

#### Taking a handful back

- "Take it back" undoes the last handful that landed, once, by day, by night or while paused, in either kind of winter.
- Its 20 meals leave its pile, which goes if that leaves none, even if they were a top-up. The handful returns to a spell's sack, even an empty one. No other pile changes. A bird that had chosen a pile which goes finds nothing there, and pays for its turn.
- It's too late once the pile has fewer than 20 meals, since a whole handful could no longer leave the snow. Birds eat a pile's older seed first, so a top-up can come back for as long as the pile has 20. It's also too late after a dawn, which has written the handful in the journal.
- Taking it back puts away that handful's grain, if it's still in the air, and any refusal's message, which may no longer be true.
- The button is disabled when there's nothing to take back. Pressing it moves the focus to "Scatter seed". When a bird or a dawn disables it, the focus isn't moved, since an Enter that came just too late would then scatter seed.

### The notebook

- Pick a bird's name to follow it, and to see a map of its plan.
- **The map shows the plan.** From the present turn to sunset, it has the kind of place that the bird would choose at every living weight. A bird doesn't plan the past, so earlier hours show what it would do with what it knows now, on a day with no seed and no alarm.
- At night, the map's dot stays at the fat that the bird roosted with, until its next turn.
- When a bird stays under a hawk, the notebook says until its turn ends that it's risking the hawk, and gives the odds at which it rated staying.
- **The bar under a name shows that bird's fat.** A lost bird's bar is empty and never gold, though following it still gives the fat that it died with.
- **A gold bar means enough.** By day it turns gold once the bird has its target. At night that need falls at each watch by the most that the watch could cost, so a gold bar stays gold and its bird sees the dawn. Moving the slider at night changes no bar until dawn.
- When a newcomer takes the followed bird's place, the notebook follows the newcomer, and says whose place it took and how that bird died. The line stays until a name is picked, the next dawn comes, or another spell or winter begins.
- Only in a spell does following a lost bird tell when it died, as well as how. The time is as the clock read then. From nightfall to dawn it says "in the night after Day 1", though the clock still reads Day 1.

### The journal

- **Each dawn adds a line.** It has the day, the forecast at nightfall, the real chill, the handfuls that landed and weren't taken back, the meals of seed eaten and the hawks that came. It names the birds that were caught and starved, in the order that they died, and counts those that saw the dawn.
- **Every line adds up.** The lost and the survivors come to the birds that began the day.
- **A line never changes.** The endless winter keeps its last ten.

### Cold spells

- A spell is five days and nights, from 08:00 on Day 1. It starts with 24 new birds, untouched snow and an empty journal, and no newcomers arrive.
- Spells are numbered, and the button starts spell 1, whose forecasts are −12, −20, −30, −10 and −28 °C. Each forecast takes effect as its day begins, and the slider can't be moved.
- **Every spell has two bitter nights and two mild ones.** Two forecasts are −26 °C or colder, two are −14 °C or milder, and no spell repeats the five of the one before. After spell 1, the fifth is from −15 to −24 °C, and the five come in any order.
- **A spell's number settles its weather.** Nothing that you do changes its forecasts, each night's real chill, each sunrise's clearings or its starting birds.
- **A spell ends at a dawn,** which is the one after its fifth night or the first with no bird alive. The whole picture stops, with the clock at 08:00 of the next day. Seed, hawks and the pace then change nothing, and a touch on the snow gets no message.
- The ending shows how the spell went, and your best, which is the most birds brought through that spell since the page was opened. It offers the same spell again, the next one or the endless winter. It lies over the field, or under the controls on a phone, and the birds can still be followed.
- The page asks before it abandons a spell, and time stands still while it asks. A spell that's over is left with no question. Leaving starts a fresh endless winter, the same one that the page opens on.

### Messages

- Dawns, hawks and refused handfuls each get a message, and a refusal's says why. A message goes after five seconds, or when it's dismissed by its OK or its ×.
- Every message is about the spell or winter on the page, so they all go when another begins. Asking to leave and then keeping going withdraws none.
- A phone shows just the newest, under the clock and with no ×. An older one that it hid comes back if it has time left. With the page at its top, no message covers the clock, the forecasts, the sack or the controls.
- Elsewhere, three pieces of news and a refusal can show at once. Where the longest messages wouldn't all fit over the field, the oldest give way as on a phone, so that none covers a control.
- No message covers the ending's figures or buttons. On a narrow screen it lies over the top of the journal instead. On a wider one it lies over the page's title, as it always does if that window is low.

## What's proved, and what's only tested

`stet prove` proves the claims, and `stet test` runs the tests, which take about 20 minutes. Three limits apply to every proof:

- The proofs are about the winter's rules. That the page shows their results, and that its controls reach them, is only tested.
- A bird's odds are its own plan's ratings. That those are the true odds under its beliefs is only tested, at sunset and under a hawk as well. Every hour and weight is compared with a plain model for generated beliefs, and one plan with a search of every future over the last five turns.
- Most numbers in the claims are the code's own, such as the sizes of meals and costs, the flock, the snow's limits, a night's surprise and an alarm's length. Tests check that they're the right ones.

### Proved

Each rule above that opens in bold is proved, apart from these pieces of it, which are only tested:

- **Birds.** It's only tested that birds spot piles at all.
- **Hawks.** It's only tested that each hawk raises an alarm and strikes no more than once, and that catches really follow their chance or happen at all. So is working out a pile's exposure from where the snow was touched. The choice to flee is proved to follow the two ratings, and the ratings themselves are only tested.
- **The notebook.** It's only tested that a bar turns gold at all, and what the map has in its past hours.
- **The journal.** It's only tested that a line has the right count of hawks, and lists the right names in the right order.
- **Spells.** It's only tested that a spell has the same birds at every attempt, that its fifth forecast keeps to its range, and that the order varies. At the end, it's proved that the birds, the snow and the clock stop, and only tested that the rest of the picture does.

These pieces of the other rules are proved too:

- The real chill is within its range of the forecast, and the field recovers at each dawn.
- A handful that's aimed within a pile's reach never makes a new pile. That the reach covers the seed as it's drawn, which pile the handful joins, and that one aimed elsewhere makes a pile, are only tested.
- A handful that lands can be taken back just once, until another lands or it's too late. Exactly its meals leave its pile, the day's count of handfuls falls by one, a spell's sack gains one, and no other pile or bird changes. With none to take back, nothing changes. That piles keep their places is only tested.
- Each death is recorded with its name, cause and time. Finding a followed bird's death in that record is only tested.
- A newcomer's arrival is always told, with both names and whether the hawk took the lost bird. When the notebook shows this is only tested.
- A spell starts with a whole flock and gets no newcomer, and those that came through, were caught and starved add up to that flock. Spell 1's own forecasts are only tested.
- Recording an ending keeps the greater of its score and that spell's best, and touches no other spell's. That each ending is recorded, and no abandoned attempt, is only tested.

Some things are checked as the page runs instead, and would stop it if they failed. Each pile has to have a place on the snow, a top-up has to be of a pile that's still there, a bird has to find room at a pile, and time may not move on in a spell that's over. The same goes for any index or range that the compiler couldn't prove.

### Only tested

The other rules are only tested, in these ways:

- **The flock.** Birds learn and forget, caution gives way to gambles, and the cold sends more of them into the open. Most birds in the open flee before 13:00 and stay in their last two turns, and one that's missed is seen to dodge. Nights fall and hawks catch as often as birds expect.
- **What's reported.** Each meal, flight, death and arrival is told once. Through days of a viewer's meddling, each journal line tells what could be seen in the field. The scene runs eight ticks a second, does nothing more to the rules, and sends each bird where they have it.
- **Seed.** A click, a tap or the keyboard puts seed where it's aimed, and a right click or a drag puts none. The reach is tried at every size of pile, with a handful aimed at every grain that's drawn. The rings are tried for any cluster of piles and shape of window.
- **The spruce.** Handfuls are thrown all over and round the tree, and the painter's own strokes are looked at in seven shapes of window. A handful has to fall if it's on the boughs, and stay if it's a bird's length clear of them.
- **The page.** Tests play whole spells, take handfuls back, follow newcomers through a week of bitter days and move the slider to every position. They read back the page's words, the journal, each bar by day and at each watch, the map's dot all night, and every cell of one map.
- **Messages.** They all go when a spell or a winter begins, though the compiler only checks that each is shown in a way that can be withdrawn. The newest can be read whole, and none covers the clock, the controls, the buttons of the question about leaving, or the ending.
- **The layout.** In windows from a small phone's, upright or sideways, to a wide screen's, the controls and a spell's forecasts and sack are in sight and clear of the field. The whole roost is in the picture, the map's scales are in their places and can be read, and the ending works by keyboard.
- **The picture.** Tests look for the sky, snow, plants, shadows, birds, tracks, seed, hawk, falling snow, flying grain, stars, aurora and the followed bird's marker. They also lose the GPU and get it back. The specks from meals and strikes are tested in the scene, and not in the picture.

## Known limits

- The page doesn't say which night the slider is for, and a move at 16:00 changes tonight after the birds' last plan.
- By day, a new pile can often be taken back for only about three seconds.
- Birds at a pile near the spruce may stand far from it, and one in flight can be taken in front of the tree.
- Forced colors hide the bars and the map's scales.
- No browser but Chromium, and no real GPU, phone or screen reader, has been tried.

## Finding your way in the code

In site/src, rules/ has the winter in whole numbers, scene/ acts out what it decides, and paint/ draws that. play.stet holds the running world, play/ has the clock, the input and the messages, and views/ has the words and controls. AGENTS.md says where tests go.

The page uses Stet's look, icons, toasts and dialog, and extra/data_table for the journal. Each message has an OK button because only such a toast can be withdrawn. The page leaves out extra/zoomable, since the whole field is always in view and a touch means seed. It leaves out shortcuts and tooltips, since its few controls are all labeled and in sight, and its only keys belong to the field while that has the focus. The ending isn't a dialog, since that would shut the viewer out of the notebook.
