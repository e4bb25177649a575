# Fat Enough by Dusk

Twenty-four small birds have one short winter day to put on the fat that the night will burn. Hedges are safe and meager, clearings are rich and unreliable, and a heavy bird is easier for a hawk to catch. Every quarter of an hour, each bird plans backward from sunset, from its own experience. Their tracks are blue near cover, and burn from violet to orange in the open as the light runs out. A day and a night take two minutes.

- **Touch the snow** to scatter seed. It's safe beside a hedge, and a lure in the open.
- **Send a hawk.** One also comes unasked now and then.
- **Change the forecast,** and every bird plans for it at its next turn.
- **Pick a bird's name** to follow it, and see a map of its plan.

To run it, in a browser that has WebGPU:

    stet run     # serves the page
    stet prove   # proves the claims
    stet test    # runs the tests

In site/src, rules/ has the winter in whole numbers, scene/ acts out what it decides, paint/ draws that, and views/ has the words and controls.

## What's proved

- **A bird keeps to its plan.** While a bird is doing what it chose, its plan rates no option higher, given its fat and the turn in which it chose. The plan's odds at sunset are those of outlasting the night, and at each earlier turn they're those of its best option. Each living bird plans at every turn, for the time that's really left and the forecast of the moment. That a rating is the true odds is only tested.
- **The plan is made from that bird's own experience,** and weighs every landmark and each pile that the bird has spotted. Every living bird sees a hawk's alarm, which its plans are given until two more turns have passed, or until dawn. A search changes its belief about that place alone. That the belief moves toward what it really found is proved of the learning, and only tested of the turn that calls it.
- **A place is as exposed in a bird's plan, and under a hawk, as it is in the field.** A pile keeps the exposure that it was scattered with. Working that out from where the snow was touched is only tested.
- **Fat rises only by eating, and falls by exact costs,** for every bird in the flock. It always equals what the bird arrived with, plus what it has eaten, less what it has burned. A bird eats only a meal that it takes from the place it chose. It pays for a turn at its own tick, for a dash if an alarm finds it in the open, and for each watch of the night. Each takes exactly its cost, or all that's left, and nothing else takes any. Seed, the forecast and sending a hawk change no bird directly. The claims use the code's own sizes of meals and costs, which tests pin.
- **A colder forecast never lowers the target,** which is the least fat at dusk that the plan rates as sure of dawn. Nor does a colder forecast improve a bird's odds at any hour or weight.
- **A bird that roosts with its target sees the dawn,** going by the forecast at nightfall. The night takes its whole cost and no more. This is proved of a night that runs undisturbed, and the claims on each tick cover the rest.
- **Weight slows escape.** Anywhere that a hawk can reach, its chance of a catch is greater for a fatter bird. A strike is one throw of the dice, made before the alarm, and can take only the bird that it's aimed at. It never catches one in a place with no exposure. That the dice follow that chance is only tested.
- **The field recovers.** At each dawn the hedges are full, and each clearing has some food. A pile loses one meal for each that's found in it.
- **The map's bands are the plan's choices,** for every living weight in a turn. Where they're drawn is only tested.

The proofs are about calls that return. Some things are checked as the page runs, and would stop it: that every living bird is at its roost for a watch of the night, that each pile has a place on the snow, and any index or range that the compiler couldn't prove.

## What's only tested

- That the ratings are the true odds under a bird's beliefs. Every hour and weight is compared with a plain model, for generated beliefs. One plan is also compared with a search of every future over the last five turns.
- That nights fall and hawks catch as often as birds expect.
- That each meal, flight, death and arrival is told once, and that each dawn's report adds up.
- That birds learn and forget, that caution gives way to gambles, and that the cold sends more of them into the open.
- That the scene runs eight ticks a second and does nothing more to the rules, and sends each bird where they have it, through two days of a viewer's meddling.
- The picture. Page tests look for the sky, snow, plants, shadows, birds, tracks, seed, hawk and the followed bird's marker, and lose the GPU and get it back. They read the page's text, each fat bar, and every cell of one bird's map. Nothing tests the falling snow, the stars, the aurora, the specks that fly up, or the layout on a phone.

## Choices

- The dash for cover is a reflex. It's the one thing that a bird does without asking its plan, and it loses that turn's meal.
- A hawk's alarm lasts for a bird's next two turns. For one that hasn't yet left its roost, those are the first two of the day.
- Clearings thaw as the day goes on. Without that, the best plan is to gamble in the morning, while still light.
- A night may be 4 °C colder or milder than forecast, and is settled at nightfall. A later change of forecast is for the next one.
- Flying between places costs nothing extra. Up to four newcomers replace the lost at each dawn.

The page uses Stet's look, icons and toasts. It leaves out extra/zoomable, since the whole field is always in view and a touch means seed, and shortcuts, tooltips and dialogs, since its few controls are all labeled and in sight.
