# Fat Enough by Dusk

Twenty-four small birds have one short winter day to put on the fat that the night will burn. Hedges are safe and meager, clearings are rich and unreliable, and a heavy bird is easier for a hawk to catch. Every quarter of an hour, each bird plans backward from sunset, from its own experience. Their tracks are blue near cover, and burn from violet to orange in the open as the light runs out. A day and a night take two minutes.

- **Touch the snow** to scatter seed. It's safe beside a hedge, and a lure in the open.
- **Send a hawk.** One also comes unasked now and then.
- **Change the forecast,** and every bird plans for it at its next turn.
- **Pick a bird's name** to follow it, and see a map of its plan.

To run it, in a browser that has WebGPU:

    stet run     # serves the page
    stet prove   # proves the claims
    stet test    # runs the tests

In site/src, rules/ has the winter in whole numbers, scene/ acts out what it decides, paint/ draws that, and views/ has the words and controls.

## What's proved

- **A bird keeps to its plan.** While a bird is doing what it chose, its plan rates no option higher, given its fat and the turn in which it chose. The plan is made from that bird's own experience. Its odds at sunset are those of outlasting the night, and at each earlier turn they're those of its best option.
- **Fat rises only by eating, and falls by exact costs.** It always equals what the bird arrived with, plus what it has eaten, less what it has burned. A turn, a dash from a hawk and a watch of the night each take exactly their cost, or all that's left.
- **A colder forecast never lowers the target,** which is the least fat at dusk that the plan rates as sure of dawn. That much outlasts any night that the forecast allows. Nor does a colder forecast improve a bird's odds at any hour or weight.
- **Weight slows escape.** Anywhere that a hawk can reach, its chance of a catch is greater for a fatter bird. It never catches one in a place with no exposure.

## What's only tested

- That the ratings are the true odds under a bird's beliefs. They're compared with a search of every future over the last five turns, and with the night's dice.
- That each bird is given the right turn and forecast, the night is charged in full, and hawks catch as often as birds expect.
- That birds learn, that caution gives way to gambles, and that the cold sends more of them into the open.
- The motion and the picture. Page tests look for the sky, snow, plants, shadows, birds, tracks, seed and hawk, and read the page's text. Nothing tests the falling snow, the stars, the aurora or the specks that fly up.

## Choices

- The dash for cover is a reflex. It's the one thing that a bird does without asking its plan, and it loses that turn's meal.
- Clearings thaw as the day goes on. Without that, the best plan is to gamble in the morning, while still light.
- A night may be 4 °C colder or milder than forecast, and is settled at nightfall. A later change of forecast is for the next one.
- Flying between places costs nothing extra. Up to four newcomers replace the lost at each dawn.

The page uses Stet's look, icons and toasts. It leaves out extra/zoomable, since the whole field is always in view and a touch means seed, and shortcuts, tooltips and dialogs, since its few controls are all labeled and in sight.
