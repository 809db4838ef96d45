# Before the Puddle Dries

Thunder brings spadefoot toads out of the desert, and soon a pond is black with their young. Most
graze in swirls of relatives. Those that catch enough shrimp may become big-jawed hunters. Each
feels the water fall, makes its own guess at how long is left, and chooses when to stop growing and
make legs. The mud keeps the track of every toadlet that gets out. A season takes about three
minutes, and the next storm wakes the survivors, who pass on their daring and their taste for meat.

    stet run    # serves it at http://127.0.0.1:8080, for a browser that has WebGPU

## What you can do

- **Rain:** press and hold. The tadpoles feel the water rise, and put off their legs.
- **Shrimp:** press and hold on the water, and more of them become hunters.
- **Dig:** drag a channel. Join a shrinking pool to the deep one, or drain the high pool and its
  shrimp into the pond. Each storm silts a channel about halfway up.
- **Watch:** tap a tadpole, a toadlet or a track to follow it and read what it's thinking. The counts
  of grazers, hunters and the rest each find one for you. Scroll or pinch to zoom.
- Pause, run three times as fast, or open the field notebook to compare the seasons and see the keys.

## The rules that it keeps

These are **proved** of the whole numbers in site/src/rules, which other code can only change through
their own methods.

- **Mass comes only from food.** An egg has no mass. A body gains 6 units from its yolk, 1 from a
  mouthful of algae, 2 from a shrimp, and a swallowed tadpole's whole mass, and gains in no other
  way. Every unit that enters a season's pond is still food, has spoiled, has been burned by a
  starving tadpole, or is in a body.
- **Legs need a mass of 30, and can't be undone.** From then on the mass never changes. Nobody leaves
  the pond until its legs are finished, and nobody that has left or died comes back.
- **A hunter spares the relatives that it recognizes, unless it's starving.** It recognizes one of
  its own family whose scent is close to its own, and is starving after 12 seconds without a meal.
  It swallows any other tadpole that it bites, up to two thirds of its own mass. A bite is the only way to
  be eaten, and hurts no bystander.
- **Jaws take five shrimp,** and are for life.
- **Water is neither made nor lost as it flows.** All that has fallen is standing, or has dried.

It's also proved that the census behind the page's counts adds up to the number of eggs laid.

The rest is **only tested:** who tries to eat, bite or grow legs and when, that the rules are told of
each second that passes, how the water flows, how a tadpole senses it, heredity, and the tools. So
is the rule that every toadlet leaves a track, which lasts until it's flooded or the next storm
comes. Nothing is proved about the picture. site/src/app.tests opens the page on a software GPU,
looks for the water, rain, cacti, toads, eggs, algae, grazers, hunters, shrimp, legs, toadlets,
tracks, the stranded and channels, and reads the panels. It doesn't look for the lightning, or the
rings and hearts that mark an event. The page hasn't been tried on a real GPU.

    stet prove --thorough
    stet test --thorough --scripts

## Where the brief was silent

- A yolk counts as food, so a hatchling's first 6 units are eaten too.
- Recognition can fail. About one relative in eight smells too different, and may be eaten by mistake.
- A starving tadpole burns its own mass. One that's growing legs neither eats nor burns.
- No family dies out. If it has no toadlets, its old pair comes back with a smaller clutch.

## The code

It's all in site/src. Start with pond/world.stet, and then pond/mind.stet.

| | |
|-|-|
| rules/ | bodies, food and water, in whole numbers, with their claims |
| pond/ | the weather, the ground and the animals, which run on the CPU at 30 ticks a second |
| draw/ | the shaders. There are no images, and scene.stet lists the layers |
| page/ | the tools, the camera, the panels and the notebook |

The page uses Stet's look, icons, dialog, tooltips, shortcuts, extra/data_table and extra/gestures.
It leaves out extra/zoomable, which enlarges a finished picture, because this camera redraws the
world at each zoom and shares the pointer with the tools. It leaves out toasts, because the story is
one line that stays on the screen.
