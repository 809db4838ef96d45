# Before the Puddle Dries

This is a desert pond to watch and meddle with in a browser. Thunder brings spadefoot toads out of
the sand, and soon the water is black with their young. Most graze in swirls of relatives, and some
become big-jawed hunters. Each feels the water fall, and chooses when to stop growing and make legs.
After about three minutes the pond is dry, and the toadlets sleep through a year of drought. The
next storm wakes the survivors, who pass on their daring and their taste for meat.

## A first visit

Run `stet run`, and open http://127.0.0.1:8080 in a browser that has WebGPU.

1. Wait about 20 seconds, while the storm fills the pond and the eggs hatch.
2. Press Pause, and click the count of Grazers. The camera closes in on one, and its card says what
   it's thinking.
3. Press Feed three times, and then Pause again. It eats the three shrimp, and its mass goes up.
4. Press Escape to see the whole pond. Rain is already chosen, so press and hold on the water for a
   few seconds. The pond gets deeper.
5. Press Fast. In about a minute the pond dries, and the mud keeps the track of every toadlet.
6. When the story says that the dry year has begun, turn Fast off, and hold Rain over some burrows.
   They get blue rings.
7. After the next storm, open the field notebook, which compares the seasons and lists the keys.

## The rules

A sentence in **bold** is proved. The rest are only tested. The map is 128 cells by 80, and a second
is 30 of the world's ticks.

### In the pond

- **An egg has no mass. A body gains 6 units from its yolk, 1 from a mouthful of algae, 2 from a
  shrimp and the whole mass of a tadpole that it swallows, and gains in no other way. Every unit
  that enters a season's pond is still food, has spoiled, has been burned or is in a body. Nothing
  that a tadpole does adds to the food that has entered.**
- **A tadpole is starving after 12 seconds without a meal, and only gaining mass ends its hunger.
  While it's starving, and at no other time in the pond, a hunter burns a unit each second and a
  grazer one each third second. It dies when a unit is due and it has none.**
- **Jaws need at least five shrimp, and are for life.**
- **A hunter spares the relatives that it recognizes, unless it's starving. It recognizes one of its
  own family whose scent is close to its own. It swallows any other tadpole that it bites, from one
  unit up to two thirds of its own mass. A bite is the only way to be eaten, and hurts no
  bystander.** About one relative in eight smells too different, and may be eaten by mistake.
  Hunters leave alone one that has no mass.
- A hunter rests after it swallows a tadpole, for longer after a big one, but for 10 seconds at
  most. So it's never starving while it digests.
- **Legs need a mass of 30, take 16 seconds, and can't be undone. From their start the mass never
  changes, until the dry year. Nobody leaves the pond until its legs are finished.** A tadpole
  that's out of water for 4 seconds before then is stranded.
- **Within a season, nothing that has happened to a body is undone, and nobody that has left or died
  comes back. Bodies only change as time passes, and never directly by a tool. A season only ends
  once everyone has died or left the pond, and the next starts with nobody.**
- Each toadlet leaves a track, with no print where it lands in water. **A print stays in the mud,
  unchanged, until the next storm.** It's hidden while 20 mm of water or more stands on it, even in
  the bold track of the one that you follow.
- **Water is neither made nor lost by flowing or digging. All that has fallen is standing or has
  dried, which includes soaking away and running off the map. None stands on the map's edge after a
  tick.**

### Rain, Shrimp and Dig

- Press and hold Rain for a shower. The tadpoles feel the water rise, and put off their legs. Each
  shower fades for a full second where you let it go, even if you've begun another. Where showers
  overlap, the ground gets only the heaviest one's water.
- Press and hold Shrimp on the water, and more tadpoles become hunters. **There are never more than
  900 shrimp. One that's scattered on water arrives, and spoils 2 units if there were 900 already.
  One on dry ground changes nothing, and hatching spoils nothing.** It's the oldest that spoils, and
  a new storm clears away any that are left.
- Drag with Dig to join a shrinking pool to the deep one, or to drain the high pool and its shrimp
  into the pond. A stroke that begins on undug ground cuts 70 mm below the lowest ground that it has
  crossed. One that begins in a channel or on its banks goes on at that channel's depth, as if you'd
  never lifted. Each storm silts a channel about halfway up, and its depth is then what's left.

### Watch and Feed

- Tap with Watch, or press a count, to follow someone and read its card. The Toadlets count finds a
  dead one only if they've all died. The grown toads and the shrimp can't be followed.
- **A tap never finds anyone unless it, its burrow or one of its prints shows within 4 cells. The
  eaten, a hidden print and a toadlet that's underground before the dry year don't show.** What's
  fading in or out does. A tap finds the nearest animal or burrow if its center is within 1.5 cells,
  and otherwise the nearest thing that shows, prints included.
- The one that you follow settles in clear view, unless you zoom out or look away. It's as near to
  the middle of the window as the panels allow, and the camera goes past the map's edge if it must.
  You can't drag the picture any further past it.
- Each press of Feed, or of G, offers one new shrimp to the one that you're watching, and a held key
  counts once. Your tool, the zoom and the following stay as they were. During Pause the presses
  wait, and each goes to the one that you were watching when you pressed.
- **A growing tadpole eats every shrimp that it's offered in the next tick, unless it starves in
  that very tick. Each adds 2 units and ends its hunger, changes no other body, and takes none of
  the shrimp that swim. One that isn't growing gets nothing, then or later.** So the button is
  disabled for an egg, one that has begun its legs, a toadlet and the dead.
- A fed shrimp never swims, so nobody else can take it, and it isn't one of the 900. It counts
  toward jaws. It doesn't hold off legs, which begin as soon as the tadpole has the mass that it
  would settle for, so feed early or on Pause.
- The shrimp hangs in front of the mouth during Pause, and then goes in amid green rays. Presses
  that are eaten together show as one shrimp.

### The dry year

- Once the last toadlet has dug in, the evening lasts 6 seconds. Months of 2 seconds follow, and
  then the storm gathers for 4. The first year has 12 months, and each later one has 10 to 14, by
  chance. Nothing on the page tells how many until the year is over.
- **Every toadlet sleeps through the year, and nobody else does. At each month's end a living
  sleeper burns 2 units, or 1 if its burrow is damp, and dies exactly when that leaves it under 20.
  It never gains mass, and the dead stay as they died. What it has and what it has burned always add
  up to its mass on leaving.** A dead one still counts as having left the pond, and the bars and the
  typical mass still go by its mass on leaving.
- **A burrow is damp after half a second of rain in that month, in all.** It's in the rain while
  it's within 8 cells of the center of one of your showers, even one that's fading or at the map's
  edge. Overlapping showers count once. Standing water, shrimp and the spade make no difference.
- Rain's hint about damp burrows shows each year, until you've rained in that year. Rain that's
  still held as the year begins counts. The fading end of an earlier shower doesn't, and nor does
  choosing the tool.
- As the storm gathers, each family draws a mother. Then each mother draws a father from any family,
  who may father several clutches. **Only survivors become parents, and not until the year is over.
  Each mother is of her own family, and no mother is a father.** Each one's chance is in proportion
  to the mass that it has left. A mother who finds no father passes on her own daring and taste for
  meat.
- **A family's next clutch has 100 eggs, and one more for each of its survivors, up to 190.** A
  family with no survivors gets its old pair back. The storm always wakes two toads for each family.
  They only stand for the parents, and don't come out of the marked burrows.
- A burrow is where its toadlet dug in. The sleeper shows through the sand in its family's color,
  and shrinks as it burns. A cross marks the dead, a blue ring a damp burrow, and a gold ring a
  parent. The living are drawn over the dead, and the small over the large. Dust blows, and the
  plants wither until the storm.
- The months that a card says a sleeper could last include the present one, and allow for a burrow
  that's already damp.

### Fingers, keys and windows

- Pause stops the world, and Fast runs it three times as fast. Scroll or pinch to zoom.
- A finger waits 150 ms before it uses the tool. If a second finger lands in that time, or the touch
  is canceled, the pond is untouched. Otherwise the tool catches up on the whole stroke, and drops
  just the rain or shrimp that a mouse would have. That rain counts for the month in which it's
  caught up on. A quicker tap still works, and a mouse, a pen and the keyboard don't wait.
- While the camera is following, two fingers only zoom, however they drift, until both have lifted.
  Otherwise they move the picture too. A one-finger drag with Watch looks away, even if a second
  finger then joins it.
- The keys 1 to 4 choose a tool, the arrows aim it, and holding E uses it. The picture moves when
  the aim meets the window's edge, and + and - zoom. A key's tool stops if the window loses the
  focus.
- No panel or hint covers another in a window of at least 667 by 375, or 375 by 553, and the card
  keeps all that it says. The story and the hint give way to the card in a window of up to 900 by
  720, or up to 560 down. One of up to 720 across or 480 down leaves out the fates and the bars.

## What is proved, and what is only tested

    stet prove --thorough
    stet test --thorough --scripts

The proofs are about the pond's books, which count bodies, food and water in whole numbers. They say
what may happen to a tadpole, but not what it chooses or where it is. So it's only tested when it
tries to eat, bite or grow, that its food is within reach, and that it's out of water when it leaves
or is stranded. It's also only tested that the tool scatters shrimp, which ground counts as water
for them, and that those on the map are the ones in the books.

Some rules are also proved of every tick of the running world, whatever the animals and the tools
do, and rules/history.stet has their exact wording. Hunger and legs keep exact time, and a body
burns one unit in a tick at most. Whenever a tadpole is eaten, some hunter has eaten at least its
mass in that tick, and either didn't recognize it or was starving. A sleeper burns at most 2 units
for each month that has ended.

The counts of eggs, grazers, hunters, those with legs, toadlets, the eaten, the stranded and the
starved are proved right, and add up to the eggs laid. So are the survivors, in all and in each
family. It's only tested that the other figures are right, that the page shows each in its place,
that parents are found wherever there are survivors, and that a clutch is laid in full, with their
genes.

Nothing is proved about the picture, not even that it shows what a tap can find. The tests are of
these kinds:

- pond/lives.tests follows every body through every tick of three seasons, with the tools and Feed
  used at random. pond/dry_year.tests and pond/showers.tests compare the sleepers and the showers
  with plain models, and pond/seed_11.tests pins the figures of one seed's seasons.
- Drawn cases try what fingers do, whom a tap finds, and lifting the spade.
- The tests at the top of site/src open the page on a software GPU, use it, and read its panels and
  its picture. They don't look for the dust or the toads' ripples.
- layout.tests measures the panels in some 90 windows, and works out where the camera would put
  someone at the middle, edges and corners of the map. The picture of that is only looked at on
  three phones and at the southern edge.

## Limits

- A tool goes on if the left mouse button is let go while the right is down.
- The letter keys need a Latin layout.
- Nothing proves that a season ends, and rain that's held on the pond can keep one going.
- The page hasn't been tried on a real GPU or a real touch screen, with a pen, or outside Chromium.

## The code

It's all in site/src. Start with pond/world.stet, and then pond/mind.stet.

| Folder | What it has |
|-|-|
| rules/ | It counts bodies, sleepers, food and water, and has most of the claims. |
| pond/ | It runs the weather, the ground and the animals, on the CPU. |
| draw/ | It has the shaders, whose layers scene.stet lists. There are no images. |
| page/ | It has the tools, the camera, the panels and the notebook. |

A module's tests are beside it, and the page's are named for what the viewer does or sees. The
pond's share helpers.tests and tank.tests. The page's share viewer.tests, sight.tests and
twin.tests.

The page uses Stet's look, icons, dialog, tooltips, shortcuts, extra/data_table and extra/gestures.
It leaves out extra/zoomable, which enlarges a finished picture, because this camera redraws the
world at each zoom and shares the pointer with the tools. It leaves out toasts, because the story is
one line that stays on the screen.
