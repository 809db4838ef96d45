# Before the Puddle Dries

Thunder brings spadefoot toads out of the desert, and soon a pond is black with their young. Most
graze in swirls of relatives. Those that catch enough shrimp may become big-jawed hunters. Each
feels the water fall, makes its own guess at how long is left, and chooses when to stop growing and
make legs. The mud keeps the track of every toadlet that gets out. A season takes about three
minutes. Then the toadlets sleep through a dry year, and the next storm wakes the survivors, who pass
on their daring and their taste for meat.

    stet run    # serves it at http://127.0.0.1:8080, for a browser that has WebGPU

## What you can do

- **Rain:** press and hold. The tadpoles feel the water rise, and put off their legs. In the dry
  year it damps burrows.
- **Shrimp:** press and hold on the water, and more of them become hunters. The map holds 900 shrimp,
  and beyond that each one that you scatter on water replaces the oldest, which spoils.
- **Dig:** drag a channel. Join a shrinking pool to the deep one, or drain the high pool and its
  shrimp into the pond. Each storm silts a channel about halfway up.
- **Watch:** tap a tadpole, a toadlet, a burrow or a track to follow it and read what it's thinking.
  The counts of grazers, hunters and the rest each find one for you. Scroll or pinch to zoom.
- **Feed:** press the button on the card, or G, to give one shrimp to the tadpole that you're watching.
- **With a finger:** it waits 150 ms before it uses the tool, so that a pinch only zooms. If a second
  finger lands in that time, or the touch is canceled, the pond is untouched. Otherwise the tool
  catches up on the whole stroke, with the rain or shrimp that it would have dropped meanwhile. A
  quicker tap still works, and a mouse, a pen and the keyboard don't wait.
- Pause, run three times as fast, or open the field notebook to compare the seasons and see the keys.
- **With the keyboard alone:** 1 to 4 choose a tool, the arrows aim it, and holding E uses it. The
  picture moves when the aim meets the window's edge, and + and - zoom. The letter keys need a Latin
  layout.

## Watching

- **A tap** within 1.5 cells of the center of an animal or a burrow that shows finds the nearest of
  them. Any other tap finds whichever is nearest within 4 cells, of those and the prints that show.
  So a toadlet that's underground is found only through its own prints, until the dry year shows its
  burrow. What's fading in or out still shows. The grown toads and the shrimp can't be followed.
- **The one that you follow settles in clear view,** anywhere on the map, unless you zoom out or look
  away. It's in the middle of the window, or as near to that as the panels allow, and the camera goes
  past the map's edge if it must. You can't drag the picture any further past it.
- **While the camera is following, two fingers only zoom,** however they drift, until both have
  lifted. Otherwise they move the picture too. A one-finger drag with Watch looks away, even if a
  second finger then joins it.
- **No panel or hint covers another,** in a window of at least 667 by 375, or 375 by 553. In a small
  one, the story and the hint give way while the card is open. The card keeps all that it says.

## Digging and raining

- **A stroke that begins in a channel goes on at that channel's depth,** as if you'd never lifted. Its
  sloping banks count as part of it, and after a storm its depth is what the silt has left. One that
  begins on undug ground cuts 70 mm below the lowest ground that it has crossed.
- **Each shower fades for its full second where you let it go,** even if you've begun another. Where
  showers overlap, the ground gets only the heaviest one's water, and a burrow's time in the rain
  counts once. That goes for the rain that a finger catches up on, too.

## Feeding

- **Each press offers one new shrimp** to the one that you're watching, and nobody else can take it.
  A key that's held counts as one press. Your tool, the zoom and the following stay as they were.
- **It's eaten in the pond's next tick,** whatever the tadpole is doing, and however many presses are
  waiting. During Pause they wait, and each goes to the one that you were watching when you pressed.
- **It's worth what any shrimp is:** 2 units, an end to hunger, and one more toward jaws. It never
  swims, so it isn't one of the map's 900, and replaces none of them.
- **Only a tadpole that's still growing can eat.** For an egg, one that has begun its legs, a toadlet
  or the dead, the button is disabled, G does nothing, and no shrimp is kept for later. Feed doesn't
  hold off legs, so feed it early, or on Pause: it starts its legs as soon as it has the mass that it
  would settle for.
- **What you see.** The shrimp goes into its mouth, and green rays burst from there. During Pause it
  hangs in front of the mouth. Presses that are eaten together show as one shrimp.
- **A season without Feed** plays exactly as it did before there was one.

## The dry year

- **The year.** Once the last toadlet has dug in, the evening lasts 6 seconds. Months of 2 seconds
  follow, and then the storm gathers for 4. The first year has 12 months, and each later one has 10
  to 14, by chance. Nothing on the page tells how many until the year is over.
- **The sleepers.** At each month's end, every living toadlet burns 2 units. If that leaves it under
  20, it dies in its burrow, and burns no more. It still counts as having left the pond, its track
  stays, and the bars and the typical mass still go by its mass on leaving.
- **Rain helps.** A burrow that's within 8 cells of the center of your shower for half a second of a
  month, in all, is damp for that month, and its sleeper burns 1 unit. The shower counts while it
  fades, and at the map's edge. Standing water, shrimp and the spade make no difference.
- **Rain's hint** about damp burrows shows each year, until you've rained in that year. Rain that's
  still held as the year begins counts. The fading end of an earlier shower doesn't, and nor does
  choosing the tool.
- **The parents** are drawn from the survivors as the storm gathers, each with a chance in proportion
  to the mass that it has left. First each family gets a mother from its own. Then each mother gets a
  father from any family, who isn't a mother, and may father several clutches. If there's none, her
  own daring and taste for meat pass on alone.
- **A clutch** has 100 eggs, and one more for each of the family's survivors, up to 190. A family with
  no survivors gets its old pair back, with 100 eggs.
- **What you see.** Each sleeper shows through the sand in its family's color, and shrinks as it burns.
  A cross marks the dead, a blue ring a damp burrow, and a gold ring a parent. Dust blows, and the
  plants wither until the storm. The story, the bars, a sleeper's card and the notebook give the figures.

## The rules that it keeps

The proofs say what may happen to a tadpole, but not what it chooses or where it is. So they don't
cover when it tries to eat, bite, or grow jaws or legs, that its food is within reach, or that it's
out of water when it leaves or is stranded. A second is 30 of the world's ticks.

These are **proved** of the pond's books, which count bodies, food and water in whole numbers.

- **Mass comes only from food.** An egg has no mass. A body gains 6 units from its yolk, 1 from a
  mouthful of algae, 2 from a shrimp, and a swallowed tadpole's whole mass, and gains in no other
  way. Every unit that enters a season's pond is still food, has spoiled, has been burned by a
  starving tadpole, or is in a body.
- **A tadpole is starving after 12 seconds without a meal.** Its hunger ends when it gains mass, and
  at no other time. In the pond it only burns mass while it's starving: a unit each second for a
  hunter, and each third second for a grazer. It starves to death when a unit is due and it has none.
- **Legs need a mass of 30, take 16 seconds, and can't be undone.** From their start the mass never
  changes, until the dry year. Nobody leaves the pond until its legs are finished, and nobody that
  has left or died comes back.
- **A hunter spares the relatives that it recognizes, unless it's starving.** It recognizes one of
  its own family whose scent is close to its own. It swallows any other tadpole that it bites, from
  one unit up to two thirds of its own mass. A bite is the only way to be eaten, and hurts no
  bystander.
- **Jaws need at least five shrimp,** and are for life.
- **At a month's end, a living sleeper burns 2 units, or 1 if its burrow is damp,** and dies exactly
  when that leaves it under 20. A burrow is damp after half a second of rain in that month. It's only
  tested which burrows your shower rains on, and for how long.
- **There are never more than 900 shrimp.** One that's scattered on water arrives, and spoils 2 units
  if there were 900 already. One on dry ground changes nothing, and hatching spoils nothing. It's only
  tested that the tool scatters them, which ground counts as water, that it's the oldest that goes,
  and that the shrimp on the map are the ones in the books.
- **Water is neither made nor lost as it flows,** or by digging. All that has fallen is standing, or
  has dried, which includes soaking away and running off the map.

These are **proved** of the running world, so they hold whatever the animals and the tools do.
rules/history.stet has their exact wording.

- **Within a season, nothing that has happened to a body is undone.** Bodies only change as time
  passes, and never directly by a tool. A season only ends once everyone has died or left the pond,
  and the next starts with none. Nothing proves that a season does end.
- **Hunger and growing legs keep exact time,** unless a meal ends the hunger. In a tick, a body burns
  one unit at most, and none unless it's starving.
- **Whenever a tadpole is eaten,** some hunter has eaten at least its mass in that tick, and either
  didn't recognize it or was starving.
- **A tadpole can't make food.** Nothing that it does adds to the food that has entered the pond.
- **Feed gives a growing tadpole one shrimp, in the next tick,** unless it starves in that very tick.
  The shrimp adds 2 units and ends its hunger. It changes no other body, and takes none of the
  shrimp that swim. One that isn't growing gets nothing, then or later. It's only tested that each
  press feeds the one that you were watching, once, and that seed 11 without Feed plays as before.
- **A print stays in the mud, unchanged, until the next storm.** It's only tested that toadlets make
  them, and when they show.
- **In the dry year, every toadlet has a sleeper, and nobody else does.** What a sleeper has, and what
  it has burned, always add up to its mass on leaving. It never gains mass, and burns at most 2 units
  for each month that has ended. One that has died stays dead, with the mass that it died with.
- **Only survivors become parents,** and not until the year is over. Each mother is of her own family,
  and no mother is a father. It's only tested that they're found wherever there are survivors, that
  their chances go by mass, and that it's their genes that the eggs get.
- **No water stands on the edge of the map** at the end of any tick.

It's also **proved** that **a tap never finds anyone unless it, its burrow or one of its prints shows
within 4 cells.** There, the eaten, a toadlet that's underground before the dry year, and a flooded
print don't show. It's only tested that the picture shows the rest, and in those places, and that a
tap does find the nearest of them.

**Some of the figures are proved** right. These are the counts of eggs, grazers,
hunters, those with legs, toadlets, the eaten, the stranded and the starved, which add up to the eggs
laid; the survivors, in all and in each family; and the size of each next clutch. The rest are only
tested, including the three counts of kin, the bars and how many in each are alive, and the months
that a sleeper could last. It's also only tested that the page shows each figure in its right place,
and that a clutch is then laid in full.

A few helpers have small claims of their own. Everything else is **only tested:**

- **In every tick of three whole seasons,** with the tools and Feed used at random, pond/lives.tests
  follows each body by its own clock, and holds it to the rules about mass, legs, kin and jaws. It
  also checks that a hunter is beside what it eats and is never starving while it digests, that what
  each is said to be doing fits its body, that only 4 seconds out of water strands one, that each
  heart, gold ring, red cloud and count of kin matches an event, and that every toadlet leaves a
  track, with no print where it lands in water.
- **In every tick of three dry years,** with the tools used at random, pond/dry_year.tests compares
  each sleeper with a plain model that has its own clock.
- **By examples:** who tries to eat, bite or grow legs and when, how the water flows, how a tadpole
  senses it, where toads burrow, heredity, the tools by mouse, finger and keyboard, that a key's tool
  stops when the window loses the focus, and that the page steps the world at the right speed. For
  Feed: the button and G, on Pause and on a phone, and a thousand presses at once. No test uses a pen.
  For the dry year: its timing and its length, the bars, the story, the hint, the cards and the
  notebook, and that seed 11's first season plays as it did before there was one.
- **By drawn cases:** that a pinch or a canceled touch within 150 ms changes nothing in the pond, and
  that any other touch does all that a mouse would have. Whom a tap finds, all through a season.
  That nothing several fingers do stops the following, and that lifting the spade makes no difference.
  How much water overlapping showers bring, and how long each burrow is in them, by mouse and finger.
- **In some 90 windows,** with a touch screen and without, following.tests measures the panels at three
  times in a season, and works out where the camera would put one at the middle, edges and corners of
  the map. It only looks at the picture itself on three phones and at the southern edge.
- **The picture,** about which nothing is proved. The tests at the top of site/src open the page on a
  software GPU, and look for the water, rain, lightning, cacti, toads, eggs, algae, grazers, hunters,
  shrimp, legs, toadlets, tracks, the stranded and channels, for the heart, the gold ring and the red
  cloud, for a fed shrimp and its rays, and for the dashes around the one that's followed. They see a
  track hidden by a flood and then come back, and they read the panels. In the dry year they see
  sleepers shrink, the dead, damp burrows, the parents' rings, and plants that wither and revive, but
  don't look for the dust. Of the ripples, they look for the rain's and the scattered shrimp's, but
  not the toads'. Some run a twin of the page's world, from the same seed, to know when and where to
  look. The page hasn't been tried on a real GPU or a real touch screen.

    stet prove --thorough
    stet test --thorough --scripts

## Where the brief was silent

- A yolk counts as food, so a hatchling's first 6 units are eaten too.
- Recognition can fail. About one relative in eight smells too different, and may be eaten by mistake.
- A starving tadpole burns its own mass. One that's growing legs neither eats nor burns.
- A hunter rests after it swallows a tadpole, for longer after a big one, but for 10 seconds at most.
  So it's never starving while it digests.
- A tadpole that has wasted away to no mass isn't food, and hunters leave it alone.
- In a tick, time passes before Feed's shrimp are eaten. So a unit that's due in that very tick is
  burned first, and a tadpole that has none to burn starves. Feed doesn't save it.
- A new storm clears away any shrimp that are left.
- A small window, of up to 720 pixels across or 480 down, leaves out the fates and the bars.
- Water that overflows to the edge of the map is lost to the desert, and counts as dried.
- A print is hidden while 20 mm of water or more stands on it. It isn't drawn, even in the bold track
  of the one that's followed, and a tap doesn't find it. It shows again when the water is shallower.
- A burrow is where its toadlet dug in. Where burrows overlap, the living are drawn over the dead and
  the small over the large, but a tap goes by whose center is nearest.
- A finger's rain counts toward a damp burrow when it falls. So what it catches up on after its 150 ms
  counts for the month that it's then in.
- The months that a card says a sleeper could last include the present one, and allow for a burrow
  that's already damp.
- If every sleeper has died, the Toadlets count finds a dead one.
- The toads that a storm wakes stand for the parents. There are always two for each family, even for
  a mother that had no mate, and they don't come out of the marked burrows.

## The code

It's all in site/src. Start with pond/world.stet, and then pond/mind.stet.

| | |
|-|-|
| rules/ | bodies, sleepers, food and water, in whole numbers, with their claims and the words for the world's |
| pond/ | the weather, the ground and the animals, which run on the CPU at 30 ticks a second |
| draw/ | the shaders. There are no images, and scene.stet lists the layers |
| page/ | the tools, the camera, the panels and the notebook |

The page uses Stet's look, icons, dialog, tooltips, shortcuts, extra/data_table and extra/gestures.
It leaves out extra/zoomable, which enlarges a finished picture, because this camera redraws the
world at each zoom and shares the pointer with the tools. It leaves out toasts, because the story is
one line that stays on the screen.
