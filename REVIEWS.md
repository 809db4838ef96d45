# Reviews

## 2027-01-09, of commit 27f5a29

There are two bugs, both in watching a tadpole on a phone. I found none in the pond's rules or figures.
The cases use seed 11, and places are in cells.

### Bugs

**1. On a small phone, the card hides the one that you're watching, and its meal.**
- Input: a touch screen of 667 by 375, which is a small phone held sideways. At 30 s, tap the Grazers
  count, wait 3 seconds, and tap Feed.
- Right: you see the grazer, the shrimp and the rays, and can read its card. README.md says that you
  follow it and see the shrimp go in, and the ticket asks for Feed "on a phone too".
- Seen: the panels cover nearly all of the window. The grazer and its meal are behind the card. The
  counts lie over the card's figures, so "Shrimp caught" seems to read 27, which is the count of
  hunters. The card's own figure, 7, barely shows through.
- Upright at 375 by 553, the figures can be read, but the grazer and its meal are behind the card
  there too. At 390 by 800 and 844 by 390, both show.

**2. A pinch stops the camera from following.**
- Input: a touch screen of 390 by 800. At 30 s, tap the Hunters count, and wait 3 seconds. Put fingers
  down at pixels (150, 400) and (240, 400), spread each by 32, and lift them. Wait 10 seconds.
- Right: the picture is closer, and the hunter is still in its middle. README.md says that "a pinch
  only zooms", and offers it beside the wheel for the one that you follow. With the wheel, it stays
  in the middle.
- Seen: the camera stands still from the pinch on, and the hunter has swum to the window's left edge.
  The card stays open, and nothing says that the following has ended.

### For the owner to decide

These may be deliberate, but each could let a viewer down.

- **Should Feed save a tadpole that's due to starve in the next tick?** After 1,515 ticks, tadpole 602
  is growing and has no mass. I fed it five times, as on Pause, and it starved in the next tick with
  none of them. README.md and the claims allow that, but the ticket says "no luck".
- **Should feeding hold off legs?** At 100 s I fed each of 20 tadpoles under a mass of 30, about four
  times a second for 10 seconds. Seven began their legs at a mass of 30 to 42, and so couldn't be fed
  up to the 44 that lasts the year. Of 20 that I fed from 50 s, all lasted.
- **Should each tap of Rain on Pause count?** In month 3, with no tick between them, I tapped (64, 6),
  (3, 48) and (25, 72). All 29 burrows at the last became damp, and none of the 59 at the first two.
- **Should the camera go past the map's southern edge?** At 1024 by 640, the toolbar lies over 66
  burrows. A tap with Watch on the one at (95.3, 78.7) zooms in, and leaves it behind the toolbar.
  About 20 are that near the edge.

### What I tried

- **The world, without the page.** On 60 seeds left alone, just those that left at 44 or more lasted the
  year, every family with survivors had a mother, and the eggs laid matched the next clutches. I ran
  five seasons each of no tools, endless shrimp, a map dug all over, two kinds of flood, bursts of up
  to 400 feeds, and random gestures. Nothing panicked, and in every tick the rules on mass and legs
  held, and the shrimp on the map matched the books.
- **A season that doesn't end.** Rain that's held on the pond kept one going for 25 minutes, when I
  stopped. A lone grazer grows very slowly. Every season without held rain ended.
- **The page, in Chromium with a software GPU.** Ten window sizes; letting go of Rain over the toolbar
  and in the notebook; G and Escape in the notebook; 300 feeds on Pause with the GPU lost meanwhile,
  and that giant followed through the year; and 60 random steps. Only the above went wrong.
- **Not tried:** a real GPU, a real touch screen, or a pen.
