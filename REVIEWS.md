# Reviews

## 2027-01-09, of commit 27f5a29

There are two bugs, both in watching a tadpole on a phone. I found none in the pond's rules or figures.
The cases use seed 11, and places are in cells.

### Bugs

**1. On a small phone, the card hides the one that you're watching, and its meal.**
- Input: a touch screen of 667 by 375, which is a small phone held sideways. At 30 s, tap the Grazers
  count, wait 3 seconds, and tap Feed.
- Right: you see the grazer, the shrimp and the rays, and can read its card. README.md says that you
  follow it and see the shrimp go in, and the ticket asks for Feed "on a phone too".
- Seen: the panels cover nearly all of the window. The grazer and its meal are behind the card. The
  counts lie over the card's figures, so "Shrimp caught" seems to read 27, which is the count of
  hunters. The card's own figure, 7, barely shows through.
- Upright at 375 by 553, the figures can be read, but the grazer and its meal are behind the card
  there too. At 390 by 800 and 844 by 390, both show.

**2. A pinch stops the camera from following.**
- Input: a touch screen of 390 by 800. At 30 s, tap the Hunters count, and wait 3 seconds. Put fingers
  down at pixels (150, 400) and (240, 400), spread each by 32, and lift them. Wait 10 seconds.
- Right: the picture is closer, and the hunter is still in its middle. README.md says that "a pinch
  only zooms", and offers it beside the wheel for the one that you follow. With the wheel, it stays
  in the middle.
- Seen: the camera stands still from the pinch on, and the hunter has swum to the window's left edge.
  The card stays open, and nothing says that the following has ended.

### For the owner to decide

These may be deliberate, but each could let a viewer down.

- **Should Feed save a tadpole that's due to starve in the next tick?** After 1,515 ticks, tadpole 602
  is growing and has no mass. I fed it five times, as on Pause, and it starved in the next tick with
  none of them. README.md and the claims allow that, but the ticket says "no luck".
- **Should feeding hold off legs?** At 100 s I fed each of 20 tadpoles under a mass of 30, about four
  times a second for 10 seconds. Seven began their legs at a mass of 30 to 42, and so couldn't be fed
  up to the 44 that lasts the year. Of 20 that I fed from 50 s, all lasted.
- **Should each tap of Rain on Pause count?** In month 3, with no tick between them, I tapped (64, 6),
  (3, 48) and (25, 72). All 29 burrows at the last became damp, and none of the 59 at the first two.
- **Should the camera go past the map's southern edge?** At 1024 by 640, the toolbar lies over 66
  burrows. A tap with Watch on the one at (95.3, 78.7) zooms in, and leaves it behind the toolbar.
  About 20 are that near the edge.

### What I tried

- **The world, without the page.** On 60 seeds left alone, just those that left at 44 or more lasted the
  year, every family with survivors had a mother, and the eggs laid matched the next clutches. I ran
  five seasons each of no tools, endless shrimp, a map dug all over, two kinds of flood, bursts of up
  to 400 feeds, and random gestures. Nothing panicked, and in every tick the rules on mass and legs
  held, and the shrimp on the map matched the books.
- **A season that doesn't end.** Rain that's held on the pond kept one going for 25 minutes, when I
  stopped. A lone grazer grows very slowly. Every season without held rain ended.
- **The page, in Chromium with a software GPU.** Ten window sizes; letting go of Rain over the toolbar
  and in the notebook; G and Escape in the notebook; 300 feeds on Pause with the GPU lost meanwhile,
  and that giant followed through the year; and 60 random steps. Only the above went wrong.
- **Not tried:** a real GPU, a real touch screen, or a pen.

## 2027-01-09, a second look, of commit c4d6351

There's one more bug, in tapping a track. I found none in the pond's rules or figures. The code hasn't
changed since the review above, so its two bugs stand. The cases use seed 11, and places are in cells.

### Bug

**A tap on a track often follows another toadlet, even one that can't be seen.**
- Input: a window of 1024 by 640. Leave the pond alone, pause at 180 s, and choose Watch. Zoom all the
  way in on the print at (29.4, 65.5), which is pixel (235, 524), and click it. No animal shows there,
  and no other toadlet's print is within 0.7 cells.
- Right: the card of the Violet toadlet of 40 that made the print, and its track in bold. README.md and
  the hint both say to tap a track to follow it.
- Seen: the card of a Rose toadlet of 51, and a bold track that doesn't touch the place. That toadlet
  is under the sand 3.3 cells away, where nothing is drawn until the dry year. It's the same unzoomed.
- Another: the print of a Pearl toadlet of 181, at (13.8, 29.2), gives a Rose toadlet of 42.
- How often: at 180 s, a tap on the very center of a print finds someone other than its maker for
  3,509 of the 11,916 prints. For 2,650 of them, it finds a toadlet that's out of sight underground.

### For the owner to decide

These may be deliberate, but each could let a viewer down.

- **Should a channel that's dug in two strokes drain as one does?** At 40 s, one stroke from (112, 33)
  to (84, 39) empties the high pool within 30 seconds. If you lift at (98, 36) and go on from there, the
  channel looks whole, but the pool keeps 107 mm at (112, 37) and 53 shrimp, and the pond gains nothing.
  Digging that second stroke twice more changes nothing. Digging it from the pond's end works.
- **Should shrimp outlast the turn of the season?** From the start of the first dry year, I held Rain on
  (60, 40) for 20 seconds, and then Shrimp for 6. All 211 shrimp vanished in the tick that the storm
  broke, in 179 mm of water. README.md says that the storm wipes the prints, but not the shrimp.
- **Should a tool stop when the left button is let go, if the right is down?** Hold the left, press the
  right, let go of the left, and drag. Dig cuts a channel all the way, where a right drag otherwise
  moves the picture. Rain, too, goes on until the right is let go.
- **Should a phone show what became of the dead?** At 390 by 800, the counts of the eaten, the stranded,
  the starved and kin are hidden, as are the bars, and the notebook has none of them.
- **Should the keys work on a keyboard that isn't Latin?** With a Russian layout, holding the E key
  brings no rain, so the tools can't be used by the keyboard alone.

### What I tried

- **The world, without the page.** A tap on every print, at six times in a season; the high pool dug in
  six ways; every swimmer's card, twice a second for a season; and two seeds left alone for 100 minutes
  each, which is some 27 seasons. Nothing panicked.
- **The built page, in Chromium with a software GPU and the browser's own input events.** The keys after
  the focused button is disabled or removed; a press on the disabled Feed; Enter held on Feed; Caps
  Lock; two mouse buttons; a finger lifted in the notebook; two fingers on one spot, and three fingers;
  the panels at 14 window sizes; and the notebook over three seasons, sorted and on a phone. Only the
  above went wrong.
- **Not tried:** a real GPU, a real touch screen, a pen, or any other browser.
