# Reviews

## 2027-01-09, after Feet and inches (4bc5e60)

I read the rules, the physics and the page, and played it in Chromium. I switched units at every third width
from 320 to 1,300 pixels, with three sets of records, and the room never changed size. I also tried skates from
all five rings, Lock partway through a run, keys behind a dialog and on the slider, Start over during a
hold, resizing during a round, an unreadable saved score, and 200 random steps. I found two bugs, and
none in Feet and inches itself.

### Bugs

**1. A case that swings in the air sets Best skate, and earns Go skating.**

- **Input.** On a fresh page at 20 frames a second, wait 2 s. Pause for a second after each of these:
  hold Down for 0.35 s, and hold Right for 2 s. Press H, which hooks on the table's edge, and wait 2 s.
  Pausing as before, hold Down for 0.15 s, and Right for 0.25 s. Press R, press it again 0.3 s later to
  lock the blade, and wait 20 s. The case hangs from the table on about 52 cm of blade, and swings.
- **Right answer.** Best skate stays at 0.00 m, and there's no feat. SPEC.md has the case "skating across
  the floor", and README.md says "A record never reads as more than was done".
- **What it did.** Best skate climbed with each swing to **6.95 m**, and was saved with Go skating. The
  case never touched the floor, and stayed within a stretch of under 1 m. A real skate from the far end
  of the room scored 5.52 m, so a player may never beat the false record, and nothing clears it. With
  the second R at 0.25 s or 0.2 s, the case just grazed the floor, and scored 3.71 m or 1.81 m.

**2. In a round, resizing the window moves a held case, which folds the blade and costs 5 seconds.**

- **Input.** At 390 by 800, press J and boop the cat. Move the case to about 1.6, 1.2, and feed out 1.9 m.
  Put a finger on the canvas, 100 pixels across and 150 down, and keep it still for 2 s. With it still
  down, turn the phone to 844 by 390, or just shorten the window to 390 by 744, as a browser's bar does.
- **Right answer.** The case stays put, and there's no penalty. README.md says of the camera, "During a
  round, it never moves what a pointer is holding."
- **What it did.** The blade folded, and Penalties went from 0.0 s to 5.0 s, which also loses Steady hand.
  Even one pixel did it, from 1280 by 800 to 1280 by 799. Turning the phone with no finger down cost nothing.

### For the owner to decide

- **Should Start over end a hold?** Hold D, and click Start over. The fresh blade stops at 600 mm, but Feed
  out still shows as held, and does nothing until D is pressed again. README.md says that a hold lasts
  until its key and its button are both up.
- **Should the page say when it can't read a saved score?** README.md names this gap for a tab from before
  Odd jobs. Given a score with a feat that it doesn't know, today's page also shows 0/9 and no records,
  with no notice, and saves over it at the next standout. The old text is kept under "score.unread",
  which the page never offers back. It would matter once another feat is added to "score".
