# Reviews

## 2027-01-09, after Feet and inches (4bc5e60)

I read the rules, the physics and the page, and played it in Chromium. I switched units at every third width
from 320 to 1,300 pixels, with three sets of records, and the room never changed size. I also tried skates from
all five rings, Lock partway through a run, keys behind a dialog and on the slider, Start over during a
hold, resizing during a round, an unreadable saved score, and 200 random steps. I found two bugs, and
none in Feet and inches itself.

### Bugs

**1. A case that swings in the air sets Best skate, and earns Go skating.**

- **Input.** On a fresh page at 20 frames a second, wait 2 s. Pause for a second after each of these:
  hold Down for 0.35 s, and hold Right for 2 s. Press H, which hooks on the table's edge, and wait 2 s.
  Pausing as before, hold Down for 0.15 s, and Right for 0.25 s. Press R, press it again 0.3 s later to
  lock the blade, and wait 20 s. The case hangs from the table on about 52 cm of blade, and swings.
- **Right answer.** Best skate stays at 0.00 m, and there's no feat. SPEC.md has the case "skating across
  the floor", and README.md says "A record never reads as more than was done".
- **What it did.** Best skate climbed with each swing to **6.95 m**, and was saved with Go skating. The
  case never touched the floor, and stayed within a stretch of under 1 m. A real skate from the far end
  of the room scored 5.52 m, so a player may never beat the false record, and nothing clears it. With
  the second R at 0.25 s or 0.2 s, the case just grazed the floor, and scored 3.71 m or 1.81 m.

**2. In a round, resizing the window moves a held case, which folds the blade and costs 5 seconds.**

- **Input.** At 390 by 800, press J and boop the cat. Move the case to about 1.6, 1.2, and feed out 1.9 m.
  Put a finger on the canvas, 100 pixels across and 150 down, and keep it still for 2 s. With it still
  down, turn the phone to 844 by 390, or just shorten the window to 390 by 744, as a browser's bar does.
- **Right answer.** The case stays put, and there's no penalty. README.md says of the camera, "During a
  round, it never moves what a pointer is holding."
- **What it did.** The blade folded, and Penalties went from 0.0 s to 5.0 s, which also loses Steady hand.
  Even one pixel did it, from 1280 by 800 to 1280 by 799. Turning the phone with no finger down cost nothing.

### For the owner to decide

- **Should Start over end a hold?** Hold D, and click Start over. The fresh blade stops at 600 mm, but Feed
  out still shows as held, and does nothing until D is pressed again. README.md says that a hold lasts
  until its key and its button are both up.
- **Should the page say when it can't read a saved score?** README.md names this gap for a tab from before
  Odd jobs. Given a score with a feat that it doesn't know, today's page also shows 0/9 and no records,
  with no notice, and saves over it at the next standout. The old text is kept under "score.unread",
  which the page never offers back. It would matter once another feat is added to "score".

## 2027-01-09, a second look (a6fa101)

I looked where the review above didn't. In Chromium, I tried an emulated touch screen with two fingers, other
keyboard layouts, blocked and full storage, the whole tape on a slowed processor, and whether the controls move
as their labels change, at widths from 320 to 1,100 pixels. On the physics alone, I tried standouts at seven
tilts, 105 skates with Fetch it after each that hooked on, and 600 random sessions of seven moves. The case
always came back, Wind in always got an unhooked blade home, and nothing panicked. I found four more bugs.
The code hasn't changed since the two above were found.

### Bugs

**1. A falling blade sets Best standout, and earns Beat the limit at Tilt 0°.**

- **Input.** On a fresh page at 1280 by 800 and 20 frames a second, wait 2 s, hold Up for 1.7 s, and wait 2 s.
  Hold D from here on. At 1,800 mm, press the mouse on the canvas, 100 pixels across and 130 down. At 2,000 mm,
  drag it 450 pixels down in 1.2 s, gathering speed, so that it has gone 450 × (n / 24)² at frame n.
- **Right answer.** A record no longer than a level blade can stand, and no Beat the limit. README.md says
  that both "take a blade that has stood for a whole second", that a level one stands about 2.15 m, and that
  "A record never reads as more than was done". The extra length came out during the drop, and never stood.
- **What it did.** It saved **2.58 m** and Beat the limit, and the blade folded. With the mouse kept still,
  the same steps gave 2.18 m. Keys alone do it too: with no mouse, holding Down from 2,050 mm saved 2.39 m.

**2. On a touch screen, the buttons ignore a tap while another finger is down.**

- **Input.** At 390 by 800 with touch, tap Hook on, and wait. The hint says "Back away for a longer run, and
  press Release". Drag the case back with one finger, keep it down, and tap Release with another.
- **Right answer.** The case goes skating, as it does when R is pressed during a drag. README.md has the game
  played with two fingers, and Wind in and the slider do take the second one.
- **What it did.** Nothing, until the first finger was lifted and Release was tapped again. Turn over, Hook on,
  Bounce, Waggle, Slow motion and Odd jobs ignored it too. So did Release, Turn over and Hook on while a finger
  held Feed out, and the blade went on feeding. I sent the touches by Chromium's `Input.dispatchTouchEvent`.

**3. At some widths, tilting down resizes the room, which folds a held blade and costs 5 seconds.**

- **Input.** At 874 by 402 with touch, which is a phone on its side, press J and boop the cat. Raise the case to
  about 1.4 m, and feed out to 1.87 m. Keep a finger still on the canvas, at 120, 200 in the window. With
  another, ease the slider down to -15°.
- **Right answer.** The blade tilts, and there's no penalty, as at 880 by 402. README.md says that during a
  round the camera "never moves what a pointer is holding".
- **What it did.** At -10°, the slider's label took two lines, and the room shrank from 221 pixels high to 198.
  The blade folded, and Penalties went to 5.0 s. That's the harm of bug 2 in the review above, but the window
  never changed. Pressing Hook on also resizes the room, by over 40 pixels, at 868 by 400 with touch and at
  808 by 375 without. These widths will vary with the font.

**4. A key that's let go while Option or AltGr is down stays held.**

- **Input.** Hold D, press Option, let go of D, and let go of Option. I sent the events as a Mac names them,
  where D's keyup has the key "∂" and the code "KeyD".
- **Right answer.** The blade stops 5 cm later. README.md says "A hold lasts until its key and its button are
  both up", and it does stop with Ctrl.
- **What it did.** With no key down, Feed out stayed held, and the blade folded and ran out to 5,000 mm. Wind in
  stuck in the same way when A came up as "ą", which is AltGr and A on a Polish keyboard.

### For the owner to decide

- **Should Best standout be a length that the blade can keep up?** Even with the case still, holding Feed out
  records the length at which it snaps. That's 2,187 mm when level, where a blade that's eased out stands to
  2,145 mm. At Tilt 55°, they're 2,691 and 2,605 mm. Mending bug 1 may lower these records too.
- **Should the letter keys work on a keyboard that isn't Latin?** With a Russian layout, the D key does nothing.
- **Should How to play open at its top?** At 844 by 390 it opens scrolled to its list of keys, with the title
  and the instructions out of sight above.
