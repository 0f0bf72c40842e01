# Reviews

## 2027-01-09, at 0a7ed8c

Two bugs, both in handling the picture of "Explore the hall" and "Treat the hall". I found no wrong
figure and no lost work.

### What I tried

All of it was on the built page, in Chromium. Phones were emulated, with touch.

- Against a separate model, with no differences: the open hall's reflections and delays for all
  8,281 pairs of places, the counts and the table for all 91 speakers, and each speaker's best plan
  at six budgets.
- 2,000 random actions in two windows, against a plain list of linings: lining, stripping, the best
  plan, 401 undos and 24 refused ones, budgets, moves, tabs and reloads. No differences.
- Two sets of the drill each, as seven trainees: a careful one, each form of each habit, and all
  three habits at once. Just the right habits were noticed, and then overcome.
- Double clicks, the budget by keyboard, damaged plans, full storage, a frozen window, a window
  that Back restored, and drags at 1280 by 800, 360 by 700, 700 by 360 and 844 by 390 px.

### Bugs

**1. On a phone that's held sideways, the page won't scroll past the picture.**

- Input: on a touch screen of 700 by 360 px or 844 by 390 px, tap "Treat the hall" or "Explore the
  hall". Swipe up on an empty part of the picture. Then swipe up on the heading, and try again.
- Right answer: the page scrolls, as it does in the drill at those sizes. Every slider, the table,
  the counts, "Undo" and the best plan are below the picture.
- What it did: no swipe on the picture scrolls the page. At 700 by 360 px, the panel of "Treat the
  hall" starts 737 px down. Slow swipes on the heading got 78 px, and flicks up to 115 px. The
  picture then fills the screen, and she can't swipe back to the tabs either. A swipe that starts
  1 px from the screen's side does scroll, but one that starts 4 px from it doesn't.

**2. Dragging the speaker moves the listener, if they're near each other.**

- Input: at 360 by 700 px, with nothing saved, open either tab. Put the speaker on the floor at
  19.5 m by his slider, and leave the listener at 21.5 m. The two figures are drawn well apart.
  Touch the middle of his, and drag to the floor at 8 m.
- Right answer: the speaker goes to 8.0 m, and the listener stays. README.md and the caption both
  say that either person can be dragged.
- What it did: the listener went to 8.0 m, and the speaker stayed at 19.5 m. With the mirror of
  "Rear wall, low" shown, it also happens with the speaker at 18.0 m, which is 3.5 m from her. With
  a mouse at 1280 by 800 px, it happens with him at 20.5 m.

### For the owner to decide

README.md gives both of these as rules.

- **A window that has missed a save can wipe out the lining.** "Each change saves the whole plan",
  so even moving the speaker does it. I saved two lined surfaces and a budget of 20 m without the
  window hearing of it, and moved its speaker. The saved plan became a bare hall and 12 m, with no
  warning and nothing to undo. I had to stage that, since a frozen window and one that Back restored
  both caught up in Chromium. Should every change catch up first, as "Undo" and the drill do?
- **"Undo" can be refused.** Line "Rear wall, low" and Dome facet 6, press "Strip all", and set the
  budget to 5 m. "Undo" says that it's 2.2 m over, and so she can't get back to the 3.6 m lining
  before that one, though it would fit. Nothing is lost, since raising the budget lets it through.
  The ticket doesn't cover this.

The limits that the owner settled in the ticket on unearned credit aren't raised again.
