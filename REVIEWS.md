# Reviews

## 2027-01-09, at 0a7ed8c

Two bugs, both in handling the picture of "Explore the hall" and "Treat the hall". I found no wrong
figure and no lost work.

### What I tried

All of it was on the built page, in Chromium. Phones were emulated, with touch.

- Against a separate model, with no differences: the open hall's reflections and delays for all
  8,281 pairs of places, the counts and the table for all 91 speakers, and each speaker's best plan
  at six budgets.
- 2,000 random actions in two windows, against a plain list of linings: lining, stripping, the best
  plan, 401 undos and 24 refused ones, budgets, moves, tabs and reloads. No differences.
- Two sets of the drill each, as seven trainees: a careful one, each form of each habit, and all
  three habits at once. Just the right habits were noticed, and then overcome.
- Double clicks, the budget by keyboard, damaged plans, full storage, a frozen window, a window
  that Back restored, and drags at 1280 by 800, 360 by 700, 700 by 360 and 844 by 390 px.

### Bugs

**1. On a phone that's held sideways, the page won't scroll past the picture.**

- Input: on a touch screen of 700 by 360 px or 844 by 390 px, tap "Treat the hall" or "Explore the
  hall". Swipe up on an empty part of the picture. Then swipe up on the heading, and try again.
- Right answer: the page scrolls, as it does in the drill at those sizes. Every slider, the table,
  the counts, "Undo" and the best plan are below the picture.
- What it did: no swipe on the picture scrolls the page. At 700 by 360 px, the panel of "Treat the
  hall" starts 737 px down. Slow swipes on the heading got 78 px, and flicks up to 115 px. The
  picture then fills the screen, and she can't swipe back to the tabs either. A swipe that starts
  1 px from the screen's side does scroll, but one that starts 4 px from it doesn't.

**2. Dragging the speaker moves the listener, if they're near each other.**

- Input: at 360 by 700 px, with nothing saved, open either tab. Put the speaker on the floor at
  19.5 m by his slider, and leave the listener at 21.5 m. The two figures are drawn well apart.
  Touch the middle of his, and drag to the floor at 8 m.
- Right answer: the speaker goes to 8.0 m, and the listener stays. README.md and the caption both
  say that either person can be dragged.
- What it did: the listener went to 8.0 m, and the speaker stayed at 19.5 m. With the mirror of
  "Rear wall, low" shown, it also happens with the speaker at 18.0 m, which is 3.5 m from her. With
  a mouse at 1280 by 800 px, it happens with him at 20.5 m.

### For the owner to decide

README.md gives both of these as rules.

- **A window that has missed a save can wipe out the lining.** "Each change saves the whole plan",
  so even moving the speaker does it. I saved two lined surfaces and a budget of 20 m without the
  window hearing of it, and moved its speaker. The saved plan became a bare hall and 12 m, with no
  warning and nothing to undo. I had to stage that, since a frozen window and one that Back restored
  both caught up in Chromium. Should every change catch up first, as "Undo" and the drill do?
- **"Undo" can be refused.** Line "Rear wall, low" and Dome facet 6, press "Strip all", and set the
  budget to 5 m. "Undo" says that it's 2.2 m over, and so she can't get back to the 3.6 m lining
  before that one, though it would fit. Nothing is lost, since raising the budget lets it through.
  The ticket doesn't cover this.

The limits that the owner settled in the ticket on unearned credit aren't raised again.

## 2027-01-09, a second review, at efc994a

Three more bugs, all on phones. The code hasn't changed since the review above, so its two bugs
still stand. I found no wrongly worked figure.

### What I tried

That review was mostly about the open hall's figures, the plan and the habits. So I looked at what
the drill draws and says, and at touch, the keyboard and the sound. All of it was on the built page,
in Chromium. Phones were emulated, with touch.

- 800 rounds against a separate model, at 360 and 1280 px wide, with marks at the edge of the 1 m
  and shuffled orders. No differences in the verdicts, bounces, mirrored speakers, crosses, angles,
  delays, totals or the summary's map. Planning a round took under 0.1 s.
- 1,920 choices of mirror and places in "Explore the hall". Each caption gave the model's reason or
  delay, and each mirrored speaker and cross was in the picture.
- Taps at three zooms on four screens, ranking by finger and by keyboard, a held Enter, double taps,
  forced colours, and widths from 320 px.
- Storage that the browser blocks, storage that fills part way, 1,101 steps to undo, and leaving the
  dialog of "Forget my progress" by Escape, Enter or Space.
- The knock, rendered to samples for the first pair of places. Each reflection starts at its listed
  delay, and nothing clips. I couldn't listen to it.

### Bugs

**1. A swipe that scrolls the page changes her answer, if it starts on a slider.**

- Input: on a touch screen of 360 by 700 px, with nothing saved, tap the true bounces on A, B and D,
  and choose "No path" for C. "Check my marks" is still below the screen. Swipe straight up to reach
  it, starting on the middle of C's slider. Then check the marks and the order.
- Right answer: the page scrolls, and she gets 4 of 4. She answered rightly and only scrolled, and
  README.md says that someone who gets a round right is never said to have shown a habit.
- What it did: the page scrolled, and C went from "Ruled out" to a mark at 1.7 m. She got 3 of 4,
  was told "You marked a bounce that something solid blocks", and ignoring obstacles was saved as
  "Seen once". Of 40 upward swipes that started 10 px apart down the panel, 15 changed a mark.
- In "Treat the hall", such swipes moved the speaker from the minbar to the floor at 26.5 m, and the
  budget from 12 m to 41 m. "Undo" takes back neither.
- A bare slider does the same in this Chromium, and I had no real phone to try.

**2. On a narrow phone, "Explore the hall" cuts off its delays, so that they read as metres.**

- Input: at 360 by 700 px, with nothing saved, open "Explore the hall" and scroll to the table.
- Right answer: "Rear wall, low" reads 49.6 m and 84 ms. The delay is what the table is for, and the
  tables of "Treat the hall" fit at that width.
- What it did: the row reads "49.6 m" and "Echo 84 m", under the heading "Dela". With the listener
  on the floor at 10.0 m, the unit is all but gone. The table is too wide by 22 px there at first,
  by 7 px at 375 px, and by 62 px at 320 px. It can be swiped sideways, and it fits at 390 px.

**3. On a large phone that's held sideways, choosing a row in "See why" doesn't show its explanation.**

- Input: on a touch screen of 915 by 412 px or 932 by 430 px, finish the opening round, and tap row
  A in "See why".
- Right answer: she can read why. README.md says "On a phone, the explanation is repeated under the
  rows, and choosing one brings it into view", and that happens at 844 by 390 px.
- What it did: it isn't repeated, and nothing scrolls. At 915 by 412 px, only the top of the
  caption's first line shows, at the foot of the screen. It stays there as she scrolls, and can only
  be read whole 540 px down, by when all four rows have left the screen.

### For the owner to decide

- **"Explore the hall" hides a chosen surface's explanation on a phone.** At 360 by 700 px, scroll
  to "Dome facet 5" and tap it. The mirror appears, but its caption and "Hide the mirror" are wholly
  behind the picture. You had that mended in "See why". Should it be mended here too?
- **A trainee who checks the page's sum can be 1 ms out.** With the speaker on the floor at 23.0 m
  and the listener at 27.5 m, "Rear wall, low" is "17.0 m longer", "so at 343 m/s it arrives 49 ms
  late". From 17.0 m she gets 50 ms, which would be an echo. The page is right, since the length is
  16.98 m. By my model, the rounded length gives another delay for 8% of paths. Should it say "about"?
