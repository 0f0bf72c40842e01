# Where the Echo Comes From

This is a drill for room acoustics trainees, such as a junior designer who has to see which surfaces
of a mosque send a speaker's voice back as an echo. It draws a domed prayer hall in section, and has
three tabs.

- In the **Drill**, she marks where the sound bounces and ranks the arrivals. The drill watches for
  three habits: picking the midpoint, ignoring obstacles, and counting half the journey. When it
  notices one, it moves the speaker and the listener to places where that habit fails.
- In **Explore the hall**, she drags either person and sees every reflection between them.
- In **Treat the hall**, she lines surfaces within a budget, and sees who still hears an echo.

It's a web page with no server, written in Stet.

## Running it

    stet run --watch    # serves it at http://127.0.0.1:8080
    stet test           # runs the tests, some of them in Chromium
    stet prove          # proves the claims
    stet release        # writes the site to site/dist

## Playing a round

A set has eight rounds, and each round has three steps. With nothing saved, the page opens on this
round, with the speaker on the minbar and the listener on the floor.

1. **Mark.** Tap where the voice bounces off each of four lettered surfaces, or use their sliders.
   Mark A at 4.0 m, B at 1.6 m and D at 15.0 m from their left ends. The upper gallery blocks C, so
   choose "No path" for it. Press "Check my marks", and you have 4 of 4.
2. **Rank.** The true paths appear. Drag them into the order that they reach the listener, which is
   D, A, B, and press "Check my order".
3. **See why.** They arrive 1, 33 and 80 ms late, so B is an echo. Choose a row to see the speaker
   mirrored in that surface. "Slow motion" shows the sound travelling, and "Listen" plays a knock
   with those reflections.

## The rules

### Paths and delays

- Every path shown bounces once, at equal angles, and passes through no solid surface. Grazing a
  corner counts as being blocked. The direct sound doesn't bounce, so it's never drawn.
- The dotted line from a mirrored speaker is a line of sight and not a path, so it does cross walls.
  Whatever is drawn faintly, such as columns and windows, is beyond the cut and doesn't affect the
  sound.
- A blocked path is blamed on the first solid thing that the sound meets, going from the speaker to
  the bounce and on to the listener. The red cross is where the sound meets it. If that's on the way
  out, the mirrored hall has a copy of the cross, on the dotted line.
- A delay is the full path minus the direct distance, at 343 m/s, to the nearest millisecond. A
  delay of 50 ms or more is an echo, however loud or faint it is.
- Lengths are shown to 10 cm. The way back and the extra distance are differences of rounded
  lengths, so that the figures add up.

### Rounds

- A mark is right within 1 m of the bounce, measured along the surface to the nearest 10 cm.
- Arrivals that are 5 ms apart or less, by the delays that are shown, are accepted in either order.
  Every pair is judged, so a chain of near ties doesn't excuse the two at its ends.
- Each round has at least three reflections, of which one or more is an echo, and not every order is
  right. The two people are 6 m or more apart, with nothing between them, and each has moved at
  least 2 m since the last round.
- No round asks about a path that's only just clear, or only just blocked. A clear one misses every
  corner by more than 18 cm. In a blocked one, one half at least would have to shift sideways by
  more than 18 cm to get past an obstacle. It may graze something else before it meets that one.
- The drill always uses the bare hall.

### Habits

A round shows a habit, avoids it, or says nothing about it.

- **Picking the midpoint.** A surface has two midpoints: its own middle, and the spot that's level
  with the point halfway between the two people. A halfway point past a surface's end counts as that
  end. Only the marks on surfaces that have a path are judged, measured along the surface to 10 cm.
  A mark is at a midpoint within 1 m, or a twentieth of the surface's length if that's more.
  - A round shows the habit when more than half of those marks are at a midpoint, one of the marks
    at a midpoint is wrong, and the sum of the marks' distances from the nearer midpoint is less
    than half the sum of their distances from the true bounces. Exactly half isn't enough.
  - It avoids the habit when no mark at a midpoint is wrong, and a mark is right on a surface whose
    midpoints are both more than 1.2 m from the bounce.
- **Ignoring obstacles.** Her answer doesn't matter where the bounce would be past a surface's end.
  - A round shows the habit when a blocked surface is marked.
  - It avoids the habit when it has a blocked surface, each such surface is ruled out and not left
    blank, and each surface that has a path is marked, rightly or not.
- **Counting half the journey.** The half is either the way out or the way back.
  - A round shows the habit when the order is wrong, but would be accepted if one half were timed
    alone.
  - It avoids the habit when the order is right, and each half alone would put some two arrivals
    more than 5 ms the wrong way round.

These decide what the next round is for.

- A habit is noticed when it shows twice running, and is challenged until it's overcome by being
  avoided twice running. Rounds that say nothing about it don't count. Several noticed habits take
  turns.
- While picking the midpoint stands at "Seen once", each round makes the midpoint fail, even if it's
  aimed at another habit.
- Each habit is put to the test at least once in four rounds, even while another is being
  challenged. But a round is set against two habits at most, so a habit misses its test if the
  midpoint is at "Seen once" and the round is aimed at the third habit.

### Treating the hall

"Explore the hall" and "Treat the hall" share their speaker, their listener and the lining, and both
draw the listener's paths. Each has its own chosen surface.

- Each of the 90 places other than the speaker's is marked, by shape and colour, and counted. A
  place has an **echo** if one arrives there. It's **cut off** if the direct sound is blocked and no
  reflection arrives. Any other is **clear**.
- The listener is outlined, and drawn larger than life so that her head is above the marks. The
  paths still end at her true ear height. She hides only her own place's mark, which the caption
  gives.
- The table lists each surface that sends some place an echo in the bare hall, and each lined one. A
  row gives its length, how many places get its echo, and how many get it early. Both are counted in
  the bare hall, so lining never changes them. Most echoes come first, with ties by name. Choosing a
  row picks out the surface, and the places that get its echo in the bare hall.
- A surface is lined or stripped whole. A lined one reflects nothing, but is still solid. Lining
  stays when people move.
- "Explore the hall" says how many surfaces are lined, and leaves their reflections out of its
  picture, table, heading, slow motion and sound. A chosen surface that's lined shows no mirror.
- A surface costs its length, to the nearest 10 cm. The budget is in whole metres, from 0 to 50, and
  starts at 12. Using exactly all of it is allowed. Lining that would exceed it is refused, and
  she's told by how much. The budget's slider stops at the fewest whole metres that cover what's in
  use.
- The best plan is the lining, within the budget, that leaves the most places clear for this
  speaker, whatever is lined now. Among equals it costs least, and any further tie always falls the
  same way. It's hidden until she asks for it, and hides again when the speaker or the budget
  changes, in any tab or window. "Use this plan" replaces her lining with it.

### Undo

- A step is lining a surface, stripping one, "Strip all" or "Use this plan", however many surfaces
  it changes. A press that leaves the lining as it was isn't a step. Nor is moving people, setting
  the budget or visiting another tab of the page, and those forget no steps.
- "Undo" takes back the latest step, and puts back exactly the lining that she had just before it.
  It goes back up to 1,000 steps, and is disabled when none is left. There's no redo.
- It never moves anyone or changes the budget. The lining that comes back is saved and shown like
  any other, so a best plan that's showing stays, and her figures beside it follow.
- If she has since lowered the budget below what the earlier lining costs, "Undo" is refused, and
  she's told by how much. The step is kept, so it works once she has raised the budget.
- The steps belong to their window, and aren't saved. They're forgotten on a reload, and when
  another window changes the lining.
- A window that slept through another's change catches up before it undoes anything. So "Undo" never
  overwrites that change, and does nothing if it was to the lining.

### Saving

The browser keeps her progress and her plan. They never affect each other, even through "Forget my
progress" or "Undo".

- Her progress includes the marks and the order of an unfinished round. A reload at "See why" goes
  on to the next round. A window that has missed another's save of it changes nothing, and catches
  up.
- Saved progress that's beyond its limits, such as eight scores and places that are in the hall,
  starts the drill afresh. Saved marks are dropped if they don't fit the round.
- Her plan is the lining, the budget and the speaker's place. Open windows follow each other, and
  each change saves the whole plan as its window shows it, so the latest one wins. In a window that
  has missed another's save, even moving the speaker overwrites that save, lining and all.
- A saved plan that's damaged or over its budget gives a bare hall and 12 m, with the speaker on the
  minbar. One that names a surface or a place that the hall doesn't have counts as damaged.

### Touching, zooming and scrolling

- The drill's picture zooms by its buttons, the keys or a pinch. While she's marking, a tap never
  zooms or shifts it, though in the other steps a double tap does. A press that slides far enough to
  drag a zoomed picture marks nothing. In "See why", the zoom buttons move to a bar above the
  picture, so that they hide no mirrored speaker.
- A swipe that scrolls the page changes nothing else, whichever slider it starts on. So a slider
  doesn't follow a finger until it has clearly gone sideways, or has lifted without scrolling. A
  touch that only stops a flick isn't a tap.
- In "Explore the hall" and "Treat the hall", a touch that starts in a person's ring drags that
  person, and never scrolls. The browser allows a finger a little more than the ring. A swipe
  anywhere else on the picture scrolls, and moves nobody.
- A press that's within reach of both people takes the nearer, measured to the middle of each ring,
  or the listener if they're equally near.
- Moving a person never scrolls the page. If a move makes the caption or a table shorter, blank
  space is left where the page would otherwise have shifted.
- In "See why" and "Explore the hall", choosing a surface brings its whole explanation into view,
  with nothing over it, in any window that's at least 360 px each way. If it's already in view,
  nothing scrolls.
- On a phone or in a short window, "See why" repeats the explanation under its rows. In a wide,
  short window, there's no room under the picture, which stays in view, so "Explore the hall" puts
  the explanation under its table instead.
- From 320 px wide, the tables show each heading and row whole, with no sideways scrolling.

## Its limits

- The hall is two-dimensional, and sound doesn't bend round edges or bounce twice. So a real
  listener in a place that's cut off would still hear something.
- Real lining doesn't absorb everything, so a lined surface would still send back a fainter sound.
- Delays come from the unrounded lengths, so a sum from the lengths shown can be 1 ms out.
- Answers can't settle what someone meant. An unsteady hand can be taken for picking the midpoint,
  and a guessed order for counting half the journey. About two in three trainees who rank at random
  are told within a set that they have that habit.
- Standings that are already saved aren't corrected when a rule changes.
- Tabbing away from a lifted row cancels its move.
- In "Explore the hall", the "Listen" button can cover part of the mirrored speaker's label, as it
  does at 915 by 412 px.
- A saved count of rounds that's been edited to something huge, such as 2^56, stops "Check my
  order".
- Stet's pages are experimental, and this one has only been tried in Chromium. Touch has only been
  emulated, and not tried on a real phone. Nobody has yet listened to the knock.

## What's proved

The proofs are about the rules behind the page, which are worked in whole numbers and exact
fractions. They take the hall's outline and the heights of mouths and ears as given. They don't rule
out a number overflowing, which would stop the action and not give a wrong answer.

- **Paths.** Every path bounces once, at equal angles, within its surface and on the side that faces
  the air, and touches no other surface. No path is missed: in the bare hall, a surface gets "No
  path" only if no point on it would make one. The reason that's given is true, and so is the place
  where a blocked path stops. A path's halves and the direct distance are right to the micrometre,
  and its delay follows from them.
- **Marking.** Marks, "No path" and orders are judged exactly by their rules. A round's four
  questions are about different surfaces, and about its own two people. Her order always has each
  arrival once and nothing else, given the claim of extra/sortable that a move keeps every row.
- **Scores.** Recording a round adds one score, with her right marks, whether her order was right,
  and the surfaces that sent an echo. The set's other scores are kept, unless it already had eight.
  The map at the end of a set counts the echoes in those scores.
- **Seeing a habit.** Each habit is shown or avoided exactly by its rule, and the midpoints are
  where that says, to 10 cm. In a round that's set against a habit, following it is always seen, and
  getting everything right always counts as avoiding it. To follow one is to mark exactly a midpoint
  of each surface that has a path, to mark each blocked surface anywhere, or to give an order that
  fits one half.
- **No false blame or credit.** Someone who gets a round entirely right is never said to have shown
  a habit in it. Nor is she said to pick the midpoint if her marks, in total, are as near to the
  true bounces as to the midpoints. She gets no credit for avoiding the midpoint if she marks within
  20 cm of one on each surface that has a path, for obstacles if she rules out a path that exists,
  or for half the journey if her order fits one half.
- **Challenges.** Recording a round moves each habit on by what that round says about it, and starts
  or stops a challenge only by the rule. While any habit is being challenged, the next round is
  aimed at such a habit. If their standings stay the same, each has a turn within three.
- **Every round after the opening one** keeps the rule about its reflections and its people, and
  passes a check for borderline paths. If it's aimed at a habit, that habit gets something wrong in
  it: a mark at either midpoint of one surface, any mark on a blocked surface, or an order that fits
  either half. The rules about "Seen once" and about a test in every four rounds hold in that sense
  too.
- **Lining.** A surface costs what its rule says. A lining never costs more than the budget, and
  lining a surface is refused exactly when it would go over, with nothing changed. In the plan that
  a window shows, lining or stripping a surface changes nothing else, and moving the speaker or
  setting the budget leaves the lining alone. Adding up a lining's cost is only tested.
- **Who hears what.** A lined hall's paths are the bare hall's, less those on a lined surface. Every
  place but the speaker's has a mark, which agrees with those paths for any lining. The table has
  the right surfaces, with the most echoes first. Its Early figures and its ties are only tested.
- **The best plan** is within the budget. No lining within it, of any of the hall's surfaces, leaves
  more places clear, or as many for less. Counting the places of each kind is only tested.
- **Undo.** A change is a step exactly when it leaves a different lining. Undoing it puts back
  exactly the lining from before, never changes the speaker or the budget, and makes the step before
  it the next to be undone. The order of older steps is only tested. It's refused exactly when that
  lining is over the budget, with nothing changed. A window that's told of another's change forgets
  every step if the lining is different, and otherwise none.
- **Saving.** "Forget my progress" only acts once she has said yes in a dialog. Everything else is
  saved by one function for the drill or one for the plan, and "Undo" uses only the plan's. That
  neither touches the other's data is only tested. These claims are about the page itself, so they
  rely on Stet's experimental model of a page.

A few things are checked as the page runs instead. It checks what it reads from storage, and whether
the drill has missed a save. It would stop the action if the planner found no round, or if the
opening round named a surface twice.

## What's only tested

The rest is only tested. That includes all that the page draws, says, plays and saves, and that each
button uses the right rule.

- **The hall.** Tests check that its outline is sound, and that people are always in the air.
- **Every pair of places.** The paths and the delays are compared with a second method, which
  mirrors the speaker and works in floats, and nothing overflows. The lengths that are shown add up,
  and each cross is where the sound stops.
- **Planning.** A round can always be found for any one or two habits, and the opening round is fair
  and has its echo. The 18 cm is measured in floats, for every fair path that's clear, and for every
  blocked one that a round can ask about. `Question.is_fair` passes a few that are blocked by less,
  but only at places where no round can be set.
- **How soon a habit is noticed.** Imaginary trainees who each have one, and a perfect aim, are
  noticed within four rounds. So is one who always picks a midpoint, whatever else she does. With
  marks and lengths that are off by up to 50 cm, a hundred of each kind are all noticed within a
  set, and at least 95 within four rounds. A careful trainee who's off by up to 80 cm is never
  blamed. With a perfect aim and any blend of habits, just those habits are noticed within a set.
- **What the page shows.** Page tests read back the paths, mirrors, lengths, delays, verdicts,
  totals and refusals, against figures that were worked out separately. They check that a tap or a
  slider gives the spot that she meant, and the timing and volume of the knock's reflections, which
  leave out a blocked direct sound.
- **The page's state.** After every event, page tests check that a round is handed in once and only
  with all four answers, that a reload would bring back her work on it, and that the best plan is
  only shown for the speaker and the budget that it was found for. Others try the rules about saving
  and "Undo", with two windows and with 1,000 steps.
- **Touch and scrolling.** Swipes on the picture and moves of a person are tried in four windows,
  and bringing an explanation into view in twenty, at the corners of the layouts. Stopping a flick
  was only tried by hand, since a page test has no flicks.
- **Fitting the screen.** These tests use the test browser's font, at its usual size. The tables are
  tried where each surface has its longest delay. In "See why", the mirrored speakers and their
  labels are in the picture and clear of the zoom buttons, in eight rounds and six windows, from
  360 px wide. At that width, a chosen row's mirror and explanation show together, and the places'
  marks don't overlap and differ in height.
- **Speed.** No speaker has more than 13 surfaces that send an echo, which keeps the best plan
  quick. Timed by hand in Chromium, the slowest took under 0.1 s, and about 0.25 s with the
  processor slowed fourfold.

## Where things are

Each tab has a folder, and none of the three imports another.

| In site/src | What it has |
|-|-|
| app.stet | The page and its tabs |
| drill/ | The drill: its state, in session.stet, and each of its steps |
| explore/ | "Explore the hall": its chosen surface, in choice.stet, and its table |
| treat/ | "Treat the hall": the places' marks, its table, the budget and the best plan |
| setup/ | What those two tabs share: the saved plan with its "Undo", the people and their paths, the ways to move them, and holding the page still |
| explanation/ | What's said about a chosen surface, and where that's shown |
| picture/ | The hall, its people, its paths and its mirrors, as they're drawn |
| playback/ | The slow-motion pulse, and the sound |
| drawing.stet, slider.stet, words.stet | What every tab uses: the picture's frame and caption, a slider that tells a swipe from a drag, and how numbers and places are written |
| rules/ | The hall, the acoustics, the marking and the coach, with their claims. It has no vars or views |
| rules/habits/ | How each of the three habits is told from a round |
| rules/treatment/ | The lining, the budget, each place's mark, the best plan and the steps to undo |
| rules/proofs/, rules/treatment/proofs/ | The lemmas behind the claims |

A file's tests and styles are beside it, and site/style.css has the layout and the styles that are
shared. The files whose names end in helpers.tests have what the tests share. At the top of the
project, proofs/found has the proofs that took a long search, and saved/ records the form of what
the browser keeps.

Some spec functions and plain models look like copies of the code that they check, such as
`shows_midpoint`, `plain_bounce` and `plain_bests`, and claims spell out their figures. Keep them
apart from that code, so that one slip can't change both.

The page uses Stet's look, tabs, dialog, toasts, icons, extra/sortable, extra/zoomable,
extra/data_table and extra/undo. extra/zoomable has no way to turn its double tap off, so
drill/viewer.stet undoes that zoom before it's drawn. These parts are left out:

- extra/zoomable isn't in the other two tabs, where a drag moves a person and not the picture, or in
  the summary's map, which has nothing to aim at.
- A round's arrivals aren't a data table, since they're buttons with a bar each, and sorting them
  would hide their order.
- The page has no shortcuts, so it doesn't use widgets/shortcuts.
- Its sliders have one thumb, so they aren't widgets/range_slider. They don't use extra/gestures,
  which takes every finger and so wouldn't let the page scroll.
