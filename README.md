# Where the Echo Comes From

A drill for room acoustics trainees, set in the section of a domed prayer hall. It's a web page with
no server, written in Stet. Stet's pages are experimental, and this one has only been tried in
Chromium.

    stet run --watch    # serves it at http://127.0.0.1:8080
    stet test           # runs the tests, some of them in Chromium
    stet prove          # proves the claims
    stet release        # writes the site to site/dist

## How to use it

A set has eight rounds, and each round has three steps.

1. **Mark.** Tap where the voice bounces off each of four lettered surfaces, or choose "No path".
   Each surface also has a slider. The picture zooms by its buttons, the keys or a pinch. In this
   step a tap never zooms or shifts it, though in the others a double tap does. A press that slides
   far enough to drag a zoomed picture marks nothing.
2. **Rank.** The true paths appear. Put them in the order that they reach the listener.
3. **See why.** Choose a surface to see the speaker mirrored in it. You can watch the sound travel in
   slow motion, or listen to a knock with those reflections. The zoom buttons move to a bar above
   the picture, so that they hide no mirrored speaker. On a phone or in a short window, the
   explanation is repeated under the rows.

The drill watches for three habits: picking the midpoint, ignoring obstacles, and counting half the
journey. When it notices one, it moves the speaker and the listener to places where that habit
fails. In **Explore the hall**, you can drag either person and see every reflection between them.
In **Treat the hall**, you can line surfaces within a budget, see who still hears an echo, and undo
a change to the lining.

Progress is kept in the browser, along with the marks and the order of an unfinished round. A reload
at "See why" goes on to the next round.

## The rules that it keeps

- Every path shown bounces once, at equal angles, and passes through no solid surface. Grazing a
  corner counts as being blocked. The dotted line from a mirrored speaker is a line of sight and not
  a path, so it does cross walls. The direct sound doesn't bounce, so it's never drawn.
- A blocked path is blamed on the first solid thing that the sound meets, going from the speaker to
  the bounce and on to the listener. The red cross is where the sound meets it. If that's on the way
  out, the mirrored hall has a copy of the cross, on the dotted line.
- A delay is the full path minus the direct distance, at 343 m/s, to the nearest millisecond.
- Arrivals too close to distinguish are accepted in either order.

The brief leaves these open, so they were decided here.

- "Too close" means 5 ms or less, by the delays that are shown. It applies to every pair, so a chain
  of near ties doesn't excuse the two at its ends.
- A delay of 50 ms or more is an echo. Loudness isn't considered.
- A mark is right within 1 m, measured along the surface to the nearest 10 cm.
- A surface has two midpoints: its own middle, and the spot that's level with the point halfway
  between the two people. A halfway point past a surface's end counts as that end.
- Picking the midpoint is judged from the marks on surfaces that have a path, measured along the
  surface to 10 cm. A mark is at a midpoint within 1 m, or a twentieth of the surface's length if
  that's more. A round shows the habit when all of these hold:
  - More than half of those marks are at a midpoint.
  - One of the marks at a midpoint is wrong.
  - The sum of the marks' distances from the nearer midpoint is less than half the sum of their
    distances from the true bounces. Exactly half isn't enough.
- A round avoids that habit when no mark at a midpoint is wrong, and a mark is right on a surface
  whose midpoints are both more than 1.2 m from the bounce. Any other round says nothing about it.
- A round shows ignoring obstacles when a blocked surface is marked. It avoids that habit when it
  has a blocked surface, each such surface is ruled out, and each surface that has a path is marked,
  rightly or not. Her answer for a surface whose bounce would be past its end doesn't matter. Any
  other round says nothing about it, such as one with a blocked surface left blank.
- "Half the journey" is either the way out or the way back. A round shows that habit when the order
  is wrong, but would be accepted if one half were timed alone. It avoids the habit when the order
  is right, and each half alone would put some two arrivals more than 5 ms the wrong way round.
- A habit is noticed when it shows twice running, and overcome when it's then avoided twice running.
  Rounds that say nothing about it don't count. Several noticed habits take turns.
- While picking the midpoint stands at "Seen once", each round makes the midpoint fail, even if it's
  aimed at another habit.
- Each habit is put to the test at least once in four rounds, even while another is being
  challenged, apart from the limit below.
- No round asks about a path that's only just clear, or only just blocked. A clear one misses every
  corner by more than 18 cm. In a blocked one, one half at least would have to shift sideways by
  more than 18 cm to get past an obstacle. It may graze something else before it meets that one.
- Each round has at least three reflections, of which one or more is an echo, and not every order is
  right. The two people are 6 m or more apart, with nothing between them.
- Lengths are shown to 10 cm. The way back and the extra distance are differences of rounded
  lengths, so that the figures add up.
- The hall is two-dimensional, and sound doesn't bend round edges or bounce twice. Whatever is drawn
  faintly, such as columns and windows, is beyond the cut and doesn't affect it.

## Touching and scrolling

- A swipe that scrolls the page changes nothing else, whichever slider it starts on. So a slider
  doesn't follow a finger until it has clearly gone sideways, or has lifted without scrolling. A
  touch that only stops a flick isn't a tap.
- In "Explore the hall" and "Treat the hall", a touch that starts in a person's ring drags that
  person, and never scrolls. The browser allows a finger a little more than the ring. A swipe
  anywhere else on the picture scrolls, and moves nobody.
- A press that's within reach of both people takes the nearer, measured to the middle of each ring,
  or the listener if they're equally near.
- From 320 px wide, the tables show each heading and row whole, with no sideways scrolling.
- In "See why" and "Explore the hall", choosing a surface brings its whole explanation into view,
  with nothing over it, in any window that's at least 360 px each way. If it's already in view,
  nothing scrolls.
- In a wide, short window there's no room under the picture, which stays in view. So "Explore the
  hall" puts a chosen surface's explanation under the table there.
- Moving a person never scrolls the page. If a move makes the caption or a table shorter, blank space
  is left where the page would otherwise have shifted.

## Treating the hall

This tab shares its speaker and listener with "Explore the hall", and draws the listener's paths.

- Each of the 90 places other than the speaker's is marked, by shape and colour, and counted.
  - **Echo:** some reflection arrives 50 ms late or more.
  - **Cut off:** the direct sound is blocked, and no reflection arrives.
  - **Clear:** any other.
- The table lists each surface that sends some place an echo in the bare hall, and each lined one. A
  row gives its length, how many places get its echo, and how many get it early. Both are counted in
  the bare hall, so lining never changes them. Most echoes come first, with ties by name.
- Choosing a row picks out the surface, and the places that get its echo in the bare hall. That
  choice is separate from the mirror that's chosen in "Explore the hall".
- A surface is lined or stripped whole. A lined one reflects nothing, but is still solid. Lining
  stays when people move.
- "Explore the hall" says how many surfaces are lined, and leaves their reflections out of its
  picture, table, heading, slow motion and sound. A chosen surface that's lined shows no mirror. The
  drill always uses the bare hall.
- A surface costs its length, to the nearest 10 cm. The budget is in whole metres, from 0 to 50, and
  starts at 12. Using exactly all of it is allowed. Lining that would exceed it is refused, and she's
  told by how much. The budget's slider stops at the fewest whole metres that cover what's in use.
- The best plan is the lining, within the budget, that leaves the most places clear for this speaker,
  whatever is lined now. Among equals it costs least, and any further tie always falls the same way.
  It's hidden until she asks for it, and hides again when the speaker or the budget changes, in any
  tab or window. "Use this plan" replaces her lining with it.
- The lining, the budget and the speaker's place are kept in the browser. Open windows follow each
  other, and each change saves the whole plan as its window shows it, so the latest one wins.
- A saved plan that's damaged or over its budget gives a bare hall and 12 m, with the speaker on the
  minbar. One that names a surface or a place that the hall doesn't have counts as damaged.
- The plan and the drill's progress never affect each other, even through "Forget my progress".
- The listener is outlined, and drawn larger than life so that her head is above the marks. The paths
  still end at her true ear height. She hides only her own place's mark, which the caption gives.

**Undo**

- A step is lining a surface, stripping one, "Strip all" or "Use this plan", however many surfaces it
  changes. A press that leaves the lining as it was isn't a step.
- "Undo" takes back the latest step, and puts back exactly the lining that she had just before it.
  It goes back up to 1,000 steps, and is disabled when none is left. There's no redo.
- Moving people, setting the budget and visiting another tab of the page aren't steps, and forget
  none. "Undo" never moves anyone, changes the budget or touches the drill's progress.
- The lining that comes back is saved and shown like any other. A best plan that's showing stays, and
  her figures beside it follow.
- The steps belong to their window, and aren't saved. They're forgotten on a reload, and when another
  window changes the lining.

The ticket for "Undo" leaves these open, so they were decided here.

- If she has since lowered the budget below what the earlier lining costs, "Undo" is refused, and
  she's told by how much. The step is kept, so it works once she has raised the budget.
- A window that slept through another's change catches up before it undoes anything. So "Undo" never
  overwrites that change, and does nothing if it was to the lining.

## Its limits

- Real lining doesn't absorb everything, so a lined surface would still send back a fainter sound.
- "Cut off" ignores sound that bends round an edge or bounces twice, so a real listener there would
  still hear something.
- Delays come from the unrounded lengths, so a sum from the lengths shown can be 1 ms out.
- Answers can't settle what someone meant. An unsteady hand can be taken for picking the midpoint,
  and a guessed order for counting half the journey. About two in three trainees who rank at random
  are told within a set that they have that habit.
- A round is set against two habits at most. So a habit misses its test if the midpoint is at "Seen
  once" and the round is aimed at the third habit.
- Standings that are already saved aren't corrected when a rule changes.
- Tabbing away from a lifted row cancels its move.
- In "Explore the hall", the "Listen" button can cover part of the mirrored speaker's label, as it
  does at 915 by 412 px.
- A saved count of rounds that's been edited to something huge, such as 2^56, stops "Check my
  order".

## What's proved

The proofs are about the rules behind the page, which are worked in whole numbers and exact
fractions. That each button uses the right rule, and that the page draws, says and saves the answer,
is only tested. The proofs take the hall's outline and the heights of mouths and ears as given. They
don't rule out a number overflowing, which would stop the action and not give a wrong answer.

**Paths and delays**

- Every path bounces once, within its surface, on the side that faces the air, and at equal angles.
  Neither half of it touches any other surface of the hall.
- No path is missed. In the bare hall, a surface gets "No path" only if no point on it would make
  one, and the list of reflections has every surface that has a path.
- The reason for "No path" is true. A blocked path meets its obstacle just where it's said to stop,
  and touches no other surface before that. A bounce that's said to be past a surface's end really
  is past it.
- The two halves of a path and the direct distance are right to the micrometre, and the delay is the
  nearest millisecond to the halves' sum less the direct distance.

**Marking**

- The true spot is the bounce's distance from the start of its surface, to the nearest 10 cm. A mark
  is right exactly when it's within 1 m of that, and "No path" exactly when there's none.
- A round's four questions are about different surfaces, and about the round's own speaker and
  listener. Her order always has each of its arrivals once, and nothing else. That relies on the
  claim of extra/sortable that a move keeps every row.
- An order is accepted exactly when no arrival comes before one that's more than 5 ms earlier. So
  the true order is accepted, and so is that order with two close arrivals swapped.
- Recording a round adds one score, with her right marks, whether her order was right, and the
  surfaces that sent an echo. The set's other scores are kept, unless it already had eight. The
  map at the end of a set counts the echoes in those scores.

**Habits**

- Each habit is shown or avoided exactly as "The rules that it keeps" says, and the midpoints are
  where it says, to 10 cm.
- In a round that's set against a habit, following it is always seen, and getting everything right
  always counts as avoiding it. To follow one is to mark exactly a midpoint of each surface that has
  a path, to mark each blocked surface anywhere, or to give an order that fits one half.
- Someone who gets a round entirely right is never said to have shown a habit in it. Nor is she said
  to pick the midpoint if her marks, in total, are as near to the true bounces as to the midpoints.
- She gets no credit for avoiding:
  - the midpoint, if she marks within 20 cm of one on each surface that has a path.
  - ignoring obstacles, if she rules out a path that exists.
  - half the journey, if her order fits one half.
- Recording a round moves each habit on by what that round says about it, and by nothing else.
- Challenges start when a habit shows twice running and stop when it's avoided twice running, and a
  recorded round starts or stops them in no other way. While any habit is being challenged, the next
  round is aimed at such a habit. If their standings stay the same, each has a turn within three.

**Every round after the opening one**

- It moves both people by at least 2 m. They're 6 m or more apart, with nothing between them.
- It has at least three reflections, an echo, and two arrivals that are more than 5 ms apart.
- Each of its questions passes a check for borderline paths. That the check leaves 18 cm to spare is
  only tested.
- If it's aimed at a habit, that habit gets something wrong in it: a mark at either midpoint of one
  surface, any mark on a blocked surface, or an order that fits either half of the journey. The
  midpoint also fails in any round that's planned while it stands at "Seen once".
- In any four such rounds running, each habit gets something wrong in at least one. That leaves out
  a run in which some round is aimed at another habit while the midpoint is at "Seen once".

**Treating the hall**

The budget and the best plan rely on two sums that are only tested: adding up a lining's cost, and
counting the places of each kind.

- A surface costs its length, to the nearest 10 cm.
- A lining never costs more than the budget. Lining a surface is refused exactly when it would go
  over, and nothing then changes.
- Lining or stripping a surface changes no other surface, nor the budget or the speaker. Moving the
  speaker or setting the budget leaves the lining alone. But in a window that has missed another's
  save, any such change overwrites that save, lining and all.
- A lined hall's paths are the bare hall's, less those that bounce on a lined surface.
- Every place but the speaker's is marked clear, echo or cut off. For any lining, the mark agrees
  with the paths that "Explore the hall" finds for that place.
- The best plan is within the budget. No lining within it, of any of the hall's surfaces, leaves more
  places clear, or as many for less.
- The table's rows are the surfaces that send an echo or are lined, with the most echoes first. Its
  Early figures, and the order of its ties, are only tested.

**Undo**

- A change is a step exactly when it leaves a different lining. Undoing it puts back exactly the
  lining from before it, and the step before that is then the next to be undone. That older steps
  keep their order too is only tested.
- Undoing is refused exactly when that lining is over the budget, and nothing then changes.
- Undoing a step never changes the speaker or the budget.
- A window that's told of another's change forgets every step if the lining is different, and
  otherwise none.

**Saving**

These two are about the page itself, so they rely on Stet's experimental model of a page.

- "Forget my progress" only acts once she has said yes in a dialog.
- Everything else is saved by one of two functions, one for the drill and one for the plan, and
  "Undo" uses only the plan's. That neither touches the other's data is only tested.

## What's checked as it runs

- That a round was found. If the planner ran out of places, the action would stop.
- That the opening round names four different surfaces.
- That no other tab has saved something that this one missed. If one has, this tab changes nothing,
  and catches up.
- That saved progress is within its limits, such as eight scores and places that are in the hall. If
  it isn't, the drill starts afresh. Saved marks are dropped if they don't fit the round.
- That a saved plan is whole and within its budget, and names only surfaces and a place that the hall
  has.

## What's only tested

- That the hall's outline is sound, and that people are always in the air.
- That nothing overflows, short of a saved count of rounds that's been edited to 2^56. For every
  pair of places, the paths and the delays are worked out, and compared with a second method, which
  mirrors the speaker and works in floats.
- That the cross is drawn where the sound stops. That's checked in floats for every blocked path
  between every pair of places.
- That a tap or a slider gives the spot that she meant, and that no run of taps or clicks moves the
  picture while she's marking. extra/zoomable has no way to turn its double tap off, so
  drill/viewer.stet undoes that zoom before it's drawn.
- That a round can always be found for any one or two habits, and that the opening round is fair and
  has its echo.
- That a finger on any slider either scrolls and changes nothing, or sets it as a mouse would.
  Stopping a flick was only tried by hand, since a page test has no flicks. Touch has only been
  emulated, and not tried on a real phone.
- That a swipe on the open hall's picture either drags a person or scrolls, and that moving a person
  doesn't scroll the page, each in four windows.
- That a press takes the nearer person, and that the middle of a figure drags that person.
- That the tables fit from 320 px wide, where each surface has its longest delay. That's with the
  test browser's font.
- That a chosen surface's explanation comes into view, in twenty windows at the corners of the
  layouts. That's with the test browser's font, at its usual size.
- That no question is borderline. The 18 cm is measured in floats, for every fair path that's clear,
  and for every blocked one that a round can ask about. `Question.is_fair` passes a few that are
  blocked by less, but only at places where no round can be set.
- How soon a habit is noticed. Imaginary trainees who each have one, and a perfect aim, are noticed
  within four rounds. So is one who always picks a midpoint, whatever else she does. With marks and
  lengths that are off by up to 50 cm, a hundred of each kind are all noticed within a set, and at
  least 95 within four rounds. A careful trainee who's off by up to 80 cm is never blamed. With a
  perfect aim and any blend of habits, just those habits are noticed within a set.
- That the page hands a round in once, and only with all four answers, and that a reload would bring
  back her work on it. The page tests check those after every event.
- All that the page draws, says and saves, including the set's totals. Page tests read back the
  paths, mirrors, lengths, delays, verdicts and totals, against figures that were worked out
  separately. That the lengths add up is checked for every pair of places.
- That the mirrored speakers and their labels are in the picture and clear of the zoom buttons, in
  eight rounds and six windows, from 360 px wide.
- That the plan and the drill's progress leave each other alone, that two windows share a plan, and
  that the best plan is only shown for the speaker and the budget that it was found for.
- By how much a refused lining or "Undo" is over the budget.
- That each change to the lining in this window can be undone, and that one in another window can't.
  That "Undo" leaves the listener and the drill's progress alone, and goes back 1,000 steps.
- That the listener's head rises above the marks beside her, and only her own mark is behind her.
- That no speaker has more than 13 surfaces that send an echo, which keeps the best plan quick. Timed
  by hand in Chromium, the slowest took under 0.1 s, and about 0.25 s with the processor slowed
  fourfold.
- That at 360 px wide the marks don't overlap and differ in height, and that "See why" shows a
  chosen row's mirror and explanation together.
- The timing and volume of the knock's reflections, and that neither a blocked direct sound nor a
  lined surface's reflection is played. Nobody has yet listened to it.

## Where things are

| In site/src | What it has |
|-|-|
| slider.stet | The slider that every tab uses, which tells a swipe from a tap or a drag |
| caption.stet | Bringing a chosen surface's explanation into view |
| rules/ | The hall, the acoustics, the marking and the coach, with their claims. It has no vars or views |
| rules/proofs/ | The lemmas behind those claims |
| rules/treatment/ | The lining, the budget, each place's mark, the best plan and the steps to undo, with their claims |
| picture/ | The drawing of the hall, its paths and its mirrors |
| drill/ | The drill's state, in session.stet, and each of its steps |
| explore/ | The open hall, and the ways to move people while the page holds still |
| treat/ | The plan's state, in treatment.stet, and the tab that treats the hall |
| playback/ | The slow-motion pulse, and the sound |

The proofs that took a long search are saved in proofs/found, at the top of the project.

The page uses Stet's look, tabs, dialog, toasts, icons, extra/sortable, extra/zoomable,
extra/data_table and extra/undo. It leaves extra/zoomable out of the open hall and its treatment,
where a drag moves a person and not the picture, and out of the summary's map, which has nothing to
aim at. A round's arrivals aren't a data table, since they're buttons with a bar each, and sorting
them would hide their order. It has no shortcuts, so it doesn't use widgets/shortcuts. Its sliders
have one thumb, so they aren't widgets/range_slider, and they don't use extra/gestures, which takes
every finger and so wouldn't let the page scroll.
