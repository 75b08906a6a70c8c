# Notes

## Open questions
None.

## Rules that must always hold
1. Where my bird really goes depends only on the winds I was told and the headings I typed. No
   estimate or correction moves it.
2. I'm never charged twice for one error. Each leg is graded from where I believed it began, so a
   slip that I carry on from, or mend by restating, is charged once, on the leg where I made it.
3. The minutes of my legs add up exactly to the time flown, and no minute is lost or made up.
4. Forgotten wind, wrong direction and wrong distance add up exactly to my miss, each is right to
   the nearest mile, and a right answer costs nothing.
5. The true track stays hidden until the flight is over, except at an island that's really in sight.
   No grade, verdict or best heading is shown until then.
6. Every flight ends, and every ocean can be crossed by someone who reckons well.
7. The number that I type is the one that's flown, logged or restated. One with a decimal point or
   comma, a stray character or a digit too many is never taken as another number.
8. Restating or choosing a target never moves the bird, uses a minute or shows anything of the true
   track. Restating changes no earlier leg's charge, and a target changes no charge in miles.
9. My heading is graded only from what the screen showed when I flew it. A slip in my reckoning is
   never charged again as bad steering, and nothing I do afterward changes the verdict, whether or
   not I log the leg.
10. If I stop early, each leg that I've logged gets the same charges and verdict as if I had flown on.
11. Once I've seen the debrief, that flight can't be resumed.
12. A flight with a wrong restatement is never praised for its reckoning.

## Other rules
These are the ones that neither SPEC.md nor README.md gives.

### The flight
- The ocean is a flat grid, and it sets each leg's minutes, which are minutes of time.
- Any part of the mainland is landfall. An island isn't, and the bird flies on. A bird that never
  finds land tires with the last wind, and is debriefed all the same.
- The estimate before a fix is graded as it was typed, and the fix refunds no earlier charge. An island
  that's still in sight when the next leg ends gives another fix, unless the flight is over.
- A target stays in its leg's panel until the estimate is logged, and through a restatement. `t` keeps
  what was typed. `u` brings back the last leg's target, and the leg after it begins with the estuary.
- If the target is the estuary, and the reckoning is ashore and the bird isn't, the hint is "No land
  yet, whatever you reckon. Try the route's course, 111°.", with that ocean's course, wherever the
  bird really is. For an island it's "Steer for Gannet Isle, and allow for the wind.", even ashore.
- That route's course runs from the start to the estuary, and is then the leg's course. It can miss
  the coast if the bird has strayed far, but a true bearing would give the track away.
- Stopping drops whatever was typed but not entered, and takes no fix. Nothing is saved.

### Typing
- An estimate is whole miles, from -9999 to 9999 each way, and a heading of 360 is north. A number may
  have a sign, zeros in front and spaces around it.
- Every character that isn't a command at the time shows in its field, and Backspace erases it. That
  includes `d` outside the question that `q` asks, and `b`, `t` and `u` in a restatement. Pasted text
  is ignored.
- A space after East moves on to North while that's empty, and drops one comma that's directly before
  it. A comma always shows in its field.
- A field holds one decimal point at most. While any field holds a point or a comma, Enter only warns
  "Type a whole number.", and what was typed stays.
- A restatement's fields begin empty, and it's typed, refused and accepted as an estimate is. Enter or
  Escape then goes back to the same question, with whatever was typed there.

### The log
- The estimate before a restatement stays in the log as typed, with one line marked "restated" under
  it. The believed track breaks there, as it does at a fix.
- The last restatement of a leg counts, wherever the leg's beginning is shown or used. It replaces the
  earlier one's line, so a log that's scrolled up stays where it is.
- `u` works until the next heading is flown or the flight is over. It takes back the last estimate and
  the restatement under it, and one further up the log stays.

### The grade
- A miss is rounded to the nearest mile.
- Of the three slips with the wind, the one that explains most of the miss is named. A tie goes to
  wind left out, and then to wind reversed.
- The third slip's run is rounded to whole miles east and north, with a half away from zero. A leg
  with no drift, or no true run, has no such slip.
- The rest of a miss is shared between distance and direction by the law of cosines. If the student's
  run has length a, the run it's compared with has length b, and their ends are g apart, none of
  these rounded, distance gets the rest times (a − b)² / g², to the nearest mile. An exact half goes
  to distance, and direction gets what's left.
- A flight's final gap can be smaller than its total, since misses cancel.
- A heading is off by the smaller turn from the best one, and 180° counts as rightward. If "no
  allowance" and "wrong side" both fit, the nearer wins, and a tie goes to "no allowance".
- An island that's "right here" gives no course, and that leg's steering isn't graded or counted.
- A leg's last restatement is wrong if it's 2 nm or more from where the leg really began, and farther
  from there than the estimate before it, both to the nearest mile. It counts even if the flight stops
  before that leg is flown, but not if `u` took it back. It's free all the same.

### The debrief
- The worst leg decides between praise and advice, whatever the total. With no miss, a flight that
  isn't "Flawless" is told "Your reckoning was exact." With a worst miss of 1 nm it's told "Within
  rounding on every leg.", and the miles are still listed and totalled. With 2 nm or more it gets
  advice on the cause with the largest total, and a tie goes to wind, and then to direction. A wrong
  restatement takes the place of all three kinds of praise, and comes before any advice. The one
  that's named is the farthest out, or the earliest on a tie.
- The steering view lists each leg's course, best heading, heading and verdict. It has no advice if
  every graded leg is good, and a tie between faults goes to "no allowance", and then to "wrong side".
  Studying a leg there shows its crosswind, how far off the heading was, and where each heading leads.
- The study screen's remark is on one leg's work, so it can say "Exactly right." after a wrong
  restatement. For a miss of exactly 1 nm its only remark is "Within rounding.", and the mile is still
  charged to its cause, which may be the wind.
- Each debrief opens on the reckoning. `s` switches the study screen too, and keeps the selected leg.
- A stopped flight's panel is "Ended early", even with land below, and begins "Stopped 419 nm from the
  estuary,". Its second line measures from the latest estimate, fix or restatement to where the last
  logged leg really ended. It reads "0 nm from where you reckoned.", or, if a leg was flown and not
  logged, "and 0 nm out when leg 2 began." The title bar keeps the time flown and the strength left.
- A leg that was flown but not logged, or whose estimate was taken back, is on a stopped flight's true
  track. Its row says "not logged", and its minutes are in the total. It has no charge in miles, and
  can't be studied. Its heading is graded like any other, and is listed at the foot of the steering.

### The charts and the help
- A grid label is shown whole or not at all. It gives way to a track, a mark, a name and the space
  beside that, another label, and the chart's edge.
- The picture of a leg's steering shows directions, and has no scale.
- The help opens at its steering page while a heading is asked for or steering is reviewed, and
  otherwise at reckoning, as it does in a restatement. Left and Right each turn to the other page.
- The reckoning page's table has a column for every 15°. Working between its columns is right to a
  mile in 100, and rounding as the page says loses no mile with a calculator.
- The steering page's table runs from 0° to 90°, and a wind from behind takes 180° minus its angle to
  the course. The page repeats the leg's course and wind, and once the heading is flown, that's the
  course that it's graded on. At a sighting, or after the flight, there's no leg to repeat.
