# Notes

## Open questions
None.

## Rules that must always hold
1. Where my bird really goes depends only on the winds I was told and the headings I typed. No
   estimate or correction moves it.
2. I'm never charged twice for one error. Each leg is graded from where I believed it began, so a
   slip that I carry on from, or mend by restating, is charged once, on the leg where I made it.
3. The minutes of my legs add up exactly to the time flown, and no minute is lost or made up.
4. Forgotten wind, wrong direction and wrong distance add up exactly to my miss, each is right to
   the nearest mile, and a right answer costs nothing.
5. The true track stays hidden until the flight is over, except at an island that's really in sight.
6. Every flight ends, and every ocean can be crossed by someone who reckons well.
7. The number that I type is the one that's flown, logged or restated. One with a decimal point or
   comma, a stray character or a digit too many is never taken as another number.
8. Restating never moves the bird, uses a minute, shows anything of the true track, or changes an
   earlier leg's charge.
9. My heading is graded only from what the screen showed when I flew it. A slip in my reckoning is
   never charged again as bad steering, and nothing I do afterward changes the verdict.
10. Choosing a target never moves the bird, uses a minute, shows anything of the true track, or
    changes a charge in miles.
11. If I stop early, each leg that I've logged gets the same charges and verdict as if I had flown on.
12. Once I've seen the debrief, that flight can't be resumed.
13. A heading that I've flown gets the same verdict whether or not I log its leg.
14. A flight with a wrong restatement is never praised for its reckoning.

## Other rules
- The ocean is a flat grid. A leg's air run and its drift are each rounded to whole miles east and
  north, so a calculator's answer can be a mile out if it's rounded only at the end.
- The ocean sets each leg's minutes. The bird looks around every 10 minutes, and a leg ends early at
  land, or when an island comes within 15 miles.
- Leg minutes are minutes of time. A leg that a sighting cuts short hands the rest to the next leg.
- Any part of the mainland is landfall. An island isn't, and the bird flies on.
- A bird that never finds land tires with the last wind, and is debriefed all the same.
- An island that's still in sight when the next leg ends gives another fix.
- The estimate comes before the fix, and is graded as it was typed. A fix refunds no earlier charge.
- No grade is shown during the flight, since it would give the true track away. Nor is a verdict or
  a best heading.
- An estimate can be retyped until the next heading is flown, but not at an island or at the end.
- Where the present leg begins can be restated while a heading or an estimate is asked for, but not
  on the first leg, or on one that begins at a fix that was taken.
- A restatement is typed, refused and accepted as an estimate is. Enter or Escape then goes back to
  the same question, with whatever was typed there. In its fields, `b`, `t` and `u` are
  ordinary characters.
- Restating is free, whatever is typed, and refunds nothing. The last restatement of a leg counts,
  wherever the leg's beginning is shown or used.
- The estimate before a restatement stays in the log as typed, with one line marked "restated" under
  it. The believed track breaks there, as it does at a fix.
- Restating a leg again replaces that line, so a log that's scrolled up stays where it is.
- `u` takes back the last estimate and the restatement under it. One further up the log stays.
- An estimate is whole miles, from -9999 to 9999 each way. A number may have a sign, zeros in front
  and spaces around it.
- Every character that isn't a command at the time shows in its field, and Backspace erases it.
  Pasted text is ignored.
- A space after East moves on to North while that's empty, and drops one comma that's directly before
  it. A comma always shows in its field.
- A field holds one decimal point at most. While any field holds a point or a comma, Enter only warns
  "Type a whole number.", and what was typed stays.
- The cause of an error is inferred from the estimate alone, so a slip that happens to look like
  another is taken for it.
- Each of README.md's three slips with the wind is blamed only if it explains at least half of the
  miss, and is charged the miles that getting it right would have saved. A tie goes to wind left out,
  and then to wind reversed.
- The third slip's run is rounded to whole miles east and north, with a half away from zero. A leg
  with no drift, or no true run, has no such slip.
- The rest of a miss is shared between distance and direction by the law of cosines. If the student's
  run has length a, the run it's compared with has length b, and their ends are g apart, none of
  these rounded, distance gets the rest times (a − b)² / g², to the nearest mile. An exact half goes
  to distance, and direction gets what's left.
- When a leg misses by exactly 1 nm, the study screen's only remark is "Within rounding." The mile is
  still charged to its cause, which may be the wind.
- A flight's total is the sum of its legs' misses. The final gap can be smaller, since misses cancel.
- A flight with no miss is "Flawless" if it made landfall and every graded leg's steering is good.
  Any other with no miss is told "Your reckoning was exact."
- If a flight's worst leg misses by exactly 1 nm, the debrief says "Within rounding on every leg.",
  whatever the total, and still lists and totals the miles. If any leg misses by 2 nm or more, it
  gives advice on the cause with the largest total. A tie goes to wind, and then to direction.
- A wrong restatement takes the place of any of those three kinds of praise. The study screen's remarks
  are on one leg's work, so it can still say "Exactly right."
- If the target is the estuary, and the reckoning is ashore and the bird isn't, the hint is "No land
  yet, whatever you reckon. Try the route's course, 111°.", with that ocean's course, wherever the
  bird really is. For an island it's "Steer for Gannet Isle, and allow for the wind.", even ashore.
- Each leg's target begins as the estuary. While a heading is asked for, `t` steps through the
  islands, nearest to the start first, and back to the estuary, and keeps what was typed.
- The target stays in its leg's panel until the estimate is logged, and through a restatement. `u`
  brings back the last leg's target, and the leg after it begins again with the estuary.
- A leg's course is the target's bearing as it was shown when the heading was flown, or the route's
  course if the hint gave that. An island that's "right here" gives none, and that leg's steering
  isn't graded or counted.
- The crosswind is knots × sin(wind from − course), and the best heading is the course plus
  arcsin(crosswind ÷ 30), to the nearest degree. A heading is off by the smaller turn from that, and
  180° counts as rightward.
- A heading within 3° of the best is "good". Otherwise one within 3° of the course is "no allowance",
  and one within 3° of the best heading's mirror image about the course is "wrong side". If both fit,
  the nearer wins, and a tie goes to "no allowance". Anything else is "wide".
- `s` switches the debrief and the study screen between the reckoning and the steering, and keeps the
  selected leg. Each debrief opens on the reckoning.
- Unless every graded leg is good, the steering view gives advice on the commonest other verdict. A
  tie goes to "no allowance", and then to "wrong side".
- A grid label is shown whole or not at all. It gives way to a track, a mark, a name and the space
  beside that, another label, and the chart's edge.
- The picture of a leg's steering shows directions, and has no scale.
- The help opens at its steering page while a heading is asked for or steering is reviewed, and
  otherwise at reckoning, as it does in a restatement. Left and Right each turn to the other page.
- The steering page's table begins at 0°, so that its nearest column is always "good".
- That page repeats the leg's course and wind, and once the heading is flown, that's the course that
  it's graded on. At a sighting there's no leg to repeat.
- Nothing is saved, so `q` asks before it abandons a flight. While the log has a leg, the question
  also offers `d`, which ends the flight and opens its debrief. Elsewhere `d` is an ordinary character.
- Stopping drops whatever was typed but not entered, and takes no fix. The title bar keeps the time
  flown and the strength that was left.
- A stopped flight's panel is "Ended early", and begins "Stopped 419 nm from the estuary,". Its second
  line measures from the latest estimate, fix or restatement to where the last logged leg really ended.
- A stopped flight made no landfall, even if it stopped with land below and the last estimate to come.
- A leg that was flown but not logged, or whose estimate was taken back, is on a stopped flight's true
  track. Its row says "not logged", and its minutes are in the total. It has no charge in miles, and
  can't be studied. Its heading is graded like any other, and is listed at the foot of the steering.
