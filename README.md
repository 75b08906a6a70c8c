# Navigate Like a Godwit

A dead reckoning drill for the terminal. You guide a godwit across an invented ocean. For each leg
you read the wind, type a heading, and then type where you reckon the bird has got to. Its true track
stays hidden, apart from the odd island that gives you a fix. At landfall both tracks appear, your
error is divided into forgotten wind, wrong direction and wrong distance, and you can work through
any leg beside its wind triangle. Your steering is graded too, leg by leg.

    stet build
    tmp/main              # a random ocean
    tmp/main --ocean 12   # the same ocean every time, as for a class

It needs a terminal of 80 by 24 or more, with a font that has braille dots.

## Keys
| When | Keys |
|-|-|
| Steering | A heading from 0 to 360, then Enter. `t` changes the target, and `u` lets you retype your last estimate |
| Reckoning | Miles east, Enter, miles north, Enter. Tab switches between them |
| Steering or reckoning | `b` lets you restate where the leg begins. Type it as an estimate, or leave with Escape |
| At an island | Enter takes the fix, and `k` keeps your own reckoning |
| During the flight | Page Up and Page Down scroll the log. It shows its end again whenever it gains or loses a line |
| Once the log has a leg | `q` and then `d` ends the flight early, and opens its debrief |
| After the flight | Up and Down choose a leg, and Enter studies it. `s` switches between the reckoning and the steering. `r` flies again, and `n` starts the next ocean |
| At any time | `?` opens the help, where Left and Right turn between reckoning and steering. `q` quits |

Headings and miles are whole numbers, and Enter refuses anything else, such as `22.5` or `45W`. You
can type a position as `283, 501` or `283 501`. But `283,501` is refused, since its comma could be a
decimal one.

The bird flies at 30 knots, and a wind is named for where it blows from. So 120 minutes on heading
060° is 52 miles east and 30 north, and a wind from 000° at 10 knots adds 20 miles south. Round
the air run and the drift to whole miles separately, and then add them. The help has a table of miles
east and north for every 15°. For any other bearing, work between its columns.

Three slips count as forgotten wind: leaving it out, reversing it, and forgetting that it changes your
speed, so that you reckon minutes ÷ 2 miles in the direction of the true run. A slip of distance can
be taken for the third.

If you notice an earlier slip, press `b` and restate where the present leg begins. That's free, and
the leg is graded from there, so the slip is charged only on the leg where you made it. If you jump to
the right position without `b`, the jump is charged as a second error. You can't restate the first
leg, or one that begins at a fix that you took.

A leg's last restatement is wrong if it's 2 nm or more from where the leg really began, and farther
from there than the estimate before it, both to the nearest mile. It counts even if you stop before
flying that leg, but not if `u` took it back. In place of any praise, the debrief names the one that's
farthest out, or the earliest on a tie. Any advice follows that.

If you're steering for the estuary, and reckon that you're ashore when the bird isn't, you're told to
try the route's course, from the start to the estuary. That can miss the coast if the bird has
strayed far, but a true bearing would give its track away.

## Stopping early
`q` asks before it abandons a flight. Once your log has a leg, you can answer `d` to stop there and be
debriefed. The legs that you've logged are graded just as if you had flown on, but there's no
landfall, and the flight can't be resumed. Whatever you had typed but not entered is dropped, and at
a sighting the fix isn't taken.

If you stop between a heading and its estimate, the bird has already flown that leg. It's on the true
track, and is listed as "not logged" so that the minutes add up, but it has no charge in miles and
can't be studied. Its heading is graded like any other, and the debrief says how far out you were when
that leg began.

## Steering
Each leg's target begins as the estuary. To steer for a fix, press `t` while a heading is asked for.
It steps through the islands, nearest to the start first, and the panel gives the target's bearing
and range. A detour spends the bird's strength, and a long one can leave it short of land.

The leg's course is that bearing, as it's shown when you fly the heading, or the route's course if
the hint gives that. So a slip in your reckoning isn't charged again as bad steering, and restating
afterward doesn't change the verdict. An island that's "right here" gives no course, and that leg's
steering isn't graded or counted.

To hold a course, turn into the wind. The crosswind is knots × sin(wind from − course), and the best
heading is the course plus arcsin(crosswind ÷ 30), to the nearest degree. On course 060°, a wind from
000° at 10 knots is 9 knots from the left, and the best heading is 043°. The help has a table of
these turns, and its nearest column is always good enough. For a wind from behind, use 180° minus
its angle to the course.

| Verdict | Your heading is |
|-|-|
| good | within 3° of the best heading |
| no allowance | otherwise within 3° of the course |
| wrong side | otherwise within 3° of the best heading's mirror image about the course |
| wide | anything else |

If "no allowance" and "wrong side" both fit, the nearer wins, and a tie goes to "no allowance".

No verdict or best heading is shown in flight. The debrief counts the legs that you steered well, and
`s` lists each leg's course, best heading, heading and verdict, with advice on your commonest fault.
Study a leg there to see its crosswind, how far off you were, and where each heading leads.
"Flawless" takes landfall, no miss, no wrong restatement, and a good verdict on every graded leg.

## What's proved
A proof covers every call that returns. That none panics is only tested.

**The track**
- The true track is the sum of its legs, each flown on the heading you typed in the wind you were
  given. No estimate, fix or restatement moves the bird.
- A leg's air run and its drift are each right to half a mile east and north, by a table of sines.
  The table itself is tested, at every degree.
- The bird looks around every 10 minutes. A leg ends the first time that it finds land below or a new
  island within 15 miles, or else when the leg's time is up.
- The legs' minutes are exactly the time flown. With the time left, they're exactly the time that
  you started with, and every leg uses some up. One that's cut short hands on the rest, in its wind.

**What you type**
- A character goes on the end of its field, and changes no other field. But a second decimal point is
  dropped, and a space may move you on to an empty North, dropping a comma that's directly before it.
- Backspace erases one digit at a time.
- Enter flies, logs or restates exactly the number that the fields spell, with 360 as north. It
  accepts every whole number that's in range, and no other key steers, logs or restates.
- While a field holds a point or a comma, Enter takes nothing, and keeps what was typed.
- An estimate stays as it was logged unless you take it back with `u`, which you can't at an island
  or at the end.

That each key is handled once, that a space moves you on when it should, and that a field shows what
it holds, are only tested.

**The grade**
- Each leg is graded from where you believed it began. Its error is only what it added to the gap
  between your belief and the truth, so a slip that you carry on from isn't charged again.
- On each leg the three causes add up exactly to the miss, which is the error's length to the nearest
  mile, and is zero only for the right answer.
- The wind is blamed exactly when one of its three slips explains half of the miss or more,
  and is charged the miles that getting it right would have saved. Where the third slip leads is
  only tested.
- What's left of the miss is shared between distance and direction by the law of cosines, to the
  nearest mile.
- A flight's total, and each cause's, is the sum of its legs', and its worst miss is its worst leg's.
- The debrief chooses praise for no miss, "within rounding" for a worst miss of 1 nm, and otherwise
  advice on the cause with the largest total.
- The wrong restatement that's farthest out is always found, and given one, the debrief chooses no
  praise. That the screen passes it from the one step to the other is only tested.

The causes are inferred from your estimate alone, so one slip can be taken for another. The two
distances at the top of the debrief are only tested, and so is where the screens draw these numbers
and words.

**The steering**
- Enter keeps the leg's target and course along with its heading. The course is the target's bearing
  from where you then believed the leg began, or the route's if you were steering for the estuary
  from ashore. The next leg's target is the estuary.
- A leg's grade follows from its course, wind and heading alone, and nothing changes those once it's
  flown. So its verdict is the same, and is counted, whether or not you log the leg. A leg with no
  course has no verdict, and isn't counted.
- Given the best heading, how far off you were and the verdict are as described above. You're told
  "wrong side" only if you turned away from the best heading's side of the course.
- Choosing a target changes nothing but the target. The leg that's flown, its minutes and the log
  don't depend on it.
- A flight is "Flawless" exactly when it has no miss, has landed and has only good verdicts,
  unless a restatement was wrong.
- The advice on steering is for the commonest other verdict, and there's none if all are good.

The best heading itself is only tested, at every degree and speed of wind, and so is the help's table.
So are the order of the targets, the crosswind that's shown, and that the course that's kept is the
one that was drawn on the screen.

**Restating**
- Only `b` opens a restatement, and its fields begin empty. Once it's accepted, the question comes
  back with whatever you had typed there.
- The leg is graded from your last restatement. If that's where the leg really began, and you log
  where it really ended, the leg costs nothing, whatever you were charged before.
- Restating doesn't move the bird, use a minute, or reveal anything of the true track. It changes
  nothing that an earlier leg is graded from.
- Taking back an estimate takes back the restatement under it, and nothing further up the log.

Which legs offer `b`, that Escape leaves a restatement, and that the screens show the restated
position, are only tested.

**Stopping early**
- A flight can be stopped at any point once its log has a leg. The screens ask for a stop only when
  you press `d`.
- Stopping doesn't move the bird, use a minute, take a fix, or enter anything that you had typed. It
  changes no logged leg's charges or verdict, and is never landfall.
- The logged legs' minutes, with those of a leg that was left unlogged, are exactly the time flown.
- A flight that's over stays over, with the same track, log and courses.

That nothing else ends a flight early and shows its track, such as `k` at an island, is only tested.
So is that the question offers `d`, that the debrief's rows match those of a flight that went on, and
that `r` and `n` begin afresh.

**What's hidden**
- The screens are given the true track only once the flight has been stopped, or has ended with your
  last estimate in. Before that they're given the bird's position only within sight of an island.
- An estimate that's logged in sight of an island is always followed by the offer of a fix, unless the
  flight is over. A fix is the true position.
- The debrief and the study screen are shown only once the flight is over. No other screen can call
  code that grades a leg, works out a run, a drift or a best heading, or makes the ocean again, apart
  from flying your heading and drawing the help's tables. Screens are given the chart, and not the
  weather.

These proofs cover what the screens are given and which code they call. The track follows from the log,
so a screen that did its own trigonometry could still show it. That none does is only tested, by
comparing every cell of two flights that have the same keys and different winds.

**The oceans**
- In every ocean the estuary is land, and the bird has the strength for 38 miles beyond it, even with
  every wind dead ahead.

This leaves out what's lost to rounding on each leg, so it doesn't prove landfall.

## What's checked as it runs
- That an ocean can be crossed. A faultless pilot flies each one before you're given it, and the
  program would panic if it fell short. Tests try 300,000 numbers, the strongest wind dead ahead, and
  a student who has only the screen and a calculator.
- That no cause's charge is negative.
- That the form asks for what the flight is waiting for, or for a restatement that it allows.

## What's only tested
Besides what's named above:
- Which way an exact half mile rounds, the bearings that are shown, and the lengths of a studied
  leg's air run and drift.
- That exact work gets no advice in the debrief, which is tried on a hundred oceans.
- That rounding as the help says loses no mile with a calculator, and that working between its
  columns is right to a mile in 100. Both are tried at every bearing.
- The study screen's remarks, such as "Within rounding." for a miss of 1 nm.
- That the start and the islands are at sea.
- That the log shows its end when it gains or loses a line, and that no grid label is cut.
- The other keys, and all that's drawn.

## The code
In src/, `bird` flies the true track, `grading` grades a leg's estimate, `target` gives its course,
`steering` grades its heading, and `flight` keeps the student's log beside them. `restatement` finds
where it was restated wrongly. `ocean` invents the chart and the weather, `pilot` checks that they can be
crossed, and `plane` is the geometry. `form` holds what's typed, and `app` hands it to the flight.
`view` chooses among the screens, which are `cockpit`, `debrief`, `study` and `help`. NOTES.md has the
finer rules.
