# Navigate Like a Godwit

This is a terminal drill for students of dead reckoning, which means estimating your position from
speed, direction and time. You guide a godwit across an invented ocean. On each leg you read the wind,
type a heading, and then type where you reckon the bird has got to. Its true track stays hidden until
the debrief, which shows where your errors came from and how well you steered.

## A first flight
You need a terminal of 80 by 24 or more, with a font that has braille dots.

    stet build
    tmp/main --ocean 12

A number always gives the same ocean, which suits a class. Without `--ocean` you get a random one.
Positions are in nautical miles (nm) east and north, and the first leg begins like this:

    Leg begins   139 E  500 N
    Estuary      663 E  299 N
      from there 111°, 561 nm
    Airspeed     30 knots
    Wind         from 270°, 6 knots
    Time         240 minutes

**Steer.** Your course is 111°, the bearing of the estuary. The wind is from behind and a little to
the right, so turn 4° into it. Type `115` and press Enter. (`?` opens the help, which has tables for
this step and the next.)

**Reckon.** In 240 minutes the bird flies 120 nm through the air, which on 115° is 109 east and 51
south. That is its air run. A wind is named for where it blows from, so this one adds a drift of 24 nm
east. Round the air run and the drift to whole miles separately, or you can be a mile out, and add
both to where the leg began. Type `272, 449` and press Enter.

Fly the other three legs in the same way. The last ends early, when the bird finds land.

| Leg | Wind | Minutes | Heading | Estimate |
|-|-|-|-|-|
| 2 | from 330°, 12 knots | 240 | `096` | `415, 394` |
| 3 | from 260°, 8 knots | 240 | `119` | `552, 342` |
| 4 | from 250°, 6 knots | 210 | `119` | `664, 298` |

**Be debriefed.** The chart now shows the true track beside yours, and the "Landfall" panel says:

    Ashore 1 nm from the estuary,
    0 nm from where you reckoned.
    Steered well on 4 of 4 legs.

    Forgotten wind  ··········     0 nm
    Wrong direction ··········     0 nm
    Wrong distance  ··········     0 nm
    Flawless. A godwit would follow you
    anywhere.

Press Enter to see a leg worked through, `s` to see its steering, and Enter to go back. To see a slip
charged, press `r` to fly again, fly `115` and log `248, 449`, which leaves out the drift. Then press
`q` and `d` to stop there. The debrief charges 24 nm to forgotten wind.

## Keys
| When | Keys |
|-|-|
| Steering | Type a heading from 0 to 360, and press Enter. `t` changes the target. `u` lets you retype your last estimate, except at an island. |
| Reckoning | Type miles east and then north, with Enter after each. Tab switches between them. |
| Steering or reckoning | `b` lets you restate where the leg begins, and Escape cancels that. |
| At an island | Enter takes the fix, and `k` keeps your own reckoning. |
| During the flight | Page Up and Page Down scroll the log. It shows its end again whenever it gains or loses a line. |
| Once the log has a leg | `q` and then `d` ends the flight early, and opens its debrief. |
| In the debrief | Up and Down choose a leg, and Enter studies it. `s` switches between the reckoning and the steering. `r` flies again, and `n` starts the next ocean. |
| At any time | `?` opens the help, where Left and Right turn the page. `q` quits, and asks first if that would abandon a flight. |

Headings and miles are whole numbers, so Enter refuses `22.5` or `45W`. You can type a position as
`283, 501` or `283 501`, but not as `283,501`, since that comma could be a decimal one.

## Finding your way
The bird looks around every 10 minutes. A leg ends early at land, or when an island comes within 15
miles, and hands the rest of its minutes to the next leg, in the same wind. Once you've logged your
estimate, an island in sight offers a *fix*, which is the bird's true position.

Each leg's target begins as the estuary. To steer for a fix, press `t`, which steps through the
islands, nearest to the start first, and back to the estuary. A detour spends the bird's strength, and
a long one can leave it short of land.

If you notice an earlier slip, press `b` and *restate* where the present leg begins. That's free, and
the leg is graded from there, though earlier charges stand. If you jump to the right position without
`b`, the jump is charged as a second error. You can't restate the first leg, or one that begins at a
fix that you took.

## How you're graded
**Reckoning.** Each leg is graded from where you believed it began, so a slip is charged only once.
The leg's *miss* is how far your estimate is from the answer, and it's divided among forgotten wind,
wrong direction and wrong distance. Three slips count as forgotten wind: leaving it out, reversing it,
and forgetting that it changes your speed, so that you reckon minutes ÷ 2 miles along the true run.
The causes are inferred from your estimate alone, so one slip can be taken for another.

**Steering.** A leg's course is its target's bearing, as it was shown when you flew the heading. The
crosswind is knots × sin(wind from − course), and the best heading is the course plus
arcsin(crosswind ÷ 30), to the nearest degree. The nearest column of the help's table is always good
enough.

| Verdict | Your heading is |
|-|-|
| good | within 3° of the best heading |
| no allowance | otherwise within 3° of the course |
| wrong side | otherwise within 3° of the best heading's mirror image about the course |
| wide | anything else |

The debrief gives advice on your largest cause of error, and on your commonest fault in steering. It
also names a *wrong restatement*, which is one that put you farther from the truth, and 2 nm or more
from it. "Flawless" takes landfall, no miss, no wrong restatement, and a good verdict on every graded
leg. NOTES.md has the finer rules.

## What's proved, and what's only tested
A proof covers every call that returns. That none panics is only tested.

**The track.** It's proved that the true track is the sum of its legs, each flown on your heading in
the stated wind, and that no estimate, fix, restatement or target moves the bird. Legs end as described
above, and their minutes add up exactly. Each air run and drift is right to half a mile east and north,
by a table of sines. That table, and which way an exact half rounds, are only tested.

**What you type.** It's proved that Enter flies, logs or restates exactly the number that the fields
spell, that it accepts every whole number in range, and that it takes nothing while a field has a point
or a comma. No other key flies, logs or restates, and only `u` takes an estimate back. That each key is
handled once, and that a field shows what it holds, are only tested.

**The reckoning.** It's proved that a leg's error is only what that leg added to the gap between your
belief and the truth, that the three causes add up exactly to its miss, and that only the right answer
is free. The wind is blamed exactly when one of its slips explains half of the miss or more, and is
charged the miles that getting it right would have saved. The rest is shared between distance and
direction to the nearest mile, and a flight's totals are the sums of its legs'. Where the third slip
leads is only tested.

**The steering.** It's proved that a verdict follows from the leg's course, wind and heading, that
nothing changes those once it's flown, and that it matches the table above, given the best heading.
The best heading itself is only tested, at every degree and speed of wind. So are the bearings, the
order of the targets, and that the course that's kept is the one that was drawn.

**Praise and advice.** It's proved that the debrief chooses these by the rules above and in NOTES.md,
that the worst wrong restatement is always found, and that given one, no praise is chosen. That the
screen passes it from the one step to the other is only tested.

**Restating and stopping.** It's proved that neither uses a minute or changes what a logged leg is
graded from, that stopping is never landfall, and that a flight that's over stays over. The screens
open a restatement only at `b`, and ask for a stop only at `d`. Which legs offer `b`, and that nothing
else ends a flight early, are only tested.

**What's hidden.** It's proved that the screens are given the true track only once the flight is over,
and before that the bird's position only in sight of an island. Until then no screen can call the code
that grades a leg or works out where it leads, apart from flying your heading and drawing the help's
tables. A screen could still do its own trigonometry. That none does is only tested, by comparing every
cell of two flights that have the same keys and different winds.

**The oceans.** It's proved that the estuary is land, and that the bird has the strength for 38 miles
beyond it, even with every wind dead ahead. That leaves out rounding, so landfall isn't proved. It's
checked as the program runs: a faultless pilot flies each ocean before you're given it, and the program
would panic if it fell short. Tests try 300,000 oceans. That the start and the islands are at sea is
only tested.

The program also checks as it runs that no charge is negative, and that the form asks for what the
flight is waiting for. The other keys, the help's tables and all that's drawn are only tested. That
includes the two distances at the top of the debrief, and the study screen's working and remarks.

## The code
| Modules in src/ | What they do |
|-|-|
| `plane`, `ocean`, `pilot` | `plane` is the geometry, `ocean` invents a chart and its weather, and `pilot` checks that they can be crossed. |
| `bird`, `flight` | `bird` flies the true track. `flight` keeps the student's log beside it, and says what they may know. |
| `grading`, `target`, `steering` | They grade a leg's estimate, give its course, and grade its heading. |
| `restatement`, `advice` | They find the worst wrong restatement, and choose the praise or the advice. |
| `form`, `app` | `form` holds what's typed. `app` hands it to the flight, and keeps the flight's `Input` apart from the debrief's `Review`. |
| `main`, `view` | They take over the terminal, and choose among the screens. |
| `cockpit`, `debrief`, `study`, `help` | These are the screens. `log` is the cockpit's table, and `leg_table` is the debrief's. |
| `panels`, `chart`, `plot`, `styles`, `wording` | They hold the layout, pictures, colors and wording that the screens share. |

A module's tests are beside it. Those that follow one subject through several modules are in the
.tests files named `typing`, `restating`, `stopping`, `verdicts`, `hidden` and `student`. Their helpers
are in `player`, `keyboard`, `reading`, `attempts` and `samples`. To check a change, run
`stet prove --thorough` and then `stet test --thorough --scripts`.
