# Navigate Like a Godwit

A dead reckoning drill for the terminal. You guide a godwit across an invented ocean. For each leg
you read the wind, type a heading, and then type where you reckon the bird has got to. Its true track
stays hidden, apart from the odd island that gives you a fix. At landfall both tracks appear, your
error is divided into forgotten wind, wrong direction and wrong distance, and you can work through
any leg beside its wind triangle.

    stet build
    tmp/main              # a random ocean
    tmp/main --ocean 12   # the same ocean every time, as for a class

It needs a terminal of 80 by 24 or more, with a font that has braille dots.

## Keys
| When | Keys |
|-|-|
| Steering | A heading from 0 to 360, then Enter. `u` lets you retype your last estimate |
| Reckoning | Miles east, Enter, miles north, Enter. Tab switches between them |
| At an island | Enter takes the fix, and `k` keeps your own reckoning |
| After the flight | Up and Down choose a leg, and Enter studies it. `r` flies again, and `n` starts the next ocean |
| At any time | `?` shows the method and a table of bearings, and `q` quits |

Headings and miles are whole numbers, and Enter refuses one that has a decimal point.

The bird flies at 30 knots, and a wind is named for where it blows from. So 120 minutes on heading
060° is 52 miles east and 30 north, and a wind from 000° at 10 knots adds 20 miles south.

## What's proved
- The true track is the sum of its legs, each flown on the heading you typed in the wind you were
  given. No estimate or fix moves the bird.
- Each leg is graded from where you believed it began. Its error is only what it added to the gap
  between your belief and the truth, so nothing is charged twice.
- The legs' minutes are exactly the time flown. With the time left, they're exactly the time that
  you started with, and every leg uses some up.
- On each leg the three causes add up exactly to the miss, which is zero only for the right answer.
- What's left of a leg's miss after the wind's charge is shared between distance and direction by
  the law of cosines, to the nearest mile.
- The flight gives out its track only once it has ended and your last estimate is in. Before that it
  gives the bird's position only within sight of an island, and a fix is the true position.
- While a field holds a decimal point, the form refuses Enter and keeps what was typed. That a typed
  point gets into its field is only tested.

## What's only tested
- The trigonometry and rounding that turn a leg into miles, and the minute at which land or an
  island cuts a leg short.
- Whether the wind is blamed and for how much, and the totals for a whole flight. That no cause is
  negative is also checked on every call.
- The debrief's advice, and that exact work gets none, which is tried on a hundred oceans.
- That an ocean can be crossed, which is tried on a thousand of them.
- The keys and all that's drawn, including that the screen gives nothing away over open sea.

## The code
In src/, `bird` flies the true track, `grading` grades a leg, and `flight` keeps the student's log
beside them. `ocean` invents the chart and the weather, and `plane` is the geometry. `view` chooses
among the screens, which are `cockpit`, `debrief`, `study` and `help`. NOTES.md has the finer rules.
