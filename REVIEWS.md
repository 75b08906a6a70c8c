# Reviews

## 2027-01-06, at 08e3e40
**No bug was found.**

### What was tried
All of it was typed into the built program, on a terminal of 80 by 24.
- About 490 flights on random oceans, of up to 15 legs, against a separate model written from
  NOTES.md. They had targets, fixes taken and left, restatements, `u`, estimates of ±9999, `r` and
  `n`. About 210 were stopped early, half of those with a leg unlogged. Every fix, clock, charge,
  total and distance agreed, as did the verdicts and the studied legs that were sampled. The model
  took each leg's minutes, and whether the hint gave the route's course, from the screen.
- Odd typing: signs, points, commas, `1_0`, `0x10`, `1e2`, wide and invisible characters, 30 digits,
  a paste, and Alt. Whatever showed in a field was taken as that number, or refused.
- Other keys while the help or "Abandon this flight?" is open, `d` twice, and `u`, `b`, `t` and `k`
  in a stopped flight's debrief. None got through, or resumed the flight.
- Resizing a debrief from 1 by 1 to 400 by 120, `n` on ocean 4294967295, bad options, and no terminal.

### For the owner to decide
Each follows from a rule in NOTES.md or README.md, but could mislead a student. All are on ocean 12.
1. **Stopping before an estimate shows an error that the student didn't make.** Fly 115, log 272, 449,
   fly 096, and press `q` and `d`. The panel says "153 nm from where you reckoned." and "Your reckoning
   was exact." The 153 nm is just the run of the unlogged leg. This is the open question in NOTES.md.
2. **A wrong restatement is never charged, so a lost student can be "Flawless".** Fly 115, log 272, 449,
   and restate 72, 524. Fly 096, 119 and 119, and log 215, 469, then 352, 417, then 464, 373. The panel
   says "214 nm from where you reckoned.", charges nothing, and says "Flawless". Nothing in the
   debrief says that the restatement was the slip.
3. **A large slip hides a forgotten wind.** Fly 115 and log 248, 449, which leaves out the wind, and
   it's charged 24 nm. Log 248, 551, which also gets north's sign wrong, and the wind is charged
   nothing: it's 100 nm of direction and 5 of distance.
4. **The hint's route course can leave the bird at sea, and following it is graded "good".** Fly 020
   five times, and then 109, 096, 100, 117 and 111, which are the best headings for the hint's course.
   Log 700, 299 each time. The bird is worn out 564 nm from the estuary. After four legs on 020, the
   hint still finds land.
5. **Stopping shows the answers for the next try.** After one leg, `q`, `d` and `r` show that leg's
   answer and best heading, and begin the same ocean again. That matters only if a class is marked.

One small thing: with `45W 300` or `10000 5` as an estimate, the first Enter moves back to East with no
warning. The second gives it, and nothing is logged.

### What's called proved
README.md said that only `d` stops a flight, which is more than the claims say. In a scratch copy where
`k` at a sighting also stopped the flight, and so showed the true track, all 163 claims were still
proved. Tests did fail there.

## 2027-01-06, at 822ecad
**No bug was found.** This review looked where the last one didn't: at the pictures, long flights, the
terminal, and whether the advice fits the slip.

### What was tried
All of it was typed into the built program.
- A flight on each of oceans 0 to 399, at four sizes of terminal, with every leg's reckoning studied.
  That's about 4,500 legs, and up to 22 in a flight that goes to and fro among the islands. The marks
  for the estuary, the islands and the reckoning, and each close-up's start, answer and estimate, were
  where the grid's numbers put them. About 170 pictures had too few numbers to tell. Each sighting's
  bearing was right, the log always showed its last leg, and no text was cut short.
- Ten students with one habit each, on oceans 0 to 99. Leaving out or reversing the wind got the right
  advice on all 100, swapping sine and cosine on 99, and not halving the minutes on 98. Exact work
  always landed, even when every heading was 3° right of the best. Items 1 to 3 have the rest.
- Ctrl-C, SIGTERM, SIGHUP, SIGINT and SIGQUIT, which all put the terminal back. Ctrl-Z and `fg` in the
  middle of a number, closing the terminal, NO_COLOR, control keys, and a byte that isn't UTF-8.
- A whole flight's keys in one burst, 1,000 flights in one run (under 3 MB at the end), 10,000 digits
  in a field, and scrolling the log and the debrief with misses of 28,000 nm.

### For the owner to decide
Each follows from a rule in NOTES.md or README.md, but could mislead a student. The inputs are on
ocean 12, and the worst is first.
1. **A student who steers for the wind and then reckons without it is told to halve the minutes.** Fly
   115, log 272, 449, fly 096, and log 384, 406, which is 120 nm along the course of 111°. Press `q`
   and `d`. The wind caused all of the 33 nm miss, but is charged nothing. It's all wrong distance, and
   the advice is "halve the minutes", which they did. This habit got that advice on 72 oceans of 100.
   Taking only one hour's drift got advice on signs or on halving on 49.
2. **Using the nearest column of the reckoning table is taken for a slip of sign.** The steering page
   says to use the nearest column, and the reckoning page doesn't say to work between them. Fly 115, log
   267, 440 from the column for 120, and press `q` and `d`. It's 10 nm of direction, with "check the
   signs, and that sine is east". That advice came on all 100 oceans. Working between the columns was
   "Within rounding" on 97, and was told to halve the minutes on 3.
3. **Exact work is hardly ever "Flawless".** A student with a calculator, who rounds only each leg's
   answer, was Flawless on 2 oceans of 100, and "Within rounding" on the rest. Fly 115, 096, 119 and
   119, and log 272, 449, then 415, 395, then 552, 343, then 664, 299. Leg 2 works out at 415.3, 394.9,
   and is charged 1 nm. The help doesn't say to round the air run and the drift separately.
4. **Putting yourself on the coast at "Land below" charges an old slip again.** Fly 115, 096, 119 and
   119, and log 248, 449, then 391, 394, then 528, 342, then 664, 298, where the bird really is. The
   panel says "0 nm from where you reckoned.", and leg 1's 24 nm is charged again on leg 4. README.md
   says to use `b`, but the question "Where do you reckon you are?" invites the jump.
5. **A key pressed twice can't be taken back.** Press `t`, fly 083, type `282 505`, and press Enter
   twice. The fix is taken unseen, and neither `u` nor `b` is offered. A student who goes on from their
   paper, with 096 and 425, 450, is charged the same 10 nm again. Also, `n` means "fly on" in the
   question, but in a debrief it throws the flight away without asking.

Small things:
- On ocean 257 at 80 by 24, the chart reads "Curlew Bank ▲ Fulmar Key" above "▲ Gannet Isle ▲", so
  Curlew Bank, at the lower left, looks like Gannet Isle. On ocean 109 one island has no name.
- Page Up scrolls the log, though nothing says so, and the log then stops following new legs.
