# Reviews

## 2027-01-06, at 08e3e40
**No bug was found.**

### What was tried
All of it was typed into the built program, on a terminal of 80 by 24.
- About 490 flights on random oceans, of up to 15 legs, against a separate model written from
  NOTES.md. They had targets, fixes taken and left, restatements, `u`, estimates of ±9999, `r` and
  `n`. About 210 were stopped early, half of those with a leg unlogged. Every fix, clock, charge,
  total and distance agreed, as did the verdicts and the studied legs that were sampled. The model
  took each leg's minutes, and whether the hint gave the route's course, from the screen.
- Odd typing: signs, points, commas, `1_0`, `0x10`, `1e2`, wide and invisible characters, 30 digits,
  a paste, and Alt. Whatever showed in a field was taken as that number, or refused.
- Other keys while the help or "Abandon this flight?" is open, `d` twice, and `u`, `b`, `t` and `k`
  in a stopped flight's debrief. None got through, or resumed the flight.
- Resizing a debrief from 1 by 1 to 400 by 120, `n` on ocean 4294967295, bad options, and no terminal.

### For the owner to decide
Each follows from a rule in NOTES.md or README.md, but could mislead a student. All are on ocean 12.
1. **Stopping before an estimate shows an error that the student didn't make.** Fly 115, log 272, 449,
   fly 096, and press `q` and `d`. The panel says "153 nm from where you reckoned." and "Your reckoning
   was exact." The 153 nm is just the run of the unlogged leg. This is the open question in NOTES.md.
2. **A wrong restatement is never charged, so a lost student can be "Flawless".** Fly 115, log 272, 449,
   and restate 72, 524. Fly 096, 119 and 119, and log 215, 469, then 352, 417, then 464, 373. The panel
   says "214 nm from where you reckoned.", charges nothing, and says "Flawless". Nothing in the
   debrief says that the restatement was the slip.
3. **A large slip hides a forgotten wind.** Fly 115 and log 248, 449, which leaves out the wind, and
   it's charged 24 nm. Log 248, 551, which also gets north's sign wrong, and the wind is charged
   nothing: it's 100 nm of direction and 5 of distance.
4. **The hint's route course can leave the bird at sea, and following it is graded "good".** Fly 020
   five times, and then 109, 096, 100, 117 and 111, which are the best headings for the hint's course.
   Log 700, 299 each time. The bird is worn out 564 nm from the estuary. After four legs on 020, the
   hint still finds land.
5. **Stopping shows the answers for the next try.** After one leg, `q`, `d` and `r` show that leg's
   answer and best heading, and begin the same ocean again. That matters only if a class is marked.

One small thing: with `45W 300` or `10000 5` as an estimate, the first Enter moves back to East with no
warning. The second gives it, and nothing is logged.

### What's called proved
README.md said that only `d` stops a flight, which is more than the claims say. In a scratch copy where
`k` at a sighting also stopped the flight, and so showed the true track, all 163 claims were still
proved. Tests did fail there.
