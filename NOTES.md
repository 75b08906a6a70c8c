# Notes

## Open questions
- **What are the "leg minutes" that add up exactly?** They're read here as minutes of time. A leg
  that a sighting cuts short hands the rest of its minutes to the next leg, so none is lost.
- **What if the bird never finds land?** The spec doesn't say. Here its strength runs out with the
  last wind, and the debrief is shown all the same.

## Rules that must always hold
1. Where my bird really goes depends only on the winds I was told and the headings I typed. No
   estimate or correction moves it.
2. I'm never charged twice for one error. Each leg is graded from where I believed it began.
3. The minutes of my legs add up exactly to the time flown, and no minute is lost or made up.
4. Forgotten wind, wrong direction and wrong distance add up exactly to my miss, and a right answer
   costs nothing.
5. The true track stays hidden until the flight is over, except at an island that's really in sight.
6. Every flight ends, and every ocean can be crossed by someone who reckons well.
