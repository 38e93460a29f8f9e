# Notes

## Rules that must always hold
1. A start time is a whole minute, rounded earlier, and leaves the pump its full startup time. So does
   every restart.
2. Raising a bed's damage temperature never makes its start later, or takes it away.
3. A stale reading, or one that no simulated night matches, always gets me a request to check now.
4. During the watch, if a bed's latest reading is at or below its damage temperature, I'm never told that
   its pump can wait. If the pump is off, even after it has run, I get `START NOW`. If it's running, I get
   exit code 1, unless the run that's under way wasn't yet spraying at that reading.
5. I'm never told to sleep past a start time, until after a reading has gone stale, or past the check of a
   bed whose latest reading is at or below its damage temperature. That holds for the beds that `--bed`
   hides too, with one exception: `Other beds` leaves out a running pump's start.
6. A reading gives more weight to the nights that match it. Another at the same minute never takes away a
   surprising reading's 10-minute check.
7. A start is never made later, or taken away, by readings from before sunset, or by one from sunset on
   that's too warm to believe. So a bed keeps the start that it had before a slip brought the extra nights.
8. A mistake in my file is pointed out, and never quietly skipped or guessed at. Every reading in a file
   that's accepted reaches its bed's plan, in whatever order the lines come.
9. If I'm told to stop a pump, and add that stop at that minute, its bed has no start.
10. Each minute that a pump ran is counted once, in whatever order the lines come, and likely water is
    never less than water used.
11. A bed that I name has the same times, lows, gallons and urgent lines as it has in the whole plan.
    Naming every bed, in any order, gives the same answer as naming none.

## Other rules
These are the ones that neither SPEC.md nor README.md gives.

Readings:
- Of two readings at the same minute, both count, and the colder is the latest. The warmer weighs the
  nights first, and the colder is matched against those that are left.
- If a reading is colder than every night, the plan follows the coldest nights down from that reading.
- The start and the lows are for a bed that gets no water after its latest believed reading. So a stopped
  pump gets `START NOW` when its start is due, even if that was before the stop.

Checks:
- A first check that's set for a start before sunset moves to sunset when that start comes.
- With the pump off, the next check is halfway from the latest reading to the start, but 10 to 60 minutes
  after that reading.
- With the pump running, the wait is 30 minutes after a reading that was taken under the sprinklers and
  is above the damage temperature, and otherwise 10. So a restart, which ends `CHECK PUMP`, is still
  followed by a check within 10 minutes.
- A running pump's start isn't shown, but while it's still ahead, the next check is no later than it.
  That's the last minute at which a failed pump could be started again in time.
- Nobody is told to check now within 10 minutes of a reading, unless one is unmatched. A check that
  was set for a start in those minutes moves to their end when the start comes.

Water:
- A run that's still to come is counted from its start, or from now if that's overdue. Its end and its
  gallons have a + if the watch ends before it does, which is never so with `STOP NOW`.
- For a stopped pump with no start, "Water until" is the last stop.
- Each bed's likely water, and its water used, is rounded up to 100 gallons once. The summary adds up the
  rounded amounts.

What's printed:
- Urgent lines come in the order `START NOW`, `CHECK PUMP`, `CHECK NOW`, `STOP NOW`, and those of one kind
  in the beds' order, whether or not `--bed` names them. A bed can have several.
- The same file and time always give the same plan.

The file:
- A time that comes twice when the clocks go back is written and shown with its zone, as in 01:30EST.
- A temperature outside -40 to 100°F, or finer than a tenth, is a mistake.
- So that a 12-hour time is never misread, it's a mistake to have a sunrise from noon on, or a reading, a
  start or a stop from 12:00 to 12:59.
- A `low` or `dew-point` that's above `air` is blamed on its own line, and on `low` if both are. The
  message gives that line's higher number and the air.
- A bed's starts and stops at one minute are taken in whichever order alternates, and two of a kind in the
  file's order. The first that doesn't alternate, beginning with a start, is a mistake on its line. If
  several beds have one, it's the one nearest the top of the file.
- A name after `--bed` is matched as in a `reading` line, so extra spaces don't matter. The first that's
  no bed's is refused, even if the watch is over. A mistake in the file is reported ahead of it.
