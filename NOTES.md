# Notes

## Open questions
- **Is it right that a slip can leave a start earlier than `--nights 65536` has it?** A reading can be
  surprising among 4,096 nights, and yet too warm to believe among 65,536. If it's the bed's only surprise,
  then "just the plan that `--nights 65536` gives" can have a later start than the bed had before the slip,
  against rule 6. So the rule is kept: on just those inputs, the bed keeps its earlier start, and its water
  is counted from there. The rest of its plan is that of 65,536 nights.

## Rules that must always hold
1. A start time is a whole minute, rounded earlier, and leaves the pump its full startup time.
2. Raising a bed's damage temperature never makes its start later, or takes it away.
3. A stale reading, or one that no simulated night matches, always gets me a request to check now.
4. If a bed already reads as cold as its buds can stand, I'm never told that its pump can wait.
5. I'm never told to sleep past a start time, or until after a reading has gone stale.
6. A reading gives more weight to the nights that match it. One from sunset on that's too warm to believe
   never makes a start later, or takes it away.
7. A mistake in my file is pointed out, and never quietly skipped or guessed at.
8. During the watch, a bed whose latest reading is at or below its damage temperature always gets exit
   code 1, unless its pump is running and the run that's under way wasn't yet spraying at that reading.
9. Readings from before sunset never make a start later than it would be without them.
10. Every reading in a file that's accepted reaches its bed's plan, in whatever order the lines come.
11. If I'm told to stop a pump, and add that stop at that minute, its bed has no start.
12. A stopped pump protects nothing. During the watch, if its bed's latest reading is at or below the
    damage temperature, I get `START NOW`. Every restart leaves the full startup time.
13. Each minute that a pump ran is counted once, in whatever order the lines come, and likely water is
    never less than water used.
14. A bed that I name has the same times, lows, gallons and urgent lines as it has in the whole plan.
15. Naming every bed, in any order, gives the same answer as naming none.
16. `--bed` never lets me sleep past the check of a bed whose latest reading is at or below its damage
    temperature.
17. Another reading at the same minute never takes away a surprising reading's 10-minute check.

## Other rules
- A night matches a reading that's within 1.5°F of it. A bed's readings don't affect the other beds.
- Only the nights that were asked for decide whether a bed gets 65,536. Which of its readings are then
  unmatched, or get the 10-minute wait, goes by the 65,536.
- A bed's latest reading is stale once it's 60 minutes old. After sunset, a bed with no reading is
  treated the same way.
- A later reading doesn't clear one that no night matched. The request to check stays until that reading
  is corrected or removed, or the forecast is widened.
- If a reading is colder than every night, the plan follows the coldest nights down from that reading.
- Of two readings at the same minute, both count, and the colder is the latest. The warmer weighs the
  nights first, and the colder is matched against those that are left. But each is judged surprising or
  not as if it were the only one.
- The next check is halfway from the latest reading to the start, but 10 to 60 minutes after that
  reading, and never after a start that's still ahead. The first is at sunset.
- A first check that's set for a start before sunset moves to sunset when that start comes.
- The check that follows a reading from before sunset is also never after sunset, or 10 minutes after
  that reading if that's later.
- The wait is 10 minutes if any reading at the latest minute is surprising.
- Each run sprays from its start plus the full startup until its stop, and so never if it's stopped
  sooner. Readings are matched against nights that were sprinkled in just those minutes. The start and
  the lows are for a bed that gets no water after its latest believed reading.
- A stopped pump's bed is planned like any whose pump is off. It gets `START NOW` when its start is due,
  even if that was before the stop.
- While a pump is off after a stop at or after sunset, and has no reading from a later minute than that
  stop, its next check is also no later than 10 minutes after the stop.
- With the pump running, the wait is 30 minutes after a reading that was taken under the sprinklers and
  is above the damage temperature, and otherwise 10.
- `CHECK PUMP` lines come in the beds' order, after every `START NOW` and before every `CHECK NOW`.
  They replace no line, and don't show in the table or the summary.
- A restart ends `CHECK PUMP`, since whoever restarted the pump has just seen it. The check still comes
  within 10 minutes.
- `STOP NOW` lines come in the beds' order, after every `CHECK NOW`, and replace no line. The bed still
  shows as `running`, with its usual check.
- A running pump's start isn't shown, but while it's still ahead, the next check is no later than it.
  That's the last minute at which a failed pump could be started again in time. Once that minute has
  come, the check stays due until there's another reading.
- Nobody is told to check now within 10 minutes of a reading, unless one is unmatched. A check that
  was set for a start in those minutes moves to their end when the start comes.
- A bed's likely water is that of every finished run, from start to stop, plus the run that's under way
  or still to come. The bed's total is rounded up to 100 gallons once.
- That last run is counted from its start (from now, if that's overdue and the pump is off) until, after
  sunrise, the middle night is above both 33°F and the damage temperature plus 2°F. It has a + if the
  watch ends first.
- A running pump's "Water until" is never earlier than now, and with `STOP NOW` it's now, with no +. For
  a stopped pump with no start, it's the last stop. The gallons go by that time.
- If any pump has been started, the summary ends with the water used up to now. Each bed's total is
  rounded up to 100 gallons, and then they're added.
- Once the watch is over, the file gets only a request to check now, and no plan.
- Any mistake in the file stops the whole plan. That includes a reading after the watch, a reading, a
  start or a stop that's in the future, and a temperature outside -40 to 100°F or finer than a tenth.
- A `low` or `dew-point` line with a number above `air` is a mistake on that line, and equal is allowed.
  The message gives its higher number and the air. If both lines are wrong, `low` is blamed.
- In time order, a bed's starts and stops must alternate, beginning with a start. Those at one minute are
  taken in whichever order alternates, and two of a kind in the file's order. The first that doesn't fit
  is a mistake on its line. If several beds have one, it's the one nearest the top of the file.
- So that a 12-hour time is never misread, it's also a mistake to have a sunset before noon, a sunrise
  after it, or a reading, a start or a stop from 12:00 to 12:59.
- A time before noon is on the morning after the night's date. One that comes twice when the clocks
  go back is written and shown with its zone, as in 01:30EST.
- Keys and bed names ignore case. A comment is a line that begins with #, or follows a # that stands
  alone, so "Bog #3" is a name.
- The same file and time always give the same plan.
- A name after `--bed` is matched as in a `reading` line, so extra spaces don't matter. The first that's
  no bed's is refused, even if the watch is over. A mistake in the file is reported ahead of it.
- A bed that isn't named has no row, and no part in the summary's times and gallons. It gets no
  `STOP NOW`, and no `CHECK NOW` for a reading that's merely due, unless its latest reading is at or below
  its damage temperature.
- It keeps its `START NOW`, its `CHECK PUMP`, and its `CHECK NOW` for a stale, missing or unmatched
  reading. They're in their usual places, and give exit code 1.
- If the start of such a bed comes, its reading goes stale, or its check comes while it reads at or
  below damage, after now and before the named beds' next check, the summary ends with an `Other beds`
  line that gives the first such time. It isn't urgent. A running pump's start doesn't count.
