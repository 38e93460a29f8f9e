# Notes

## Open questions
- **Can a reading from before sunset be too warm to believe?** It isn't compared with the nights, so
  it's always believed. A slip such as 83 at 19:50 therefore ends the call for water from 31 at 19:45,
  and the start goes back to the one that the forecast gives.
- **Should a first check that's before sunset stay due?** A bed with no reading is told to check at a
  start that's before sunset, but when that minute comes, its check moves to sunset. With its pump off
  it gets `START NOW`. With its pump already running, nothing rings until sunset.

## Rules that must always hold
1. A start time is a whole minute, rounded earlier, and leaves the pump its full startup time.
2. Raising a bed's damage temperature never makes its start later, or takes it away.
3. A stale reading, or one that no simulated night matches, always gets me a request to check now.
4. If a bed already reads as cold as its buds can stand, I'm never told that its pump can wait.
5. I'm never told to sleep past a start time, or until after a reading has gone stale.
6. A reading gives more weight to the nights that match it, and one that's too warm to believe never
   delays a start.
7. A mistake in my file is pointed out, and never quietly skipped or guessed at.
8. During the watch, a bed whose latest reading is at or below its damage temperature always gets exit
   code 1, unless its pump has been started and wasn't yet spraying at that reading.
9. Readings from before sunset never make a start later than it would be without them.
10. Every reading in a file that's accepted reaches its bed's plan, in whatever order the lines come.

## Other rules
- A night matches a reading that's within 1.5°F of it. A bed's readings don't affect the other beds.
- A bed's latest reading is stale once it's 60 minutes old. After sunset, a bed with no reading is
  treated the same way.
- A later reading doesn't clear one that no night matched. The request to check stays until that reading
  is corrected or removed, or the forecast is widened.
- If a reading is colder than every night, the plan follows the coldest nights down from that reading.
- Of two readings at the same minute, both count, and the colder is the latest.
- The next check is halfway from the latest reading to the start, but 10 to 60 minutes after that
  reading, and never after a start that's still ahead. The first is at sunset.
- The check that follows a reading from before sunset is also never after sunset, or 10 minutes after
  that reading if that's later.
- The wait is 10 minutes after a reading that fewer than 1 night in 100 matches.
- After a `started` line, later readings are matched against sprinkled nights. The command never says to
  stop a pump: "Water until" is only what the water estimate assumes.
- With the pump running, the wait is 30 minutes after a reading that was taken under the spray and is
  above the damage temperature, and otherwise 10.
- `CHECK PUMP` lines come in the beds' order, after every `START NOW` and before every `CHECK NOW`.
  They replace no line, and don't show in the table or the summary.
- A running pump's start isn't shown, but while it's still ahead, the next check is no later than it.
  That's the last minute at which a failed pump could be started again in time. Once that minute has
  come, the check stays due until there's another reading.
- Nobody is told to check now within 10 minutes of a reading, unless one is unmatched. A check that
  was set for a start in those minutes moves to their end when the start comes.
- Water is counted from the start (from now, if that's overdue and the pump is off) until, after
  sunrise, the middle night is above both 33°F and the damage temperature plus 2°F. It's rounded up to
  100 gallons, and has a + if the watch ends first.
- Once the watch is over, the file gets only a request to check now, and no plan.
- Any mistake in the file stops the whole plan. That includes a reading after the watch, a reading or
  a start that's in the future, and a temperature outside -40 to 100°F or finer than a tenth.
- So that a 12-hour time is never misread, it's also a mistake to have a sunset before noon, a sunrise
  after it, or a reading or a start from 12:00 to 12:59.
- A time before noon is on the morning after the night's date. One that comes twice when the clocks
  go back is written and shown with its zone, as in 01:30EST.
- Keys and bed names ignore case. A comment is a line that begins with #, or follows a # that stands
  alone, so "Bog #3" is a name.
- The same file and time always give the same plan.
