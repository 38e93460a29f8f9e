# Notes

## Open questions
- **When is a reading stale?** SPEC.md gives no age. A bed's latest reading is stale once it's 60
  minutes old. After sunset, a bed with no reading is treated the same way.
- **Does a later reading clear one that no night matched?** SPEC.md says "always", so it doesn't.
  The request to check stays until that reading is corrected or removed, or the forecast is widened.
- **How much risk is acceptable?** Water is due when 1 night in 20 has come within 2°F of the damage
  temperature. A grower should confirm both numbers.
- **Is the heat model right for these beds?** Its constants are textbook values with wide ranges.
  Nobody has fitted them to records from a real bed.

## Rules that must always hold
1. A start time is a whole minute, rounded earlier, and leaves the pump its full startup time.
2. Raising a bed's damage temperature never makes its start later, or takes it away.
3. A stale reading, or one that no simulated night matches, always gets me a request to check now.
4. If a bed already reads as cold as its buds can stand, I'm never told that its pump can wait.
5. I'm never told to sleep past a start time, or until after a reading has gone stale.
6. A reading gives more weight to the nights that match it, and one that's too warm to believe never
   delays a start.
7. A mistake in my file is pointed out, and never quietly skipped or guessed at.
