# Reviews
Each review describes the commit that it names. Bugs 1, 3, 4 and 5 have since been fixed, and the owner has
settled the questions numbered 1 to 3.

## 2027-01-09, of ed95306
I found two bugs. "The example" is examples/may-night.txt, and every run here has `TZ=UTC`.

### Bug 1. A bed that cools very fast is told that it needs no water
    night 2027-05-12
    sunset 19:55
    sunrise 05:25
    air 58
    low 44 to 48
    dew-point 36 to 40
    cloud 0 to 40
    wind 0 to 6
    bed North
    damage 29.5
    startup 12m
    flow 250
    reading North 20:00 49
    reading North 20:30 40
    reading North 21:00 37
    reading North 21:30 35
    reading North 22:00 35

With `--now 22:00`, this gets `Next start: none expected`, 0 gallons, the longest wait and exit code 0.
No reading is called unmatched, and there's no other warning. Beds that are warmer all evening get a start:

| The five readings | Start | Check | 1-in-20 low |
|-|-|-|-|
| **49, 40, 37, 35, 35** | **none** | 23:00 | **32.0** |
| 49, 41, 37, 35, 35 | 23:14 | 22:37 | 27.2 |
| 49, 42, 38, 36, 36 | 23:43 | 22:51 | 27.6 |
| 51, 45, 42, 40, 39 | 03:32 | 23:00 | 30.8 |
| 49, 40, 37, 35, 35, with `--nights 65536` | 23:11 | 22:35 | 27.3 |
| 49, 40, 37, 35, 35, with `--nights 1048576` | 23:40 | 22:50 | 28.5 |

**The right answer** is a start between about 23:00 and 23:45, or else a request to check now. README.md
says that the water is on before 1 night in 20 has come within 2°F of damage. With more nights, the same
model takes 1 in 20 below the damage temperature itself. A bed that's far colder than the forecast is
what SPEC.md says the command is for, and here the coldest bed gets the safest-looking plan.

It happens with the example's forecast too. Give North `damage 22`, and just the readings 46.5 at 20:00
and 36.1 at 20:30, with `--now 20:30`. Its start is `none`, as it is for 35.8 to 36.0. But 36.7 gets 22:58,
40.0 gets 03:17, and 36.1 with `--nights 1048576` gets 22:36. Later readings are slow to mend it: with 34.5
at 20:40, 33.2 at 20:50, 32.2 at 21:00, 30.3 at 21:30, 29 at 22:00 and 27 at 23:00, it's `none` after each.
At 23:00 the next check is 00:00, which is when the larger run has the pump started.

Among 1,578 generated logs of fast cooling with no unmatched reading, at least 20 had a start over an hour
later than with `--nights 262144`. Among 376 of bench/marsh.py's beds, none did.

### Bug 2. The message for an am or pm time gives a time that's 12 hours out
In the example, change line 33 to `reading North 9:45pm 38.2`, and use `--now 22:00`.

**The right answer** is a refusal that says 21:45, or that asks for the 24-hour clock. The program says
`on this night, write 9:45pm as 09:45UTC`, which is the next morning. It does the same for `sunset 7:55pm`,
`--now 8:00pm` and 12:30am. In the file, the corrected 9:45pm is refused in turn, but a `--now` isn't. Take
the readings out of the example, and `--now 12:30am` says to write `12:30UTC`. That plans from just after
noon, with exit code 0, where 00:30 has two `START NOW` lines.

### For the owner to decide
These are deliberate or written down, but each could hurt a watcher.

1. **`--bed` doesn't do what its ticket says.** The ticket asks for only the named beds' urgent lines. On
   `bench/marsh.py 200 02:00`, `--now 02:00 --bed 'Bog 7'` prints 23 of other beds' above that bed's row, and
   exits with 1. This is the open question in NOTES.md.
2. **Yet `--bed` can hide a freezing bed whose pump was just started.** Give the example's North `damage 31`,
   and use this log: North started at 22:30, reads 30.9 at 01:00, and is stopped and started at 01:01. Mill
   Pond reads 38 and Upland 36, both at 01:00. At 01:30 the whole plan says `CHECK NOW  North`. With
   `--bed Upland`, North isn't mentioned, the next check is 02:00, and the exit code is 0. You let a restart
   end `CHECK PUMP` because the check comes within 10 minutes, and here it doesn't.
3. **`Other beds` leaves out a running pump's start,** which NOTES.md calls the last minute at which a failed
   pump could be started again. To the example, add `started North 21:50`, and readings at 22:10 of 35, 39.5
   and 42 for its three beds. At 22:10 the whole plan checks North at 22:23. `--bed Upland` says 23:10, with no
   `Other beds` line. A test expects this, but NOTES.md's last line doesn't make the exception.
4. **`STOP NOW` may never come,** though only it means that a pump can be shut off. With the example's
   forecast, start North at 22:30, and read 32.3 at 05:00, then 40, 46, 52, 57 and 61 each half hour from 06:00.
   Each of the five is too warm to match, and gets `CHECK NOW`. After 08:25 there's no plan at all.
5. **A slip before sunset cancels a call for water,** as README.md's limits say. North reading 31 at 19:45 and
   83 at 19:50 gets a start at 22:09 and exit code 0.

### What else I tried, and found right
- 6,000 generated marshes, 3 in 10 with extreme forecasts, against a separate check of the stale, start, pump
  and stop rules, the water used and the exit code. Each was also run with its log shuffled, with one bed
  alone, with one bed named and with all named. The ordinary ones got slips that are too warm. None panicked.
- Odd numbers, lengths, times and names, in the file and after `--bed`. Both clock changes, a bad `TZ`, and
  the real clock with a past, a present and a future night.
- The example cut short at every byte, doubled, with CRLF or a byte-order mark, and through a link. The plan
  piped back in, a full disk and closed output.
- 20,000 beds (18 s), 1,048,576 nights (2 s), and a reading every minute all night.

## 2027-01-09, of 8f7b039
This second review looked where the one above didn't. The code is the same, so bugs 1 and 2 are still open.
I found three more. As above, every run has `TZ=UTC`.

### Bug 3. An impossible forecast is accepted, and then no bed needs water
In the example, change line 6 to `low 73`, as a slip for 37, and use `--now 22:00`. The line above it
says `air 52`, so the night's low is 21°F warmer than its air at sunset.

**The right answer** is a refusal that points at that line, or at least a request to check now. Rule 7 in
NOTES.md says that a mistake in the file is pointed out, and this one contradicts the line above it.

The program says `Next start: none expected` and 0 gallons, with exit code 0 and no warning. All nine readings
count as matched. North, whose start is 23:09 with the right line, gets `none` and a 1-in-20 low of 36.2. Add
`reading North 22:45 35`, and at 22:45 it still gets `none`, with its next check at 23:45. With the right line,
that start is 23:18. `low 57 to 61` also gives every bed `none`. Unlike bug 1, `--nights 1048576` doesn't mend it.

### Bug 4. Writing a surprising reading twice takes away its 10-minute check
Add `reading North 22:27 42` to the example, and use `--now 22:27`. Fewer than 1 night in 100 matches a bed that
has warmed by 4°F, so North's check is at 22:37. Now add the same line again.

**The right answer** is still 22:37. NOTES.md says that the wait is 10 minutes after such a reading, and that
two readings at one minute both count. A repeated line says nothing new about the bed.

The program puts the check off until 23:11. At 22:40, the file with one line gets `CHECK NOW` and exit code 1,
and the file with two gets no urgent line and 0. If the 42 was a slip, North's real start was 23:09, so the
watcher now sleeps through it.

It happens with a cold reading too, and with a second thermometer. With the example's forecast, give North
`damage 22`, and just 46.5 at 20:00 and 37 at 20:30. At 20:31 its check is 20:40. Add 37 or 37.2 at 20:30, and
it's 21:30. That's the same with `--nights 1048576`.

### Bug 5. A reading that's too warm to believe can delay a start
    night 2027-05-12
    sunset 19:55
    sunrise 05:25
    air 40
    low 34 to 38
    dew-point 11 to 15
    cloud 0 to 40
    wind 8 to 14
    bed North
    damage 32
    startup 12m
    flow 250
    reading North 21:04 39
    started North 21:04
    stopped North 22:08
    reading North 22:18 34

With `--now 22:23`, this gets `START NOW  North: its start was due at 22:06`. Add `reading North 22:23 83`.

**The right answer** keeps the `START NOW`. Rule 6 says that a reading that's too warm to believe never delays a
start, and README.md makes an exception only before sunset.

The program drops the `START NOW`, and shows a start at 23:35. It does still say `CHECK NOW`, with exit code 1.
This one is rare. It came up for 3 of 12,000 generated beds with damage 31 or 32 whose pumps had just been
stopped in dry air, and for none of another 12,000 with damage 27 to 31.

### For the owner to decide
These go on from the list above.

6. **A pump that has died can go unnoticed until the buds are lost.** With the example's forecast, North reads
   37 at 22:00, is started at 22:30, and reads 30.5 at 01:00. That's below freezing under the sprinklers, and
   1°F above damage. It gets the same 30-minute wait as 32 does, and exit code 0 until 01:30. In 367 simulated
   nights on which the pump was set to die 30 to 200 minutes in, 86 beds reached their damage temperature before
   any `CHECK PUMP`. A 10-minute wait after a reading below 32°F may be worth the extra trips.
7. **One true but unmatched reading takes away a bed's check times for the rest of the night.** In the same
   log, make the 01:00 reading 30, stop the pump then, as README.md says to, and restart it at 01:02. Read 32 at
   01:30 and 02:00. The bed's check and the marsh's `Next check` stay at now. The output at 04:00 has the same
   urgent line as at 02:00, and doesn't say that the latest reading is stale. That line's advice is to correct
   the reading, which is right, or to widen the forecast, and `low 20 to 41` with `dew-point 10 to 33` doesn't
   clear it. Nor does widening every range clear a first reading of 37 at sunset, since `air` isn't a range.
8. **A comment can swallow a reading that an editor shows on the next line.** If the comment ends with a lone
   CR or with U+2028, the reading after it is skipped with no message. Add `# sky cleared`, a CR and
   `reading North 21:58 29` to the example. At 22:00, North's start is 23:09 and the exit code is 0.

### What else I tried, and found right
- A watcher who follows the built program's advice through 3,900 nights, drawn from a separate copy of the heat
  model with varied forecasts. Of those, 1,000 had readings in whole degrees, and 400 had one every 2 minutes.
  Three beds reached damage, each while its pump was starting up, and one of them was too cold at sunset. None
  did after a `STOP NOW`.
- Eight values of `--nights` from 16 to 262,144, on marshes large enough to store their luck. The plans were the
  same on one core as on four, and 128 beds had the same plan alone as among the others.
- Chile's clock changes, which come at midnight and have numbers for zone names. Other spellings of `startup`,
  no-break spaces, and `--bed` with a comma, a dash, no name or an unquoted name.
