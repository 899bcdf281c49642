# Notes

## Rules that must always hold
1. Rain that fell before a treatment never counts toward its wait, and so neither does a total that
   covers the day of the treatment.
2. A missing reading never counts as rain, and no day's rain counts twice. Records in which two
   readings cover the same day never get a report.
3. A joined field inherits every restriction on its parts, and so does each part of a split field.
4. A sowing passes only when all applicable conditions are met, both the months and the rain.
5. A sowing never passes because a label is missing or a name is misspelled.
6. The days and millimeters that I'm told to wait for are enough, and no more than the planned date
   is short of. The exception is ground with a later treatment or change, which a sowing that's put
   off could run into. A risky sowing there gets the "check again" line, and no longer wait.
7. An "ok" stands alone exactly when its field has no later treatment and no later change.
8. Advice, "not counted" lines and rain that's shown as left out only add to the report. They never
   change a verdict, a need, the summary or the exit code.
9. If a past year's rain came again just as it was laid, the wait would be over on that year's
   date, and no sooner. For rules 1 and 2, laid rain is new rain on the day that it's laid on.
10. A crop is offered exactly when planning it there on that date would give "ok".
11. Records never get a report if a file has a numbered copy of one of its own columns, or if
    rain.csv or labels.csv has an extra column with anything in it, other than `notes`.
12. Records with a line break inside a cell or heading never get a report.
13. The program never looks at today's date, so the same records always give the same report.

## Other rules
### Ground
- When a joined field is split again, every new part inherits its whole history, even a part that
  takes an old name back.
- Ground that was recorded as one soil before a change and another after it counts as both. So
  treated clay that's joined into a sandy field, under that field's name, waits as sand too. Under a
  new name with no soil of its own, it waits only as clay.
- A treatment on the day of a change may name a field on either side of it. If the name is on both
  sides, it counts on both. A sowing on that day has to name a new field.
- A record that names a field before it's made or after it ends is refused.
- A field can be in only one change a day.

### Labels
- A crop that a label names for some soils doesn't fall under `other` on the remaining soils.
- Months are whole. A month from the 31st ends on the next month's last day, if that one is shorter.
- A soil or a crop can't be called `any` or `other`.
- The refusal of any unknown crop in labels.csv says that a group must be written out crop by crop.

### Rain
- Rain has at most three decimal places. A reading, even a total, must be at least 0 and under
  999 mm, so that codes such as 999.9 and -9999 aren't taken for readings.
- A reading may have any year, and a date can be in rain.csv only once. The refusal of a date that's
  repeated, or of a day that's covered twice, gives both lines.
- A total's days aren't missing readings even for a wait that its rain doesn't count toward. A row
  with an empty `mm` covers no days, but its `days` is still checked.

### Files
- Names and headings match whatever their case. Rows and columns may be in any order, and empty rows
  are ignored. Cells have commas between them, and a line ends at LF or CR LF.
- The first mistake in the records stops the run, with its file and line, and no sowing is judged.
- A file that isn't UTF-8 is refused with the line of its first bad byte, and the advice to save it
  as "CSV UTF-8".
- A line break is refused even in a row that's otherwise empty, and so is a CR with no LF after it,
  outside quotes. A quote that's never closed is refused as such.
- In a numbered heading, any white space but a line break counts as a space, and the digits may be
  of any script. `days 2` is refused in rain.csv even if there's no `days` column.
- In rain.csv and labels.csv, an unknown heading is refused even if its cells are empty, and a
  column with no heading is refused by its number, at its first filled cell. White space counts as
  empty, and there may be several `notes` columns.

### The report
- An empty plan is reported as such, and exits with 0.
- Under an "ok", later treatments are shown whatever their labels say, in the order of
  treatments.csv. The next change is the earliest after the sowing that has the field under `from`.

### With `--advice`
- The unrecorded days begin the day after the last reading, and an empty `mm` is no reading. Past
  years run back to back before that day, each starting on its month and day, or on 28 February
  where there's no 29th. A year is left out if it has no reading, or if it starts before the first
  day that a reading covers.
- To try a year, the record is laid from that year's start, day for day, and runs on through the
  later years. Gaps before the last reading aren't filled.
- In that year, the wait is over on the first date, from the planned one on, that meets every
  condition that applies to the planned sowing. Real and laid rain both count, after the treatment
  and before that date. A date after the year 9999 is taken as never.
- A risky sowing's treatments are followed by its outlook, which gives each date once, and then by
  the other crops and any "check again".
- If any sowing is due an outlook, a line after the summary gives the years used and their days
  without a reading. If no year can be used it says so, and there are no outlook lines.
