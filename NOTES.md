# Notes

## Open questions
None.

## Rules that must always hold
1. Rain that fell before a treatment never counts toward its wait.
2. A missing reading never counts as rain, and no day's rain counts twice.
3. A joined field inherits every restriction on its parts, and so does each part of a split field.
4. A sowing passes only when all applicable conditions are met, both the months and the rain.
5. A sowing never passes because a label is missing or a name is misspelled.
6. The days and millimeters that I'm told to wait for are enough, and no more than the planned date
   is short of. The exception is ground with a later treatment or change, which a sowing that's put
   off could run into. A risky sowing there gets the "check again" line, and no longer wait.
7. An "ok" stands alone exactly when its field has no later treatment and no later change.
8. A "not counted" line never changes a verdict, a total or the exit code.
9. The program never looks at today's date, so the same records always give the same report.
10. A file with a numbered copy of one of its own columns never gets a report.
11. Advice only adds lines. Past rain never changes a verdict, a need, a total or the exit code.
12. If a past year's rain came again just as it was laid, the wait would be over on that year's
    date, and no sooner. For rules 1 and 2, laid rain is new rain on the day that it's laid on.
13. A crop is offered exactly when planning it there on that date would give "ok".
14. Records in which two readings cover the same day never get a report.
15. A `days` column of ones and empty cells gives the same report as none.
16. Records with a line break inside a cell or heading never get a report.
17. In rain.csv and labels.csv, no column with anything in it is ignored, except `notes`.
18. Rain that's shown as left out never counts toward that treatment's wait.

## Other rules
- A sown field's next change is the earliest one after the sowing that has the field under `from`.
- Under an "ok", each treatment that names the sown field and is dated after the sowing gets a "not
  counted" line, whatever its label says, in the order of treatments.csv. If there's a next change,
  these go up to and include its day, and one line for that change follows them. An "ok" doesn't
  show later treatments of the field that it was split from.
- Rain on the day of a treatment doesn't count. Rain on or after the planned date doesn't lessen
  what's needed, even if it has fallen since.
- A reading covers its `days`, ending on its date, and no others, also after a gap. Those days
  aren't missing readings, even for a wait that its rain doesn't count toward.
- A total for several days counts as rain on its date, but only toward treatments from before its
  first day.
- Each "mm short" line of a treatment shows a total as left out exactly when it's above 0 mm, covers
  the treatment's day, and is dated after that day and before the sowing. That comes straight after
  "counted", and changes no verdict, need, advice or exit code.
- `days` is a whole number from 1 to 31, or empty for 1. It's checked even in a row with an empty
  `mm`, which covers no days. `days 2` is refused even if there's no `days` column.
- Two readings that cover the same day are refused, even with 0 mm, with both of their lines.
- One rain gauge covers the farm, and a label has one rate. A product whose wait depends on its rate
  takes a name for each rate.
- If no label condition covers a product, crop and soil, the sowing doesn't pass, however old the
  treatment is. A crop that needs no wait takes a row with 0 months and 0 mm.
- When a joined field is split again, every new part inherits its whole history, even a part that
  takes an old name back.
- Ground that was recorded as one soil before a change and another after it counts as both. So
  treated clay that's joined into a sandy field, under that field's name, waits as sand too. Under a
  new name with no soil of its own, it waits only as clay.
- A month from the 31st ends on the next month's last day, if that month is shorter.
- A treatment on the day of sowing counts against it, and a later one doesn't.
- A treatment on the day of a change may name a field on either side of it. If the name is on both
  sides, it counts on both. A sowing on that day has to name a new field.
- A record that names a field before it's made or after it ends is refused.
- A treatment, a change or a sowing must be dated in the years 1900 to 2099. Rain may have any year.
- A field can be in only one change a day.
- A crop that a label names for some soils doesn't fall under `other` on the remaining soils.
- The refusal of any unknown crop in labels.csv says that a group must be written out crop by crop.
- A soil or a crop can't be called `any` or `other`.
- A reading, even a total, must be at least 0 and under 999 mm, so that codes such as 999.9 and
  -9999 aren't taken for readings. A smaller code, such as 99.9, can't be told from rain.
- Rain has at most three decimal places, months are whole, and a date can be in rain.csv only once.
- Names and column headings match whatever their case. Rows and columns may be in any order, and
  empty rows are ignored. Files are UTF-8, with commas between cells.
- In a numbered heading, any white space but a line break counts as a space, and the digits may be
  of any script.
- In rain.csv and labels.csv, a column with an unknown heading is refused even if its cells are
  empty. One with no heading is refused by its number, at its first filled cell. White space counts
  as empty, and there may be several `notes` columns.
- A file that isn't UTF-8 is refused with the line of its first bad byte, and the advice to save it
  as "CSV UTF-8". A line ends at LF or CR LF.
- A line break is refused even in a row that's otherwise empty, and so is a CR with no LF after it,
  outside quotes. A quote that's never closed is refused as such, and not as a line break.
- The first mistake in the records stops the run, with its file and line, and no sowing is judged.
- The report follows the order of plan.csv. An empty plan is reported as such, and exits with 0.

### With `--advice`
- The unrecorded days begin the day after the last reading, and an empty `mm` is no reading. Past
  years run back to back before that day, each starting on its month and day, or on 28 February
  where there's no 29th. A year that starts before the first reading, or has none, is left out.
- In past years, a total is its date's rain, and its other days are readings of 0, so the record
  begins on the first day that's covered. Once laid, it's one day's rain like any other.
- To try a year, the record is laid from that year's start, day for day, over the unrecorded days.
  It runs on through the later years to the last reading, and then gives nothing. Missing readings
  give nothing, and gaps before the last reading aren't filled.
- In that year, the wait is over on the first date, from the planned one on, that meets every
  condition that applies to the planned sowing. Real and laid rain both count, after the treatment
  and before that date. The date may never come, and one after the year 9999 is taken as never.
- A risky sowing is due an outlook if it needs rain and lacks no label condition. It has a line for
  the planned date, and for the first dates by which the wait is over in at least half of the years,
  nine in ten, and all. Each date is given once, and a share that's never reached is left out.
- A risky sowing's treatments are followed by its outlook, the other crops and any "check again".
- If any sowing is due an outlook, a line after the totals gives the years used and their days
  without a reading. If no year can be used it says so, and there are no outlook lines.
