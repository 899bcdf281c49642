# Notes

## Open questions
SPEC.md leaves these open. Each has the answer that the program gives today.

- **Does rain on the day of the treatment count?** No. A daily reading can't say whether it fell
  before the sprayer went through. For the same reason, rain on the day of sowing doesn't count.
- **What if no label condition covers a product, crop and soil?** The sowing doesn't pass, however
  old the treatment is. A crop that needs no wait takes a row with 0 months and 0 mm.
- **When a joined field is split again, which part gets which history?** The records have no map, so
  every new part inherits all of it, even a part that takes an old name back.
- **Which soil counts, if ground was recorded as one soil before a change and another after it?**
  Both. So treated clay that's joined into a sandy field, under that field's name, waits as sand
  too. Under a new name with no soil of its own, it waits only as clay.
- **When does a month from the 31st end, if the next month is shorter?** On that month's last day.
- **Can a farm have several rain gauges, or a label several rates?** No. One rain record covers the
  farm, and a product whose wait depends on its rate takes a name for each rate.
- **Should a wait allow for a treatment or a change that's dated after the planned sowing?** It
  doesn't, since neither counts against the planned date. But a sowing that's put off could run into
  one, and rule 6 would then be false, so the report says to check again with the new date.
- **Does a reading that's dated in the future count?** Yes. The program doesn't look at today's date,
  so a forecast that's entered in rain.csv is taken as rain that fell, and can make a sowing pass.
  It could be refused instead, which would also stop a farmer from trying out a wet spring.
- **Should an "ok" mention a treatment or a change that's dated after the sowing?** It doesn't. So a
  treatment typed as 2062 for 2026, or a sowing typed with last year's date, can give a plain "ok".
  A warning would catch those, but would also follow every spraying that's planned for the crop.
- **Does the first reading after a gap count in full?** Yes. If the gauge wasn't emptied during the
  gap, that reading may hold rain from before a treatment. It could be left out instead.
- **Should the rain that's needed allow for readings after the planned date?** It doesn't. If that
  date has passed, the report can ask for rain that has fallen since.
- **Should a column such as "product 2" be refused?** It's ignored like any extra column, so a tank
  mix that's written across one row has only its first product checked.

## Rules that must always hold
1. Rain that fell before a treatment never counts toward its wait.
2. A missing reading never counts as rain, and no day's rain counts twice.
3. A joined field inherits every restriction on its parts, and so does each part of a split field.
4. A sowing passes only when all applicable conditions are met, both the months and the rain.
5. A sowing never passes because a label is missing or a name is misspelled.
6. The days and millimeters that I'm told to wait for are enough, and no more than the planned date
   is short of.

## Other rules
- A treatment on the day of sowing counts against it, and a later one doesn't.
- A treatment on the day of a change may name a field on either side of it. If the name is on both
  sides, it counts on both. A sowing on that day has to name a new field.
- A record that names a field before it's made or after it ends is refused.
- A treatment, a change or a sowing must be dated in the years 1900 to 2099. Rain may have any year.
- A field can be in only one change a day.
- A crop that a label names for some soils doesn't fall under `other` on the remaining soils.
- A soil or a crop can't be called `any` or `other`.
- A day's rain must be at least 0 and under 999 mm, so that codes such as 999.9 and -9999 aren't
  taken for readings. A smaller code, such as 99.9, can't be told from rain.
- Rain has at most three decimal places, months are whole, and a date can be in rain.csv only once.
- Names and column headings match whatever their case. Rows and columns may be in any order, and
  extra columns and empty rows are ignored. Files are UTF-8, with commas between cells.
- A quoted cell or heading may have several lines, but it's refused if a line that it adds to the
  file has commas enough for a row. Otherwise two ditto marks (") in a column of notes would
  hide the rows between them.
- The first mistake in the records stops the run, with its file and line, and no sowing is judged.
- The report follows the order of plan.csv. An empty plan is reported as such, and exits with 0.
