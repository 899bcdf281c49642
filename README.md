# Too Soon to Sow

Checks a sowing plan against each field's past weed treatments, counting both the months and the
rain that the product labels ask for. It follows ground through fields that were split or joined,
and lists each risky sowing, the treatment responsible, and what's still needed.

    stet build -o tmp/too-soon-to-sow
    tmp/too-soon-to-sow example

```text
RISKY  2027-04-20  canola in Home Block: needs 52 more days and 61.8 mm more rain
  Lingerol, applied to Creek on 2026-06-11 (treatments.csv line 3)
    the label asks for 12 months and 250 mm (labels.csv line 4)
      52 days short: the months end on 2027-06-11
      61.8 mm short: 188.2 mm counted, 3 readings missing, 170 days not yet recorded
RISKY  2027-05-10  lentils in Ridge East: needs 54.3 mm more rain
  Duramet, applied to Ridge East on 2026-07-20 (treatments.csv line 5)
    the label asks for 9 months and 200 mm (labels.csv line 7)
      54.3 mm short: 145.7 mm counted, 3 readings missing, 190 days not yet recorded
ok     2027-05-10  lentils in Ridge West
RISKY  2027-05-15  oats in Long Acre: needs a missing label condition
  Duramet, applied to Long Acre on 2026-07-21 (treatments.csv line 6)
    labels.csv has no condition for oats on clay, so the wait is unknown
    labels.csv has no condition for oats on loam, so the wait is unknown

4 sowings checked: 3 risky, 1 ok.
```

"52 more days" counts from the planned sowing date. If the ground is treated again or changes fields
after that date, waiting may not be enough, and the report tells you to check again with the new
one. The command exits with 0 if every sowing passes, 1 if any is risky, 2 if the records can't be
read, and 3 if the report can't be written, or 141 if that's because its pipe was closed.

A treatment or a change that's dated after a sowing doesn't count against it. A mistyped year can
put one there, so an "ok" shows its field's later treatments, up to the day of its next change, and
then that change. These lines don't alter the verdict, the totals or the exit code. They can't show
every wrong year: a treatment typed as 2006 for 2026 just looks old, and one typed as 2062 isn't
shown under a part that was split off with another name.

```text
ok     2026-04-20  canola in Creek
  not counted: Lingerol, applied to Creek on 2026-06-11, after the sowing (treatments.csv line 3)
  not counted: Creek changes on 2026-12-15, after the sowing (changes.csv line 3)
```

## Advice: wait for rain, or sow something else
Add `--advice`, before or after the folder. It only adds lines, so the verdicts, the needs, the
totals and the exit code stay the same.

    tmp/too-soon-to-sow example --advice

```text
RISKY  2027-04-20  canola in Home Block: needs 52 more days and 61.8 mm more rain
  Lingerol, applied to Creek on 2026-06-11 (treatments.csv line 3)
    the label asks for 12 months and 250 mm (labels.csv line 4)
      52 days short: the months end on 2027-06-11
      61.8 mm short: 188.2 mm counted, 3 readings missing, 170 days not yet recorded
  outlook: the wait would be over by 2027-04-20 in 0 of 4 past years
  outlook: the wait would be over by 2027-06-11 in 3 of 4 past years
  outlook: the wait would be over by 2027-06-15 in 4 of 4 past years
  could sow instead: wheat; barley
RISKY  2027-05-10  lentils in Ridge East: needs 54.3 mm more rain
  Duramet, applied to Ridge East on 2026-07-20 (treatments.csv line 5)
    the label asks for 9 months and 200 mm (labels.csv line 7)
      54.3 mm short: 145.7 mm counted, 3 readings missing, 190 days not yet recorded
  outlook: the wait would be over by 2027-05-10 in 3 of 4 past years
  outlook: the wait would be over by 2027-05-22 in 4 of 4 past years
  could sow instead: wheat
ok     2027-05-10  lentils in Ridge West
RISKY  2027-05-15  oats in Long Acre: needs a missing label condition
  Duramet, applied to Long Acre on 2026-07-21 (treatments.csv line 6)
    labels.csv has no condition for oats on clay, so the wait is unknown
    labels.csv has no condition for oats on loam, so the wait is unknown
  could sow instead: wheat

4 sowings checked: 3 risky, 1 ok.
The outlook fills the days from 2026-11-01 with the rain of 4 past years, 3 readings missing.
```

A risky sowing gets an outlook if it needs rain and lacks no label condition. Each past year of
rain.csv is tried in turn, by laying the record from that year's start over the days after the last
reading. The lines give the planned date, and the first dates by which the wait would be over in at
least half of those years, nine in ten, and all. The laid rain stops where the record does, so a
long wait may never end, and a share that's never reached is left out. It takes a year of records.

**The outlook is no forecast.** It only says what earlier years would have done, and the next may be
drier than any of them. **Missing readings make it look drier** than those years were, since they
give no rain. Record the real rain, and check again before you sow. The outlook goes by the
treatments up to the planned date, so a "check again" line holds for its dates too.

"Could sow instead" lists the crops of names.csv that would be "ok" in that field on that date, on
measured rain alone. It doesn't show the "not counted" lines that their "ok" might have.

## Your records
Copy [example/](example), whose products, labels and rain are made up, and fill in its seven CSV
files. All seven must be there, even if one has only its first row. In a spreadsheet, save each
as "CSV UTF-8".

| File | Columns | What goes in it |
|-|-|-|
| names.csv | `kind,name` | Each `soil`, `crop` and `product` that the other files use. Any other name is refused, so that a misspelling can't hide a condition. |
| fields.csv | `field,soil` | Every field, past and present. A field that a change made inherits its soils, so its own may be empty. |
| changes.csv | `date,from,to` | Splits, joins and new names. The `from` fields end that day and the `to` fields begin. Put a name on both sides if it stays in use, as in `2026-03-01,North; Strip,North`. |
| labels.csv | `product,crop,soil,months,rain_mm` | The waiting conditions, with 0 for no wait. The soil may be `any`, and the crop may be `other`, for crops that none of the product's rows name. Every row that applies must be met. |
| treatments.csv | `date,field,product` | A row for each product applied, under the field's name at the time. |
| rain.csv | `date,mm`, and optionally `days` | Gauge readings, each for one day unless `days` says more. For a missing one, leave out the row or leave `mm` empty. |
| plan.csv | `date,field,crop` | The sowings to check. |

Write dates like 2026-06-30. Separate several names in a cell with semicolons, except that a
treatment, a sowing and a label's product take one name. Rain counts from the day after a treatment
to the day before the sowing. If no label row covers a product, crop and soil, the sowing is risky.

**Write out a label's group of crops crop by crop,** as in `canola; mustard; linseed` for oilseeds.
The program knows no groups. If you add `oilseeds` to names.csv, it's taken for one more crop, and
canola falls under the label's `other` row.

**Keep every cell and heading on one line,** even a note. One that holds a line break (LF, CR,
U+0085, U+2028 or U+2029) is refused in any file, with the line where its row begins. Otherwise two
ditto marks (") would hide the rows between them. Quoted cells on one line are fine.

rain.csv is for measured rain only. The program never looks at today's date, so a forecast would
count as rain that fell. Without `days`, a reading is taken as that day's rain alone, also after a
gap. So if the gauge went on filling while you were away, say how many days the reading covers,
ending on its date. This is 5 mm on 2 July, and 18 mm in all for 3 to 6 July:

```text
date,mm,days
2026-07-02,5,
2026-07-06,18,4
```

- `days` is a whole number from 1 to 31, and an empty cell means 1.
- The days that a total covers aren't missing readings. Its other days may have rows with an empty
  `mm`, but two readings that cover the same day are refused, even with 0 mm.
- A total counts as rain on its date, so one that's read on the sowing day doesn't help that sowing.
  In the outlook's past years, its other days are readings of 0.
- **A total doesn't count toward a treatment on one of its own days,** since its rain may have
  fallen before that treatment. It still counts toward earlier ones. To lose the least, read the
  gauge at the end of a day on which you spray.
- If such a total has rain, and was read after the treatment's day and before the sowing, that
  treatment's "mm short" lines say so: `50 mm short: 0 mm counted, 200 mm left out (the total read
  on 2026-07-09 includes the day of treatment)`.
- If the gauge filled for more than 31 days, and you sprayed in that time, leave `mm` empty.

**rain.csv and labels.csv take no columns but their own and `notes`,** in any case. Any other, such
as `days covered` in rain.csv or `days` in labels.csv, is refused, since it might change a wait. So
is a column with no heading, unless all of its cells are empty too.

In the other five files, a heading that's one of the file's own columns followed by a whole number,
such as `Product 2`, `crop_2` or `soil#2`, is refused, if only spaces, `_`, `-` or `#` come between
them. Other extra columns, such as `product rate` or `Product (2)`, are ignored there, so **a
product under any other heading isn't checked.** Give each product of a tank mix its own row.

## What's proved, and what's tested
The proofs hold for any records that are accepted. It's proved that a file with a line break in any
cell or heading is never accepted. The other proofs start from the rows and cells as they were read.
**The rest of reading the files is only tested,** so no proof would notice a row or a column that
was passed over.

**Rain**
- Each reading comes from a row of rain.csv whose `mm` is filled in, and there's one for each such
  row. It has that row's `days`, or 1 if the cell is empty.
- Records in which two readings cover the same day are never accepted.
- The rain that's counted is exactly the sum of the readings whose days are all after the treatment
  and before the sowing. So a total that covers the day of either gives nothing. No day counts
  twice, and losing a reading never adds rain.
- A total is found to be "left out" exactly when it's above 0 mm, covers the treatment's day, and is
  dated after that day and before the sowing. It never counts toward that treatment's wait. Printing
  it is only tested.
- If every reading is for one day, the rain that's counted goes by their dates alone. That a `days`
  column of ones and empty cells leaves the whole report the same is only tested.

**Ground**
- A row of changes.csv makes each of its `to` fields from all of its `from` fields, and no others.
  Only such a row changes which ground a name means, and no two names mean the same field.
- Each treatment and each sowing lands on the field that its name meant on its day. A treatment on
  the day of a change lands on what the name meant both before and after it.
- Whatever chain of splits, joins and new names brings treated ground into a field, a sowing there
  is checked against that treatment. One that would stop a sowing on a part stops it on the whole.
  That a treatment reaches no further than those chains is only tested.

**Verdicts**
- A label row applies exactly when its product, crop and soil match, where `any` is every soil and
  `other` is every crop that none of the product's rows name.
- A sowing is checked against each treatment on its ground, up to and including the sowing day. It
  passes exactly when each has a label row for that crop on every soil of the treated ground, and
  all the rows that apply are met. So it never passes after a product that has no label rows at all.
- The check finds exactly the treatments responsible. For each, it finds exactly the unmet rows,
  with their days and millimeters, and the soils that have no row. Printing those lines is only
  tested.

**The report**
- Each sowing gets one entry, in the plan's order. It begins with "ok" if the sowing passes, and
  otherwise with "RISKY". Once the report is printed, the exit code is 0 if every sowing passes, and
  otherwise 1.
- An "ok" stands alone exactly when no later treatment names its field, and no later change has it
  under `from`. The totals and the exit code go only by which sowings pass, so a "not counted" line
  can't alter them.
- The records found for the "not counted" lines are exactly the field's next change, and its later
  treatments up to and including that day, in order. Printing a line for each is only tested.
- The days and millimeters after "needs" meet every row that applies to the planned date, and no
  fewer would. Writing the millimeters as a decimal is only tested.
- If you wait those days and record that much more rain, a sowing on the same ground passes, unless
  its entry says that a label condition is missing or that you have to check again. The new readings
  must begin after your last reading and the ground's last treatment, and end before the new sowing
  day.

**Advice**
- Advice is only added under a risky sowing, ahead of any "check again" line, and after the totals.
  The rest of the report and the exit code are the same without it.
- The crops that are found are exactly those of the farm's that would pass in that field on that
  date, in order. Taking the farm's crops from names.csv is only tested.
- Each outlook line counts exactly the past years in which the wait would be over by its date. That
  means every row that applies to the planned sowing is met, by the months and by your readings
  followed by that year's rain.
- If that year's rain came again on the same days, and you recorded it daily, the sowing would pass
  once that wait is over and no sooner, unless a label condition is missing or you have to check
  again.
- Both of those take a past total as if it all fell on its date. So **totals can make the outlook
  too hopeful,** by counting rain that would really fall before a treatment.
- The rest is only tested: finding the past years and their missing readings, which sowings are due
  an outlook, choosing the dates for half, nine in ten and all, and printing the advice.

**Only tested**
- Splitting the files into rows and cells, reading the cells, and matching names to names.csv, which
  is what catches a misspelling. Two parts of this are proved: there are as many changes, labels,
  treatments and sowings as rows were found, and each change, treatment and sowing is dated in the
  years 1900 to 2099.
- That a numbered column is refused, and any column of rain.csv or labels.csv that isn't allowed.
- That good records are accepted, and the messages for bad ones.
- The counts of readings that are missing or not yet recorded, and the wording of the totals.
- The command's few outer lines, which hand the records to the proved report and pass on its exit
  code.

Tests compare the whole report, with and without advice, with a separate day-by-day model on
generated farms, some with readings for several days. Another runs 500 fields with 60,000 treatments
and a century of rain, which takes a second or two, or under ten with advice on 500 risky sowings
and 44 crops. Others time farms whose boundaries keep moving, also with over 5,000 label rows.

The proofs are about runs that finish. Arithmetic and lookups that aren't proved safe are checked at
run time. Nothing can check that a label or a date was copied correctly.
