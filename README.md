# Too Soon to Sow

Some weed treatments linger in the soil and damage the next crop, especially after a dry year. This
command checks a sowing plan against each field's past treatments, and counts both the months and
the rain that the product labels ask for. It follows the ground through fields that were split or
joined. For each risky sowing, it names the treatment responsible and says what's still needed.

## Try it
From this folder, build the program and run it on the example farm:

    stet build -o tmp/too-soon-to-sow
    tmp/too-soon-to-sow example

```text
RISKY  2027-04-20  canola in Home Block: needs 52 more days and 61.8 mm more rain
  Lingerol, applied to Creek on 2026-06-11 (treatments.csv line 3)
    the label asks for 12 months and 250 mm (labels.csv line 4)
      52 days short: the months end on 2027-06-11
      61.8 mm short: 188.2 mm counted, 3 readings missing, 170 days not yet recorded
RISKY  2027-05-10  lentils in Ridge East: needs 54.3 mm more rain
  Duramet, applied to Ridge East on 2026-07-20 (treatments.csv line 5)
    the label asks for 9 months and 200 mm (labels.csv line 7)
      54.3 mm short: 145.7 mm counted, 3 readings missing, 190 days not yet recorded
ok     2027-05-10  lentils in Ridge West
RISKY  2027-05-15  oats in Long Acre: needs a missing label condition
  Duramet, applied to Long Acre on 2026-07-21 (treatments.csv line 6)
    labels.csv has no condition for oats on clay, so the wait is unknown
    labels.csv has no condition for oats on loam, so the wait is unknown

4 sowings checked: 3 risky, 1 ok.
```

## Write your records
Copy the folder [example/](example), whose products, labels and rain are made up, and fill in its
seven CSV files. Then run the program with your folder's name in place of `example`. All seven files
must be there, even if one has only its headings. In a spreadsheet, save each as "CSV UTF-8".

| File | Columns | What goes in it |
|-|-|-|
| names.csv | `kind,name` | Each `soil`, `crop` and `product` that the other files use. Any other name is refused, so that a misspelling can't hide a condition. |
| fields.csv | `field,soil` | Every field, past and present. A field that a change made inherits its soils, so its own may be empty. |
| changes.csv | `date,from,to` | Splits, joins and new names. The `from` fields end that day and the `to` fields begin. Put a name on both sides if it stays in use, as in `2026-03-01,North; Strip,North`. |
| labels.csv | `product,crop,soil,months,rain_mm` | The waiting conditions, with 0 for no wait. The soil may be `any`, and the crop may be `other`, for crops that none of the product's rows name. Every row that applies must be met. |
| treatments.csv | `date,field,product` | A row for each product applied, under the field's name at the time. |
| rain.csv | `date,mm`, and optionally `days` | Gauge readings, each for one day unless `days` says more. For a missing one, leave out the row or leave `mm` empty. |
| plan.csv | `date,field,crop` | The sowings to check. |

Write dates like 2026-06-30. A treatment, a change or a sowing must be in the years 1900 to 2099.
Separate several names in a cell with semicolons, except that a treatment, a sowing and a label's
product take one name. Give each product of a tank mix its own row, and write out a label's group of
crops crop by crop, as in `canola; mustard; linseed` for oilseeds.

Before you rely on an "ok", read the [limits](#limits).

## Read the report
The report has an entry for each sowing, in the plan's order. A sowing is checked against every
treatment on its ground, up to and including the sowing day. Rain counts from the day after a
treatment to the day before the sowing. If no label row covers a product, crop and soil, the sowing
is risky, however old the treatment is.

"52 more days" counts from the planned sowing date. If the ground is treated again or changes fields
after that date, waiting may not be enough, and the report says to check again with the new one.

A treatment or a change that's dated after a sowing doesn't count against it. A mistyped year can
put one there, so an "ok" shows its field's later treatments, up to and including the day of its
next change, and then that change. On the example farm, the plan `2026-04-20,Creek,canola` gives:

```text
ok     2026-04-20  canola in Creek
  not counted: Lingerol, applied to Creek on 2026-06-11, after the sowing (treatments.csv line 3)
  not counted: Creek changes on 2026-12-15, after the sowing (changes.csv line 3)
```

The command exits with 0 if every sowing passes, 1 if any is risky, and 2 if the records can't be
read. It exits with 3 if the report can't be written, or with 141 if its pipe was closed.

## Ask for advice
To see whether to wait for rain or sow something else, add `--advice`, before or after the folder.
It only adds lines to the report.

    tmp/too-soon-to-sow example --advice

```text
RISKY  2027-04-20  canola in Home Block: needs 52 more days and 61.8 mm more rain
  Lingerol, applied to Creek on 2026-06-11 (treatments.csv line 3)
    the label asks for 12 months and 250 mm (labels.csv line 4)
      52 days short: the months end on 2027-06-11
      61.8 mm short: 188.2 mm counted, 3 readings missing, 170 days not yet recorded
  outlook: the wait would be over by 2027-04-20 in 0 of 4 past years
  outlook: the wait would be over by 2027-06-11 in 3 of 4 past years
  outlook: the wait would be over by 2027-06-15 in 4 of 4 past years
  could sow instead: wheat; barley
RISKY  2027-05-10  lentils in Ridge East: needs 54.3 mm more rain
  Duramet, applied to Ridge East on 2026-07-20 (treatments.csv line 5)
    the label asks for 9 months and 200 mm (labels.csv line 7)
      54.3 mm short: 145.7 mm counted, 3 readings missing, 190 days not yet recorded
  outlook: the wait would be over by 2027-05-10 in 3 of 4 past years
  outlook: the wait would be over by 2027-05-22 in 4 of 4 past years
  could sow instead: wheat
ok     2027-05-10  lentils in Ridge West
RISKY  2027-05-15  oats in Long Acre: needs a missing label condition
  Duramet, applied to Long Acre on 2026-07-21 (treatments.csv line 6)
    labels.csv has no condition for oats on clay, so the wait is unknown
    labels.csv has no condition for oats on loam, so the wait is unknown
  could sow instead: wheat

4 sowings checked: 3 risky, 1 ok.
The outlook fills the days from 2026-11-01 with the rain of 4 past years, 3 readings missing.
```

A risky sowing gets an outlook if it needs rain and lacks no label condition. Each past year of
rain.csv is tried in turn, by laying the record from that year's start over the days after the last
reading. The lines give the planned date, and the first dates by which the wait would be over in at
least half of those years, nine in ten, and all. The laid rain stops where the record does, so a
long wait may never end, and a share that's never reached is left out. It takes a year of records.

"Could sow instead" lists the crops of names.csv that would be "ok" in that field on that date, on
measured rain alone.

## Fine points of the records
### Rain that was read after several days
A reading is taken as that day's rain alone, also after a gap. So if the gauge went on filling while
you were away, say how many days the reading covers, ending on its date. Such a reading is called a
total. This is 5 mm on 2 July, and a total of 18 mm for 3 to 6 July:

```text
date,mm,days
2026-07-02,5,
2026-07-06,18,4
```

- `days` is a whole number from 1 to 31. An empty cell means 1, and so does having no such column.
- The days that a total covers aren't missing readings. Its other days may have rows with an empty
  `mm`, but two readings that cover the same day are refused, even with 0 mm.
- A total counts as rain on its date, so one that's read on the sowing day doesn't help that sowing.
- **A total doesn't count toward a treatment on one of its own days,** since its rain may have
  fallen before that treatment. It still counts toward earlier ones. To lose the least, read the
  gauge at the end of a day on which you spray.
- If such a total has rain, and was read after the treatment's day and before the sowing, that
  treatment's "mm short" lines say so: `50 mm short: 0 mm counted, 200 mm left out (the total read
  on 2026-07-09 includes the day of treatment)`.

### Extra columns and notes
rain.csv and labels.csv take no columns but their own and `notes`. Any other, such as `days covered`
in rain.csv or `days` in labels.csv, is refused, since it might change a wait. So is a column with
no heading, unless all of its cells are empty too.

The other five files ignore extra columns, such as `product rate`. But every file refuses a heading
that's one of its own columns followed by a whole number, such as `Product 2`, `crop_2` or `soil#2`,
if only spaces, `_`, `-` or `#` come between them.

Keep every cell and heading on one line, even a note. One that holds a line break (LF, CR, U+0085,
U+2028 or U+2029) is refused, with the line where its row begins. Otherwise two ditto marks (")
would hide the rows between them. Quoted cells on one line are fine.

## Limits
Nothing can check that a label or a date was copied correctly.

**These slips can give a wrong "ok":**
- A part that's left out of a join doesn't pass on its treatments.
- The program knows no groups of crops. If you add `oilseeds` to names.csv, it's taken for one more
  crop, and canola falls under the label's `other` row.
- A name with an invisible character is another name, once it's in names.csv.
- A product under any other heading than `product`, such as `Product (2)`, isn't checked.
- A wrong year may not show. A treatment that's typed as 2006 for 2026 just looks old. One that's
  typed as 2062 isn't shown under a part that was split off with another name.
- A station's code under 999, such as 99.9 for a missing reading, passes for rain. So does a
  forecast, since the program never looks at today's date.
- A file that's cut short in its last number can pass for a good one, so that a label's 50 mm
  becomes 5 mm. So can a file whose first row is glued to the headings, and that row is then lost.

**The advice has limits too:**
- The outlook is no forecast, and the next year may be drier than any that it tried. Record the real
  rain, and check again before you sow.
- Missing readings give no rain, so they make past years look drier than they were.
- Totals can make the outlook too hopeful. A past total is laid as if it all fell on its date, with
  0 mm on its other days, so rain may count that would really fall before a treatment.
- One reading with a mistyped late year spoils the outlook. The outlook's last line shows that
  date, by naming the day after it as the first to be filled.
- The outlook goes by the treatments up to the planned date, so a "check again" line holds for its
  dates too. "Could sow instead" doesn't show the "not counted" lines that an "ok" might have.

**Some records don't fit:**
- One rain gauge covers the whole farm, and a label has one rate. A product whose wait depends on
  its rate takes a name for each rate.
- A total can't cover more than 31 days. If the gauge filled for longer, and you sprayed in that
  time, leave `mm` empty.
- A file that links outside the folder is refused, so two farms can't share a rain.csv by a link.

## What's proved, and what's only tested
The proofs hold for any records that are accepted, and any run that finishes. It's proved that:
- **Rain.** The rain that's counted is exactly the sum of the readings whose days are all after the
  treatment and before the sowing. Each reading comes from a filled row of rain.csv, no two cover
  the same day, and losing one never adds rain. A total that's found to be left out of a wait
  never counts toward it.
- **Ground.** Each treatment and sowing lands on the field that its name meant on its day. Whatever
  splits, joins and new names bring treated ground into a field, a sowing there is checked against
  that treatment.
- **Verdicts.** A sowing passes exactly when each treatment on its ground has a label row for that
  crop on every treated soil, and all the rows that apply are met. The check finds exactly the
  treatments responsible, their unmet rows and the soils that have no row.
- **The report.** Each sowing gets one entry, in order, which begins with "ok" if it passes and
  otherwise with "RISKY". An "ok" stands alone exactly when its field has no later treatment or
  change. Once the report is printed, the exit code is 0 if every sowing passes, and otherwise 1.
- **Needs.** The days and millimeters after "needs" meet every row that applies, and no fewer would.
  If you wait those days and record that much more rain, the sowing passes, unless a label condition
  is missing or you're told to check again. The new readings must begin after your last reading and
  the ground's last treatment, and end before the new sowing day.
- **Advice.** The rest of the report is the same without it. The crops that are found are exactly
  those that would pass, and each outlook line counts exactly the tried years in which the wait
  would be over by its date.
- **Files.** A file with a line break in a cell or heading is never accepted, and there are as many
  changes, labels, treatments and sowings as rows were found.

These are only tested:
- The rest of reading the files is tested, so no proof would notice a row or a column that was
  passed over. That includes matching names, refusing extra columns, accepting good records and
  wording the messages for bad ones.
- Tests check that a treatment reaches no further than its splits and joins take it.
- They check the wording of the summary, of millimeters and of the lines under each entry, the
  counts of missing readings, and the command's few outer lines.
- They check how the past years are found, which sowings get an outlook, which dates it shows, and
  that the crops to offer are those of names.csv.

The tests also compare whole reports with a separate day-by-day model, on generated farms. The
scripts in test/ time large farms. One with 500 fields, 60,000 treatments and a century of rain
takes a second or two. To run all of the proofs and tests:

    stet prove --thorough
    stet test --thorough --scripts
