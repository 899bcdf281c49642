# Reviews

## 2027-01-08, at 8df9046
One bug, which takes two slips in one file. None in the `days` column.

### Bug: two ditto marks can still hide a treatment, and the sowing passes
In the example farm, with the plan `2027-04-20,Home Block,canola`, write treatments.csv like this.
The second row has left out its rate, so its ditto mark is one column early.

    date,field,product,rate,notes
    2026-02-10,Ridge,Quickfade,2,"
    2026-06-11,Creek,Lingerol,"

- **The right answer** is to refuse the file, with exit code 2, as it does when the marks are taken
  out or are in the same column. Lingerol leaves that canola 52 days and 61.8 mm short. SPEC.md lets
  a sowing pass only when all its conditions are met, and NOTES.md refuses such quotes so that they
  can't hide rows.
- **The program** prints `ok     2027-04-20  canola in Home Block`, with no warning, and exits with
  0. Other short rows between the two quotes are lost as well.

### For the owner to decide
These follow a ticket, README.md or NOTES.md, so they aren't counted as bugs. Each was run. Unless
it says otherwise, Lingerol was applied on 2026-06-20, the label asks for 50 mm, and the sowing is
on 2026-07-10.

These can give an unsafe "ok":
1. **A misspelled `days` heading is ignored.** Under `date,mm,days`, the row `2026-06-22,60,5` is
   RISKY, since the total began before the treatment. Under `day` or `days covered`, it's "ok".
2. **A total for more than 31 days has no safe entry but an empty `mm`.** `2026-07-25,60,40` is
   refused. Cut to 31 days, it passes a sowing on 30 July, on rain that may be from before the
   treatment. README.md had lost its advice to leave `mm` empty, and the next commit puts it back.
3. **Some numbered headings aren't refused.** A tank mix's second product goes unchecked under
   `Product (2)`, `Product No. 2` or `product.1`. Should any punctuation before the number count?
4. **A wrong year can pass silently:** a treatment typed as 2006, or as 2062 under a part that was
   split off with another name.
5. **Any number under 999 is rain:** a station's code 99.9, a forecast, or a total after a gap that
   was entered without its `days`.
6. **A file that's cut short in its last number is accepted,** so a label's 50 mm becomes 5 mm.

These can mislead, but pass nothing:

7. **A total that covers the day of a treatment is left out without a word.** `2026-07-09,200,20`
   gives "50 mm short: 0 mm counted", with no readings missing, though the ticket says that a total
   counts on its date. With 19 days it's "ok". This is the open question in NOTES.md. Leaving it out
   is safe, but the farmer will go looking for 200 mm that seem to be lost.
8. **The outlook does count such a total.** With `2025-07-01,60,31` as last year's only rain, and a
   treatment on 2026-06-30, the wait is over in "1 of 1 past year". The same reading in 2026 would
   count for nothing. So monthly totals can make the outlook too hopeful.
9. **One reading with a mistyped year spoils the outlook.** A stray `2062-07-01,1` turned "over by
   2026-07-10 in 3 of 3 past years" into "0 of 4", and "9 days not yet recorded" into "9 readings
   missing". A stray early year counts as a whole dry year.
10. **A rain.csv that links outside the folder is refused,** as for a gauge that two farms share,
    with "access is denied" and a message that's meant for programmers.

### What was tried
- 3,000 generated farms against a model written for this review, with totals, gaps, leap days,
  splits and joins, on one soil. The verdicts, needs, missing readings and outlooks all agreed. So
  did the 23 cases in examples.jsonl and ticket.jsonl.
- The edges of `days`, `mm`, months and dates, up to the years 0 and 9999 and the largest numbers.
  Nothing panicked.
- Odd headings, stray quotes, lone CRs, a byte-order mark, UTF-16, an empty file, a file pasted in
  twice, links, and odd folder names and arguments.
- 500 fields, 60,000 treatments and a century of rain, with advice: 2 s for 500 sowings, 9 s with
  9,300 label rows, and 17 s for 5,000 sowings.

## 2027-01-08, a second review, at 864324f
One bug, which is slowness. No wrong verdict came from well-formed records. The code hasn't changed,
so the bug above is still open.

### Bug: redrawn fields and a label row for each crop take minutes
This is the first farm of test/redrawn.sh, 80 strips that are laid out anew each year, but with 3
soils, 40 products and 44 crops, and a label row for each. Run it in an empty folder.

    awk 'BEGIN {
      print "kind,name\nsoil,S0;S1;S2" > "names.csv"; print "date,mm" > "rain.csv"
      print "product,crop,soil,months,rain_mm" > "labels.csv"; print "field,soil" > "fields.csv"
      print "date,field,product" > "treatments.csv"; print "date,field,crop" > "plan.csv"
      for (c = 0; c < 44; c++) print "crop,C" c > "names.csv"
      for (p = 0; p < 40; p++) {
        print "product,P" p > "names.csv"
        for (c = 0; c < 44; c++)
          for (s = 0; s < 3; s++) print "P" p ",C" c ",S" s ",12,0" > "labels.csv"
      }
      for (f = 0; f < 80; f++) {
        all = all (f ? ";" : "") "F" f
        print "F" f ",S" f % 3 > "fields.csv"; print "2027-05-01,F" f ",C" f % 44 > "plan.csv"
        for (y = 1997; y <= 2026; y++)
          for (m = 4; m <= 7; m++) print y "-0" m "-01,F" f ",P" (f + y + m) % 40 > "treatments.csv"
      }
      print "date,from,to" > "changes.csv"
      for (y = 1997; y <= 2026; y++) print y "-01-01," all "," all > "changes.csv"
    }'

- **The right answer** is a report in seconds. There are only 80 sowings and 9,600 treatments, and
  the ticket on advice asks for seconds with 500 risky sowings. With each label written as the one
  row `other,any,12,0`, the same verdicts and needs take 1.3 s, or 3 s with `--advice`.
- **The program** takes about a minute, or two with `--advice`, and prints nothing until it's done.
  The report is right. With one row for each crop on `any` soil, it takes 17 s, or 45 s.
- It takes a large farm or a trial station. 500 fields whose fences move each year, with 1,800 label
  rows and a century of rain, took 40 s, or 92 s with advice. 30 strips over 10 years took 6 s with
  advice.

### For the owner to decide
These follow README.md or NOTES.md, or aren't ruled out by them. Each was run on the example farm,
with the plan `2027-04-20,Home Block,canola`. The first four give a bare "ok".

1. **A part that's left out of a join loses its treatments.** With `2026-12-15,House,Home Block`,
   nothing says that Creek was treated and is in no sowing. Should the report list such fields?
2. **A group of crops is taken for one more crop.** If a label says `oilseeds`, the refusal says
   that names.csv lacks it. Once it's added there, canola falls under the label's `other` row. The
   same goes for a pasted `canola` with a zero-width space, which looks just like the real one.
3. **A wait in any other column of labels.csv is ignored,** as with 0 under `months` and 400 under
   `days`. That's an easy slip now that rain.csv has a `days` column.
4. **Odd line ends can hide a treatment,** if there's a column of notes: a lone CR between two ditto
   marks, a file whose lines all end in U+0085 or U+2028, or a first row that's appended to headings
   with no line end. A spreadsheet is unlikely to write any of these.
5. **A good note is refused if another cell has a comma.** Under `date,notes,field,product,weeds`,
   a two-line note with no commas, in a row whose weeds are `"radish, ryegrass"`, gets "a quote here
   isn't closed until a later row". That's untrue, though putting the note on one line does help.
6. **With no readings at all, days to come are called missing:** "312 readings missing", up to the
   sowing. After any one reading, the later days are "not yet recorded".

### What was tried
- 5,000 generated farms against a new model that follows each piece of ground, with three soils,
  `any` and `other`, missing labels, reused names, records on the day of a change, and names in
  mixed case and scripts. The verdicts, needs, treatments responsible, other crops, "check again"
  and "not counted" lines all agreed.
- 40,000 files with stray quotes in up to three columns of notes, in any order, and no cell left
  out. None lost a row.
- 20,000 damaged copies of a small farm. Nothing panicked, and each refusal gave a line.
- A closed output, a linked folder, a folder or a pipe in place of a file, and the report written
  over one of its own inputs.
