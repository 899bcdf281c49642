# Reviews

## 2027-01-08, at 8df9046
One bug, which takes two slips in one file. None in the `days` column.

### Bug: two ditto marks can still hide a treatment, and the sowing passes
In the example farm, with the plan `2027-04-20,Home Block,canola`, write treatments.csv like this.
The second row has left out its rate, so its ditto mark is one column early.

    date,field,product,rate,notes
    2026-02-10,Ridge,Quickfade,2,"
    2026-06-11,Creek,Lingerol,"

- **The right answer** is to refuse the file, with exit code 2, as it does when the marks are taken
  out or are in the same column. Lingerol leaves that canola 52 days and 61.8 mm short. SPEC.md lets
  a sowing pass only when all its conditions are met, and NOTES.md refuses such quotes so that they
  can't hide rows.
- **The program** prints `ok     2027-04-20  canola in Home Block`, with no warning, and exits with
  0. Other short rows between the two quotes are lost as well.

### For the owner to decide
These follow a ticket, README.md or NOTES.md, so they aren't counted as bugs. Each was run. Unless
it says otherwise, Lingerol was applied on 2026-06-20, the label asks for 50 mm, and the sowing is
on 2026-07-10.

These can give an unsafe "ok":
1. **A misspelled `days` heading is ignored.** Under `date,mm,days`, the row `2026-06-22,60,5` is
   RISKY, since the total began before the treatment. Under `day` or `days covered`, it's "ok".
2. **A total for more than 31 days has no safe entry but an empty `mm`.** `2026-07-25,60,40` is
   refused. Cut to 31 days, it passes a sowing on 30 July, on rain that may be from before the
   treatment. README.md had lost its advice to leave `mm` empty, and the next commit puts it back.
3. **Some numbered headings aren't refused.** A tank mix's second product goes unchecked under
   `Product (2)`, `Product No. 2` or `product.1`. Should any punctuation before the number count?
4. **A wrong year can pass silently:** a treatment typed as 2006, or as 2062 under a part that was
   split off with another name.
5. **Any number under 999 is rain:** a station's code 99.9, a forecast, or a total after a gap that
   was entered without its `days`.
6. **A file that's cut short in its last number is accepted,** so a label's 50 mm becomes 5 mm.

These can mislead, but pass nothing:

7. **A total that covers the day of a treatment is left out without a word.** `2026-07-09,200,20`
   gives "50 mm short: 0 mm counted", with no readings missing, though the ticket says that a total
   counts on its date. With 19 days it's "ok". This is the open question in NOTES.md. Leaving it out
   is safe, but the farmer will go looking for 200 mm that seem to be lost.
8. **The outlook does count such a total.** With `2025-07-01,60,31` as last year's only rain, and a
   treatment on 2026-06-30, the wait is over in "1 of 1 past year". The same reading in 2026 would
   count for nothing. So monthly totals can make the outlook too hopeful.
9. **One reading with a mistyped year spoils the outlook.** A stray `2062-07-01,1` turned "over by
   2026-07-10 in 3 of 3 past years" into "0 of 4", and "9 days not yet recorded" into "9 readings
   missing". A stray early year counts as a whole dry year.
10. **A rain.csv that links outside the folder is refused,** as for a gauge that two farms share,
    with "access is denied" and a message that's meant for programmers.

### What was tried
- 3,000 generated farms against a model written for this review, with totals, gaps, leap days,
  splits and joins, on one soil. The verdicts, needs, missing readings and outlooks all agreed. So
  did the 23 cases in examples.jsonl and ticket.jsonl.
- The edges of `days`, `mm`, months and dates, up to the years 0 and 9999 and the largest numbers.
  Nothing panicked.
- Odd headings, stray quotes, lone CRs, a byte-order mark, UTF-16, an empty file, a file pasted in
  twice, links, and odd folder names and arguments.
- 500 fields, 60,000 treatments and a century of rain, with advice: 2 s for 500 sowings, 9 s with
  9,300 label rows, and 17 s for 5,000 sowings.
