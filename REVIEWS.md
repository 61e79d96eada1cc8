# Reviews

## 7 January 2027, at 33c579f

**No bug found.** All of this was tried in the built program, on a pseudo-terminal:

- 8,400 random tries at approvals, offers, rotations, undos and new closes, about half of them saved, in 150 collections, with restarts and a moving date. A separate day-by-day count agreed on the allowance, the dates, past light, and whether each `e` should be taken.
- 120 kills while a rotation's new close was saved, and 25 races between a new close and a colleague's approval that couldn't both fit. Nothing was lost, and exactly one won each race.
- decisions.csv cut short at every byte, ragged rows, repeated columns and files, stray quotes, and odd numbers, dates and hours. Also 51 odd ids and venues through approval, a new close, a loss and an undo.
- Links, ways of naming the folder, time zones, screens from 1×1 to 400×200, groups of 5,000, 5,000 decisions, and showings that run to 2999.

### For the owner to decide
Each was seen on a fresh copy of example/, with `--today 2027-01-07`. README.md or NOTES.md already names the first five.

1. **An older decisions.csv takes back a new close, in silence.** On R-05, press `[` ten times and approve it, to 16 Apr. Keep a copy of decisions.csv. Press `e` and `y`, so that it runs to 25 Jun and R-06 is "too much light". Put the copy back, as a backup or a spreadsheet left open would, and press `R`. There's no warning and no mark, the conditions are rewritten to 16 Apr, and R-06 can be approved. If the venue keeps to the conditions that it was sent, P-412 goes over its allowance. `e` makes this gap easier to reach, since it no longer takes an undo. Should conditions that disagree with decisions.csv stop the program, as lost ones do? Losing decisions.csv and conditions/ together is silent too.
2. **Case 3 of the ticket for `e` doesn't run as it's written.** Approve R-05, and change its row to close on 2027-04-04. `e` is refused, but as a mistake in requests.csv. So is the undo that the case does next, and the program won't start until the row is mended. Should such a row be allowed on a held request?
3. **Files of your own can be deleted without a word.** Put notes in conditions/R-03.txt while R-03 is waiting, and start the program: they're gone. A calendar.txt of your own is overwritten. Should it warn, or set them aside?
4. **An earlier `--today` lets a finished showing be undone.** Approve R-02. After it has closed, start with `--today 2027-01-07`, as README.md's example does, and press `u` and `y`. Its light is given back. Should a date in the past be for looking only?
5. **A showing marked "check!" can be kept up longer.** Approve R-02, add `T-211,X,2027-01-20,2027-02-01,5,8,0` to showings.csv, and close R-02 on 2027-10-24. It's taken, though the robe's rest still overlaps its journey out. The mark stays.
6. **Two hand-typed ditto marks hide a showing.** In showings.csv, type `"` as the venue of W-101's 2025 and 2029 rows. CSV reads that as one row with a venue of two lines, so the 2025 light isn't counted, and R-01 is approved as asked, 15,000 lux-hours over. A spreadsheet wouldn't write this. Should a line break in a venue be refused?
7. **A decline keeps its object in objects.csv.** Decline R-03, and remove T-305 from your three files. The program won't start until that row of decisions.csv is deleted by hand, or the object is put back, though a decline holds nothing.
8. **decisions.csv can't be a link, even within the folder.** It loads, but every save fails with "access is denied". Nothing is lost. Such links work for showings.csv, calendar.txt and conditions/.

Also, in a made-up group of 31, `o` took 45 seconds for a run that closes in 2999. Runs of up to 30 years took under half a second.
