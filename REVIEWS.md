# Reviews

## 7 January 2027, at 33c579f

**No bug found.** All of this was tried in the built program, on a pseudo-terminal:

- 8,400 random tries at approvals, offers, rotations, undos and new closes, about half of them saved, in 150 collections, with restarts and a moving date. A separate day-by-day count agreed on the allowance, the dates, past light, and whether each `e` should be taken.
- 120 kills while a rotation's new close was saved, and 25 races between a new close and a colleague's approval that couldn't both fit. Nothing was lost, and exactly one won each race.
- decisions.csv cut short at every byte, ragged rows, repeated columns and files, stray quotes, and odd numbers, dates and hours. Also 51 odd ids and venues through approval, a new close, a loss and an undo.
- Links, ways of naming the folder, time zones, screens from 1×1 to 400×200, groups of 5,000, 5,000 decisions, and showings that run to 2999.

### For the owner to decide
Each was seen on a fresh copy of example/, with `--today 2027-01-07`. README.md or NOTES.md already names the first five.

1. **An older decisions.csv takes back a new close, in silence.** On R-05, press `[` ten times and approve it, to 16 Apr. Keep a copy of decisions.csv. Press `e` and `y`, so that it runs to 25 Jun and R-06 is "too much light". Put the copy back, as a backup or a spreadsheet left open would, and press `R`. There's no warning and no mark, the conditions are rewritten to 16 Apr, and R-06 can be approved. If the venue keeps to the conditions that it was sent, P-412 goes over its allowance. `e` makes this gap easier to reach, since it no longer takes an undo. Should conditions that disagree with decisions.csv stop the program, as lost ones do? Losing decisions.csv and conditions/ together is silent too.
2. **Case 3 of the ticket for `e` doesn't run as it's written.** Approve R-05, and change its row to close on 2027-04-04. `e` is refused, but as a mistake in requests.csv. So is the undo that the case does next, and the program won't start until the row is mended. Should such a row be allowed on a held request?
3. **Files of your own can be deleted without a word.** Put notes in conditions/R-03.txt while R-03 is waiting, and start the program: they're gone. A calendar.txt of your own is overwritten. Should it warn, or set them aside?
4. **An earlier `--today` lets a finished showing be undone.** Approve R-02. After it has closed, start with `--today 2027-01-07`, as README.md's example does, and press `u` and `y`. Its light is given back. Should a date in the past be for looking only?
5. **A showing marked "check!" can be kept up longer.** Approve R-02, add `T-211,X,2027-01-20,2027-02-01,5,8,0` to showings.csv, and close R-02 on 2027-10-24. It's taken, though the robe's rest still overlaps its journey out. The mark stays.
6. **Two hand-typed ditto marks hide a showing.** In showings.csv, type `"` as the venue of W-101's 2025 and 2029 rows. CSV reads that as one row with a venue of two lines, so the 2025 light isn't counted, and R-01 is approved as asked, 15,000 lux-hours over. A spreadsheet wouldn't write this. Should a line break in a venue be refused?
7. **A decline keeps its object in objects.csv.** Decline R-03, and remove T-305 from your three files. The program won't start until that row of decisions.csv is deleted by hand, or the object is put back, though a decline holds nothing.
8. **decisions.csv can't be a link, even within the folder.** It loads, but every save fails with "access is denied". Nothing is lost. Such links work for showings.csv, calendar.txt and conditions/.

Also, in a made-up group of 31, `o` took 45 seconds for a run that closes in 2999. Runs of up to 30 years took under half a second.

## 7 January 2027, a second review, at 1234bf3

**No bug found.** This looked where the first review didn't, again in the built program on a pseudo-terminal:

- What's printed, for 2,400 random requests in 300 collections, around leap days and new years. A separate day-by-day count agreed on the light left or over and its period, the crowded-out requests, the dates and light in 867 conditions, and the calendar's lists of dates. A list of every rotation agreed with all 674 proposals, and with each time that there was none.
- Keys typed ahead, pasted text, `y` pressed three times, and the mouse, resizing, signals and a closed terminal during a question. Also a pipe in place of the terminal.
- Midnight between a question and its `y`, a lock that isn't released, the folder replaced during a question, and writes that fail during a new close.
- Files with CR line ends, semicolons, UTF-16 or a tail of zeros, and 400 venues made of quotes, formula signs and line breaks through a save.
- A full screen at 80×24, with a changed rotation of four turns, a long venue and two warnings. Also 150 crowded-out requests, periods of 100 years, and permanent displays.

### For the owner to decide
These go on from the eight above, and were seen in the same way.

9. **A showings.csv that has lost rows is trusted in silence.** Cut it to its first four lines, and press `R`. R-01 fits as asked, and is approved. With the file put back, it's "check!" and 15,000 lux-hours over. README.md says that the files are taken on trust. Should it warn when showings have gone?
10. **Trouble with the allowance is easy to miss.** Approve R-05, lower P-412's allowance to 20,000, and restart. Its "check!" is below the four rows that show at 80×24, and there's no warning. Its conditions are rewritten under their old date, and allow 24,000 lux-hours beside an allowance of 20,000. Nor is there a warning for `P-413,Print Room,2027-03-01,2027-12-31,200,8,0` in showings.csv, a commitment of over ten times the allowance. Should a start or a reload name these, as it does overlaps?
11. **`e` can cut short a showing that was approved later.** On R-03, press `l` and approve it, for 9 Dec 2027 to 25 Feb 2028. Give its row one more week, to 2027-12-26, and reload. The note points to `e`, which leaves 18 days where 79 were held and 86 are asked for. That follows the ticket, and the question gives the dates. Should the row need the held opening first?
12. **A rotation that ends before its last turn can't be recorded.** Approve the rotation for R-04, and close its row on 2028-03-26. With `--today 2028-03-10`, `e` and `u` are both refused, as the ticket says. T-211 stays charged 95,850 lux-hours for a turn that it will never have. Should `e` drop the turns that haven't begun?
13. **A decision from before the `asked_` columns hides any edit.** Approve R-02, remove those columns from decisions.csv, and change its row to 500 lux. It's plainly "approved", at 50 lux, and the new terms appear nowhere. README.md names this gap. Should the screen show both when they differ?
14. **A line break in a cell reaches the borrower as `�`.** Give R-02 a quoted venue of two lines, as a spreadsheet would write it, and approve it. The conditions say "Museum of Dress�East Wing". Titles do the same. Should it become a space? Refusing it in venues wouldn't settle question 6, since two stray quotes in a column of notes hide a row too.
15. **Long ids can't be told apart in the queue.** LOAN-OUT-2027-0001 to LOAN-OUT-2027-0004 all read "LOAN-OUT-2027…", and an offer of 1998.123.45.2 reads "offered 1998.123.…", even at 200 columns. The question before an approval has the whole id. Should those columns grow?

Also, 1,000 permanent displays that close in 2999 made a calendar.txt of 183 MB, and a start and a save took 13 seconds each. With 2,000 that close in 2099, they took two seconds.

Not tried: curators on two machines that share a network folder. `stet doc io.lock` warns that on NFS and SMB a folder's lock, which is what this program takes, may keep out only programs on the same machine. Rule 5 in NOTES.md rests on that lock.
