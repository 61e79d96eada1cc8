# How Much Light Is Left

Watercolors and textiles fade, so a museum gives each one an allowance of light over any run of several years. This is a queue of exhibition requests, in the terminal, that charges each request for the light it would give. It draws the request over the object's exposure history, with the longest showing, brightest lighting and earliest start that would fit. Approve one, offer a related object or rotate several through the run, and it writes the conditions and a display calendar.

```text
 How Much Light Is Left                                     Today is 7 Jan 2027
 Request Object             Venue                     Opens Standing
 R-01    Harbor at Dawn     Northgate Art Gall… 14 Sep 2027 too much light    ┃
 R-02    Summer Robe        Museum of Dress      1 Jun 2027 fits              ┃
 R-03    Star Quilt         County Historical …  2 Oct 2027 dates clash
 R-04    Wedding Kimono     Silk Routes tour     4 Mar 2028 too much light
 ──────────────────────────────────────────────────────────────────────────────
 W-101 Harbor at Dawn  75,000 lux-hours in any 5 years  Watercolor
 Light in the 5 years to each date:  ■ shown or booked  ◆ this one  ▲ over
 75,000 ______________________________▄▇▇____▁▃▃▃▃▃▃▃__________________________
        ████··························████▃▃▃████████▄▄▄▄▄▄▄▄▄·················
        ████·····▄▄▄▄▄▄▄▄▄▄▄▄▃▃▃▃▃▃▃▃▇▃▃▃█████████████████████▅················
        █████▁▁▁▅████████████████████████▄███▅███████▁▁▁▁▁▁▁▁▁▁▁▁▁▁▁▁▁·········
      0 ██████████████████████████████████████████████████████████████▁········
                ■■───       ■■──     ◆◆◆══   ■■──
          2022      2024     2026 ↑now 2028     2030      2032     2034
 ✗ 15,000 lux-hours over the allowance from 4 Apr 2023 to 3 Apr 2028
 ✓ Free for travel, display and rest, 9 Sep 2027 to 12 Jul 2028
 ▶ esc As asked               14 Sep 2027 to 9 Jan 2028, 118 days at 60 lux
     s Longest   79 days      14 Sep 2027 to 1 Dec 2027, 79 days at 60 lux
     d Brightest 40 lux       14 Sep 2027 to 9 Jan 2028, 118 days at 40 lux
     l Earliest  9 Jul 2030   9 Jul 2030 to 3 Nov 2030, 118 days at 60 lux

a approve  r related  o rotate  x decline  h history  c calendar  ? keys  q quit
```

Each bar is the light in the rolling period that ends on that date: blue for what's been shown or booked, yellow for this request, and red where it goes over. The dots are the light that's left.

## Running it

    stet build -o tmp/lightleft
    cp -r example tmp/museum
    tmp/lightleft tmp/museum --today 2027-01-07

Press `s` for the longest showing that fits, then `a` and `y` to approve it. Leave out `--today` to use the real date. The screen needs about 80 columns by 24 rows.

| Key | What it does |
|-|-|
| `↑` `↓` | Choose a request |
| `s` `d` `l` | Try the shorter, dimmer or later showing. A later one has at least as many open days, which are days with any hours |
| `←` `→`, `[` `]`, `-` `+` | Move the start or the close by a week, or the brightness by 5 lux. The three limits follow, so a showing can give up a little of each |
| `r` | Try a related object |
| `o` | Propose a rotation of related objects |
| `Esc` | Go back |
| `a` `x` `u` | Approve or offer, decline, or undo. Each asks for a `y` |
| `e` | Give an approval, an offer or a rotation the closing date that's now in its request. It asks for a `y` too |
| `h` `v` `c` | See the object's history, the conditions or the calendar. The arrows scroll them |
| `R` `?` `q` | Reload the files, list the keys, or quit |

## Rotations

If a run is too long for one object, `o` divides it into two to four turns, each with a different object of the group. Every turn lasts at least seven days, and all but the last are whole weeks. Each is a showing with its own travel and rest, charged to its own object.

```text
 Rotation, 4 Mar 2028 to 27 Aug 2028, 177 days at 75 lux              lux-hours
 ▶ 1 T-210 Wedding Kimono    4 Mar 2028 to 7 Apr 2028    35 days  ✓ 675 left
   2 T-211 Summer Robe       8 Apr 2028 to 27 Aug 2028  142 days  ✓ 18,450 left
```

The proposal is for the dates and brightness on the screen, and includes the object on the screen. It has the fewest turns, then the most days for that object, and then its earliest opening. After that, turn by turn, it takes the object that's first in objects.csv, and the later close.

| Key | What it does in a rotation |
|-|-|
| `1` to `4` | Choose a turn, for the chart and the history. This also works once it's approved |
| `[` `]` | Move that turn's close by a week, and the next turn's opening with it |
| `r` | Put in another object of the group. If it has a turn already, the two trade places |
| `Esc` | Go back to the terms that you had |
| `a` | Approve all the turns as one decision, if they all fit |

The queue then says "rotation", and `u` undoes all the turns, up to the day that the first object leaves.

## A new close

To keep a showing up longer or take it down early, edit `closes` in its row of requests.csv, and press `e`. That works even if the object has left. It reloads the files, and asks first, with the old and new closes, the showing's light in all, and any waiting requests that it would crowd out.

Only the close moves, and the travel back and the rest follow it. In a rotation, only the last turn changes. The decision takes today's date and is no longer "changed!", and the conditions and the calendar follow.

It says why not, and saves nothing, if:
- the row is gone, or has the close that's held
- the row's other terms are neither all as they were at the decision, nor all as they're held
- the old close or the new one is before today
- the new close is before the opening, or leaves a rotation's last turn under seven days
- a later close would add light beyond the allowance, or the added days, or the travel and rest after them, would overlap another showing. An earlier one is taken even on a showing that's marked "check!"
- the row or the decision has changed in the files since the question

## Warnings

A start or a reload warns of each of these on a line of its own, naming one and counting the rest. They stop nothing, and go at the next key.
- Objects whose rows in showings.csv overlap, with their travel and rest, today or later.
- Objects with a row in showings.csv that closes today or later, and gives light to a period that's over the allowance.
- Requests marked "check!" whose run closes today or later. The one that's named is the first in the queue.

## The folder

You keep three CSV files in UTF-8, as in [example/](example). They need all of these columns, and may have others.

| File | Columns |
|-|-|
| objects.csv | `id`, `title`, `medium`, `group`, `allowance` (lux-hours), `years` (of the rolling period), `rest_days` (after each showing) |
| showings.csv | `object`, `venue`, `opens`, `closes`, `lux`, `hours`, `travel_days` (each way) |
| requests.csv | `id`, and the columns of showings.csv |

- showings.csv has both past displays and future commitments.
- Objects are related if they have the same `group`.
- Dates are written 2027-09-14, and the closing day is on display.
- `hours` is the whole hours of light a day, such as `8`, `Tue-Sun 7` or `Tue-Thu 7; Fri 10; Sat-Sun 7`. A day that isn't named is dark. Round part of an hour up.
- Each line break in a venue, a title or a medium is read as one space.
- Don't use `"` as a ditto mark, since CSV reads everything between two of them as one cell. A cell that runs over several lines and begins, spaces apart, with a comma or a line break is refused, at the line where its row begins. Other cells of several lines load. So a stray quote mark with words straight after it, such as `"Gallery 4` or `" again`, still can't be noticed if a later cell in that column ends with another. Those rows, and any between them, are read as one.

The program writes decisions.csv, a file in conditions/ for each approval, offer or rotation, and calendar.txt. An approval goes on counting from decisions.csv after the showing is over, so keep that file, and don't copy its rows to showings.csv.

You can keep your own files in conditions/. If one has a waiting request's name, an approval, an offer or a rotation for that request is refused until you move it. Declining it and putting it back still work. A held request's file and calendar.txt are the program's, and it rewrites them.

A rotation has a row of decisions.csv for each turn, numbered in the columns `turn` and `turns`. If one is missing, or there's a gap or an overlap between them, the program names the request and refuses the file.

If conditions/ has a request's conditions and decisions.csv holds no approval, offer or rotation for it, the program names the request and refuses to start, reload, decide or undo. It changes no file. Restore decisions.csv, or delete those conditions to give the showing up.

It does the same if a held request's conditions give another object, display dates, travel, brightness, hours or turns than decisions.csv. Restore decisions.csv, or delete those conditions to accept what it holds. Other edits to the conditions, and changes to objects.csv, just cause a rewrite.

An older decisions.csv still can't be noticed if:
- the conditions are missing, or were put back along with it, as when the whole folder is restored
- they have lost their title, their "Request" line or the lines with the term that differs
- it differs only in something else, such as a venue, the date of a decision or a declined request
- it brings back a showing that you had undone, which is then held again

If a decided request's object, venue, dates, lux, hours or travel are edited, the queue marks it, as in "approved: changed!", and shows what it now asks for below what was decided. The decision, its light and its conditions stay, and the new terms need a new id to be judged, or an undo if the object hasn't left, apart from a close that `e` can take. There's no mark if it now asks for exactly what is held, which for a rotation is the whole run with any one of its objects, and "check!" is shown in its place if both apply. What was asked for is kept in the `asked_` columns of decisions.csv. Decisions from before those columns existed are never marked.

## What's proved

These hold for any collection, once its files have been read. They take the files and today's date on trust, so an approval or a new close that's missing from decisions.csv isn't counted.

They stop at the values that the screen is drawn from. The drawing, the figures for light used and light left, and which key does what are only tested. So is which objects count as related.

**Decisions**
- No decision adds light to a rolling period and leaves it over the allowance. Light is lux times that weekday's hours, added up day by day over past displays, commitments, approvals, offers and turns alike. A period is a run of calendar years, starting on any day.
- No decision makes an object needed twice on one day, whether for travel, display or rest.
- A showing *fits* if it would do neither of those things, and the object needn't have left already. The rules accept an approval of a waiting request, for its object or a related one, exactly when the showing fits.
- Undoing a decision never gives back light from before today.

**Limits and offers**
- The three limits are worked out from the object that's open, with its own allowance and all of its other showings, as last read. They're never left over from another request, other terms or an earlier reload.
- The longest showing and the brightest lighting fit, as does anything less, and nothing more does. When there's no limit to show, nothing would fit.
- The earliest start is the first day, from the requested one, on which the showing fits and has at least as many open days as the same length has from the requested start. When there's none to show, no day would do.
- Each offer fits, changes one term, and gives up no more of it than it has to. A later one never has fewer open days. Neither an offer nor adjusted terms are longer, brighter or earlier than the request, and they keep its hours and travel.
- There's a shorter or a dimmer offer whenever such a showing would fit with the gallery open. There's a later one whenever a start with as many open days would fit, if the showing had any from the requested start.
- The question before an approval is about the object and the showing that are open, and it's asked exactly when they fit.

**Rotations**
- A rotation has exactly one object on display on every day of its run. Moving a close or putting in an object leaves it a rotation of the same run. That it has two to four turns, of seven days or more and in whole weeks before the last, is only tested.
- If any rotation of the dates and brightness on the screen fits with the object on the screen, the proposal is one of those, with the fewest turns. The choice among those is only tested.
- The question before approving one is about the turns that are open, and it's asked exactly when they all fit.
- The rules accept a rotation for a waiting request exactly when each turn fits its own object, and that's the requested one or a related one. They then hold all of its turns, and otherwise none. An undo takes them all away.

**A new close**
- The rules accept a new close exactly when none of the reasons for refusing one, listed above, applies. You're asked about it exactly when they would accept it, on the files as last read.
- Like any decision, it never adds light beyond the allowance, or makes an object needed twice on one day.
- The showing, or a rotation's last turn, gets the close that's in the request. The decision is dated today, and records what the request now asks for. Nothing else that's held changes, in that decision or any other.
- It never changes the light from before today.

**The queue**
- Every request has a row, and so does every approval, offer or rotation whose request was deleted.
- A waiting request is said to fit exactly when it does, as asked.
- An approval or an offer is marked "check!" exactly when its object's showings, this one included, take a period that it lights over the allowance, or need the object twice on one of its days. A rotation is marked exactly when any of its turns would be.
- Any other decision is marked "changed!" exactly when its request differs both from what the decision recorded as asked for and from anything that it holds. Every new decision makes that record, and an old one without it is never marked "changed!".

The queue's other columns are only tested.

**Warnings**
- The search for requests to warn of finds exactly those that are marked "check!" and whose run closes today or later.
- The search for objects finds exactly those with a row in showings.csv that closes today or later, and gives light to a period that's over the allowance. All of the object's showings count, whether they're recorded or held.

That the warnings reach the screen, which one they name and how many they count are only tested.

**Saving**
- No save adds light beyond an allowance, or makes an object needed twice on one day, going by the files as they were read for that save. It adds or undoes the one decision, or changes its close, and keeps all the others.
- Nothing is saved, and no document is written or removed, until the check for lost showings and other terms has passed on the decisions as read. That check changes no file. That it finds them is only tested.
- A decision is reported as made only after a durable write of the decisions has succeeded.

These stop at the calls to the disk. They don't say that a save succeeds, that the file reads back, or that the lock is held throughout. The code that writes the conditions and the calendar is outside them.

## What's only tested

- Reading the files, with their ditto marks and line breaks, and the file and line that a mistake is reported at. Only this much is proved: objects are filed under their own ids, and no request has two decisions.
- That a valid decision is saved and stays saved. That includes curators deciding and reloading at once, and kills, power cuts and disk errors during a save, and a reload after one that was cut short.
- That a lost showing, or conditions with other terms, are noticed and named, and that the program's own saves never look like either.
- That your own files in conditions/ are never deleted or replaced, unless their request is held.
- That the curator is told when a save fails or a document is left out of date.
- The conditions and the calendar: their text, that they follow the decisions, and that conditions go when their showing is undone. Generated runs compare the folder with a plain list, through decisions and edits by hand.
- That the mark on a changed request survives a restart, and that the same hours written differently don't count as a change.
- That a rotation is saved and read back whole, through kills, power cuts and a colleague's decision, and that part of one is refused by name.
- That a showing is held with its old close or its new one, through kills, power cuts and a colleague's decision. Also that `e` reloads first, which reason it gives for a refusal, and when the note under a changed request points to it or to an undo.
- The order of preference among rotations. Generated groups are compared with a list of every rotation.
- The screen, the chart and the keys. A generated test reads the limits back from the drawn screen.
- Today's date, including in a program that's left open.
- The warnings about crowded-out requests and overlapping commitments.
- Speed. With 20,000 objects, 200,000 showings and 5,000 requests, loading and saving each take under a second. That includes the checks and warnings when all of those requests are held. test/large.py and test/many_held.py print the times, but don't fail on them. A rotation for a year's run and a group of 30 takes about 0.2 s, and test/rotations.py fails at two seconds.

## What's checked at run time

Arithmetic overflow, indexes and the ranges of numbers and dates are checked as the program runs. So is that an object that's named exists, that the chosen offer has a showing, that a new close is for a decision that holds one, and that a decision has either one showing or the turns of a rotation. The proofs say nothing about a step that fails one of those checks. Each save also reads its own text back before it writes, and is refused if that wouldn't load.
