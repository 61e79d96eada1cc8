# How Much Light Is Left

Watercolors and textiles fade, so a museum gives each one an allowance of light over any run of several years. This program helps a curator decide exhibition requests without overspending it. It charges each request for its light in lux-hours, which are brightness times hours. If a request doesn't fit, it finds a shorter, dimmer or later showing that does. When you approve one, it writes the conditions for the borrower and a display calendar.

## Deciding a request

These commands build the program and open it on a copy of the example collection. Run them from the project's folder, in a terminal of at least 80 columns by 24 rows. With your own collection, leave out `--today` to use the real date.

    stet build -o tmp/lightleft
    cp -r example tmp/museum
    tmp/lightleft tmp/museum --today 2027-01-07

```text
 How Much Light Is Left                                     Today is 7 Jan 2027
 Request Object             Venue                     Opens Standing
 R-01    Harbor at Dawn     Northgate Art Gall… 14 Sep 2027 too much light    ┃
 R-02    Summer Robe        Museum of Dress      1 Jun 2027 fits              ┃
 R-03    Star Quilt         County Historical …  2 Oct 2027 dates clash
 R-04    Wedding Kimono     Silk Routes tour     4 Mar 2028 too much light
 ──────────────────────────────────────────────────────────────────────────────
 W-101 Harbor at Dawn  75,000 lux-hours in any 5 years  Watercolor
 Light in the 5 years to each date:  ■ shown or booked  ◆ this one  ▲ over
 75,000 ______________________________▄▇▇____▁▃▃▃▃▃▃▃__________________________
        ████··························████▃▃▃████████▄▄▄▄▄▄▄▄▄·················
        ████·····▄▄▄▄▄▄▄▄▄▄▄▄▃▃▃▃▃▃▃▃▇▃▃▃█████████████████████▅················
        █████▁▁▁▅████████████████████████▄███▅███████▁▁▁▁▁▁▁▁▁▁▁▁▁▁▁▁▁·········
      0 ██████████████████████████████████████████████████████████████▁········
                ■■───       ■■──     ◆◆◆══   ■■──
          2022      2024     2026 ↑now 2028     2030      2032     2034
 ✗ 15,000 lux-hours over the allowance from 4 Apr 2023 to 3 Apr 2028
 ✓ Free for travel, display and rest, 9 Sep 2027 to 12 Jul 2028
 ▶ esc As asked               14 Sep 2027 to 9 Jan 2028, 118 days at 60 lux
     s Longest   79 days      14 Sep 2027 to 1 Dec 2027, 79 days at 60 lux
     d Brightest 40 lux       14 Sep 2027 to 9 Jan 2028, 118 days at 40 lux
     l Earliest  9 Jul 2030   9 Jul 2030 to 3 Nov 2030, 118 days at 60 lux

a approve  r related  o rotate  x decline  h history  c calendar  ? keys  q quit
```

The queue of requests is at the top, and the chart below it is for the one that's selected. Each bar is the light in the rolling period that ends on that date: blue for what's been shown or booked, yellow for this request, and red where it goes over. The dots are the light that's left.

A showing *fits* if it keeps within the allowance, the object is free for its travel, display and rest, and it needn't have left already. R-01 is 15,000 lux-hours over, so give it a shorter run:

1. Press `s` to try the longest showing that fits, which closes on 1 Dec 2027. The screen now says "360 lux-hours left".
2. Press `a`. The program asks "Approve R-01?". If that would crowd out any waiting requests, it names them here.
3. Press `y`. The decision is saved, and tmp/museum has its conditions in conditions/R-01.txt and its dates in calendar.txt.
4. Press `v` to read the conditions, `Esc` to go back, and `q` to quit.

The showing is now *held*, which means that its light and its dates count against every other request. Offering a related object holds that object in the same way, while a waiting or declined request holds nothing. You can undo a held showing up to the day that its object leaves, and a decline at any time.

| Key | What it does |
|-|-|
| `↑` `↓` | Choose a request |
| `s` `d` `l` | Try the shorter, dimmer or later showing. A later one has at least as many open days, which are days with any hours |
| `←` `→`, `[` `]`, `-` `+` | Move the start or the close by a week, or the brightness by 5 lux. The three offers follow, so a showing can give up a little of each |
| `r` | Try a related object |
| `o` | Propose a rotation of related objects |
| `Esc` | Go back |
| `a` `x` `u` | Approve or offer, decline, or undo. Each asks for a `y` |
| `e` | Give a held showing a new close. It asks for a `y` too |
| `h` `v` `c` | See the object's history, the conditions or the calendar. The arrows scroll them |
| `R` `?` `q` | Reload the files, list the keys, or quit |

## The files that you keep

A collection is a folder with three CSV files in UTF-8, as in [example/](example). They need all of these columns, and may have others.

| File | What it lists | Columns |
|-|-|-|
| objects.csv | The objects | `id`, `title`, `medium`, `group`, `allowance` (lux-hours), `years` (of the rolling period), `rest_days` (after each showing) |
| showings.csv | Past displays and future commitments | `object`, `venue`, `opens`, `closes`, `lux`, `hours`, `travel_days` (each way) |
| requests.csv | The requests | `id`, and the columns of showings.csv |

Objects are related if they have the same `group`. Dates are written 2027-09-14, and the closing day is on display. `hours` is the whole hours of light a day, rounded up, such as `8`, `Tue-Sun 7` or `Tue-Thu 7; Fri 10; Sat-Sun 7`. A day that isn't named is dark. If a file has a mistake, nothing is loaded, and the program names the file and the line.

Editing these files never changes a decision. If you edit a decided request, the queue marks it "changed!" and shows both sets of terms, unless it now asks for exactly what's held. To have the new ones judged, undo the decision or give the request a new id. If your edits put a held showing over the allowance or into a clash, the queue marks it "check!".

Whenever the program reads the files, it warns of rows in showings.csv that overlap or go over an allowance, and of requests marked "check!", unless they're in the past. Warnings stop nothing, and go at the next key.

## The files that the program writes

decisions.csv is the record of what you've decided. An approval goes on counting from there after the showing is over, so keep that file, and don't copy its rows to showings.csv.

calendar.txt and each held request's file in conditions/ are rewritten at every start, reload and decision, so your edits to them are lost. You can keep other files in conditions/. If one has a waiting request's name, you'll have to move it before you approve that request.

The conditions also guard against a lost or older decisions.csv. If they promise a showing that it doesn't hold, or holds on other terms, the program names the request and refuses to start, reload, decide or undo. Restore decisions.csv, or delete those conditions to accept what it holds.

## Rotations

If a run is too long for one object, `o` divides it into two to four turns, each with a different object of the group. Every turn lasts at least seven days, and all but the last are whole weeks. Each has its own travel and rest, and is charged to its own object. The proposal keeps the dates and brightness on the screen, and includes the object on the screen. This is R-04's:

```text
 Rotation, 4 Mar 2028 to 27 Aug 2028, 177 days at 75 lux              lux-hours
 ▶ 1 T-210 Wedding Kimono    4 Mar 2028 to 7 Apr 2028    35 days  ✓ 675 left
   2 T-211 Summer Robe       8 Apr 2028 to 27 Aug 2028  142 days  ✓ 18,450 left
```

| Key | What it does in a rotation |
|-|-|
| `1` to `4` | Choose a turn, for the chart and the history. This also works once it's approved |
| `[` `]` | Move that turn's close by a week, and the next turn's opening with it |
| `r` | Put in another object of the group. If it has a turn already, the two trade places |
| `Esc` | Go back to the terms that you had |
| `a` | Approve all the turns as one decision, if they all fit |

The queue then says "rotation", and `u` undoes all the turns, up to the day that the first object leaves.

## A new close

To keep a held showing up longer or take it down early, edit `closes` in its row of requests.csv, and press `e`. That works even if the object has left. The program reloads the files, and asks first, with both closes, the light in all, and any requests that would be crowded out. Only the close moves, and the travel back and the rest follow it. In a rotation, only the last turn changes. The decision takes today's date, and is no longer marked "changed!".

It says why not, and saves nothing, in these cases:
- The row is gone, or has the close that's held.
- The row's other terms are neither all as they were at the decision, nor all as they're held.
- The old close or the new one is before today.
- The new close is before the opening, or leaves a rotation's last turn under seven days.
- A later close would add light beyond the allowance, or its days, travel or rest would overlap another showing.
- The row or the decision has changed in the files since the question.

## Limits

**What it can't do**
- Two machines sharing a network folder are untried, and the lock may not keep them apart. Curators on one machine can work at the same time.
- `e` takes the row's close as a date, so it can cut short a showing that was approved for later.
- A rotation can't be closed before its last turn, which stays charged.
- A declined request's object has to stay in objects.csv.
- decisions.csv can't be a link.
- Long ids are cut short in the queue. A request's id also has to fit in a file's name, which is 251 plain letters or about 27 Chinese ones.
- Dates run from 1800 to 2999, brightness from 1 to 200,000 lux, periods from 1 to 100 years, allowances to a trillion lux-hours, and travel and rest to 36,600 days.

**What it can't notice**
- It trusts your files and the date. Light that's missing from showings.csv isn't counted, and an earlier `--today` lets you undo a showing that has begun, which gives back its light.
- CSV reads everything between two quote marks as one cell, so don't use `"` as a ditto mark. Bare ones are refused, but a stray one with words after it, such as `"Gallery 4`, can hide rows.
- An older decisions.csv is noticed only by the conditions. So it passes if they're missing, were restored along with it, or have lost their title, their "Request" line or the term that differs. It also passes if it brings back a showing that you had undone, or differs only in something else, such as a venue, a decision's date or a decline.
- A decision from before decisions.csv had its `asked_` columns is never marked "changed!".

## What's proved

The compiler proves these for any collection, taking the files as they were read and today's date on trust. The proofs stop at the values that the screen is drawn from, and at the calls to the disk.

- **No decision overspends an object's light.** It never adds light to a rolling period and leaves it over the allowance. Past displays, commitments and held showings all count alike.
- **No decision makes an object needed twice on one day,** whether for travel, display or rest.
- **Light from before today is never given back,** by an undo or by a new close.
- **What fits can be approved.** You're asked about the showing or the turns on the screen exactly when they fit. The rules accept them exactly when they fit, the request is waiting, and each object is the requested one or a related one.
- **The longest, brightest and earliest are exact,** and are never left over from other terms or files. Each fits, nothing longer or brighter does, and no earlier start from the requested one fits with as many open days. If one is missing, nothing would do.
- **An offer changes one term, and gives up no more than it has to.** Neither an offer nor adjusted terms are longer, brighter or earlier than the request, and they keep its hours and travel.
- **A rotation has exactly one object on display on every day,** however you adjust it. If any rotation fits with the object and terms on the screen, the proposal is one with the fewest turns. Its turns are held and undone together.
- **A new close changes nothing else that's held.** You're asked about one, and the rules accept it, exactly when none of the reasons above applies.
- **The queue leaves nothing out, and its marks are exact.** Every request and every held showing has a row. It says "fits", "check!" and "changed!" exactly when they apply. The searches behind the warnings about light and "check!" are exact too.
- **A save makes just the one change,** and keeps the rules on light and dates against the files as they were read for that save. You're told that it's made only after a durable write. Nothing is written or removed until the check of the conditions has passed, though what that check finds is only tested.

Some things are checked as the program runs, and the proofs say nothing about a step that fails such a check. They include overflow, indexes, the ranges of numbers and dates, that a named object exists, that the chosen offer has a showing, that a new close is for a held showing, and that a decision has one showing or a rotation's turns. Each save also checks that its own text would load again.

## What's only tested

- **The screen** is tested by pressing keys and reading it back. That covers the chart, the figures for light, the queue's other columns, the reasons for a refusal, that failures and warnings are shown, and what each warning names.
- **Reading the files** is tested, with the line that each mistake is reported at. So are today's date and which objects count as related.
- **That a save succeeds and lasts** is tested with simulated kills, power cuts, disk errors and curators working at once, for rotations and new closes too.
- **The conditions and the calendar** are compared with a plain list, through generated decisions and edits by hand. Tests also show that lost showings and other terms are noticed, that your own files are left alone, and that "changed!" survives a restart.
- **The number and length of a rotation's turns,** and the choice among those with the fewest, are compared with a list of every rotation.
- **Crowded-out requests and overlapping commitments** are compared with slower ways of finding them.
- **Speed** is measured by the scripts in test/. With 20,000 objects, 200,000 showings and 5,000 requests, held or not, loading and saving each take under a second. A rotation for a year's run and a group of 30 takes about 0.2 s. Only the rotation's script fails if it's slow, at two seconds.

`stet prove` runs the proofs, and `stet test --scripts` runs the tests. [NOTES.md](NOTES.md) has the finer rules, and [AGENTS.md](AGENTS.md) has a map of the code.
