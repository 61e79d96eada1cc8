# Notes

## Open questions
None.

## Rules that must always hold
1. No decision takes any rolling period over the object's allowance, counted as brightness times hours in whole numbers. Light that is promised counts as fully as light that was received.
2. An object is never needed for two things on one day: its travel and rest never overlap another showing, or that showing's travel and rest.
3. The longest showing, brightest lighting and earliest start that I'm shown do fit, and nothing longer or brighter does. A later offer never has fewer open days than the showing that it moves had from the requested start, and no earlier start would do.
4. A rotation has exactly one object on display on every day of its run. If any rotation with the object on the screen fits, `o` proposes one that fits, with the fewest turns.
5. A new close changes nothing else about what's held, and gives back no light from before today.
6. A request that has changed since its decision is never shown as simply decided, unless it now asks for exactly what is held, or the decision has no record of what was asked for. A rotation holds its whole run, with any one of its objects.
7. Even if the program is killed or a colleague is deciding at the same time, a decision is saved whole or not at all, and one that I was told is saved stays saved. So a rotation has all of its turns or none, and a showing has its old close or its new one.
8. The conditions and the calendar say what I approved, and there are conditions only for showings that are held. The exception is when decisions.csv has lost a showing that has conditions, or holds other terms than they give. Then nothing is decided, and those conditions are neither deleted nor rewritten. The program's own saves and undos never bring that about, even when they're cut short or made by two curators at once.
9. A file of my own in conditions/ is never deleted or replaced, unless its name is that of a request that's already held.

## Other rules

### Light and dates
- A period ends on the eve of its anniversary. One that starts on 29 February runs to the end of a February that has no 29th.
- Records that overlap, or put a period over its allowance, are all loaded and counted. Nothing may add light to such a period, but a showing that lies outside it can be approved.
- Travel and rest are dark. Rest begins the day after the object is back.
- A showing fits even if the gallery is closed on all of its days, and the screen says that it's closed. It can be approved, and is reported as a limit, but isn't put forward as an offer.

### Offers and decisions
- There's an offer whenever such a showing would fit with the gallery open, though a later one needs an open day from the requested start too.
- A limit beyond the request is only reported. "none fits" means that nothing does, or for the earliest start, nothing with as many open days.
- The earliest start is sought from the requested date, and only forward, even after I've moved the start. Its open days may fall on other weekdays.
- An offer of a related object never lapses.
- An approval, an offer or a rotation whose request was deleted stays at the end of the queue, where it's checked and can be undone like any other. A declined one leaves the queue until its request is listed again.
- "check!" is shown in place of "changed!" if both apply. Writing the same hours another way, or putting a line break for a space, doesn't change a request.

### Rotations
- Among rotations with the fewest turns, `o` proposes the one with the most days for the object on the screen, and then its earliest opening. After that, turn by turn, it takes the object that's first in objects.csv, and the later close.
- A rotation needn't include the object that was asked for, if another is on the screen or is put in its place.
- A changeover's date is the day on which the next turn opens.
- A rotation that hasn't been approved is forgotten, as adjusted terms are, at a reload, a refused save or a move to another request.

### A new close
- A later close is judged only by what it adds: the light of the added days, and every day from after the old close to the end of the new rest. An earlier one is never refused for light or dates.
- `e` asks nothing if its reload fails or finds the decision undone. The row needn't be marked "changed!": a showing that was approved shorter can be given the close that was asked for, if that fits.
- A new close records the row as it is then, so later edits are compared with that.
- A decision with no record of what was asked for takes a new close only if the row's other terms are all as they're held.

### The screen
- The note under a changed request points to `e` only if `e` would take its close, and advises an undo only if `u` would work.
- Each warning has a line of its own, which names one object or request and counts the rest. The request is the first in the queue. An overlap is warned of until its travel and rest are over, and the other two until the showing has closed. What's held counts towards the light.
- If long terms or warnings would leave the chart under three rows of bars, the queue gives up rows to it, down to one request. If there's no room for a chart at all, its legend goes too.

### The CSV files
- No row is skipped, apart from blank ones. One that closes before it opens is a mistake.
- Each line break in a venue, a title or a medium is read and saved as one space.
- In my three files, a cell that runs over several lines and begins, spaces apart, with a comma or a line break is taken for two ditto marks. It's refused at the line where its row begins.
- Request ids that differ only in their capitals count as duplicates, within requests.csv and against decisions.csv.
- decisions.csv records what was asked for in its `asked_` columns, which older files lack.
- A rotation has a row of decisions.csv for each turn, in any order, numbered in the columns `turn` and `turns`. The file is refused, and the request named, if a row is missing, or the rows differ in their terms or break a rule of rotations. It isn't refused because the objects have left their group.
- If the disk reports an error while the decisions are being made durable, a start or a reload is refused, so that nothing is shown as decided that a power cut could take back.

### The conditions and the calendar
- If one of them can't be written or removed, the program says so and goes on with the rest. But a new close, or the undo of a held showing, is refused if its old conditions can't be removed.
- The calendar begins on 1 January of this year, and runs to the last booking.
- A file in conditions/ counts as a request's conditions if it has that request's name, the title and the line that names the request. The conditions of an id whose capitals were changed move to the new name. Any other file is my own, including a copy under another name. So is a folder or a broken link.
- An approval, an offer or a rotation that would replace a file of my own is refused at the `y`. Declining that request and putting it back still work.
- The terms of the conditions are the object, display dates, travel, brightness, hours and turns. A line gives one if it begins with that term's label, such as "Brightness". While the table has just the terms that are held, a sentence beside it is only a note.
- Any other edit, or a change to objects.csv, just causes a rewrite. So does deleting a term's line, but a showing with neither of its travel lines has no travel, and a rotation without one of its "Turn" lines has other turns. A term that was reworded so that it can't be read counts as another.
- If the object in the conditions could be read as either of two ids, as "A 1 of 2" could be A or A 1, it's the one with that title. If neither has it any more, it's the longer id.
- A file in conditions/ that can't be read stops a decision or an undo, if its name could be a request's. So does a conditions/ that can't be listed. A start or a reload only warns, and leaves those files as they are, unless the CSV files list that request and it isn't held.
- A link that leads out of the folder isn't followed.
