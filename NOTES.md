# Notes

## Open questions
None.

## Rules that must always hold
1. No approval or new close takes any rolling period over the object's allowance, counted as brightness times hours in whole numbers.
2. Light that is promised counts as fully as light that was received.
3. An object is never needed for two things on one day: its travel and rest days never overlap another showing, or that showing's travel and rest.
4. The longest showing, brightest lighting and earliest start that I'm shown do fit, and nothing longer or brighter does. A later offer never has fewer open days than the showing that it moves had from the requested start, and no earlier start would do. An open day is one with any hours.
5. A decision that I was told is saved stays saved, even if the program is killed or a colleague is deciding at the same time.
6. The conditions and the calendar say what I approved, and there are never conditions for a showing that isn't held, except as in rules 7 and 13.
7. While conditions exist for a showing that decisions.csv has lost, nothing is decided and those conditions aren't deleted. The program's own saves and undos never bring that about, even when they're cut short or made by two curators at once.
8. A request that has changed since its decision is never shown as simply decided, unless it now asks for exactly what is held, or the decision is from before the program recorded what was asked for. A rotation holds its whole run, with any one of its objects.
9. A rotation has exactly one object on display on every day of its run, and is held whole or not at all, even after a kill or a colleague's decision.
10. If any rotation with the object on the screen fits, `o` proposes one that fits, with the fewest turns.
11. A new close changes nothing else about what's held, and gives back no light from before today.
12. After a kill, a showing whose close was being changed is held with its old close or its new one, and is never lost.
13. While conditions give other terms than decisions.csv holds, nothing is decided and they aren't rewritten. The program's own saves never bring that about, even when killed or made by two curators at once.
14. A file of my own in conditions/ is never deleted or replaced, unless its name is that of a request that's already held.

## Other rules
- A period ends on the eve of its anniversary. One that starts on 29 February runs to the end of a February that has no 29th.
- Records that already put a period over its allowance are loaded as they are. Nothing may add light to such a period, but a showing that lies outside it can be approved.
- Travel and rest are dark. Rest begins the day after the object is back, and travel for one showing can't fall in the rest after another.
- A showing fits even if the gallery is closed on all of its days, since it takes no light. It can be approved, and the screen says that the gallery is closed.
- `--today` is trusted, so an earlier date lets a showing that has begun be undone, which gives back its light.
- A showing can't be approved if the object would have had to leave before today.
- An offer is never longer, brighter or earlier than the request, and keeps its hours and travel. A limit beyond the request is only reported.
- The earliest start is sought from the requested date, and only forward, even after I've moved the start. Its open days may fall on other weekdays.
- A showing on which the gallery never opens isn't put forward as an offer, though its limit is still reported. "none fits" means that nothing does, or for the earliest start, nothing with as many open days.
- A request that's still waiting holds nothing. Before an approval, the program names the waiting requests that it would crowd out.
- An offer of a related object holds that object, exactly as an approval would, until it's undone. It never lapses.
- Each turn of a rotation holds its object as an approval does, and what these notes say of an approval goes for a rotation too.
- A rotation needn't include the object that was asked for, if another is on the screen or is put in its place.
- A changeover's date is the day on which the next turn opens.
- A rotation that hasn't been approved is forgotten, as adjusted terms are, at a reload, a refused save or a move to another request.
- A rotation's rows in decisions.csv may be in any order. They're refused if they differ in their terms, or break any other rule of a rotation's turns, but not because the objects have left their group since.
- An approval or an offer can be undone up to the day that the object leaves, and a rotation, all at once, up to the day that its first object does. A request that was declined can always be put back.
- Editing or deleting a request doesn't change its decision, so a new request needs a new id. Only its closing date can be taken up, with `e`.
- A later close is refused if the added days give light to a period that ends up over the allowance, or if another showing needs the object on any day from after the old close to the end of the new rest. So one on a showing that's marked "check!" is refused only for what it adds, and if it's taken, the mark stays. An earlier close is never refused for light or dates.
- On a held showing, `e` reloads the files first, and asks nothing if that fails or finds the decision undone. The row needn't be marked "changed!": a showing that was approved shorter can be given the close that was asked for, if that fits.
- A new close is a decision, and what these notes say of saving one goes for it too. It records the row as it is then, so later edits are compared with that.
- A decision from before the program recorded what was asked for takes a new close only if the row's other terms are all as they're held.
- The note under a changed request points to `e` only if `e` would take its close, and advises an undo only if `u` would work.
- If long terms or warnings would leave the chart under three rows of bars, the queue gives up rows to it, down to one request. If there's no room for a chart at all, its legend goes too.
- Request ids that differ only in their capitals count as duplicates, within requests.csv and against decisions.csv. An id also has to fit in a file's name, which is 251 plain letters or about 27 Chinese ones.
- An approval or an offer whose request was deleted stays at the end of the queue, where it's checked and can be undone like any other. A declined one leaves the queue until its request is listed again.
- If later records put an approval or an offer over the allowance or into a clash, it stays held, and the queue marks it "check!".
- Commitments in showings.csv that overlap each other are all counted, and are pointed out unless they're over.
- The warnings of a start or a reload also follow a save and an `e`, since those read the files again. The light in a period that's over the allowance includes what's held.
- A venue is saved in decisions.csv with spaces for its line breaks, and putting one for the other doesn't change a request.
- A mistake in any file stops the whole load, and names the file and the line. No row is skipped, apart from blank ones.
- A row that closes before it opens is always a mistake, even if its request is held. It has to be mended before an undo or a restart.
- If the disk reports an error while the decisions are being made durable, a start or a reload is refused, so that nothing is shown as decided that a power cut could take back.
- The conditions and the calendar are rewritten from the files at each start, reload and decision, so edits to them are lost, unless rule 13 stops that. If one of them can't be written or removed, the program says so and goes on with the rest. The calendar begins on 1 January of this year, and runs to the last booking.
- A new close, or the undo of a held showing, is refused if conditions/ can't be cleared of that request's file, so that old conditions can't outlive it.
- A line of the conditions gives a term if it begins with that term's label, such as "Brightness". Deleting one just causes a rewrite, but a showing with neither of its travel lines has no travel, and a rotation without one of its "Turn" lines has other turns. A term that was reworded so that it can't be read counts as another.
- If the object in the conditions could be read as either of two ids, as "A 1 of 2" could be A or A 1, it's the one with that title. If neither has it any more, it's the longer id.
- A file in conditions/ that can't be read stops a decision or an undo, if its name could be a request's, since it may have a lost showing or other terms. So does a conditions/ that can't be listed. A start or a reload only warns, and leaves those files as they are, unless the CSV files list that request and it isn't held.
- A link that leads out of the folder isn't followed.
- A file in conditions/ counts as a request's conditions if it has that request's name, the title and the line that names the request. The conditions of an id whose capitals were changed move to the new name. Any other file is my own, including a copy under another name. So is a folder or a broken link.
- An approval that would replace a file of my own is refused at the `y`, and not before the question.
- Dates run from 1800 to 2999, brightness from 1 to 200,000 lux, periods from 1 to 100 years, allowances to a trillion lux-hours, and travel and rest to 36,600 days. These keep the sums exact.
