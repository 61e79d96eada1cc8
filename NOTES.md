# Notes

## Open questions
- **Is "earliest start" allowed to be before the date that was asked for?** The spec offers "later" showings, so the search begins at the requested date and only goes forward.
- **What if the records already put a period over its allowance?** They are loaded as they are, since the light has been received or promised. Nothing may add light to such a period, but a showing that lies outside it can be approved.
- **May travel for one showing fall in the rest after another?** The safer reading is taken: it may not.
- **Does an offer of a related object hold that object?** It does, exactly as an approval would, until it's withdrawn. Otherwise the same light could be promised twice.

## Rules that must always hold
1. No approval takes any rolling period over the object's allowance, counted as brightness times hours in whole numbers.
2. Light that is promised counts as fully as light that was received.
3. An object is never needed for two things on one day: its travel and rest days never overlap another showing, or that showing's travel and rest.
4. The longest showing, brightest lighting and earliest start that I'm shown do fit, and nothing longer, brighter or earlier does.
5. A decision that I was told is saved stays saved, even if the program is killed or a colleague is deciding at the same time.
6. The conditions and the calendar say what I approved, and there are never conditions for a showing that isn't held.
