# Notes

## Open questions
None.

## Rules that must always hold
1. Each column's segments add up to the document's exact character count at that moment.
2. A ribbon joins only the very same characters, and every character that's in two neighboring columns is in exactly one ribbon between them. Text that's deleted and typed again is new text.
3. Text keeps the author who typed it, whoever moves it.
4. The session's longest version, its final version and every version that `--at` names each have exactly one column. None is dropped for a span, or to make room.
5. A version has the same characters, authors and colors in every chart, with any span, part or `--at`.
6. A log with an edit that can't be replayed is refused, by its line number, and no chart is made of it.
7. Nothing in a log can break the SVG or put markup in it, and the chart never overwrites a log.
8. A card is true. Its counts are right, its passage reads differently afterward, and its names are written as in the legend. Its edits run from the first deletion or keystroke that it counts to the last.
9. A card's new text took its old text's place, as README.md defines that, with any span or part.
10. Unrelated work doesn't cost a rewrite its card. Text that never took the passage's place doesn't count as a heavier rewrite, an undo or an earlier draft. And within the limit of 24 columns, other people's typing and deleting elsewhere doesn't part a cut from the typing that its author went straight on to.
11. When two authors rewrite the same passage or neighboring ones in turn, with a column between, neither is credited with the other's work, and neither is left off the cards. That's so at any lengths that count as a rewrite, whether each cuts or types first, and even if the second restores the original.

## Other rules
These are the ones that neither SPEC.md nor README.md gives.

### The log and the command
- Blank lines and unknown fields are ignored, an edit may have no characters, and half of a surrogate pair is read as U+FFFD. A log with no edits is refused, and so is an empty name.
- A file is a log if its first line that isn't blank is a well-formed edit, whether or not that fits an empty document. A file that can't be read to find out isn't written to either.
- A comma in an option's number has to be where the chart would print it, so `10,00` is refused.
- A bad log is refused before a span, a part or an `--at` is compared with it, but `--at` with `--from` or `--to` is refused before the log is read. Of the `--at` values that name no edit, the message gives the first, as it was written.

### Columns
- A pause is a silence of `--pause` or more, both since the previous edit and since the next author's own last edit. Its column shows the version before it.
- A major change is rounded up, and counts what's inserted, deleted or moved since the last version that could have a column, or the span's start. If one edit does that much, the version before it can have a column too.
- If more versions could have a column than `--columns` allows, they're spread over the amount of editing, and longer pauses are preferred.
- Of equally long versions, the last is the longest, even if `--at` names an earlier one.
- Either of `--from` and `--to` makes a span, even if it takes in the whole log.
- The labels "longest" and "final" beat a span's and "marked", which beat the others. A pause that one of them hides is shown on a line of its own, but not in `--json`.

### The drawing
- Columns are evenly spaced, whatever the time between them. Times are shown in UTC.
- Authors are told apart by their exact names, and get colors in the order of their first edits. The first 372 colors differ, and then they repeat.
- A long name is shortened in the middle. Names that would then be the same are numbered by their places in the legend, as in `Ann #2`.
- Where segments or ribbons under a pixel high stack up to two pixels or more, they leave no holes. Such ribbons have a wash behind them, in their main author's color, which covers gaps of under a pixel and is fainter where more of the text was replaced.
- A card credits whoever typed the new text. It names one or two authors on each side, and of any more, just the main one. A long heading takes more lines, and no name is split.
- A callout's badge stays in the plot, and past a few dozen in one gap, badges overlap. With `--part`, a box stops at the plot's edge, or isn't drawn if it's wholly outside, but the card and `--json` still give all of the passage.

### Rewrites
- Unchanged characters are those in both of a card's columns, even if they were moved. So a move can join two short stretches into one of 24, which a typo or another passage's old text doesn't break.
- Text that's typed at a cut's spot goes below it. When text is moved exactly onto a spot, the spot stays with whichever neighbor a later edit typed, on a tie with the one above, and at the document's start or end with its only neighbor. Typing on the other side gets no card.
- If moves part a rewrite from the unchanged text on both sides, its new text is what's at the cut's spot in the later column.
- A rewrite that's typed first may delete the old text in any order, and spare stretches of under 24 characters. Its cuts have to reach the new text, on each side that has any, before 30 more characters are typed. If a column falls inside it, its boxes take in all that its author cut and typed at that place between their two columns, but not what others did beside it.
- Any other rewrite starts with a cut and ends with typing, and new text that a column shows beside more than three quarters of the old doesn't count as replacing it.
- A rewrite that's cut first only waits for other people if one author cuts 30 of its characters and types 30. It stops waiting once it has 30 out and 30 in, and either has as much new text as was cut, or 30 more are still to be cut. Those are another rewrite, and the typing of the one and the cut of the other don't make a third that's typed first, unless its card takes in all of both.
- Mending the new text isn't an edit elsewhere, and nor is an edit of no characters.
- A rewrite is over once half of its new text has been deleted, or once it's done and someone else has made one beside it. What comes next there is another rewrite, whoever makes it, and whether it's cut or typed first.
- Rewrites that touch, and follow each other closely, may share a card if the same people typed them. Those of different authors share one only if no pair of columns shows them apart.
- No character is called out twice, so of two rewrites that share text, the heavier is kept. But one that's found only by its cut's spot gives way to any other. And one that's typed first beats one that only borrows its cut or its typing, unless that began with an earlier cut, or goes beyond its columns and is over twice as heavy.
- A passage that reads the same in two columns, letter for letter, is an undo, unless a column between them shows it rewritten. The restored text belongs to whoever put it back, and no rewrite counts that cut or that typing.
- A rewrite that crosses either end of a span counts as far as it's inside.
