# Notes

## Open questions
None.

## Rules that must always hold
1. Each column's segments add up to the document's exact character count at that moment.
2. A ribbon joins only the very same characters. Text that's deleted and typed again is new text.
3. Every character that's in two neighboring columns is in exactly one ribbon between them.
4. Text keeps the author who typed it, whoever moves it.
5. The session's longest version and its final version are always among the snapshots, inside a span or outside, and whether or not `--at` names them.
6. A log with an edit that can't be replayed is refused, by its line number, and no chart is made of it.
7. Nothing in a log can break the SVG or put markup in it, and the chart never overwrites a log.
8. A callout's counts are true, and its passage really reads differently afterward.
9. Zooming never changes history. A version has the same characters, authors and colors in every chart.
10. A card's edits take in every deletion and keystroke that it counts, and its first and last are among those.
11. A card's new text took its old text's place, with any span or part. At some moment between its two columns, some of it stood by the old text or by a spot where that was cut, with no stretch of 24 unchanged characters between them.
12. Text that never took a passage's place doesn't cost the real rewrite its card, as a heavier rewrite, an undo or an earlier draft.
13. Every version that `--at` names has exactly one column, and none is dropped to make room.
14. A named version has the same characters, authors and colors as in any other chart.
15. Within the limit of 24 columns, other people's typing and deleting elsewhere doesn't cost an author the card for a passage that they cut and went straight on to replace.
16. When two authors rewrite the same passage or neighboring ones in turn, with a column between, neither is credited with the other's work, and neither is left off the cards. That's so at any lengths that count as a rewrite, whether each cuts or types first, and even if the second restores the original.
17. Each name on a card is written just as it is in the legend.

## Other rules
- A log is JSON Lines, with one edit on each line.
- A character is a Unicode code point, so "😀" is one.
- A move's `to` is where the text starts once the move is done, so a move can't land inside itself.
- Times may go backward, and the order of the lines is the order of the edits. A clock that's ahead may make false pauses.
- Blank lines and unknown fields are ignored. An edit of no characters is allowed. A log with no edits is refused.
- A file is a log if its first line that isn't blank is a well-formed edit, whether or not that fits an empty document. The chart isn't written to one, or to a file that can't be read to find out. With `> log`, the shell empties the file before the program can look.
- Half of a surrogate pair, such as `\ud83d`, is read as the one character U+FFFD.
- Authors are told apart by their exact names, which can't be empty. They get colors in the order of their first edits. The first 372 differ, and then they repeat.
- A long name is shortened in the middle. Names that would then look the same are numbered by their places in the legend, as in `Ann #2`.
- A card names one or two authors on each side, and of any more, just the main one. A heading that's too long for its card takes more lines, and no name is split.
- The legend says how many of the characters that each author typed are in the final version.
- A pause is a silence of `--pause` or more, both since the previous edit and since the next author's own last edit. So a clock that's ahead doesn't make a pause of each change of author. The snapshot is of the version before the pause.
- A column that's labeled as the longest version, an end of the span or "marked" also shows any pause that follows it, on a line of its own. In `--json`, its `why` is just the label.
- A major change is `--major` percent of the longest version, or of all the editing in a span, rounded up. It's inserted, deleted or moved since the last version that could have a column, or the span's start. If one edit does that much, the version before it can have a column too.
- If more versions could have a column than `--columns` allows, they're spread over the amount of editing, and longer pauses are preferred.
- Of equally long versions, the last is the longest.
- Columns are evenly spaced, whatever the time between them. Times are shown in UTC.
- Every segment and ribbon is drawn at its exact size, however thin. Where those under a pixel high stack up to two pixels or more, each pixel shows just one of them, so columns are solid and ribbons have no holes.
- Such ribbons have a wash behind them, in their main author's color. It also covers gaps of under a pixel between them, and is fainter where more of the text was replaced.
- A passage ends at 24 or more unchanged characters. It's heavily rewritten if at least 30 of its characters, and at least half of them, were deleted, and at least 30 new ones took their place.
- A cut's spot goes along with a move only if the move takes the text on both sides of it. Text that's typed at a spot goes below it.
- When text is moved exactly onto a cut's spot, the spot stays with whichever neighbor a later edit typed, so it keeps to any text that replaced the cut. On a tie it stays with the one above, and at the document's start or end, with its only neighbor. Typing on the other side gets no card.
- Unchanged characters are those in both of a card's columns, even if they were moved. So a move can join two short stretches into one of 24, which a typo or another passage's old text doesn't break.
- If moves part a rewrite from the unchanged text on both sides, its new text is what's at the cut's spot in the later column. It gives way to any other rewrite that shares text with it, however light.
- A passage that's written and rewritten between two columns isn't called out.
- It's a rewrite when an author types new text directly before or after the old, and goes straight on to delete the old, with no edit of their own elsewhere in between. Other people's edits, pauses and any number of snapshots may come between. The old text has to be in a column from before the typing.
- Mending the new text isn't an edit elsewhere, and nor is an edit of no characters. The old text may be deleted in any order, and stretches of under 24 characters may be spared. The cuts have to reach the new text, on each side that has any, before 30 more characters are typed.
- If a column falls inside such a rewrite, its boxes take in all that its author cut and typed at that place between their two columns, but not what others did beside it.
- No character is called out twice. If two rewrites share text, the heavier is kept. But one that's written first also beats one that only borrows its cut or its typing, unless that began with an earlier cut, or goes beyond its columns and is over twice as heavy.
- Otherwise, new text that a snapshot shows beside more than three quarters of the old doesn't count as replacing it.
- Any other rewrite starts with a cut and ends with typing. It can go on for 24 columns, unless it stands still for two in a row. Once the cut is over, it ends at the first column with as much new text as was cut. Rewrites that touch, and follow each other that closely, are called out as one if the same people typed them. Those of different authors have a card each, even if both cut first, unless no pair of columns shows them apart.
- When an author cuts text and goes straight on to type in its place, with no edit of their own elsewhere in between, the rewrite isn't standing still while other people edit elsewhere. That author has to cut 30 of its characters and type 30. An edit is elsewhere if it's 24 or more characters from what they've cut and typed there.
- Other people's edits don't keep a rewrite going once it has 30 characters out and 30 in, and either has as much new text as was cut, or 30 more are still to be cut. Those are another rewrite. The typing of the one and the cut of the other don't make a rewrite that's written first, unless its card takes in all of both.
- Once an author's rewrite is done, and someone else has made one beside it, what they do there next is no part of the first. It may still share its card, if the two touch.
- Once half of a rewrite's new text has been deleted, whatever replaces that is another rewrite, whoever makes it, and whether it's cut or typed first.
- A passage that reads the same in two columns, letter for letter, is an undo, unless a column between them shows it rewritten. The restored text belongs to whoever put it back, and no rewrite counts that cut or that typing.
- A callout's badge stays in the plot. The gap between two columns has room for a few dozen, and after that they overlap.
- The heaviest rewrites are those where the lesser of the deleted and the added counts is largest. A callout credits the rewrite to whoever typed the new text.
- Either of `--from` and `--to` makes a span, even if it takes in the whole log. "longest" and "final" beat the span's labels, which beat the others.
- Only the columns from a span's start to its end are compared, so a rewrite that crosses either end counts as far as it's inside. But new text that's written first needs the span to start before its typing does.
- With `--at`, the columns needed are the named versions and the longest and final ones, each counted once. `--columns` doesn't rise to fit them, even if it's left at its default.
- "longest" and "final" beat "marked". A named version that only ties with a later longest one is "marked", and the later one has its column too.
- A comma in `--from`, `--to`, `--at` or `--part` has to be where the chart would print it, so `1,000` is a number and `10,00` is refused.
- A bad log is refused, with 1, before a span, a part or an `--at` is compared with it. But `--at` with `--from` or `--to` is refused, with 2, before the log is read.
- Of the `--at` values that name no edit, the message gives the first, as it was written.
- With `--part`, a column with any text above or below the part has an arrowhead at that edge. A box stops at the plot's edge, and one that's wholly outside isn't drawn. The card and `--json` still give all of the passage.
