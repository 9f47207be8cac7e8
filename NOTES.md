# Notes

## Open questions
- **What does a log look like?** SPEC.md gives no format. It's JSON Lines, with one edit on each line.
- **What is a character?** A Unicode code point, so "😀" is one. An editor that counts UTF-16 units or bytes has to convert its positions.
- **Where does a move put its text?** `to` is where the text starts once the move is done, so a move can't land inside itself.
- **What if the times go backward?** Editors' clocks disagree, so it's allowed. The order of the lines decides the order of the edits.

## Rules that must always hold
1. Each column's segments add up to the document's exact character count at that moment.
2. A ribbon joins only the very same characters. Text that's deleted and typed again is new text.
3. Every character that's in two neighboring columns is in exactly one ribbon between them.
4. Text keeps the author who typed it, whoever moves it.
5. The longest version and the final version are always among the snapshots.
6. A log with an edit that can't be replayed is refused, by its line number, and no chart is made of it.
7. Nothing in a log can break the SVG or put markup in it, and the chart never overwrites the log.
