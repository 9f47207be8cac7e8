# Document History in Ribbons

This command is for developers of a collaborative editor who want to see how a test session unfolded.
You give it a log of the session's edits, and it draws the document's history as an SVG chart. The chart
shows who wrote what, which text survived or was moved, and which passages were heavily rewritten.

## Drawing a chart

From the top of this project, build the command, and then draw the example session:

    stet release -o out/ribbons
    out/ribbons examples/garden.jsonl -o out/garden.svg

Open out/garden.svg in a browser, and read it from left to right:
- Each **column** is a snapshot of the document, as tall as the document was long, and colored by author.
  Snapshots are taken at pauses and major changes, and always of the longest and final versions.
- **Ribbons** join the characters that survive from one column to the next, and cross where text was
  moved. New text fades in, and deleted text fades out.
- Heavily rewritten passages are boxed and numbered, and each is quoted on a **card** below the chart.
- The **legend** says how many of the characters that each author typed are in the final version.

## Writing a log

The document starts empty, and each line of the log is one edit, in JSON:

    {"time":"2027-01-05T09:30:00Z","author":"Ann","op":"insert","at":0,"text":"Hello, world"}
    {"time":"2027-01-05T09:31:00Z","author":"Bo","op":"delete","at":5,"length":2}
    {"time":1799141520000,"author":"Bo","op":"move","at":0,"length":5,"to":5}

That leaves "worldHello", all of it Ann's. A `time` is RFC 3339, or whole milliseconds since 1970.
Positions and lengths count Unicode code points, from 0. A move's `to` is where the text starts once
it has been moved.

Times may go backward, since it's the order of the lines that counts. But a clock that's ahead may
make false pauses, so log every edit by one clock, such as the server's.

## Options

If you name no log, the command reads standard input:

    out/ribbons --columns 6 --pause 5m --title "Garden proposal" < examples/garden.jsonl > out/brief.svg

| Option | Default | Meaning |
|-|-|-|
| `-o`, `--out FILE` | standard output | Where to save the chart |
| `--title TEXT` | Document history | Its heading |
| `--pause TIME` | 30s | The shortest silence that's a pause |
| `--major PERCENT` | 10 | How much editing is a major change, as a percentage of the longest version, or of all the editing in a span |
| `--columns N` | 14 | The most snapshots to draw, at least 2 |
| `--callouts N` | 6 | The most rewritten passages to call out |
| `--from EDIT`, `--to EDIT` | the log's ends | Zooms in on a span of edits, each end by its number or an RFC 3339 time |
| `--at EDIT` | | Draws the version after this edit, by its number or an RFC 3339 time. It may be given many times |
| `--part A-B` | | Enlarges the positions from A up to but not including B |
| `--json` | | Gives the chart's figures in its place |

The command exits with 1 for a bad log, with 2 for a bad option, an unreadable log or an output that's a
log, and with 3 if it can't write the chart. An edit that isn't in the log, an empty span or part, too
few `--columns` for a span or for `--at`, and `--at` with `--from` or `--to` are bad options. Numbers in
`--from`, `--to`, `--at` and `--part` may have commas.

## Drawing the versions that you name

Give `--at` for each moment that matters, such as when a client went offline and when it came back. A
time names the last edit in the log at or before it.

    out/ribbons examples/sync_plan.jsonl --at 6 --at 2027-01-05T09:33:02Z -o out/offline.svg

That chart has these columns, as `--json` lists them:

    {"column":6,"length":207,"why":"marked"}
    {"column":8,"length":195,"why":"marked"}
    {"column":9,"length":296,"why":"longest"}
    {"column":10,"length":286,"why":"final"}

The longest and final versions are always drawn too, and keep their labels if you name them. Pauses and
major changes add no columns, so `--major` has no effect, but a pause that follows a column is still
shown. Rewrites are looked for between all of the columns.

The values may come in any order, and a version that's named twice counts once. None is dropped to make
room. If they and the longest and final versions are more than `--columns` allows, even at its default,
the command stops, and says how many it needs.

## From a card to a close view

A card's edits run from the first that deleted its old text or typed its new text, to the last that did
either. The example's first card says "during edits 28 to 31", so zoom in on those, and ask for the
figures:

    out/ribbons examples/garden.jsonl --from 28 --to 31 --json

There's a line for each column, and then one for each card:

    {"column":27,"length":1283,"why":"span start"}
    {"column":28,"length":1141,"why":"major change"}
    ...
    {"rewrite":1,"from":28,"to":31,"out":142,"in":108,"was":{"column":27,"at":27,"length":142},"now":{"column":31,"at":27,"length":108}}

A `column` is named by the edit that it follows, and `why` is its label. `was` and `now` are the card's
boxes, which here take in the positions from 27 up to 169. Enlarge those, with a little to spare:

    out/ribbons examples/garden.jsonl --from 28 --to 31 --part 10-190 -o out/close.svg

Take the positions from the span's figures, and not the whole chart's, since edits above a passage shift
it. A span has its own columns, so its card may count less than the first one did, or be split into
several. `--major 100` leaves out most of the columns between its ends.

- **A span** includes both of its ends. Given times, it runs from the first edit in the log at or after
  `--from` to the last at or before `--to`, with every edit between. The versions before and after it
  have columns, and so do the session's longest and final ones. Gaps outside it are shaded, and aren't
  searched for rewrites. The legend, the colors and the edits' numbers are still the whole session's.
- **A part** is only a crop, and its end is cut back to the longest version's length. An arrowhead marks
  each edge where a column is cut off. Only rewrites with a box in the part are called out or counted.
  What's out of view is still in the file, and text that passes through the part between two columns shows
  as steep stripes, so a small part is clearest with a short span.

## Which rewrites are called out

A passage ends at 24 or more unchanged characters. It's heavily rewritten if at least 30 of its
characters, and at least half of them, were deleted, and at least 30 new ones took their place. One
that reads the same afterward isn't. The heaviest rewrites get the cards, going by the lesser of what
each deleted and what it added. Meaning isn't compared, so adding a paragraph and going straight on to
cut its neighbor counts too.

Only columns are compared, so a passage that's written and rewritten between two of them isn't called
out. More `--columns`, a shorter `--pause`, or an `--at` on each side of the rewrite may show it.

When authors rewrite the same passage or neighboring ones in turn, each has their own card, so long as
there's a column between their rewrites. One author's rewrites of neighboring passages may share a card.

**New text takes a passage's place** only if, at some moment between the card's two columns, some of it
stood by the old text, or by the spot where that was cut. "By" means that no stretch of 24 unchanged
characters was between them. A spot goes along with a move only if the move takes the text on both sides
of it. So what's written beside a neighbor that has been moved away doesn't count.

**If the old text is cut first,** these rules apply, so more columns can cost a card as well as find one:
- The rewrite can go on for 24 columns. After that, its card counts only a part of it, or there's none.
- It can't stand still for two columns in a row. It isn't standing still while other people edit
  elsewhere, so long as its author goes straight on from the cut to type in its place, with no edit of
  their own elsewhere in between. "Elsewhere" is 24 or more characters from what they've cut and typed there.
- Once the cut is over, it ends at the first column with as much new text as was cut.

**If the new text is typed first,** these rules apply:
- The new text is typed directly before or after the old, and the deleting reaches it. Even a space
  that's left between them can cost the card.
- The same author deletes the old text, with no edit of their own elsewhere in between. They may mend
  the new text, but typing in the old counts as elsewhere.
- The old text is in a column from before the typing, so a span has to start before that too.
- Other people's edits, pauses and any number of columns may come between. But the rewrite ends early
  if someone makes a whole rewrite beside it, once it counts as one itself.

## Known limits

Cards can be missing or mistaken:
- A rewrite that's typed first can lose its card if someone else deletes or moves a word of the old text
  during the cut. It can also lose it if they move the two texts apart, or leave 24 or more characters
  in the midst of the old or at the typist's cursor.
- Restoring a passage can get a card if a word had been added to it, or anything beside it changed.
- If an author types in parts, with a column between, and then deletes from the start, a later part can
  be read as replacing an earlier one.
- If new text is moved away before a column shows it, its rewrite may be missed, or other text at that
  spot may be taken for it.
- Version 1 can lose its column, and a card with it. `--at 1` draws it.

Some logs can mislead you, or be lost:
- When times go backward, a time can name a much later version.
- Two encodings of one name look alike, and aren't numbered.
- A file that begins with a header line isn't protected as a log, so `--out` can replace it. Nor is a log
  protected from `> log`, since the shell empties the file before the command can look.

Some sessions are slow, or make large charts:
- Many moves are slow. 200,000 random edits, a fifth of them moves, take about 20 seconds. Halving,
  sorting and refilling a list of 30,000 lines takes over a minute. `--callouts 0` brings both under a
  second.
- A million keystrokes take about two seconds, or longer with thousands of authors, and make a chart of
  7 MB. Time and size grow with the columns, so naming 200 versions of such a log can take half a minute,
  and make 175 MB.
- Every run of text is drawn at its exact size, however thin, so edits at random places take about 1 KB
  each. Runs that are too thin to see look grainy, since each pixel shows one of them.

## What's proved, and what's tested

The proofs cover replaying the edits, and working out the columns and ribbons. Reading the log, drawing
the chart, writing `--json` and finding rewrites are only tested, apart from what's listed here.

These things are proved of the history:
- An edit is accepted just when it fits inside the document. It's stored as it was given, with its
  time, kind, place, length and text, under the one author of that name.
- Each column holds exactly the characters that replaying the edits up to it gives, and its segments
  add up to their count.
- No version has a character twice, and text that's typed again is new. Wherever a character has been
  moved, its segment and its ribbon have the author who inserted it.
- Both ends of a ribbon hold the very same characters, and each character that's in two neighboring
  columns is in exactly one ribbon between them.
- The last column is the final version, and a longest version has a column. The columns are in order,
  none is repeated, and there are no more than `--columns`.
- All of that holds with any span or `--at`, so a version has the same characters and authors in every
  chart.
- The versions just before and after a span have columns, except for the empty document before edit 1.
  Any other column outside the span is a longest or the final version.
- Each version that `--at` names has exactly one column, and any other column is a longest or the final
  version.

These are proved of the command:
- Each line that's parsed adds one edit, unless it's blank or refused. If one is refused, no chart is
  saved or printed.
- Before the chart or its figures are written, there's always a check that they aren't going to a log.
  Recognizing a log is only tested.
- Snapshots are chosen with the `--pause`, `--major` and `--columns` that you gave.
- `--from`, `--to` and `--at` pick just the edits that they name, by number or by time. A span or an edit
  that's in the log is never reported as missing, but it can still be refused for too few `--columns`.
- `--part` keeps the positions that you ask for, up to a limit, and is refused just when that leaves none.
  That the limit is the longest version's length is only tested.

These are only tested:
- **Reading.** Tests check that the log is split into lines, that each edit is what its line says, that a
  refusal gives the right line number, and that the options are parsed.
- **Choosing columns.** A slow model, which keeps every character, says which pauses and major changes can
  have a column, which label wins, which pause is shown, and how many columns a span or `--at` needs.
  Which columns win when there are too many is tested on examples.
- **Drawing.** Tests read the SVG back, and compare it with the model, with spans and parts too. They check
  where each segment, ribbon, taper and callout lands, its color, and the figures in the legend, the
  labels and the cards. They also check that a card's names are the legend's, and that its heading fits,
  though the room that text takes is only estimated. `--json` is compared with the chart on the example.
- **How it looks.** A script has Chromium draw five sessions, and checks that thin runs leave no holes,
  that columns stand out, and that a crop is exact. It's skipped if there's no `chromium`, and no other
  viewer is tested.
- **Whether cards are true.** On generated sessions, the model checks each card's counts and edits, that its
  passage reads differently, and that its new text took its old text's place. It also checks that a span's
  cards come from its own columns, and which cards a part keeps.
- **Whether any card is missing.** This is checked on generated sessions of known rewrites. Those have one passage
  that's rewritten in pieces, again and again, or among shuffled paragraphs. Others have up to five turns
  at two neighboring lines, or up to six clients that replace separate lines at once.
- **Safety.** Tests check that text from the log can't break the SVG or add markup, that `--out` doesn't
  overwrite a log that came by name, link or pipe, and that a crash while saving leaves the old chart or
  the new one.

The proofs are about runs that finish. Indexes and arithmetic that the compiler can't show to be safe
are checked at run time, and a failure there stops the program with exit code 101.

## Working on the code

Start at `run` in src/main.stet, which reads the log, traces its history and draws the chart. The search
for rewrites is laid out step by step in src/rewrites.stet. NOTES.md has the rules that a change has to
keep. To check one, run `stet prove --thorough`, and then `stet test --thorough --scripts`.
