# Document History in Ribbons

Replays a log of edits to a shared document, and draws its history as an SVG. Each column is a
snapshot, as tall as the document was long, and colored by author. Ribbons join the characters that
survive from one column to the next, and cross where text was moved. New text fades in, and deleted
text fades out. Heavily rewritten passages are boxed, numbered and quoted below the chart.

## Running it

    stet release -o out/ribbons
    out/ribbons examples/garden.jsonl -o out/garden.svg
    out/ribbons --columns 6 --pause 5m --title "Garden proposal" < examples/garden.jsonl > out/brief.svg

| Option | Default | Meaning |
|-|-|-|
| `-o`, `--out FILE` | standard output | Where to save the chart |
| `--title TEXT` | Document history | Its heading |
| `--pause TIME` | 30s | The shortest silence that's a pause |
| `--major PERCENT` | 10 | How much editing is a major change, as a percentage of the longest version |
| `--columns N` | 14 | The most snapshots to draw, at least 2 |
| `--callouts N` | 6 | The most rewritten passages to call out |

It exits with 1 for a bad log, 2 for a bad option or an unreadable file, and 3 if it can't write the
chart.

## The log

The document starts empty, and each line is one edit, in JSON:

    {"time":"2027-01-05T09:30:00Z","author":"Ann","op":"insert","at":0,"text":"Hello, world"}
    {"time":"2027-01-05T09:31:00Z","author":"Bo","op":"delete","at":5,"length":2}
    {"time":1799141520000,"author":"Bo","op":"move","at":0,"length":5,"to":5}

That leaves "worldHello", all of it Ann's. A `time` is RFC 3339, or whole milliseconds since 1970.
Positions and lengths count Unicode code points, from 0. A move's `to` is where the text starts once
it has been moved.

A million keystrokes take about two seconds, and make a chart of 6 MB. Every run of text is drawn,
however thin, so edits at random places make far larger ones: about 600 bytes for each edit.

## What's proved, and what's tested

Proved, for any log once it has been read:
- Each column holds exactly the characters that replaying the edits up to it gives, and its segments
  add up to their count.
- Every character in a segment or a ribbon has that segment's or ribbon's author, wherever it has
  been moved.
- Both ends of a ribbon hold the very same characters, and no two insertions share a character.
- The final version and a longest version are among the columns.
- Every edit that's replayed fits inside the document.

Only tested:
- Reading the log's lines and names, and turning columns and ribbons into SVG. The tests read the
  SVG back, and compare it with a model that keeps every character.
- That a bad line stops the run, with its number and no chart.
- That no surviving character is left without a ribbon.
- Which pauses and major changes get a column, and which passages count as rewritten.
- That text from the log can't break the SVG, and that `--out` never overwrites the log.
