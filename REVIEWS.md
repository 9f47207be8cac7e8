# Reviews

## 2027-01-08, at dca68f8

There are two bugs, both in the cards of a passage that's rewritten twice. I found no fault in SPEC.md's
three exact rules or in `--at`, and no panic.

### What I tried
- 40,000 generated sessions, with moves, pastes and times that go backward, drawn plainly, with `--at` or
  with a span. A separate model agreed with all of their segments, colors, ribbons, named columns, and
  cards' counts and edits.
- Sessions built from known rewrites, cut first or written first, among moved paragraphs. All 20,000 that
  rewrite each passage just once got their cards. Another 20,000, which may rewrite one again, found the bugs.
- `--at` at the edges of its numbers and times, down to microseconds, and with 4,999 values.
- Years 1 and 9999, a byte order mark, CRLF, a line of 100 MB, a million keystrokes, a log that's cut
  short, the program's own figures as input, and saving over a log by name, link or `>>`.
- Two charts in Chromium, one of them with `--at` and `--part`.

### Bug 1: two rewrites in a row become one card that credits the wrong author
Bo replaces Ann's line, typing first. An hour later, Cy replaces Bo's. With no options, each edit has a column.

    {"time":0,"author":"Ann","op":"insert","at":0,"text":"We will merge the drafts by hand every Friday.\n"}
    {"time":60000,"author":"Bo","op":"insert","at":0,"text":"The server joins the two drafts.\n"}
    {"time":61000,"author":"Bo","op":"delete","at":33,"length":47}
    {"time":3600000,"author":"Cy","op":"delete","at":0,"length":33}
    {"time":3601000,"author":"Cy","op":"insert","at":0,"text":"The server joins both drafts as soon as a client is back.\n"}

**Right:** "Bo rewrote text from Ann" (47 out, 33 in, edits 2 to 3), and "Cy rewrote text from Bo" (33 out,
58 in, edits 4 to 5). NOTES.md says "Once half of a rewrite's new text has been deleted, whatever replaces
that is another rewrite." These two share no deleted text and no typed text, so neither has to give way. The
program gives just those cards if both authors cut first.

**It gave** one card, "Cy rewrote text from Ann and Bo" (80 out, 58 in, edits 3 to 5). Ann's text was gone an
hour before Cy came, and Bo's rewrite has no card.

It also goes wrong if it's the second author who types first:

    {"time":0,"author":"Ann","op":"insert","at":0,"text":"We will merge the drafts by hand every Friday.\n"}
    {"time":60000,"author":"Bo","op":"delete","at":0,"length":47}
    {"time":61000,"author":"Bo","op":"insert","at":0,"text":"The server joins the two drafts.\n"}
    {"time":3600000,"author":"Cy","op":"insert","at":33,"text":"The server joins both drafts as soon as a client is back.\n"}
    {"time":3601000,"author":"Cy","op":"delete","at":0,"length":33}

The same two cards are right. It gave one, "Cy and Bo rewrote text from Ann" (47 out, 91 in, edits 2 to 4).

### Bug 2: a rewrite that's written first loses its card if it's later reverted
Bo types a new line and deletes Ann's. An hour later, Ann takes back those two edits, last first, as an
editor's undo would. With no options, each edit has a column.

    {"time":0,"author":"Ann","op":"insert","at":0,"text":"We will merge the drafts by hand every Friday.\n"}
    {"time":60000,"author":"Bo","op":"insert","at":0,"text":"The server joins both drafts as soon as a client is back.\n"}
    {"time":61000,"author":"Bo","op":"delete","at":58,"length":47}
    {"time":3600000,"author":"Ann","op":"insert","at":58,"text":"We will merge the drafts by hand every Friday.\n"}
    {"time":3601000,"author":"Ann","op":"delete","at":0,"length":58}

**Right:** "Bo rewrote text from Ann" (47 out, 58 in, edits 2 to 3), and "Ann rewrote text from Bo" (58 out,
47 in, edits 4 to 5). By NOTES.md, a passage that reads the same is an undo "unless a column between them
shows it rewritten", and column 3 has Bo's line alone. The program gives those cards for this log with
`--at 1 --at 3`, and also if both authors cut first, or if Ann puts her line back above Bo's.

**It gave** no cards.

### For the owner to decide
README.md, NOTES.md or the ticket allows each of these, but they could hurt a user.

1. **Sorting a long list takes minutes.** README.md says that the search is slow "if moves gather thousands of
   cuts' spots in one place". A user might not see their session in that. This one deletes half of a list's
   lines, sorts the rest and adds new ones. Its 90,001 edits took 443 s, and 0.3 s with `--callouts 0`. With
   `n` at 5,000 it took 1.8 s. Another of 100,001 edits, which adds lines, deletes them and moves them to the
   top, took 218 s.

       import json, random
       r, n = random.Random(1), 30000
       def edit(**e): print(json.dumps({"time": 0, "author": "Ann", **e}))
       edit(op="insert", at=0, text="x" * 100 * n)
       for i in range(n): edit(op="delete", at=50 * r.randrange(2 * n - i), length=50)
       for i in range(n): edit(op="move", at=50 * r.randrange(i, n), length=50, to=50 * i)
       for i in range(n): edit(op="insert", at=50 * r.randrange(n + i), text="y" * 50)

2. **A time can name a much later version once an offline client's edits arrive.** With edits stamped 09:00,
   09:10, 09:20, 09:01 and 09:30, `--at` for 09:05 draws version 4, which has the edits of 09:10 and 09:20.
   That's the ticket's rule, but going offline is its own example, and there's no warning.
3. **More columns can take a card away,** though README.md offers them as a way to find one.
   - Bo cuts a line, Cy types two letters elsewhere, and Bo types the new line. `--at 1` gives the card, but
     naming every version doesn't, since the rewrite stands still for two columns.
   - Bo backspaces 47 characters and types 58, one a second. With `--pause 1s`, 14 columns give "47 out and
     51 in", 40 give "31 out and 31 in", and 60 give no card.
4. **Text that's put back is called a heavy rewrite if anything beside it changed.** Bo cuts a line and restores
   it, while Cy adds one letter two characters above: "Bo and Cy rewrote text from Ann". Cutting a line and
   pasting it below a short heading gets a card too, and so does pasting a document over itself with a "!" added.
5. **The wrong author is credited if the new text is moved away before a column.** Bo replaces a line and moves
   his own to the end, and Cy types where it was. With `--at 1`, the card is "Cy rewrote text from Ann". The few
   columns of `--at` make this likelier.
6. **One newline costs a rewrite its card.** Bo types a new line from the end of the line above the old one,
   and then deletes the old one. The newline between them survives, and there's no card.
7. **A log can still be lost.** `> log` empties it, which only NOTES.md said. And a file with a header line
   doesn't count as a log, so `tail -n +2 log | ribbons -o log` replaces it, and exits with 0.

## 2027-01-08, second review, at 077eb91

The code is as the first review found it. There are five more bugs: four in the cards, and a small one in
authors' names. I saw no panic and no lost data.

### What I tried
- 10,000 keystroke sessions with typos, in which up to five authors work at once or in turn. Each rewrites,
  restores, adds to or cuts a paragraph, in one of 20 ways. For half of them, I zoomed in on each card's edits.
- 60,000 short sessions built from known rewrites: of neighboring lines, or typed first and then mended and cut
  in pieces, while someone else edits in the passage. Then reverts, by hand.
- 2,000 charts with controls, markup, emoji and right-to-left text in their names, titles and text, and 600
  random sessions with spans and parts. All were well-formed XML.
- Odd JSON (duplicate keys, deep nesting, huge numbers, bad UTF-8, a leap second), and the options' extremes.
- Saving to a folder, a named pipe, a dangling link and a full device, and six saves to one file at once.
- 19 patterns of editing for speed, at 80,000 edits each, and four of them at a million.
- Two charts in Chromium: mixed scripts, and a crop of 10 characters out of five million.

### Bug 3: a rewrite of the next line takes over another author's cut, and their card
Bo replaces Ann's first line, typing first. An hour later, Cy replaces her second. It looks like bug 1, but
here nothing is rewritten twice, and both new lines survive.

    {"time":0,"author":"Ann","op":"insert","at":0,"text":"We will merge the drafts by hand every Friday.\nConflicts are settled in a meeting.\n"}
    {"time":60000,"author":"Bo","op":"insert","at":0,"text":"The server joins both drafts as soon as a client is back.\n"}
    {"time":61000,"author":"Bo","op":"delete","at":58,"length":47}
    {"time":3600000,"author":"Cy","op":"delete","at":58,"length":36}
    {"time":3601000,"author":"Cy","op":"insert","at":58,"text":"Each conflict is shown to both authors, who pick a version.\n"}

**Right:** "Bo rewrote text from Ann" (47 out, 58 in, edits 2 to 3), and "Cy rewrote text from Ann" (36 out,
60 in, edits 4 to 5). Bo's meets all of README.md's limits on typing first, and the two share no text. The
program gives both if Cy types first too. Since they touch, NOTES.md could also allow one card for both
authors (83 out, 118 in), which it gives if both cut first.

**It gave** one card, "Cy rewrote text from Ann" (83 out, 60 in, edits 3 to 5), which quotes the line that Bo
replaced. Bo is on no card.

### Bug 4: someone else's small edit costs a rewrite that's written first its card
Bo types a new line above Ann's, and deletes hers from its end, as backspacing would. After "every Friday." is
gone, Cy deletes "hand ". Bo deletes the rest.

    {"time":0,"author":"Ann","op":"insert","at":0,"text":"We will merge the drafts by hand every Friday.\nConflicts are settled in a meeting.\n"}
    {"time":60000,"author":"Bo","op":"insert","at":0,"text":"The server joins both drafts as soon as a client is back.\n"}
    {"time":61000,"author":"Bo","op":"delete","at":91,"length":14}
    {"time":62000,"author":"Cy","op":"delete","at":86,"length":5}
    {"time":63000,"author":"Bo","op":"delete","at":58,"length":28}

**Right:** "Bo rewrote text from Ann" (47 out, 58 in, edits 2 to 5). Bo cut 42 characters himself, and NOTES.md
lets him do that in any order. By README.md, other people's edits may come between, unless they move the two
texts apart or leave 24 characters there. The program gives that card if Cy deletes "the " instead.

**It gave** no cards. With a longer passage there may be one that leaves out all that Bo cut before Cy's edit.

It also gave no cards if Cy moves one word out of the middle of the old line, which leaves the two texts
touching. If Cy does that before Bo's first cut, Bo gets his card (43 out, 58 in), and that's right here too.

    {"time":0,"author":"Ann","op":"insert","at":0,"text":"We will merge the drafts by hand every Friday.\nConflicts are settled in a meeting.\n"}
    {"time":60000,"author":"Bo","op":"insert","at":0,"text":"The server joins both drafts as soon as a client is back.\n"}
    {"time":61000,"author":"Bo","op":"delete","at":91,"length":14}
    {"time":62000,"author":"Cy","op":"move","at":72,"length":4,"to":123}
    {"time":63000,"author":"Bo","op":"delete","at":58,"length":29}

### Bug 5: a rewrite and its revert both lose their cards if a neighbor was moved
Bo replaces Ann's first line, and Cy moves her second above it. An hour later, Ann puts her line back. Unlike
in bug 2, both cut first. Draw it with `--at 1 --at 4`.

    {"time":0,"author":"Ann","op":"insert","at":0,"text":"We will merge the drafts by hand every Friday.\nConflicts are settled in a meeting.\n"}
    {"time":60000,"author":"Bo","op":"delete","at":0,"length":47}
    {"time":61000,"author":"Bo","op":"insert","at":0,"text":"The server joins both drafts as soon as a client is back.\n"}
    {"time":62000,"author":"Cy","op":"move","at":58,"length":36,"to":0}
    {"time":3600000,"author":"Ann","op":"delete","at":36,"length":58}
    {"time":3601000,"author":"Ann","op":"insert","at":36,"text":"We will merge the drafts by hand every Friday.\n"}

**Right:** "Bo rewrote text from Ann" (47 out, 58 in, edits 2 to 3), and "Ann rewrote text from Bo" (58 out,
47 in, edits 5 to 6). Column 4 shows the line rewritten, so by NOTES.md it isn't an undo. The program gives
both cards from the same columns if Ann's last edit says "Monday".

**It gave** no cards.

### Bug 6: restoring a line is called a heavy rewrite if a word had been added to it
Bo adds "not " to Ann's line. An hour later, Ann pastes her original over it.

    {"time":0,"author":"Ann","op":"insert","at":0,"text":"We will merge the drafts by hand every Friday.\n"}
    {"time":60000,"author":"Bo","op":"insert","at":8,"text":"not "}
    {"time":3600000,"author":"Ann","op":"delete","at":0,"length":51}
    {"time":3601000,"author":"Ann","op":"insert","at":0,"text":"We will merge the drafts by hand every Friday.\n"}

**Right:** no cards. Columns 1 and 4 read the same, letter for letter, and neither column between them shows
the line rewritten. NOTES.md calls that an undo, and says that "no rewrite counts that cut or that typing".
The program gives no card if Bo deletes a word, or replaces one.

**It gave** "Ann rewrote text from Ann and Bo" (51 out, 47 in, edits 3 to 4).

### Bug 7: two names that look the same aren't numbered
One client writes an accent as part of its letter, and another as a combining mark.

    {"time":0,"author":"Jos\u00e9","op":"insert","at":0,"text":"We will merge the drafts by hand every Friday.\n"}
    {"time":60000,"author":"Jose\u0301","op":"delete","at":0,"length":47}
    {"time":61000,"author":"Jose\u0301","op":"insert","at":0,"text":"The server joins both drafts as soon as a client is back.\n"}

**Right:** "José #1" and "José #2". They're two authors, and NOTES.md says that names which would look the same
are numbered, as `"Ann"` and `"Ann "` are.

**It gave** "José" twice in the legend, and "José rewrote text from José". A zero-width space does the same.

### More for the owner to decide
README.md or NOTES.md allows each of these, but they could hurt a user.

8. **Clients that rewrite at the same time can get no cards, with no options.** Bo, Cy and Di each cut a line, at
   separate places, and then each types its replacement, in the same order. Every edit has a column, so each
   rewrite "stands still for two in a row". `--at 1` gives all three cards. That's item 3's rule, but it needs no
   extra columns, and it's an ordinary test of a collaborative editor.
9. **A card's numbers can suggest the wrong author.** `client-2@example.com` writes a line, and
   `client-1@example.com` replaces it. The card says "client…le.com #2 rewrote text from client…le.com #1", which
   reads as the reverse. Those are places in the legend, but the legend has the names in full, with no numbers.
10. **The starting document can lose its column to far shorter pauses, and a card with it.** Ann loads 20,000
    characters. An hour later Bo replaces a line, typing first, and then Cy makes 100 cuts of 100 characters, a
    minute apart. Neither version 1 nor the hour's pause is drawn, and Bo has no card. `--at 1` gives it.
11. **An ordinary random test can take over a minute.** Four authors made a million edits of up to 80 characters at
    random places in a document of about 2,000, and a fifth of them were moves. `--json` took 65 s, and 2 s with
    `--callouts 0`. README.md says "about two seconds, or longer with many moves".
