#!/usr/bin/env python3
"""Runs the built program on long and odd sessions, and reads its charts with an XML parser."""
import json
import os
import random
import re
import subprocess
import xml.etree.ElementTree as ET

SVG = "{http://www.w3.org/2000/svg}"


def write_log(edits):
    """Returns the document's length after each edit."""
    lengths = [0]
    with open("log", "w") as log:
        for index, edit in enumerate(edits):
            growth = {"insert": len(edit.get("text", "")), "delete": -edit.get("length", 0), "move": 0}
            lengths.append(lengths[-1] + growth[edit["op"]])
            print(json.dumps({"time": index * 100, "author": "Ann", **edit}), file=log)
    return lengths


def check(edits, *options):
    """Checks the columns against the document's length after each edit."""
    lengths = write_log(edits)
    subprocess.run([os.environ["PROGRAM"], "log", "-o", "chart.svg", *options], check=True)
    chart = ET.parse("chart.svg")
    drawn = {
        int(group.get("id").split("-")[-1]): sum(int(rect.get("height")) for rect in group)
        for group in chart.iter(SVG + "g")
        if group.get("class") == "column"
    }
    assert all(total == lengths[version] for version, total in drawn.items())
    assert max(drawn) == len(lengths) - 1
    assert max(drawn.values()) == max(lengths)
    check_flows(chart, list(drawn.values()))

    # The longest column fills the plot's 460 pixels, however small its characters are.
    [scale] = re.findall(r"scale\(1 (\S+)\)", "".join(g.get("transform", "") for g in chart.iter(SVG + "g")))
    assert abs(float(scale) * max(*lengths, 1) - 460) < 0.01


def check_flows(chart, lengths):
    """Checks that the ribbons and tapers between two columns cover each of them exactly once."""
    flows = [group for group in chart.iter(SVG + "g") if group.get("class") == "flow"]
    assert len(flows) == len(lengths) - 1
    for index, flow in enumerate(flows):
        outlines = [[int(n) for n in re.findall(r"\d+", shape.get("d"))] for shape in flow]
        for length, top, bottom in [(lengths[index], 1, 14), (lengths[index + 1], 7, 8)]:
            spans = sorted((it[top], it[bottom]) for it in outlines if it[top] != it[bottom])
            assert [start for start, _ in spans] + [length] == [0] + [end for _, end in spans]


def session(count, authors, jump_chance, move_chance=0.001):
    """Yields keystrokes at a cursor that sometimes jumps, and passes to another author."""
    rng = random.Random(1)
    length = at = author = 0
    for _ in range(count):
        if rng.random() < jump_chance:
            at, author = rng.randint(0, length), rng.randrange(authors)
        kind = rng.random()
        if kind < move_chance:
            size = rng.randint(0, length - at)
            edit = {"op": "move", "at": at, "length": size, "to": rng.randint(0, length - size)}
        elif kind < 0.2 and at > 0:
            at, length = at - 1, length - 1
            edit = {"op": "delete", "at": at, "length": 1}
        else:
            edit = {"op": "insert", "at": at, "text": rng.choice("aé日😀 ")}
            at, length = at + 1, length + 1
        yield {"author": f"client {author}", **edit}


check(session(1_000_000, authors=12, jump_chance=0.003))
check(session(30_000, authors=500, jump_chance=1))
check(session(2_000, authors=3, jump_chance=0.1), "--pause", "1ms", "--columns", "5000")

# Far more callouts than their badges have room for.
replacements = [
    edit
    for at in range(0, 600_000, 60)
    for edit in [{"op": "delete", "at": at, "length": 30}, {"op": "insert", "at": at, "text": "y" * 30}]
]
check([{"op": "insert", "at": 0, "text": "x" * 600_000}, *replacements], "--major", "100", "--callouts", "10000")
assert open("chart.svg", encoding="utf-8").read().count(" rewrote ") == 10_000


def figures(*options):
    """Returns the columns and the cards."""
    printed = subprocess.run([os.environ["PROGRAM"], "log", "--json", *options], check=True, capture_output=True)
    lines = [json.loads(line) for line in printed.stdout.splitlines()]
    return [it for it in lines if "column" in it], [it for it in lines if "rewrite" in it]


_, cards = figures("--major", "100", "--callouts", "10000")
assert [(it["from"], it["to"]) for it in cards] == [(n, n + 1) for n in range(2, 20_002, 2)]


def rewrite_among_a_million():
    """Bo rewrites 50 characters in edits 600,001 to 600,110, and Ann types above and below them."""
    for at in range(600_000):
        yield {"op": "insert", "at": at, "text": "x"}
    for at in reversed(range(200_000, 200_050)):
        yield {"author": "Bo", "op": "delete", "at": at, "length": 1}
    for at in range(200_000, 200_060):
        yield {"author": "Bo", "op": "insert", "at": at, "text": "y"}
    for at in range(399_890):
        yield {"op": "insert", "at": at, "text": "x"}


# README.md's way from a card to a close view of its passage.
lengths = write_log(rewrite_among_a_million())
_, [card] = figures("--major", "7")
assert (card["from"], card["to"], card["out"], card["in"]) == (600_001, 600_110, 50, 60)
span = ["--from", f"{card['from']:,}", "--to", f"{card['to']:,}", "--major", "50"]
columns, [card] = figures(*span)
assert [it["column"] for it in columns] == [600_000, 600_055, 600_110, 1_000_000]
assert all(it["length"] == lengths[it["column"]] for it in columns)
assert card["was"] == {"column": 600_000, "at": 200_000, "length": 50}
subprocess.run([os.environ["PROGRAM"], "log", "-o", "chart.svg", *span, "--part", "199,950-200,110"], check=True)
boxes = [it for it in ET.parse("chart.svg").iter(SVG + "rect") if it.get("rx") == "2"]
assert [round(float(it.get("height"))) for it in boxes] == [round(2 + n * 460 / 160) for n in (50, card["now"]["length"])]

# Fifty named versions, out of order. The time is edit 600,110's.
named = [*range(600_000, 0, -12_500), 900_000]
columns, [card] = figures("--columns", "51", "--at", "1970-01-01T16:40:10.9Z", *(f"--at={n:,}" for n in named))
assert [it["column"] for it in columns] == sorted([*named, 600_110, 1_000_000])
assert all(it["length"] == lengths[it["column"]] for it in columns)
assert (card["from"], card["to"], card["out"], card["in"]) == (600_001, 600_110, 50, 60)


def moves_in_a_long_rewrite():
    """A cut line's neighbor is moved below Cy's summary, and 150,000 edits are made in the line's place."""
    yield {"op": "insert", "at": 0, "text": "x" * 300}
    yield {"op": "delete", "at": 100, "length": 50}
    yield {"op": "move", "at": 100, "length": 50, "to": 0}
    yield {"author": "Cy", "op": "insert", "at": 0, "text": "s" * 70}
    for edit in session(150_000, authors=12, jump_chance=0.003, move_chance=0.05):
        yield {key: value + 220 if key in ("at", "to") else value for key, value in edit.items()}


# The summary has to be ruled out after each of thousands of moves, which mustn't take a pass over the new text each.
write_log(moves_in_a_long_rewrite())
_, [card] = figures("--from", "2")
assert (card["from"], card["out"], card["now"]["at"]) == (2, 50, 220)

# Five thousand clients each cut a line, and then each types its replacement.
cuts = [{"author": f"client {i}", "op": "delete", "at": 40 * i, "length": 40} for i in range(5_000)]
typings = [{"author": f"client {i}", "op": "insert", "at": 80 * i, "text": "y" * 40} for i in range(5_000)]
write_log([{"op": "insert", "at": 0, "text": "x" * 400_000}, *cuts, *typings])
_, cards = figures("--from", "2", "--callouts", "10000")
assert [(it["from"], it["to"]) for it in cards] == [(n, n + 5_000) for n in range(2, 5_002)]


def revert_war(turns):
    """Bo and Ann each type their line above the other's, and delete that."""
    yield {"op": "insert", "at": 0, "text": "A" * 40}
    for author in ["Bo", "Ann"] * (turns // 2):
        yield {"author": author, "op": "insert", "at": 0, "text": author[0] * 40}
        yield {"author": author, "op": "delete", "at": 40, "length": 40}


write_log(revert_war(2_000))
_, cards = figures("--columns", "5000", "--callouts", "10000")
assert [(it["from"], it["to"]) for it in cards] == [(n, n + 1) for n in range(2, 4_002, 2)]

# A document that's always empty, and then a rewrite in which all the text is hostile to XML.
check([{"op": "insert", "at": 0, "text": ""}])
hostile = "]]></text><a b='&\"\x00\x1b\ufffe\uffff\u202e" * 3
typing = {"op": "insert", "at": 0, "text": hostile, "author": hostile}
retyping = {**typing, "text": hostile + "!"}
check([typing, {"op": "delete", "at": 0, "length": len(hostile)}, retyping], "--title", "<&\x1b")
assert "rewrote" in open("chart.svg", encoding="utf-8").read()
