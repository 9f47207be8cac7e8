#!/usr/bin/env python3
"""Has Chromium draw the charts of long sessions, and looks at the pixels."""
import json
import os
import random
import re
import shutil
import struct
import subprocess
import sys
import xml.etree.ElementTree as ET
import zlib

SVG = "{http://www.w3.org/2000/svg}"
PAPER = (0xFD, 0xFC, 0xF9)

if not shutil.which("chromium"):
    with open(os.environ["SKIP_FILE"], "w") as reason:
        print("there's no chromium", file=reason)
    sys.exit()


def read_png(path):
    """Returns the rows of a picture, with each pixel as its distance from the paper's color."""
    data, at, chunks = open(path, "rb").read(), 8, {}
    while at < len(data):
        size, kind = struct.unpack(">I4s", data[at : at + 8])
        chunks[kind] = chunks.get(kind, b"") + data[at + 8 : at + 8 + size]
        at += size + 12
    width, _, depth, color_type = struct.unpack(">IIBB", chunks[b"IHDR"][:10])
    assert (depth, color_type) == (8, 2)

    raw, rows, above = zlib.decompress(chunks[b"IDAT"]), [], bytes(3 + 3 * width)
    for start in range(0, len(raw), 1 + 3 * width):
        line = bytearray(3) + raw[start + 1 : start + 1 + 3 * width]
        for i in range(3, len(line)):
            a, b, c = line[i - 3], above[i], above[i - 3]
            if raw[start] == 4:
                guess = min(a, b, c, key=lambda it: abs(a + b - c - it))
            else:
                guess = (0, a, b, (a + b) // 2)[raw[start]]
            line[i] = (line[i] + guess) % 256
        rows.append([sum(PAPER) - sum(line[i : i + 3]) for i in range(3, len(line), 3)])
        above = line
    return rows


def surviving_stretches(flow, scale):
    """Joins the ribbons that are under a pixel apart, and returns the ends of each stretch."""
    outlines = [[int(n) for n in re.findall(r"\d+", it.get("d"))] for it in flow if it.get("class") == "ribbon"]
    stretches = []
    for to, to_end, start, end in sorted([it[i] * scale for i in (7, 8, 1, 14)] for it in outlines):
        near = [it for it in stretches[-99:] if 0 <= start - it["end"] < 1 and to - it["to_end"] < 1]
        stretch = near[0] if near else {"start": start, "to": to}
        if near:
            stretches.remove(stretch)
        stretches.append({**stretch, "end": end, "to_end": to_end})
    return stretches


def render(edits, *options):
    """Returns the picture, and the chart's groups."""
    with open("log", "w") as log:
        for index, edit in enumerate(edits):
            print(json.dumps({"time": index * 100, **edit}), file=log)
    subprocess.run([os.environ["PROGRAM"], "log", "-o", "chart.svg", *options], check=True)
    browser = ["chromium", "--headless", "--no-sandbox", "--disable-gpu", "--user-data-dir=profile"]
    shot = ["--window-size=1400,800", "--screenshot=chart.png", "chart.svg"]
    subprocess.run(browser + shot, check=True, capture_output=True, timeout=300)
    return read_png("chart.png"), list(ET.parse("chart.svg").iter(SVG + "g"))


def check(name, edits):
    ink, groups = render(edits)
    [plot] = re.findall(r"translate\(0 (\d+)\) scale\(1 ([^)]+)\)", "".join(it.get("transform", "") for it in groups))
    top, scale = int(plot[0]), float(plot[1])
    columns = [it for it in groups if it.get("class") == "column"]
    edges = [int(column[0].get("x")) for column in columns]

    # The palest of the three authors' colors is 332 from the paper's, and a ribbon has about half that.
    solid, surviving = [], []
    for left, column in zip(edges, columns):
        height = int(sum(int(it.get("height")) for it in column) * scale)
        solid += [ink[top + y][left + 7] for y in range(height)]
    for left, right, flow in zip(edges, edges[1:], (it for it in groups if it.get("class") == "flow")):
        for it in surviving_stretches(flow, scale):
            for t in (step / 100 for step in range(1, 100)):
                x = int(left + 14 + (right - left - 14) * (1.5 * t * (1 - t) + t**3))
                eased = t * t * (3 - 2 * t)
                start = it["start"] + (it["to"] - it["start"]) * eased
                end = it["end"] + (it["to_end"] - it["end"]) * eased
                surviving += [ink[top + y][x] for y in range(int(start) + 3, int(end) - 2)]

    holes, pale = sum(it < 50 for it in surviving), sum(it < 240 for it in solid)
    contrast = (sum(solid) / len(solid)) / (sum(surviving) / len(surviving))
    print(f"{name}: {holes} holes in {len(surviving)}, {pale} pale rows in {len(solid)}, contrast {contrast:.2f}")
    return holes == 0 and pale == 0 and contrast > 1.5


def taking_turns(count):
    rng = random.Random(1)
    for i in range(count):
        yield {"author": ["Ann", "Bo", "Cy"][i % 3], "op": "insert", "at": rng.randint(0, 4 * i), "text": "abcd"}


def bursts(count, longest, move_chance):
    """Yields typing at random places, some of which follows a few backspaces or a move."""
    rng, length = random.Random(count), 0
    for _ in range(count):
        author, at, size = rng.choice(["Ann", "Bo", "Cy"]), rng.randint(0, length), rng.randint(1, longest)
        if rng.random() < move_chance:
            moved = min(length - at, rng.choice([size, length // 20]))
            yield {"author": author, "op": "move", "at": at, "length": moved, "to": rng.randint(0, length - moved)}
        if rng.random() < 0.2 and at >= 2:
            at, length = at - 2, length - 2
            yield {"author": author, "op": "delete", "at": at, "length": 2}
        yield {"author": author, "op": "insert", "at": at, "text": "x" * size}
        length += size


def above_a_long_text(edits, length):
    """Makes runs as thin as a far longer session's, with few enough of them to draw quickly."""
    yield {"author": "Ann", "op": "insert", "at": 0, "text": "x" * length}
    for index, edit in enumerate(edits):
        yield {**edit, "time": index // 4_000 * 60_000}


def check_crop():
    """Enlarges ten characters that are far into a long text, one of which Bo types."""
    edits = [
        {"author": "Ann", "op": "insert", "at": 0, "text": "x" * 10_000_000},
        {"author": "Bo", "op": "insert", "at": 9_999_903, "text": "y"},
    ]
    ink, groups = render(edits, "--part", "9,999,901-9,999,911")
    [plot] = [it for it in groups if it.get("clip-path")]
    top = int(re.match(r"translate\(0 (\d+)", plot.get("transform"))[1])
    first, second = [int(it[0].get("x")) for it in groups if it.get("class") == "column"]

    # These are how far Ann's and Bo's colors are from the paper's. A character is 46 pixels high.
    ann, bo = 415, 332
    is_exact = [ink[top + y][second + 7] for y in range(460)] == [ann] * 92 + [bo] * 46 + [ann] * 322
    beyond = [*range(top - 9, top - 1), *range(top + 461, top + 470)]
    spilled = sum(ink[y][x] != 0 for y in beyond for x in range(first + 30, second - 30))
    is_marked = all(ink[y][x + 6] > 500 for y in (top - 3, top + 462) for x in (first, second))
    print(f"a crop: exact {is_exact}, {spilled} pixels spilled, marked {is_marked}")
    return is_exact and spilled == 0 and is_marked


passed = [
    check_crop(),
    check("5,000 inserts", taking_turns(5_000)),
    check("words", bursts(2_000, longest=10, move_chance=0)),
    check("paragraphs and moves", bursts(3_000, longest=600, move_chance=0.01)),
    check("1,000 runs to a pixel", above_a_long_text(taking_turns(12_000), 1_000_000)),
]
assert all(passed)
