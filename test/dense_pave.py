#!/usr/bin/env python3
"""Paves a square with the smallest stones, and checks the printed sheet with a ruler.

The argument is half of the square's side in millimeters. slow/largest.sh passes the largest.
"""
import json
import math
import os
import re
import subprocess
import sys

REACH = int(sys.argv[1]) if len(sys.argv) > 1 else 40
HELD = 14 * REACH * REACH + 1  # A little fewer than would fit, and odd.
SIZE, MARGIN = 0.5, 0.05
ROUNDING = 0.015  # The sheet gives positions to a hundredth of a millimeter.

os.mkdir("job")
with open("stock.csv", "w") as file:
    file.write(f"packet,kind,size_mm,count\nD,diamond,{SIZE},{HELD}\n")
with open("job/design.json", "w") as file:
    json.dump({
        "outline": [{"at": {"x": 1000 * REACH, "y": 1000 * y}} for y in (-REACH, REACH)],
        "margin": MARGIN,
        "parts": [{"form": form, "kind": "diamond", "largest": SIZE, "smallest": SIZE}
                  for form in ("border", "pave")],
    }, file)

command = [os.environ["PROGRAM"], "job", "stock.csv", "--print"]
sheet = subprocess.run(command, check=True, capture_output=True, encoding="utf-8").stdout
stones = [(float(x), float(y)) for x, y in re.findall(r"mm diamond +(\S+) +(\S+)$", sheet, re.M)]

assert HELD - 1 <= len(stones) <= HELD, len(stones)
assert re.search(rf"^Total +{len(stones)} ", sheet, re.M)
assert "short of stock" in sheet
assert set(stones) == {(-x, y) for x, y in stones}

squares = {}
for x, y in stones:
    assert max(abs(x), abs(y - REACH)) + SIZE / 2 + MARGIN <= REACH + ROUNDING, (x, y)
    column, row = math.floor(x), math.floor(y)
    for near in [(column + across, row + down) for across in (-1, 0, 1) for down in (-1, 0, 1)]:
        for other in squares.get(near, []):
            assert math.dist((x, y), other) >= SIZE + MARGIN - ROUNDING, (x, y, other)
    squares.setdefault((column, row), []).append((x, y))
