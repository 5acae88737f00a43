#!/usr/bin/env python3
"""Paves a square with the smallest stones, and checks the printed sheet with a ruler.
Then it asks for spares that the packet can't give, and quotes the job at the highest weight and
rates that are allowed.

The argument is half of the square's side in millimeters. slow/largest.sh passes the largest.
"""
import json
import math
import os
import re
import subprocess
import sys

REACH = int(sys.argv[1]) if len(sys.argv) > 1 else 40
HELD = 14 * REACH * REACH + 1  # A little fewer than would fit, and odd.
SIZE, MARGIN = 0.5, 0.05
CARATS, MOST = 1000, 10_000_000
ROUNDING = 0.015  # The sheet gives positions to a hundredth of a millimeter.

os.mkdir("job")
with open("stock.csv", "w") as file:
    file.write("packet,kind,size_mm,count,carats_each,rate_per_carat\n")
    file.write(f"D,diamond,{SIZE},{HELD},{CARATS},{MOST}\n")
with open("job/design.json", "w") as file:
    json.dump({
        "outline": [{"at": {"x": 1000 * REACH, "y": 1000 * y}} for y in (-REACH, REACH)],
        "margin": MARGIN,
        "parts": [{"form": form, "kind": "diamond", "largest": SIZE, "smallest": SIZE}
                  for form in ("border", "pave")],
    }, file)

command = [os.environ["PROGRAM"], "job", "stock.csv", "--print"]
sheet = subprocess.run(command, check=True, capture_output=True, encoding="utf-8").stdout
stones = [(float(x), float(y)) for x, y in re.findall(r"mm diamond +(\S+) +(\S+)$", sheet, re.M)]

assert HELD - 1 <= len(stones) <= HELD, len(stones)
assert re.search(rf"^Total +{len(stones)} ", sheet, re.M)
assert "short of stock" in sheet
assert set(stones) == {(-x, y) for x, y in stones}

squares = {}
for x, y in stones:
    assert max(abs(x), abs(y - REACH)) + SIZE / 2 + MARGIN <= REACH + ROUNDING, (x, y)
    column, row = math.floor(x), math.floor(y)
    for near in [(column + across, row + down) for across in (-1, 0, 1) for down in (-1, 0, 1)]:
        for other in squares.get(near, []):
            assert math.dist((x, y), other) >= SIZE + MARGIN - ROUNDING, (x, y, other)
    squares.setdefault((column, row), []).append((x, y))

spared = subprocess.run(
    command + ["--spares", "25"], check=True, capture_output=True, encoding="utf-8").stdout
spare = HELD - len(stones)
assert re.search(rf"^D +diamond +0.50 +{len(stones)} +{spare} +0 ", spared, re.M)
assert f"in D for its spares: {math.ceil(len(stones) / 4) - spare} short." in spared

with open("rates.csv", "w") as file:
    file.write("item,value\nwastage_percent,100\ngst_percent,100\n")
    for item in ("fine_gold_per_gram", "bail_grams", "making_per_gram", "least_making",
                 "setting_per_stone", "setting_per_main_stone"):
        file.write(f"{item},{MOST}\n")

command[-1:] = ["--rates", "rates.csv", "--quote"]
quote = subprocess.run(command, check=True, capture_output=True, encoding="utf-8").stdout
*amounts, subtotal, gst, total = [
    int(amount.replace(",", "")) for amount in re.findall(r"₹([\d,]+)$", quote, re.M)]
count, to_buy = map(int, re.search(r"mm diamond +(\d+) +(\d+)", quote).groups())

assert to_buy == sum(map(int, re.findall(r"(\d+) left out, short of stock", sheet)))
assert count == len(stones) + to_buy
assert amounts[0] == count * CARATS * MOST and amounts[-1] == count * MOST
assert sum(amounts) == subtotal == gst and total == 2 * subtotal
