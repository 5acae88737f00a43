# Pendant Stone Layout
A full-screen terminal program that turns a sketch of a pendant into the makings of a quote. You draw the outline, place the main stones and lay curves. It sets rows, clusters, borders and pavé from the packets in stock, and prints a numbered setting map, the stones to issue and an estimate of the gold.

## Running it
    stet build
    tmp/main my-job examples/stock.csv                   # starts a job, or carries on with it
    tmp/main examples/drop examples/stock.csv --print    # prints a finished job's sheet

A job is a folder. The design is saved there as you work, and `p` writes `sheet.html`, to print from a browser, and `sheet.txt`. The terminal needs braille characters and 80 by 24 cells, and a larger one shows more detail.

For a first pendant, press `O` for a drop, `m` for a main stone, `c` for a halo around it, `k` to make that rubies, `b` for a border, `f` to pavé the rest and `p` to print.

You work on the right half, and the left is its mirror image. A red × marks a stone that had to be left out, and selecting its part says why. A stone that's only short of stock keeps its place, unless it's pavé, so you can quote before the center stone is bought.

To draw a Y, a T or an anchor as one row, put two neighboring points on the center line. That stretch is a straight stem of single stones, and the arms meet in the stone at its end.

| Keys | |
|-|-|
| arrows, `.`, `z` `Z` | Move the cursor, change its step, zoom. Zoomed in, stones show their numbers |
| `o`, `O` | Draw the outline, or go round the ready-made ones |
| Space, `v`, Backspace, Enter, Esc | While drawing: mark a point, mark a corner, unmark, finish at the cursor, cancel |
| `m` `r` `c` `b` `f` | Add a main stone, a row, a cluster (on a stone or a missing stone's place, a halo), a border or pavé |
| Tab, Shift-Tab, `x` | Select the outline or a part, remove a part |
| `k`, `-` `+`, `[` `]` | The selected part's kind of stone, largest size and smallest size |
| `t`, `1` to `9` | A row's taper, a cluster's rings |
| `n` `g` `i` `d` `v` | The selection's points: go to the next, grab and move, insert, delete, corner or smooth |
| `<` `>`, `(` `)`, `a` | The margin, the plate's thickness, the gold's karats |
| `u` `U`, `s`, `p`, `?`, `q` | Undo and redo, stock, print, all the keys, quit |

The stock is a CSV file with a line for each packet. `carats_each` may be left out.

    packet,kind,size_mm,count,carats_each
    D-150,diamond,1.50,200,0.015

## What's proved
For every design and stock, of the stones that are arranged from them:
- Every two stones have at least the chosen margin between them.
- Every stone is at least that margin from every place on the outline, which is a chain of short straight pieces.
- Every stone has a twin in the mirrored place, or is on the center line, and stones in mirrored places are from the same packet, so they have the same size and kind.
- Every stone is at least the margin from every place that's been kept for a missing stone. Those places come in mirrored pairs or are on the center line, and have the margin from one another and from the outline.
- No packet gives more stones than it holds, counting both sides.
- The requisition has one line for each packet that's used, with exactly the number of its stones that are set.

## What's only tested
- That a stone is inside the outline rather than outside. Each stone is proved to have passed that test, and the test is compared with another method.
- That each stone that's short of stock does get its place kept, at the right size, and that a halo stays around it.
- That a size that runs short goes to the places nearest a taper's largest point, and never makes the taper grow again.
- That a stem has a stone on each end, and no room for another of its stones unless the sheet warns of it.
- That stones are set at all, and well: spacing, tapers, the choice of sizes and the report of what's left out.
- The gold and carat weights, and the wording and drawing of the sheets and the screen.
- The keys, undo, that the stones shown are those of the latest design, reading the stock, and saving, including with a full disk, a power cut and two windows.

A pendant of a few hundred stones is arranged in about 25 ms. The largest possible, with 140,000, takes about half a minute for each change.
