# Pendant Stone Layout
This is a full-screen terminal program that turns a sketch of a pendant into a job sheet for the setter and a quote for the customer. You draw the outline, place the main stones and lay curves, and the program sets small stones from the packets in stock. The job sheet has a numbered map of the stones, a list of the stones to issue and an estimate of the gold.

## Running it
Build the program, and print the job sheet and the quote for the example, a drop that has 216 stones and comes to ₹2,14,802:

    stet build
    tmp/main examples/drop examples/stock.csv --print
    tmp/main examples/drop examples/stock.csv --rates examples/rates.csv --quote

To design a pendant of your own, name a new folder for the job. The terminal needs braille characters and at least 80 by 24 cells.

    tmp/main my-job examples/stock.csv --rates examples/rates.csv

Press `O` for a ready-made outline, `m` for a main stone, `c` for a halo around it, `k` to make that rubies, `b` for a border and `f` to fill the rest with pavé. Then press `p` to print and `q` to quit.

The design is saved in my-job as you work, and the same command opens it again. `p` writes `sheet.html` and `sheet.txt` there, which have no money in them, and `quote.html` and `quote.txt`. Without `--rates`, there's no price or quote.

## Designing
You work on the right half, and the left is its mirror image. A design is made of *parts*: main stones, rows, clusters, borders and pavé. The *margin* is the least metal that's left between two stones, or between a stone and the edge.

A row has stones of one size, or is a *taper*, whose stones get smaller toward one end or both. To draw a ring, end a row exactly on its first point. To draw a Y, a T or an anchor, put two neighboring points of a row on the center line, which makes that stretch a straight *stem* of single stones.

A red × marks a stone that had to be left out, and selecting its part says why. A stone that's only short of stock keeps its place, unless it's pavé. Its warning gives the sizes to order, and the quote charges it as "to buy". To price a main stone that you don't have yet, list it as a packet with a count of 0.

| Keys | |
|-|-|
| arrows, `.`, `z` `Z` | Move the cursor, change its step, zoom. Zoomed in, stones show their numbers |
| `o`, `O` | Draw the outline, or go round the ready-made ones |
| Space, `v`, Backspace, Enter, Esc | While drawing: mark a point, mark a corner, unmark, finish at the cursor, cancel |
| `m` `r` `c` `b` `f` | Add a main stone, a row, a cluster (on a stone or a missing stone's place, a halo), a border or pavé |
| Tab, Shift-Tab, `x` | Select the outline or a part, remove a part |
| `k`, `-` `+`, `[` `]` | The selected part's kind of stone, largest size and smallest size |
| `t`, `1` to `9` | A row's taper, a cluster's rings |
| `n` `g` `i` `d` `v` | The selection's points: go to the next, grab and move, insert, delete, corner or smooth |
| `<` `>`, `(` `)`, `a` | The margin, the plate's thickness, the gold's karats |
| Page Down, Page Up | Scroll a warning that's too long for the screen |
| `$` | The whole quote |
| `u` `U`, `s`, `p`, `?`, `q` | Undo and redo, stock, print, all the keys, quit |

## Stock, rates and spares
The stock is a CSV file with a line for each packet. `carats_each` and `rate_per_carat` may be blank or left out, but a quote has no total until it has both for each stone that it charges. A rate of 0, as for a customer's own stone, needs no weight. The program never changes this file, so it's up to you to take issued stones off it.

    packet,kind,size_mm,count,carats_each,rate_per_carat
    D-150,diamond,1.50,200,0.015,30000

The rates are a CSV file with the columns `item` and `value`, as in examples/rates.csv. `fine_gold_per_gram` is required, and these are 0 unless they're given: `bail_grams`, `wastage_percent`, `making_per_gram`, `least_making`, `setting_per_stone`, `setting_per_main_stone` and `gst_percent`. Money is in rupees. A value or a rate is from 0 to 10,000,000, or 100 for a percentage, with two decimals at most and no commas.

To issue spare stones for breakage, add `--spares PERCENT`, a whole number from 0 to 25. Each packet of 2.00 mm or smaller then gets that percentage of its stones that are set, rounded up, in a "Spare" column on the job sheet and the stock page. The option isn't saved with the job, and the customer is neither charged for spares nor told of them.

## Limits
- Buying what the sheet asks for may not finish a piece that has two parts of one kind, and its price can rise, since sizes are picked afresh when the stock changes.
- Two pavés can each report missing stones for the same metal, and only the last one's are charged.
- A row of one size can take a size that hardly fits, when the one that fits is just short of stock.
- A quote neither charges nor mentions a stone that doesn't fit, and a stone to buy is free if its packet's rate is 0.
- Once its stones are taken off the stock, a job may not print as it did, so keep its sheet.
- The colors in the quote's picture go by each kind's name, and are only a guide.
- A pendant of a few hundred stones is arranged at once, but the largest possible, with 140,000, takes half a minute or more for each change.

## What's proved
`stet prove` shows that these hold for every design and stock. They're about the figures that the program works out, and say nothing of a run that stops with an internal error.
- Every stone has the margin from every other stone, from the outline, and from the places that are kept for missing stones.
- Every stone off the center line has a mirrored twin of the same size and kind, and every stone has its part's kind and a size in its part's range.
- No packet is asked for more stones than it holds, counting both sides and the spares.
- Each place that the program works out for a main stone, a row, a cluster or a border gets a stone, or is reported as left out.
- When a taper uses a smaller stone for want of stock, no place further along it gets a size that this one did without.
- The list of stones to issue has exactly the stones that are set, and it agrees with the stock page on each packet's spares and on what's left.
- The stones in the editor, and those that `p` prints, are those of the latest design.
- Just before a window writes to a job, it checks that the folder is the one that it noted on opening, and that any design there is one that it noted then or wrote itself. A replacement in the instant after that check can be missed.
- The quote counts each stone that's set or to buy once. It has a total only if every stone's price is known, and its amounts add up to that total.

## What's only tested
`stet test --scripts` checks the rest on examples, and much of it on jobs that are drawn at random.
- Tracing the outline through your points, and telling its inside from its outside, are only tested.
- So are working out each part's places, their order along a taper and their sizes, and that pavé leaves no room.
- That the reason for leaving a stone out is true, and that a row with room for another stone gets a warning, are tested.
- The weight of the gold, the amounts for gold, wastage, making, setting and GST, and the packet that a stone to buy is priced from are tested.
- Reading your files, the keys, undo, and putting the figures into words and pictures on the screen, the sheets and the quote are tested.
- So is that saving works, including with a full disk, a power cut, two windows and a job that's replaced while it's open.

NOTES.md has the rules in full, and AGENTS.md has a map of the code.
