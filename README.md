# Pendant Stone Layout
A full-screen terminal program that turns a sketch of a pendant into a quote. You draw the outline, place the main stones and lay curves. It sets rows, clusters, borders and pavé from the packets in stock, and prints a numbered setting map, the stones to issue and an estimate of the gold. With your rates, it also prices the piece and prints a quote for the customer.

## Running it
    stet build
    tmp/main my-job examples/stock.csv                   # starts a job, or carries on with it
    tmp/main examples/drop examples/stock.csv --print    # prints a finished job's sheet
    tmp/main my-job examples/stock.csv --rates examples/rates.csv                  # with the price
    tmp/main examples/drop examples/stock.csv --rates examples/rates.csv --quote   # prints its quote
    tmp/main my-job examples/stock.csv --spares 5        # with spare stones for breakage

A job is a folder. The design is saved there as you work, and `p` writes `sheet.html`, to print from a browser, and `sheet.txt`. Those are for the setter, and have no money in them. With rates, the screen shows the total, and `p` also writes `quote.html` and `quote.txt` for the customer. If the folder or its design is replaced while the job is open, the window stops writing there and says so, and prints any unsaved work when you quit. The terminal needs braille characters and 80 by 24 cells, and a larger one shows more detail.

For a first pendant, press `O` for a drop, `m` for a main stone, `c` for a halo around it, `k` to make that rubies, `b` for a border, `f` to pavé the rest and `p` to print.

You work on the right half, and the left is its mirror image. A red × marks a stone that had to be left out, and selecting its part says why. A stone that's only short of stock keeps its place, unless it's pavé, so you can quote before the center stone is bought. Its warning gives the sizes to order, and the quote charges it as "to buy". To price a main stone that you don't have yet, list it as a packet with a count of 0, which its keys for kind and size can reach.

The colors in the quote's picture are only a guide, and its page says so. A kind takes the first of these colors that is a whole word in its name: white, yellow, orange, pink, red, green, blue, purple, brown, black. Failing that, a name with diamond, ruby, emerald, sapphire, amethyst, citrine, coral or pearl in it has that stone's usual color. Any other is plain gray. The colors on the screen and the setting map only tell kinds apart.

To issue spares for breakage, add `--spares PERCENT`, a whole number from 0 to 25, in the editor or with `--print`. It isn't saved with the job. Each packet of 2.00 mm or smaller gets that percentage of its stones that are set, rounded up. The stones to issue and the stock page then have a "Spare" column, and "Left" is what stays once the spares have gone too. A packet that has too few gives what it has left, and the sheet says how many it's short. The customer is neither charged for spares nor told of them, so `--quote` ignores the option.

To draw a Y, a T or an anchor as one row, put two neighboring points on the center line. That stretch is a straight stem of single stones, and the arms meet in the stone at its end. To draw a ring, end a row exactly on its first point.

| Keys | |
|-|-|
| arrows, `.`, `z` `Z` | Move the cursor, change its step, zoom. Zoomed in, stones show their numbers |
| `o`, `O` | Draw the outline, or go round the ready-made ones |
| Space, `v`, Backspace, Enter, Esc | While drawing: mark a point, mark a corner, unmark, finish at the cursor, cancel |
| `m` `r` `c` `b` `f` | Add a main stone, a row, a cluster (on a stone or a missing stone's place, a halo), a border or pavé |
| Tab, Shift-Tab, `x` | Select the outline or a part, remove a part |
| `k`, `-` `+`, `[` `]` | The selected part's kind of stone, largest size and smallest size |
| `t`, `1` to `9` | A row's taper, a cluster's rings |
| `n` `g` `i` `d` `v` | The selection's points: go to the next, grab and move, insert, delete, corner or smooth |
| `<` `>`, `(` `)`, `a` | The margin, the plate's thickness, the gold's karats |
| Page Down, Page Up | Scroll a warning that's too long for the screen |
| `$` | The whole quote |
| `u` `U`, `s`, `p`, `?`, `q` | Undo and redo, stock, print, all the keys, quit |

The stock is a CSV file with a line for each packet. `carats_each` and `rate_per_carat` may be blank or left out, but a quote has no total until it has both for each stone that it charges. A rate of 0, as for a customer's own stone, needs no weight.

    packet,kind,size_mm,count,carats_each,rate_per_carat
    D-150,diamond,1.50,200,0.015,30000

The rates are a CSV file with the columns `item` and `value`, as in examples/rates.csv. `fine_gold_per_gram` is required, and these are 0 unless they're given: `bail_grams`, `wastage_percent`, `making_per_gram`, `least_making`, `setting_per_stone`, `setting_per_main_stone` and `gst_percent`. Money is in rupees. A value or a rate is from 0 to 10,000,000, or 100 for a percentage, with two decimals at most and no commas.

## What's proved
These hold for every design and stock. They're about the figures that the program works out. Reading your files, and putting those figures into words, tables and pictures, are only tested.

The stones:
- Every two stones have at least the chosen margin between them.
- Every stone is at least that margin from the outline, all the way round. Drawing the outline through your points is only tested.
- Every stone has a twin in the mirrored place, or is on the center line. Twins are from the same packet, so they have the same size and kind.
- No packet gives more stones than it holds, counting both sides.
- Every stone is of its part's kind, and its size is in that part's range. A main stone has exactly its size.

Stones that are left out:
- Each place in a main stone, a row, a border or a cluster has a stone or is reported as left out. Except in a cluster, the two counts add up to exactly the number of places. Working out the places, including those that are added on a turn or in a taper's wide space, and choosing their sizes, is only tested.
- A stone that's reported as short of stock has its place kept, at the reported size, unless it's pavé.
- Kept places are mirrored too, and have the margin from every stone, from one another and from the outline.
- When a part asks for a stone, it's only refused if there's no room, or no packet of that kind and size has enough left. That each part asks for all the stones that it should is only tested.

Tapers:
- When a stone steps down for want of stock, no stone that's further from the taper's largest point, whether it's set or to buy, has a size that it did without. The order of the places, and their sizes with full packets, are only tested.
- If any place that has room is left without a stone, each such place in that row is set in, or reported at, the size that it has with full packets. That stones do step down where that sets the whole row is only tested.
- A tapering row's stem either has a warning, or has no room between its stones for another of its smallest. Finding a row's stems is only tested.

The job sheet and the stock page:
- The stones to issue have one line for each packet that's used, with exactly the count and the numbers of its stones that are set.
- The table of settings has each stone's number and packet. Its measurements are only tested.
- The warnings count each part's stones that are left out, for each reason. For those short of stock, they have exactly the missing sizes, largest first, with counts that add up.
- A packet of 2.00 mm or smaller has the given percentage of its stones that are set as spares, rounded up, or all that it has left if that's fewer. A larger one has none.
- A packet's stones that are set, spare and left add up to what it holds, and "Left" is never below 0. The job sheet and the stock page have the same spares and "Left" for it. The total of spares and the notes under the table are only tested.

The editor:
- Its stones are always those of its latest design, and `p` prints that design with those stones.
- The design is only saved if the job's folder was locked when the job was opened, and its design was read or found missing. It only counts as saved once a save has worked.
- Before each write of a design, a sheet or a quote, the window has checked that the folder is the one that it noted on opening, and that the design there is missing, or is the one that it noted then, or one that it wrote itself. A replacement in the instant between that check and the write can still be missed. Noting those two, and what the screen says of a replacement, are only tested.

The quote:
- It counts each stone that's set once, under its packet, and each that's short of stock once, as to buy. Missing pavé counts only for the last pavé, and no other stone is counted. Which packet a stone to buy counts under is only tested.
- That's for today's stock. Sizes are picked afresh when the stock changes, so after you buy those stones the piece may still be short, or cost more (see REVIEWS.md).
- A line's amount is its packet's rate for the weight of its stones, to the nearest rupee, with a half going up.
- The two counts for setting add up to the number of stones. Which of them are main stones is only tested.
- There's a total exactly when every stone that's counted has a packet, a rate and, unless that rate is 0, a weight.
- The subtotal is the sum of the amounts, the total is that plus the GST, and the table lists each of them once. The amounts for gold, wastage, making, setting and GST are only tested.

A proof says nothing about a run that stops with an internal error, and it isn't proved that none does.

## What's only tested
Most of these are tried on jobs drawn at random, with any outline and several kinds of stone.
- That a stone is inside the outline rather than outside. Each stone is proved to have passed that test, and the test is compared with another method.
- That the reason that's given for leaving a stone out is true, and that a halo stays around a missing stone and moves with its main stone.
- That a row has a place on each end and all along it, and that a border has places all round, even where they can only be reported.
- That a closed row has one stone on its first point, and that the space that closes it is like the others.
- That a row that has room for another of its smallest stones gets a warning, with full or short packets, and that the warning isn't given where there's no room.
- That a taper gets the largest stone that fits wherever it has room for one without growing again, and that a row that doubles back has a stone at its turn or reports it.
- The spacing, the tapers and the choice of sizes.
- That pavé leaves no room, and reports how many stones would finish it.
- That a size that runs short goes to the places nearest a taper's largest point.
- That a stem has a stone on each end, and that one in a row of one size has no room for another.
- That the printed text and page match the stones: both maps and their numbers, the tables, the gold, the carats and the warnings.
- The quote's gold, wastage, making, setting and GST. Each is worked out again from the printed figures.
- That the quote's stones are those that the job sheet sets or says are short, that they all fit together, and that its picture has them all, in the right colors.
- The order of the quote's lines, what it says is lacking, and that it has no packet labels.
- That rates don't change the stones or the job sheet, and that the total on the screen follows each key.
- That spares don't change the map, the gold or the quote, and aren't saved.
- The keys, undo, what the screen draws and that long warnings fit it, reading the stock and the rates, and that saves happen, including with a full disk, a power cut, two windows and a job that's replaced while it's open.

A pendant of a few hundred stones is arranged in about 25 ms, and a stock of 5,000 packets adds a few milliseconds to each key. The largest possible, with 140,000, takes about half a minute for each change.
