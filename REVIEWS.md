# Reviews

## 2027-01-09, of 98328d6
Points are in mm, right and then down. "The square" has its corners at (20, -20) and (20, 20). The margin is 0.20 mm, and the stock and rates are the example's unless others are given.

### What I tried
- About 120,000 random jobs through `--print --spares 10` and `--quote`, most with short packets. None panicked or broke the margin between stones, each map had every number once, and each quote counted the sheet's stones.
- 400 runs of 250 random keys on a terminal, resized from 1 by 1 to 200 by 60. Each quit cleanly and left a design that opens.
- Odd stock and rates files, odd `--spares`, 71 sizes on the whole worksheet, and slow/largest.sh (34 s).
- Two windows, a hangup, and a design that's cut short, linked or replaced while it's open.
- Buying just what a sheet says is short, and printing the job again.

I didn't see the pages in a browser, and only read their HTML.

### Bugs
**1. A taper grows again where its stones are missing.**
- Input: the square, with a ruby row from (8, -15) to (8, 15) that tapers to its last point, from 3 to 1.25 mm. The stock is just 2 rubies of 3 mm, 4 of 2 mm and 4 of 1.25 mm, with weights and rates. Open it with `--rates`, and press `p`.
- Right answer: the finished row, with its stones to buy, never gets larger toward its end. Rule 8 says that a short packet never makes a taper grow again, and the quote is for the finished piece.
- What it did: the picture in quote.html reads 3, 2, 2, **1.25, 1.25, 2, 2, 2, 2, 2**, 1.25, 1.25, 1.25, 1.25, 1.25 down each side. The first five are on the setting map, and the rest are kept places. The only warning is "20 left out, short of stock (10 of 2.00 mm, 10 of 1.25 mm)". So the customer is shown a taper that dips and swells, and a setter who sets this map and fills the kept places later makes one. NOTES.md's rule for the size of a kept place is followed here, so it and rule 8 disagree.

**2. A window whose folder was renamed saves over another job.**
- Input: copy examples/drop to `job`, and open it. Run `mv job job-old`. In a second window, start a new `job`, and press `O`, `O` and `b`, which saves a heart with a border. In the first window, press `a` and `q`. Then quit the second.
- Right answer: the heart is still in `job`. Rule 6 says that a design isn't lost, and NOTES.md says that a job can be open in only one window.
- What it did: both windows exited with 0 and no warning. `job` holds the drop, and the heart is gone, though its window had that folder locked. In the same way, a design.json that's copied into an open job, as from a backup, is overwritten at the next change without a word.

### For the owner to decide
Each of these follows the notes, or isn't covered by them, but could hurt a user.
1. **Buying what the sheet asks for may not finish the piece, and the price can rise.** The square, with an emerald border from 2 to 1.5 mm and emerald pavé from 2.5 to 2 mm, is short of 28 of 1.50 mm and 219 of 2.00 mm, and is quoted at ₹4,82,711. Add just those to the stock, and the border takes the new 2 mm stones. The pavé is still 56 short, and the total is ₹4,91,600. Of 847 random jobs that were short and had two or three parts of one kind, 75 were still short after buying. Should a quoted job keep its sizes, or the sheet warn of this?
2. **With two pavés, the sheet asks for stones that the quote doesn't charge.** The square, with pavé of 1.25 mm rubies and then of 7 mm emeralds, is short of 705 rubies and of 22 emeralds, for the same metal. The quote charges the emeralds, at ₹9,84,067. With both bought, no emerald has room, and the total is ₹3,15,644.
3. **A stone to buy can be free.** The customer's one 5 mm ruby, at a rate of 0, is put at (8, 0), so it needs a twin. The quote has 2 to buy for ₹0, and gives a total.
4. **The stock page can lose its figures.** "Left" is cut off by a kind's name of 36 characters or more without spares, and by a label of 45 with them. A "…" shows that it's cut.
5. **A short row that doubles back can still skip its far end,** as NOTES.md says. A row of 2 mm diamonds with corners at (2.5, 2), (1, -1) and (0, 2.5) has stones on just its ends, and no warning.

## 2027-01-09, of 2d49aaf
This looks where the review above didn't, and uses its terms. The code hasn't changed since, so its bugs and questions still stand.

### What I tried
- 22,000 random rows and rings and 4,000 borders with full packets, against my own tracing of their curves, for bare stretches, missing ends and needless warnings. That found bug 2. No gentle row or ring got a warning.
- 200 random editing sessions with random rates. Each quote's total matched one that I worked out from its picture, its counts and the rates. `p` matched `--print`, undoing everything gave the first design, and redoing everything gave the last.
- Keys typed ahead or held down, `p` and `q` on an open page, Ctrl-C, Ctrl-Z and five signals. Only a kill lost anything, and that was its last few keys.
- The keys for points, on rings and on rows that meet themselves.
- A job reached through a link or inside another, markup and Devanagari in names, and stock from a pipe.
- Stocks of up to 10,000 packets, and printing a job again after its stones were issued.

There's no browser on this machine, so the pages still haven't been seen in one.

### Bugs
**1. With a large stock, each key takes seconds.**
- Input: the example's stock, and 100 more kinds, "topaz 0" to "topaz 99", each with a packet of 100 in every tenth of a millimeter from 1.0 to 5.9. Open the drop, which uses none of them. Press the right arrow 20 times, and then `q`.
- Right answer: it's done at once, since only the cursor moves. With the same packets named "sapphire 0" to "sapphire 99", it takes 0.06 s, and `--print` takes 0.04 s with either name.
- What it did: it took **97 s**, or about 5 s a key. With 40 such kinds it took 7 s, and with 20 it took 1.2 s. Kinds named "cz colour 0" and so on are as slow. Neither README.md nor NOTES.md limits the stock.

**2. A short row that tapers to both ends has a bare middle, and no warning.**
- Input: the square, with a ruby row from (8, 0) to (8, 4.5) that tapers to both ends, from 3 to 1.25 mm.
- Right answer: 1.25, 2.5 and 1.25 mm, as it gives when the largest is 2.5, or else a warning. NOTES.md says that a taper's stone that doesn't fit steps down, and README.md that a row has places all along it.
- What it did: it set just the two 1.25 mm ends, with 3.25 mm of bare metal between them. Diamonds from 4 to 1 mm on a row of 5 mm likewise give two of 1 mm, with 4 mm bare between them.

**3. `n` can't reach all the points of a row that meets itself.**
- Input: the square, with a looped row through (4, 12), (8, 2), (13, -3), (8, -8), (4, -3), (8, 2) and (14, 12). Select it, and keep pressing `n`.
- Right answer: the cursor goes to each point in turn, since `n` is "go to the next point".
- What it did: it went round the loop's four points again and again, and never reached (14, 12) or came back to (4, 12). A stem with a ring on it, through (0, 12), (0, 2), (6, -4), (0, -10) and (0, 2), likewise never comes back to its first point. The arrows still get there.

### For the owner to decide
1. **A short packet can nearly empty a row, and the warning blames the edge.** Take the square, with a diamond row of one size, from 2 to 1 mm, from (18.8, -15) to (19.3, 15). With 80 of 2 mm and 50 of 1 mm in stock, it has 50 of 1 mm. With 48 of 1 mm, it has just **2** of 2 mm, and "26 left out, outside the outline or too near its edge". Nothing says that two more stones would finish it, and the quote charges 2 stones in place of 50. This follows NOTES.md's "largest of which there are enough". Should a size count as enough when it hardly fits?
2. **The customer's picture can show the wrong colors.** In quote.html, a "yellow sapphire" is filled with blue. With "white CZ", "garnet" and "peridot" listed after it, those are violet, orange and pink. Nothing says that the colors are only a key. Should the stock give a color?
3. **A quote doesn't say that the center stone was dropped.** In the drop, grab the emerald and move it one step right. It no longer fits, and the total falls from ₹2,14,802 to ₹1,86,918. That's as the ticket asked, and the screen and the job sheet warn of it, but `--quote` and the quote's files don't.
4. **An issued job can't be printed again as it was.** Take the drop's stones off the stock, as the office would, and print it again, as for a lost sheet. The emerald is now to buy, and every other stone's number is one lower. `p` replaces the earlier sheet, which is the only record of what was issued.
5. **Moving a ring's first point opens the ring.** On a row through (10, 0), (14, 4), (10, 8), (6, 4) and (10, 0), grab the first point and move it up 1 mm. The last point stays behind, and 2 stones are left out. Should the two move together?
6. **A kind that ends in a no-break space is another kind,** though it looks the same. With a stock whose only "diamond" has one, as when it's pasted from a web page, the drop gets no stones.
