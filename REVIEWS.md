# Reviews

## 2027-01-09, of 98328d6
Points are in mm, right and then down. "The square" has its corners at (20, -20) and (20, 20). The margin is 0.20 mm, and the stock and rates are the example's unless others are given.

### What I tried
- About 120,000 random jobs through `--print --spares 10` and `--quote`, most with short packets. None panicked or broke the margin between stones, each map had every number once, and each quote counted the sheet's stones.
- 400 runs of 250 random keys on a terminal, resized from 1 by 1 to 200 by 60. Each quit cleanly and left a design that opens.
- Odd stock and rates files, odd `--spares`, 71 sizes on the whole worksheet, and slow/largest.sh (34 s).
- Two windows, a hangup, and a design that's cut short, linked or replaced while it's open.
- Buying just what a sheet says is short, and printing the job again.

I didn't see the pages in a browser, and only read their HTML.

### Bugs
**1. A taper grows again where its stones are missing.**
- Input: the square, with a ruby row from (8, -15) to (8, 15) that tapers to its last point, from 3 to 1.25 mm. The stock is just 2 rubies of 3 mm, 4 of 2 mm and 4 of 1.25 mm, with weights and rates. Open it with `--rates`, and press `p`.
- Right answer: the finished row, with its stones to buy, never gets larger toward its end. Rule 8 says that a short packet never makes a taper grow again, and the quote is for the finished piece.
- What it did: the picture in quote.html reads 3, 2, 2, **1.25, 1.25, 2, 2, 2, 2, 2**, 1.25, 1.25, 1.25, 1.25, 1.25 down each side. The first five are on the setting map, and the rest are kept places. The only warning is "20 left out, short of stock (10 of 2.00 mm, 10 of 1.25 mm)". So the customer is shown a taper that dips and swells, and a setter who sets this map and fills the kept places later makes one. NOTES.md's rule for the size of a kept place is followed here, so it and rule 8 disagree.

**2. A window whose folder was renamed saves over another job.**
- Input: copy examples/drop to `job`, and open it. Run `mv job job-old`. In a second window, start a new `job`, and press `O`, `O` and `b`, which saves a heart with a border. In the first window, press `a` and `q`. Then quit the second.
- Right answer: the heart is still in `job`. Rule 6 says that a design isn't lost, and NOTES.md says that a job can be open in only one window.
- What it did: both windows exited with 0 and no warning. `job` holds the drop, and the heart is gone, though its window had that folder locked. In the same way, a design.json that's copied into an open job, as from a backup, is overwritten at the next change without a word.

### For the owner to decide
Each of these follows the notes, or isn't covered by them, but could hurt a user.
1. **Buying what the sheet asks for may not finish the piece, and the price can rise.** The square, with an emerald border from 2 to 1.5 mm and emerald pavé from 2.5 to 2 mm, is short of 28 of 1.50 mm and 219 of 2.00 mm, and is quoted at ₹4,82,711. Add just those to the stock, and the border takes the new 2 mm stones. The pavé is still 56 short, and the total is ₹4,91,600. Of 847 random jobs that were short and had two or three parts of one kind, 75 were still short after buying. Should a quoted job keep its sizes, or the sheet warn of this?
2. **With two pavés, the sheet asks for stones that the quote doesn't charge.** The square, with pavé of 1.25 mm rubies and then of 7 mm emeralds, is short of 705 rubies and of 22 emeralds, for the same metal. The quote charges the emeralds, at ₹9,84,067. With both bought, no emerald has room, and the total is ₹3,15,644.
3. **A stone to buy can be free.** The customer's one 5 mm ruby, at a rate of 0, is put at (8, 0), so it needs a twin. The quote has 2 to buy for ₹0, and gives a total.
4. **The stock page can lose its figures.** "Left" is cut off by a kind's name of 36 characters or more without spares, and by a label of 45 with them. A "…" shows that it's cut.
5. **A short row that doubles back can still skip its far end,** as NOTES.md says. A row of 2 mm diamonds with corners at (2.5, 2), (1, -1) and (0, 2.5) has stones on just its ends, and no warning.
