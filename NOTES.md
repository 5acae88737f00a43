# Notes

## Rules that must always hold
1. Every stone is inside the outline, and has the chosen margin from the edge, from every other stone, and from every place that's kept for a missing one.
2. Whatever is set on the right is set on the left too, in the same size and kind.
3. No packet is asked for more stones than it holds, counting both sides and the spares. The job sheet and the stock page give the same spares, and the same number left.
4. The stones to issue are exactly those on the map, and the sheet says what had to be left out. The sizes in a warning are those of the missing stones, and their counts add up to its number.
5. No stretch of a row that could take another of its smallest stones is left bare without a warning, whether it's on a stem or not, and whether the packets are full or short.
6. A short packet never makes the finished taper grow again on the way from its largest point to an end, counting the stones to buy.
7. A closed row never reports its own first stone as missing, unless the edge, another part, its twin or the stock keeps that stone out.
8. Every stone of the finished piece is charged exactly once, and the printed amounts add up to the total. There's no total while any stone's price is unknown.
9. Rates never change the stones or the job sheet, and spares never change the map, the gold or the quote.
10. A design isn't lost. It's saved as the designer works, and a window never writes over one that it can't read, or hasn't read or saved itself.

## Other rules

### The design
- Every design is mirrored, so a paisley or a slanted leaf can't be drawn. An outline that touches itself is refused, and an end that's off the center line is joined straight across.
- All stones are round. An oval or a pear is listed with its length as the size, which leaves more metal than it needs.
- One margin, from 0.05 to 5 mm and measured from the stones' rims, serves between stones and at the edge. The worksheet is 200 mm square, stones are from 0.5 to 50 mm, and the plate is from 0.3 to 10 mm thick.

### Stock and sizes
- The stock and the rates are read at the start and never changed. Kinds ignore case, and packets' labels must differ.
- Main stones get the first pick of room and stock, then rows, clusters and borders in the order they were added, and pavé last.
- A mirrored pair comes from one packet, so a packet's last odd stone can only go on the center line. Packets of one kind and size are used in the order they're listed.
- A main stone comes from stock like any other, and is never swapped for another size. A customer's own stone is listed as a packet of one, with a kind of its own.
- Any other part picks among the sizes in its range of which the stock has any stones. If there are none, its places are all kept at its largest size.
- A row of one size, a border and each ring of a cluster take the largest size that leaves nothing out. Failing that, they take the largest of which there are enough, then the one that fills the most of their places, and then the one that keeps the most.
- Pavé uses its largest size until there's no room or none left, and then the next.

### Stones that are left out
- A stone that doesn't fit or isn't in stock is left out with its twin, and its neighbors don't close up. It has no number, no line in the stones to issue and no seat in the job sheet's gold.
- One that has room, and whose packet is short or isn't listed, keeps its place at the largest size that was wanted there and fits. That place is bare on the map, and a stone that would come too near it is reported as too near another stone. Pavé keeps no places.
- A warning of short stock ends with the count of each size, largest first and counting both sides. Missing pavé is counted in the smallest size that the part picks among.

### Rows and borders
- A row has a stone on each end, and shares its spare length among its spaces. After a hairpin, or a corner that's sharper than a right angle, the last space may be wider. A row that's closed or has no stem, and is too short for two stones, has just the first.
- Where a row doubles back at less than a right angle, the turn gets a place, if a stone like its smaller neighbor would clear all the row's others there. A row of one size picks its size without such places, and picks again with them if that size needs one.
- Where a row or a border meets the center line at a sharp angle, that space is widened until a stone clears its twin. If that would double it, as at under about 15°, the places are spaced as usual, and those that don't fit are reported. A curve that swings to the left of the line is set there, and mirrored.
- A closed row has one stone on its first point, which gets the room before all the row's others. The space that closes it shares the spare length. A stone that doesn't fit at a sharp join, or where the row crosses itself, is reported, even at the first point.
- A row that's wholly on the center line has no stem and is never closed, so any way back is reported.
- A border has no stems, and can't enter a limb or a point that's too thin for its stones. Where that runs on for more than two stones' length, as in a tab for the bail or a point sharper than about 30°, its places there are reported as too near the edge.

### Stems
- A row may have several stems, and the rest of it is arms. A stem is straight even if its points are smooth, and the arms keep their curves. It has a stone on each end, which it shares with any arms there, and is one stone if its points are all in one place.
- Each stem and each arm takes as many stones as fit, and shares out its own spare length. The whole row still has one size, or one taper that's counted in stones from end to end. To fill a stem or an arm, one side of a taper to both ends may have more small stones than the other.
- Where a stem or an arm is too short, or an arm folds back onto a stem, the stone where the arms meet gets the room first, then the stem, then the arms. A stem that doubles back has a stone where it turns. What doesn't fit is reported as too near another stone.

### Tapers
- A taper that runs one way is largest at its first point, so a closed one ends with its smallest stone beside its largest. One to both ends is largest halfway along. But an end on the center line flows into its mirror image, so the taper is largest there, at the first if both are, unless the row is wholly on that line.
- A stone that doesn't fit steps down to a smaller size in the range, and doesn't hold back those beyond it.
- Wherever a taper would have room between two neighbors with full packets, or after its only stone, it gets another place midway, and the others don't move. That stone is the largest that fits, but no larger than the neighbor that's nearer the largest point, and no smaller than the smaller neighbor. At the largest point, it may be any larger size in the range.
- Short packets never move or add a place. Stones step down for want of stock only if the whole row is then set, and otherwise each place is set in, or kept for, the size that it has with full packets.
- A size that runs short goes to the places nearest the largest point, counted in stones, and on a tie, to the one nearer the first point. An odd stone isn't used further out than a pair that stepped down for want of its size.

### Bare metal
A row is judged when it's set, so its warnings stay if a later part fills the room. Off a stem, room counts if it's between two neighbors that have no left-out place between them, or after a row's only stone. Each warning is given once, and adds no stone or place.
- "Smaller stones leave part of a stem bare": a taper's stem has room for another of the smallest stones on it, and none is left out of that stem.
- "Smaller stones leave part of the row bare": off the stems, a stone that stepped down for want of stock has left room for another of the smallest that are set in the row. It may be a third stone, where the row comes back near itself.
- "A wide space leaves part of the row bare": the row has neither of those warnings, and has room for another of its smallest stones, counting those to buy. That happens in a row of one size, and where only a stone that made a taper grow again would fit, as in a corner between two large ones.

### Clusters
- A cluster's rings never grow in stone size outward. The part of a ring that's left of the center line is neither set nor reported, since the mirror image takes its place.
- A halo moves with the main stone that its point is on, and with no other. It stays around a missing one just as if that were set.

### The job sheet
- Stones are numbered in the order they were set, with each twin just after its partner, so a change can renumber them. The sheets are as of the last `p`.
- The gold is a flat plate in the shape of the outline, less a seat for each stone, and the sheet says that the bail, collets and wastage are left out. A seat is a cone through the plate, as wide as its stone at the front and half as wide at the back. Gold weighs 13.1, 15.6 and 17.8 g/cm³ at 14K, 18K and 22K.
- There's no total of carats if a packet that's used has no weight.
- A packet that has too few for its spares gives what it has left, and the sheet says how many it's short. The rest never come from another packet, since lots differ in quality. "Left" is what stays once the spares have gone too. At 0%, spares aren't mentioned anywhere.

### The quote
- The quote is for the finished piece: the stones that are set, and those short of stock, which are to buy. Missing pavé is charged only for the last pavé in the design, even where that doesn't take an earlier one's room.
- A stone to buy counts under the first listed packet of its kind and size, even one that's empty or has an odd stone left. Stones with no packet come last, with a line for each kind and size.
- Its gold is the job sheet's, to the milligram, with seats for the stones to buy, plus the bail. The rate is fine gold's times karats/24, to the paisa. Wastage is a percentage of the gold's amount, making is by that weight but at least `least_making`, and GST is on the subtotal.
- Only a part that's a main stone is set at the main stones' charge, and not a cluster's own center. Every charge has its line, even at ₹0.
- Each amount is worked from the printed figures and rounded to the rupee, with halves going up, and so is `least_making`. Money is written as ₹1,23,456, and a rate shows paise only if it has any.
- If a charged stone lacks a packet, a rate or a weight, its amount, the subtotal, the GST and the total are unknown, and the quote says what's lacking.
- It has no packet labels or stock counts, and the job's name is that of its folder. There's no quote or total until there's an outline.
- In its picture, a kind takes the first of these that's a whole word, a run of letters and digits, in its name: white, yellow, orange, pink, red, green, blue, purple, brown, black. Failing that, it takes the usual color of the first of these that's anywhere in its name: diamond, ruby, emerald, sapphire, amethyst, citrine, coral, pearl. Any other is gray. The colors on the screen and the setting map only tell kinds apart.

### The editor
- A job can be open in only one window. Undo goes back to when it was opened. Quitting drops a curve that isn't finished, and prints the design if that can't be saved.
- While a job's folder or saved design isn't the one that a window last read or saved, that window writes nothing there, and from the next key on says "Not saved" and why. It carries on if they're put back. A copy of the folder is a replacement, but an exact copy of the design isn't, and a design that has only been removed is saved again at the next change.
- The keys for a main stone's kind and size reach empty packets, so `k` gives the next kind's largest listed size. `m`, and the keys for other parts, skip them.
- If the selected part's warnings don't fit beside the drawing, they take its room, and if they don't fit the whole screen, they scroll.
- With spares, the stock page is wider, and wraps a long kind's name so that the figures stay in view.
- Without rates, `p` leaves any earlier quote alone, and always says that the quote wasn't reprinted.

### What's refused
- A value in the rates that's blank or out of range, an item that's unknown or repeated, and a packet's bad rate are refused by name before the job is opened. A packet's rate is checked even without `--rates`.
- A bad `--spares` is refused with exit code 2, like any mistake in the command line, even with `--quote`. `--quote` without `--rates`, or with `--print`, is refused with exit code 1.
