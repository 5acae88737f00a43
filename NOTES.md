# Notes

## Open questions about the spec
- Should a taper be warned of room that only a stone smaller than both its neighbors could take, as in a corner between two large stones? Setting it would break the taper, and rule 19 asks for a warning, so there is one. About one bent taper in 50 gets it.

## Rules that must always hold
1. No two stones are closer than the margin that I chose.
2. Every stone is inside the outline, and at least that margin from its edge.
3. Whatever is set on the right is set on the left too, in the same size and kind.
4. I'm never asked for more stones than a packet holds, counting both sides and the spares.
5. The requisition lists exactly the stones on the map, and the sheet says what had to be left out.
6. My design isn't lost: it's saved as I work, and a file that can't be read is left alone.
7. No stone is set in, or within the margin of, a place that's waiting for a stone.
8. A short packet never makes the finished taper grow again on the way from its largest point to an end, counting the stones to buy.
9. No stretch of a stem that could take another of the smallest stones on it is left bare without a warning.
10. A short packet never leaves room in a row for another of its stones without a warning. On a stem, rule 9 says which stone counts for that warning, and rule 19 covers any smaller one.
11. A closed row never reports its own first stone as missing, unless the edge, another part, its twin or the stock keeps that stone out.
12. The sizes in a warning are those of the stones that are missing, and their counts add up to its number.
13. Every stone of the finished piece is charged exactly once, and the printed amounts add up to the total.
14. No total is given while any stone's price is unknown.
15. Rates never change the stones or the job sheet.
16. Spares never change the map, the gold or the quote.
17. The job sheet and the stock page give the same spares, and the same number left.
18. A window never writes over a design that it hasn't read or saved itself.
19. No stretch of a row that could take another of its smallest stones is left bare without a warning.

## Other rules
- Every design is mirrored about its vertical center line, so a paisley or a slanted leaf can't be drawn.
- All stones are round. For an oval or a pear, list a packet with its length as the size, which leaves more metal than it needs.
- Main stones come from stock, and are held to their packet's count like any other. List a customer's own stone as a packet of one, with a kind of its own, such as "customer's ruby".
- The job sheet's metal weight covers a flat plate in the shape of the outline, less a seat for each stone. The bail, collets and wastage are left out, and the sheet says so.
- A margin is measured between the stones' rims. One margin, from 0.05 to 5 mm, serves between stones and at the edge.
- The worksheet is 200 mm square. Stones are from 0.5 to 50 mm, and the plate is from 0.3 to 10 mm thick.
- An outline that touches itself is refused. An end that's off the center line is joined straight across.
- Main stones get the first pick of room and stock, then rows, clusters and borders in the order they were added, and pavé last.
- A stone that doesn't fit or isn't in stock is left out with its twin, and its neighbors don't close up. A main stone is never swapped for another size.
- A stone of a main stone, row, cluster or border that has room, and is left out only for want of stock, keeps its place and its twin's, at the largest size that was wanted there and fits. It's the same whether the packet is short or isn't listed. A stone that doesn't fit keeps no place, and neither does pavé that has run out.
- A missing stone is reported as short of stock, and the warning ends with how many there are of each size, largest first and counting both sides. Its size is that of its kept place, or for pavé, the smallest that the part picks among. It has no number, no line on the requisition and no seat in the job sheet's gold. Its place is bare on the setting map, and a stone that would come too near it is reported as too near another stone.
- The keys for a main stone's kind and size reach empty packets, so `k` gives the next kind's largest listed size. `m`, and the keys for other parts, skip empty packets.
- A part picks among the sizes in its range of which the stock lists any stones. If there are none, its places are all kept at its largest size.
- A mirrored pair comes from one packet, so a packet's last odd stone can only go on the center line. Packets of one kind and size are used in the order they're listed.
- A row has a stone on each end, and spare length is shared among its spaces. After a hairpin, or a corner that's sharper than a right angle, the last space may be wider, and a row with no stem that's too short for two stones has just the first. An end on the center line flows into its mirror image, so a taper to both ends is largest there. A loop with both ends on the center line is largest at its first point.
- A row whose last point is exactly on its first is closed, and has one stone there, which gets the room before the row's others, even a joint, a stem's stone or a taper's largest. The space that closes it keeps the margin and shares the spare length. A taper that runs one way ends with its smallest stone beside its largest, and one to both ends is largest halfway round if its first point is off the center line. A closed row that's too short for two stones has just the first.
- Where a row doubles back at less than a right angle, and a stone like its smaller neighbor would clear all the row's others on the turn, the turn gets a place, which is set or reported like any other. A nearer stone counts as the turn's. A row of one size picks its size without such places, and picks again with them if that size needs one.
- With full packets, a taper that has room between two neighbors, or after its only stone, gets another place midway, and its other places stay where they are. That's so for room that's left where stones step down beside the edge or another part too. The stone is the largest that fits, but no larger than the neighbor that's nearer the taper's largest point, and no smaller than the smaller neighbor. One that's added at the largest point may be any larger size in the range.
- If a row still has room between two neighbors for another of its smallest stones, counting those to buy, and has no other warning of bare metal, the sheet says that a wide space leaves part of it bare. That's the case where only a stone that made the taper grow again would fit, as in a corner between two large ones, and in a row of one size, which gets no more stones except on a turn.
- A row that's wholly on the center line is never closed, and its way back is reported. So is a stone that doesn't fit at a sharp join, or where a closed row crosses itself, even at its first point.
- Where a row or a border leaves or reaches the center line at a sharp angle, that space is widened until a stone clears its twin. If that would make it twice as wide, as at under about 15° to the line, the places are spaced as usual, and those that don't fit are reported, with no single stones on the line in their place. A curve that swings to the left of the line is set there, and mirrored as usual.
- A border can't enter a limb or a point that's too thin for its stones. Where that runs on for more than two stones' length, as in a point sharper than about 30°, its places along there are reported as too near the edge. A thin tab for the bail is reported too.
- Where two or more neighboring points of a row are on the center line, that stretch is a stem, and the rest are its arms. A row may have several. One that's wholly on the center line has none, and nor does a border.
- A stem is straight, whether its points are corners or smooth, and the arms keep their curves. It has single stones, with one on each end, so the arms meet in a stone that's counted once. A stem whose points are all in one place is one stone.
- Each stem and each arm takes as many stones as fit, and shares out its own spare length. An arm leaves the center line as any row does.
- A row with stems has one size, or one taper that's counted in stones from end to end, and is largest where any row would be. To fill a stem or an arm, one side of a taper to both ends may have more small stones than the other.
- Where a stem or an arm is too short for a stone on both ends, or an arm folds back onto a stem, the stone where the arms meet gets the room first, then the stem, then the arms. What doesn't fit is reported as too near another stone. A stem that doubles back has a stone where it turns, and the way back is reported.
- If a taper's stones step down so far that a stem has room for another, and none is left out of that stem, the sheet says that part of a stem is bare. No stone is added, and no place is kept.
- Off its stems, if a stone steps down for want of stock and leaves room on the row for another of the smallest that are set in it, the sheet says once that part of the row is bare. The room has to be between two neighbors, which have no left-out place between them, or after a row's only stone. It also counts if it was given up by a third stone, where the row comes back near itself.
- A row or a stem is judged bare when it's set, so the warning stays if a later part, such as pavé, fills the room.
- A row of one size, a border and each ring of a cluster take the largest size in their range that leaves nothing out. Failing that, they take the largest of which there are enough, and failing that, the one that fills the most of their places. If no size fills any, they take the one that keeps the most.
- In a tapering row, a stone that doesn't fit steps down to a smaller size in the range, and doesn't hold back those beyond it. Stones step down for want of stock only if the whole row is then set. Otherwise each place is set in, or kept for, the size that it has with full packets.
- When a size runs short in a tapering row, its stones go to the places nearest the row's largest point, counted in stones, and the places further out step down or wait. On a tie, the place nearer the row's first point gets the stone. An odd stone isn't used further out than a pair that stepped down for want of its size. The places stay where they are, and one that has no room with full packets stays empty.
- A cluster's rings never grow in stone size outward. The part of a ring that's left of the center line is neither set nor reported, since the mirror image takes its place. A halo moves with the main stone that its point is on, and with no other. It stays around a missing one just as if that were set, and `c` anywhere on the place adds one.
- Pavé uses its largest size until there's no room or none left, and then the next.
- If the selected part's warnings don't fit beside the drawing, they take its room. If they don't fit the whole screen, as with over 35 or so missing sizes, Page Down and Page Up scroll them.
- Stones are numbered in the order they were set, with each twin just after its partner, so a change can renumber them. The sheets are as of the last `p`.
- A seat is a cone through the plate, as wide as its stone at the front and half as wide at the back. Gold weighs 13.1, 15.6 and 17.8 g/cm³ at 14K, 18K and 22K.
- The stock is read at the start and never changed, so issuing stones is up to the office. Kinds ignore case, and packets' labels must differ. There's no total of carats if a packet that's used has no weight.
- With `--spares`, each packet of 2.00 mm or smaller has that percentage of its stones that are set as spares, rounded up, or all that it has left if that's fewer. The sheet then says how many it's short, and the rest never come from another packet, since lots differ in quality. Stones that are left out have none. "Left" is what stays once the spares have gone too. At 0, spares aren't mentioned anywhere. With spares, the stock page is wider, and wraps a long kind's name so that the figures stay in view.
- A `--spares` that isn't a whole number from 0 to 25 is refused with exit code 2, like any mistake in the command line, even with `--quote`.
- A job can be open in only one window. Undo goes back to when it was opened. Quitting drops a curve that isn't finished. If the design can't be saved on quitting, it's printed instead.
- While a job's folder or saved design isn't the one that a window last read or saved, that window writes no design, sheet or quote. From the next key on, its screen says "Not saved" and why. It carries on if they're put back. A design is told by its contents, so an exact copy isn't a replacement, and one that has only been removed is saved again at the next change. A copy of the folder is a replacement.
- The rates are read at the start and never changed. A value that's blank or out of range, an item that's unknown or repeated, and a packet's bad rate are refused by name before the job is opened. A packet's rate is checked even without `--rates`.
- The quote is for the finished piece: the stones that are set, and those short of stock, which are to buy. Stones that don't fit aren't charged, and missing pavé is charged only for the last pavé in the design, even where that doesn't take an earlier one's room.
- A stone to buy counts under the first listed packet of its kind and size, even an empty one. It's still to buy if that packet has an odd stone left. It's free if that packet's rate is 0. Stones with no packet come last, with a line for each kind and size.
- The quote's gold is the job sheet's, to the milligram, with seats for the stones to buy, plus the bail. Its rate is fine gold's times karats/24, to the paisa. Wastage is a percentage of the gold's amount, making is by that weight but at least `least_making`, and GST is on the subtotal.
- Only a part that's a main stone is set at the main stones' charge, and not a cluster's own center. Every charge has its line, even at ₹0.
- Each amount is worked from the printed figures and rounded to the rupee, with halves going up, and so is `least_making`. Money is written as ₹1,23,456, and a rate shows paise only if it has any.
- If a charged stone lacks a packet, a rate or a weight, its amount, the subtotal, the GST and the total are unknown, and the quote says what's lacking. A rate of 0 needs no weight.
- For the picture's colors, a word is a run of letters and digits. If a name has several colors or stones, the earliest in README.md's list counts, so a "blue-green tourmaline" is green.
- The quote has no packet labels or stock counts. The job's name is that of its folder. There's no quote or total until there's an outline.
- Without rates, `p` leaves any earlier quote alone, and always says that the quote wasn't reprinted. `--quote` without `--rates`, or with `--print`, is refused with exit code 1.
