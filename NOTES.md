# Notes

## Open questions about the spec
- **Is every pendant symmetric?** The spec speaks of mirrored positions and "both sides", so every design is mirrored about its vertical center line. A paisley or a slanted leaf can't be drawn.
- **Are all stones round?** The spec gives a stone a size and a kind, and no shape, so they are. For an oval or a pear, list a packet with its length as the size, which leaves more metal than it needs.
- **Do main stones come from stock too?** They do, and are held to their packet's count like any other. List a customer's own stone as a packet of one, with a kind of its own, such as "customer's ruby".
- **What does the metal weight cover?** A flat plate in the shape of the outline, less a seat for each stone. The spec gives no figures for a bail, collets or wastage, so they're left out, and the sheet says so.

## Rules that must always hold
1. No two stones are closer than the margin that I chose.
2. Every stone is inside the outline, and at least that margin from its edge.
3. Whatever is set on the right is set on the left too, in the same size and kind.
4. I'm never asked for more stones than a packet holds, counting both sides.
5. The requisition lists exactly the stones on the map, and the sheet says what had to be left out.
6. My design isn't lost: it's saved as I work, and a file that can't be read is left alone.
