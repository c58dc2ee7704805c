# Notes
README.md explains the words that are used here.

## Rules that must always hold
1. Every outline lies within its piece, and no blank is laid where the wood is too thin for it, at any point of its outline.
2. Every outline runs along the grain of its piece.
3. No outline touches a recorded knot or crack, or another outline.
4. The two halves of a top come from the same split piece. Lengths of two different unlabelled pieces are never a pair.
5. Wood that's reserved, or not yet seasoned, is never offered.
6. No piece is promised twice, whether to two parts of a set, to two sets of a proposal or to two instruments.
7. The wood in a set looks alike, and wood for a bigger instrument is only offered after the sets that spare it.
8. The two halves of a plate, or of any part with a count of 2, point the same way along the grain. Either both are `as_drawn` or `flipped`, or both are `end_for_end` or `rotated`, and their pieces' grain angles differ by at most 90.
9. A part is only called `lacking` if no wood on offer, wedge or flat, can give it, within the limits of the search that are given below.
10. Sawing never makes or loses length: the two pieces and the 2 mm cut add up to the piece as it was.
11. A cut is recorded whole or not at all. A refused one changes nothing.
12. No correction makes a sawn length longer than its last cut left it.

## Other rules
### Records
- A piece is at most 3000 × 1000 × 500 mm, with 100 flaws. A part has at most 200 corners and 12 blanks, and its outline may have no area.
- A label or a name has 1 to 100 characters, isn't blank and has no NUL. Labels are compared exactly, so `a` and `A ` keep two halves apart.
- Dates are in UTC, and wood that's cut on 29 February is seasoned on 1 March. Pieces of one tree may have different dates.
- A cutting date can't be in the future, or before the year 1000. A piece that's already stored with such an early date counts as seasoned until it's corrected, and can be sawn.
- A flaw goes through the whole thickness. A knot's centre and a crack's ends have to be on the piece, so a correction that would leave one off it is refused.
- A correction replaces all of the `wood`, so one that leaves `thin_edge` out removes it.
- Accounts can't be listed or removed. A maker shuts someone out by replacing their token, so has to keep their id.

### Flaws in a piece that's sawn
- Each length gets every flaw that reaches it, if only at its sawn end. A flaw that stops short of a length, however narrowly, isn't recorded on it, so a crack that lies wholly in the kerf is gone. Flaws on the piece that keeps its id keep theirs.
- A crack that's sawn through stops at each sawn end, at the nearest whole millimetre across. A knot that reaches a length from beyond its end is centred on that end, with the least radius that keeps outlines more than 3 mm from the real knot. That covers more wood than the knot really does.
- A later cut goes by the flaw as it was first recorded, so those changes don't add up. Once a piece is corrected to be longer, its flaws count as first recorded as they're shown.

### Where an outline may lie
- An outline may touch the piece's edge. A notch that opens along the piece counts as part of the outline, so a flaw can't lie in one. The waist of a plate that lies across its piece is such a notch.
- A blank's taper turns and mirrors with its outline. What a corner needs goes by where it's drawn, and what the wood has goes by where it is on the saw line. An outline with no height needs `thickness` everywhere.
- All the layers of an outline lie the same way round. Outlines on one wedge may have different numbers of layers.
- The stock tops and backs have an `edge_thickness` of 7 for the violin, 8 for the viola and 12 for the cello.
- Any part with a count of 2 may come from a split pair, as a top may. Either half turns to suit the other, and wood that only gives them head to tail can't give that part, to this instrument or a bigger one. Other parts come from one piece, and their blanks may point either way.

### The limits of the search
- One outline is used if it can give all that's needed from a piece. It's found whenever some pose and whole-millimetre place is thick enough, on the piece and more than 6 mm from every flaw, with none in a notch. A closer fit may be missed.
- Several outlines on one piece are placed on a grid of 5 mm along it and 1 mm across, which rounds toward safety. So a tight fit may be missed, such as a gap between flaws with under 10 mm to spare along the piece.
- They're first tried in one pose, each at the first clear place that's thick enough for a layer, starting from the end and then from the side. Each gives as many of the blanks as it can there. If that fails, two outlines are tried in every two poses that rule 8 allows, and every two places on the grid that give all the blanks between them. A packing of three or more may be missed.
- There's no quota on what an apprentice records, and a few odd pieces can stop proposals until a maker removes them. Under `stet run`, about 110 of the largest planks, each with 100 long cracks, make them time out. Two planks that are each sawn into 1,000 lengths run a proposal out of memory, if a maker's pattern has halves that are only 1 mm long.

### Ranking
- An instrument is bigger if its top is longer. A piece's worth to bigger instruments is the volume of the box around the bulkiest blank that it could give one, at that blank's full `thickness`. That only counts if it gives the whole part, alone or with a half from its split that looks alike and isn't reserved. That half may still be green.
- Sets are ranked by the least such worth, then by whether the maple is from one tree, and then by the least wood, in which a wedge counts as its true volume, unrounded.

### Reservations
- A reservation takes whole pieces, and lasts until it's released, so leave it in place once the wood is used.
- It's refused with 409 if a piece is reserved or unseasoned, or can't give its part. The maker may reserve wood that doesn't look alike, even as a pair, though that's never proposed.
- A reserved piece can still be corrected or given a flaw. Its placements are worked out at each read, and a part that no longer fits, or whose wood turns out not to be seasoned, has `fits: false` and none.
