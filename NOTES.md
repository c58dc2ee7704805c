# Notes

## Open questions
- **How long does wood season?** The spec gives no time. It's five years from the cutting date, for any species and thickness.
- **What is "the same split piece"?** Either one recorded piece that yields both halves, or two recorded pieces with the same `tree` and the same `split` label. The same tree alone isn't enough. Whether a piece was cleft or sawn isn't recorded.
- **What is "matched in appearance"?** Any two pieces of one species in a set differ by at most 1 grade of flame and 3 grain lines per cm. Colour isn't recorded.
- **Is a piece that's large enough for a bigger instrument ever offered?** Yes, but after the sets that spare it, and the proposal says what it could have served.
- **May one piece give two parts,** such as the back and the sides? No. Saw it up first, and record the pieces.
- **How is a wedge measured?** As the rectangular block that it's sure to contain. A taper isn't recorded.

## Rules that must always hold
1. Every outline lies within its piece, and the piece is thick enough for all that's sawn from it.
2. Every outline runs along the grain of its piece.
3. No outline touches a recorded knot or crack, or another outline.
4. The two halves of a top come from the same split piece.
5. Wood that's reserved, or not yet seasoned, is never offered.
6. No piece is promised twice, whether to two parts of a set or to two instruments.
7. The wood in a set looks alike, and wood for a bigger instrument is only offered after the sets that spare it.
