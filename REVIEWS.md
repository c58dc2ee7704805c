# Reviews

## 2027-01-08, at 4102af4
One bug was found, and it takes a very large attic. Nothing was found wrong with a cut or a placement.

### What was tried
- 13,700 random cuts, of flat pieces and wedges with knots and cracks, and 7,000 placements of random patterns on the lengths, measured by separate geometry. Each part that was `lacking` was tried at every place for one outline.
- Odd values of `at`, ids, labels, dates and paging, strangers, an apprentice on a maker's routes, and reused idempotency keys.
- Cuts that race each other, a reservation or a split's last place, and killing the server during a cut and then repeating it.
- Attics of up to 160,000 pieces or a million flaws, under `stet run`, `stet build` and `stet release`.

### Bug: proposals fail on an attic that's well within the stated limits
- **Input:** run `FILL_ATTIC` from test/large_attic.py, for 20,000 pieces with 2 flaws each. Give each piece 3 more with the statement below, and send `GET /patterns/1/proposals` to an idle server that was started with `stet run`. For a release, or `stet build`, put 18 in place of 3.

      insert into flaw (piece_id, shape)
      select id, jsonb_build_object('kind', 'knot', 'radius', 2,
        'center', jsonb_build_object('x', 10 * n, 'y', 5))
      from piece, generate_series(1, 3) n;

- **The right answer:** 200, with sets. That's 100,000 flaws in all, or 400,000 for the release, and NOTES.md says that it takes 800,000 to make proposals fail. README.md gives 20,000 pieces as a size that works.
- **What it did:** 500 on every try, after 0.6 to 1.3 s, with `this needs more CPU time than a request's limit of 250 ms: ask for less at a time`. The cello with `limit=1` gets the same, so there's no less to ask for. On 4 cores, `stet run` began to fail now and then at 60,000 flaws, and `stet build` at 300,000.

### For the owner to decide
Each was seen, and follows from README.md or NOTES.md. The worst is first.
1. **A correction can bring back sawn wood, without its flaws.** Someone reads spruce of 420 x 130 x 40, with a knot of radius 20 at (300, 60). Someone else saws it at 200. The first then sends the `wood` back with a new `shelf`, and gets 204. The piece is 420 long again with no knot, the 218 length is still there, and a top is offered from a piece that's really 200 long. Should a correction that's out of date be refused?
2. **Sawing can lose a top.** Spruce of 860 x 130 x 20 with no `split` gives one. Once it's sawn at 429, between the halves, the top is `lacking` until both lengths are labelled. Should they be a pair?
3. **Halves can be offered head to tail.** A split pair of 200 x 420 x 20, with grain angles of 85 and -85, gets two `as_drawn` halves that point opposite ways across the billet.
4. **A sawn knot grows.** Maple of 500 x 36 x 10, with a knot of radius 40 at (450, 18), gives the sides. Once it's sawn at 420, they're `lacking`, though the wood that they need is untouched. This is the open question in NOTES.md.
5. **A flaw just beyond a sawn end loses its 3 mm.** The same maple with a knot of radius 5 at (406, 18) gives no sides. Once it's sawn at 400 it does, and they end 1 mm from where the knot began.
6. **Wood that would do can be called `lacking`.** Clear maple of 803 x 36 x 6 has room for the sides in two outlines, but gives none, while one of 805 does. Spruce of 109 x 366 x 40 with a grain angle of 90 gives no top if a knot of radius 3 is in the waist, at (30, 190). Split labels of `a` and `A` make no pair.
7. **Five years seasons any thickness.** A maple block that's 200 mm thick can give a cello's neck on its fifth anniversary.
8. **An apprentice can spoil a reservation, or slow everyone's proposals.** Correcting a reserved back to be 100 long gets 204, and the maker only finds `fits: false` on opening the reservation. Twenty of the largest planks, with 100 long cracks each, make a proposal take 6 s, and sixty make it take 21 s.

## 2027-01-08, at a9ff9ce
This looked where the review above didn't. No new bug was found. The bug above is still there, and starts on a smaller attic than it says.

### What was tried
- 1,800 proposals on clear, flat wood, against a separate model of the ranking, `lacking` and `could_serve`, with splits, green and reserved wood, and a maker's own patterns. 538 of their sets were reserved, and each showed the saw lines that were proposed.
- Three strips for the sides from sheets of 3 mm, with slanted grain, and among knots on 3,300 sheets. None was refused that a separate search found room on with 13 mm around each strip and knot.
- Outlines that are a point, a line, crossed or drawn far from the origin, on the smallest and largest pieces. 1,500 sawn lengths were corrected to end at their flaws, and sawn again.
- Two servers on one database, with twelve callers who reserved, released and sawed while 287 of its connections were killed. Each retry was done once, and no length or flaw was lost.
- Upgrading a database that 15571f6 had filled, by starting two new servers at once, and a database with another date style and time zone.
- Misspelt, misplaced and repeated JSON fields, one idempotency key from several accounts, odd tree names as filters, and README.md's example as it's written.
- 32 callers at once, proposals that time out or whose callers hang up, and reserving the largest planks. 6,000 long boards with about 12 flaws each took 5 s to propose from, after `stet build`.

### The bug above also shows on the attic that README.md gives
- **Input:** run `FILL_ATTIC` from test/large_attic.py and add nothing, for 20,000 pieces with 2 flaws each. Send `GET /patterns/1/proposals` 100 times, one at a time, to a server that was started with `stet run`.
- **The right answer:** 200 each time. README.md gives this size as one that works, and says that it only fails with more flaws.
- **What it did:** 2 of the 100 got the same 500 on a new server, and 13 on one that had been in use. None did after `stet build`. The gate's script proposes from this attic too, so it may fail now and then.

### For the owner to decide
Each was seen, and follows from README.md or NOTES.md. The worst is first.
1. **An apprentice can erase a crack, though only a maker may remove one.** Spruce of 420 x 130 x 40, with a crack from (200, 0) to (200, 130), gives no top. An apprentice saws it at 199, which drops the crack, and corrects it to be 420 long again, as they might to take back a cut of the wrong piece. No piece has the crack now, and a top is offered across it. Should a sawn piece be kept from growing?
2. **Wood that has been used can be offered again.** A reservation doesn't say whether its wood was sawn, and its pieces can't be removed until it's released. A maker who releases a finished violin's reservation has all four pieces proposed again, until each is removed. Should there be a way to close one as used?
3. **The first set can cost a second violin.** Take two tops and two sides, and maple of 390 x 110 x 44, 270 x 60 x 46 and twice 420 x 130 x 40. Only one set is proposed, with nothing `lacking`, since it takes the 390 as its back, and that's the only other neck. Two sets could be reserved by hand. Should the number of sets count in the ranking?
4. **Once a split pair is sawn, a top may not come from facing halves.** Saw spruce of 840 x 130 x 20 and 840 x 132 x 20, of one split, each at 419. The top is offered from the first one's two lengths, which lay end to end, and not from two that lay face to face. Should those come first?
5. **A length that was sawn through a flaw can't be corrected to be shorter.** Saw maple of 900 x 130 x 40, with a crack from (300, 5) to (600, 5), at 420. If it then measures 419, the correction gets 409, `flaw_off_piece`, until a maker removes the crack. Should the crack be trimmed, as a cut does?
