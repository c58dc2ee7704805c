# Wood for the Next Violin

This service helps a violin maker to choose wood from an attic that holds decades of spruce and maple. Apprentices record each piece, with its knots and cracks. The maker picks an instrument, and the service proposes pieces for its top, back, sides and neck, and says where to saw each one. The wood that it proposes is seasoned, clear of flaws and matched in appearance, and it spares the pieces that a bigger instrument could use.

It's an HTTP service, written in Stet, that keeps its data in Postgres.

## The words that it uses
**The wood**
- A **piece** is one block or board in the attic. It's **flat**, or else it's a **wedge**, which thins from one side to the other.
- A **flaw** is a knot or a crack.
- Wood is **seasoned** five years after the date on which its tree was cut, whatever its species and thickness. Until then it's **green**.
- Two pieces **look alike** if they differ by at most 3 grain lines per cm, and by at most 1 grade of **flame**, which is the ripple in the wood's figure. Colour isn't recorded.
- A **cut** saws a piece in two, straight across, and leaves two **lengths**. The saw itself takes 2 mm, which is its **kerf**.
- A **split** is the pieces that were cleft or sawn from one block of a tree, which is called a billet. Two of them are a **split pair**.

**The instrument**
- A **pattern** describes an instrument's four **parts**. The top is spruce, and the back, sides and neck are maple. The top and the back are also called **plates**.
- A **blank** is the rough shape that's sawn out, ready for carving or bending. A violin needs one for its neck, three for its sides, and two for each plate. Those two are the plate's **halves**, and are glued together along their **joint**.
- An **outline** is the line that the saw follows around a blank. If the wood is thick enough, what's sawn out is then sliced into several **layers**, and each layer is one blank.
- A **pose** is one of the four ways in which an outline can lie along the grain. It's `as_drawn`, `flipped` from side to side, mirrored `end_for_end`, or `rotated` by half a turn. The first two point one way, and the last two point the other.
- A **placement** is one outline, in one pose, at one place on a piece.
- A **set** is the wood for all four parts. A **proposal** lists the best sets, and a **reservation** holds one for an instrument.

## Finding wood for a violin
You need Stet and Postgres 14 or later, and the example also uses curl and jq. These commands serve http://127.0.0.1:8080 on a development database, and print the first maker's token.

```sh
export ADMIN_TOKEN=$(openssl rand -hex 16)
echo "$ADMIN_TOKEN"
stet run
```

In another shell, set ADMIN_TOKEN to the same token. The ids below are those of a new database.

**Record the wood.** This is one piece of spruce, which has a knot and a crack, and three pieces of maple. Sizes are in millimetres.

```sh
api() { p=$1; shift; curl -s "127.0.0.1:8080$p" -H "Authorization: Bearer $ADMIN_TOKEN" "$@"; echo; }

api /pieces --json '{
  "wood": {"shelf": "A1", "species": "spruce", "tree": "Paneveggio 7", "cut_on": "1998-01-15",
    "length": 450, "width": 135, "thickness": 40,
    "grain": {"angle": 1, "lines_per_cm": 8, "flame": 0}},
  "flaws": [{"kind": "knot", "center": {"x": 430, "y": 20}, "radius": 6},
    {"kind": "crack", "from": {"x": 0, "y": 60}, "to": {"x": 35, "y": 62}}]}'
for width in 130 40 60; do api /pieces --json '{
  "wood": {"shelf": "B2", "species": "maple", "tree": "Bosnia 2", "cut_on": "2004-12-03",
    "length": 420, "width": '$width', "thickness": 45,
    "grain": {"angle": 0, "lines_per_cm": 5, "flame": 4}}}'
done
```

Each reply has the new piece's id, from `{"id":1}` to `{"id":4}`.

**Ask for a proposal.** Pattern 1 is the violin. The reply is long, so this picks out the main facts of the best set.

```sh
api /patterns/1/proposals | jq -c '.sets[0] | to_entries[] | .key as $part | .value[]
  | {$part, piece_id, shelf: .wood.shelf} + (.placements[] | {pose, origin, layers})'
```

```text
{"part":"top","piece_id":1,"shelf":"A1","pose":"as_drawn","origin":{"x":41,"y":0},"layers":2}
{"part":"back","piece_id":2,"shelf":"B2","pose":"as_drawn","origin":{"x":0,"y":0},"layers":2}
{"part":"sides","piece_id":3,"shelf":"B2","pose":"as_drawn","origin":{"x":0,"y":0},"layers":3}
{"part":"neck","piece_id":4,"shelf":"B2","pose":"as_drawn","origin":{"x":0,"y":0},"layers":1}
```

The first line says to take piece 1 from shelf A1 for the top. The pattern lies as it's drawn, with its (0, 0) at 41 mm along the piece, which keeps it clear of the crack. You saw out that one outline, and slice it into two layers for the two halves.

The whole reply has more:
- `sets` lists the sets, the best first. Each part has one piece, or two if its halves come from a split pair.
- Each piece has its recorded `wood`, and each of its `placements` has the `outline` to saw, as corners on the piece.
- A piece that a bigger instrument could use has `could_serve`, which names that pattern and part.
- `lacking` names the parts for which no wood was found. If there's no set and nothing is lacking, either the maple doesn't look alike, or one piece is needed for two parts and has to be sawn up first.

**Reserve the set,** so that its pieces aren't offered again, and then look at the reservation.

```sh
api /reservations --json '{"name": "Opus 12", "pattern_id": 1,
  "top": [1], "back": [2], "sides": [3], "neck": [4]}'
api /reservations/1 | jq -c '.parts[] | {part, fits, pieces: [.pieces[].piece_id]}'
```

```text
{"id":1}
{"part":"top","fits":true,"pieces":[1]}
{"part":"back","fits":true,"pieces":[2]}
{"part":"sides","fits":true,"pieces":[3]}
{"part":"neck","fits":true,"pieces":[4]}
```

The first line is the reservation's id. `fits` says that the pieces can still give that part, as they're now recorded, and the whole reply has their placements too.

For real use, `stet release` builds a server that uses the Postgres that DATABASE_URL names. HOST and PORT say where it listens.

## Routes
Every route but `GET /healthz` needs a bearer token, and "anyone" means an apprentice or a maker. Lists take `limit` and `after`, and a write that repeats an `idempotency-key` header is done once.

| Route | Who | What |
|-|-|-|
| `POST /accounts`, `POST /accounts/:id/token` | maker | Adds `{name, role}`, an `apprentice` or a `maker`, and replaces their token. The admin's is only replaced by changing ADMIN_TOKEN |
| `GET /pieces?species=&tree=`, `GET /pieces/:id` | anyone | Shows pieces, with their flaws, `is_seasoned` and any `reservation_id` |
| `POST /pieces`, `PUT /pieces/:id` | anyone | Records `{wood, flaws}`, or corrects a piece's `wood` |
| `POST /pieces/:id/flaws` | anyone | Records a knot or a crack |
| `POST /pieces/:id/saw` | anyone | Saws a piece that isn't reserved in two at `{at}`, and returns the new piece's `id` |
| `DELETE /pieces/:id`, `DELETE /pieces/:id/flaws/:flaw_id` | maker | Removes one |
| `GET /patterns`, `GET /patterns/:id` | anyone | Shows patterns. A new database has a violin, a viola and a cello |
| `POST /patterns`, `DELETE /patterns/:id` | maker | Adds `{name, parts}`, shaped as `GET` shows it, or removes one |
| `GET /patterns/:id/proposals?limit=3` | anyone | Proposes up to 10 `sets`, best first. `lacking` names the parts for which no wood was found |
| `POST /reservations`, `DELETE /reservations/:id` | maker | Reserves a set, or releases it |
| `GET /reservations`, `GET /reservations/:id` | anyone | Shows reservations, and where to saw each piece |

### Recording wood
- **Sizes** are whole millimetres. From one corner of a piece, x runs along its length and y across its width.
- **A wedge** has a `thin_edge` in its `wood`, from 0 to its `thickness`. It's `thickness` thick along y = 0, and thins evenly to `thin_edge` along y = `width`, so **measure y from the thick edge.** A piece without one is flat.
- **Grain** has an `angle` in degrees from x toward y (-90 to 90), `lines_per_cm` (1 to 40) and `flame` (0 for plain, to 5).
- **The pieces of a split** get the same `tree` and the same `split` label in their `wood`, and up to eight can share those. The same tree alone doesn't make a pair. **Measure them all from the same end of the billet,** so that the two halves of a plate point the same way. Two pieces whose grain angles differ by more than 90 aren't a pair, for any instrument.

### Sawing a piece in two
- **A cut** is made at x = `at`. The piece keeps its id and is then `at` long, the saw takes 2 mm, and the rest is a new piece whose x starts at the sawn end. Each has to be at least 1 mm long. Both have the rest of the piece's `wood`, and the flaws that are in them, so a flaw that's sawn through is on both.
- **A length can't be corrected to be longer than its last cut left it.** That gets 409, `sawn`, whoever sends it. To undo a mistaken cut, a maker removes the lengths and records the piece again.
- **Any two lengths of one recorded piece are a split pair,** whenever they have the same `tree` and neither has a `split` label. It doesn't matter how many cuts lie between them, or whether other lengths have been removed. They gain no label, and the limit of eight is only for labels.
- **Both of those rules depend on what a cut stores,** in the piece's `sawn_length` and `sawn_from` columns. An upgraded database may hold lengths for which those are empty. Such a length can be corrected to be longer, and needs a `split` label to be in a pair.

### Adding a pattern
Each part has an `outline`, drawn with the grain along x, a `thickness`, and the `count` of blanks that it needs. It may also have an `edge_thickness`, from 1 to its `thickness`. A blank then only needs its full thickness at the outline's lowest y, which is the joint, and thins evenly to that at its highest. The tops and backs of the three stock patterns have one.

## How large an attic can be
The largest attic that was measured to work under `stet run` has **240,000 pieces and 1,200,000 flaws.** After `stet build`, 320,000 with 1,600,000 worked too. A proposal has 60 seconds and 512 MiB, and gets 504 or 507 beyond those. These times are for a violin, with the three stock patterns, under `stet run`. After `stet build` they're about a third shorter.

| Pieces, with five small knots each | A proposal takes |
|-|-|
| 20,000 of mixed sizes | 1.5 s |
| 80,000 of mixed sizes | 6 s |
| 240,000 of mixed sizes | 16 s |
| 320,000 of mixed sizes | too much memory |
| 80,000 thin halves, in splits of eight | 36 s |

test/many_pieces.py tries the first two. slow/attic_shapes.py tries the last, and other kinds of attic.

## What's proved, and what's tested
A rule that's proved holds for every input, within the limits that are given here. One that's tested has only been tried on examples. `stet prove --thorough` checks the proofs, and `stet test --thorough --scripts` runs the tests.

### Proved
**Every proposal** keeps these rules, for the pieces, patterns and date that the search is given:
- Each outline lies on its piece, which is of the right species, and each part gets just the blanks that it needs.
- The wood is thick enough for an outline's layers and the kerfs between them, at each corner and at every point between corners, with neither taper rounded.
- Each outline is the pattern's, mirrored or not, turned to the piece's grain and rounded to the millimetre.
- No point of the millimetre grid in an outline is within 3 mm of a knot or a crack, or within 2 mm of an earlier outline on that piece.
- The top comes from one piece, or from two of one tree that have the same split label, or have none and are recorded as lengths of one piece. That cuts record this rightly is only tested.
- The two halves of any part with a count of 2 point the same way, whether they're on one piece or on two. That's by their poses, on pieces whose grain angles differ by at most 90.
- No piece is reserved, and each has reached the fifth anniversary of its cutting.
- No piece is used twice, in one set or in two, and the pieces of one species in a set look alike.
- Each set is the best of all that the earlier ones leave, by the ranking in NOTES.md. So a set with wood that a bigger instrument could use, even in one half of a pair, comes after the sets that have none.
- There are fewer sets than the limit only if no other can be made from what's left.
- `lacking` names just the parts that the wood on offer can't give, from one piece or from a split pair that looks alike.

**A reservation** keeps these, for the pieces that were loaded for it:
- It's only saved once each part's pieces are found to be free, seasoned and able to give that part. That check refuses no such pieces, and no other route calls the code that saves one.
- When it's shown, each outline is on its piece, in wood that's thick enough, along the grain, and clear of the flaws and the other outlines. Two halves point the same way.
- A part is only shown with outlines if its wood is seasoned and they give all of its blanks.

**A cut** is worked out by these rules. Handing that code the request's `at` and each stored flaw, and saving its answers, is only tested.
- The two lengths and the saw's 2 mm add up to the piece, and the rest of their `wood` is the piece's. An `at` is accepted just when it leaves 1 mm on each side.
- A cut is only saved if the piece wasn't found in a reservation.
- A length gets just the flaws that reach it. One whose centre or ends are on that length is unchanged, and stays where it was in the wood.
- A knot that's sawn through still keeps outlines from all the wood that it did, on each length that it reaches. A crack runs as far along each length as it did, and ends within half a millimetre of its line.

**A correction** is never sent to be saved if it's longer than the `sawn_length` that was loaded with its piece. That each cut records that length is only tested.

**A cutting date** before the year 1000 is never sent to be saved when a piece is recorded or corrected. A sawn length keeps its piece's date, whatever that is.

### Where the proofs stop
- **A piece "can give" a part if the search finds room on it,** and a pair can if it finds room on both for halves that point the same way. The ranking, the number of sets, `lacking` and a reservation's check all go by that. It's proved to find room if the piece has no flaws, and one outline fits and is thick enough for all the blanks, lying against the thick edge of a wedge. Finding a place among flaws, or for several outlines, is only tested, and NOTES.md says which tight fits may be missed.
- **The 3 mm is from the flaws as they're recorded on that piece.** After a cut, a crack may be recorded half a millimetre off its line, and a flaw that stops just short of a length no longer counts there.
- **The rules on repeated pieces, the ranking, the number of sets and `lacking` take it that pieces have different ids,** which the table's key ensures.
- **The proofs are about calls that return.** That the search doesn't panic or run too long is tested.
- **They don't see into SQL,** or the writing of JSON.

### Checked as it runs
- The search checks each set again for a repeated piece or a mismatch, and fails the request if it finds one.
- The database refuses a piece in two reservations, the removal of a reserved piece or its pattern, a 101st flaw, a ninth piece in a split, a thin edge that's over the thickness, a length that's over what its last cut left, and a stored token for the admin.

### Only tested
A scene is a test that runs the real server and sends it requests. Nothing below is proved.
- The table of sines and cosines is tested at every angle, and so is how each `pose` mirrors an outline. The proofs about grain and halves rely on both.
- Tests measure that the 3 mm and the 2 mm are also kept between the points of the millimetre grid.
- Tests check that one outline is found wherever it's more than 6 mm from every flaw, on drawn pieces whose flaws come that close, and on wedges that are only just thick enough there.
- Tests check that two outlines are found wherever the grid has room for them, by trying every two places. On wedges, that's for every way to share the blanks between them, and the sweeps for more outlines are tested too.
- Loading and saving the records is tested in three ways. A scene makes random changes and compares the replies with a plain list, others race two requests, and test/large_attic.py measures the offers against the database's own rows.
- Scenes check that a cut is saved whole or not at all, under faults and races, and that its flaws don't drift when it's sawn again. One saws a billet up at random, and compares each length with the flaws that were first recorded. It also checks that a knot on a sawn end is no larger than it has to be.
- Scenes also check the pattern and part that `could_serve` names, the checks on a new piece, flaw or pattern, the stock patterns' tapers, and who may call what.

The whole search is also tested against a plain model that tries every set, and shares none of its code. Its attics have wedges too.
