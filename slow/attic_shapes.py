#!/usr/bin/env python3
"""However a large attic is made up, four callers at once are each proposed its best sets.

It takes a few minutes, so the gate doesn't run it. From the project's top:

    stet build --dev
    PROGRAM=tmp/main PORT=8123 URL=http://127.0.0.1:8123 DATA=$(mktemp -d) \\
      kit/bin/with-database slow/attic_shapes.py
"""
import sys
from concurrent.futures import ThreadPoolExecutor
from pathlib import Path

sys.path.insert(0, str(Path(__file__).parent.parent / "test"))
from harness import PARTS, call, piece_ids, query, refill_attic, serving

# Each is barely large enough for its part of a violin.
SIZES = {"top": (366, 109, 36), "back": (382, 109, 36), "sides": (400, 36, 10), "neck": (260, 56, 44)}


def add_set(extra, flaws=()):
    """It's the only wood of its tree, and doesn't look like the rest."""
    def add(part):
        length, width, thickness = SIZES[part]
        wood = {
            "shelf": "door", "species": "spruce" if part == "top" else "maple", "tree": "planted",
            "cut_on": "2000-01-01", "length": length, "width": width, "thickness": thickness + extra,
            "grain": {"angle": 0, "lines_per_cm": 30, "flame": 5},
        }
        return [call("/pieces", {"wood": wood, "flaws": list(flaws)})["id"]]

    return {part: add(part) for part in PARTS}


def check_proposals():
    """The best sets are recorded last, behind smaller ones that are spoilt or reserved."""
    query("update piece set thickness = thickness + 45")  # so that no other set uses less wood
    add_set(0, [{"kind": "knot", "center": {"x": 130, "y": 20}, "radius": 100}])
    call("/reservations", {"name": "taken", "pattern_id": 1, **add_set(0)})
    best = [add_set(extra) for extra in [1, 2, 3]]
    with ThreadPoolExecutor() as pool:
        for reply in pool.map(call, ["/patterns/1/proposals"] * 4):
            assert [piece_ids(found) for found in reply["sets"]] == best


def reserve_most():
    query("""
        insert into reservation (name, pattern_id) values ('old', 1);
        insert into reserved_piece select id, 1, 'top' from piece where id % 10 > 0;
    """)


with serving():
    for pieces, knots in [(80_000, 0), (30_000, 5), (20_000, 20), (4_000, 100), (80_000, 5)]:
        refill_attic(pieces, knots)
        check_proposals()

    refill_attic(80_000, 5, tree="'tree ' || n")
    check_proposals()

    refill_attic(80_000, 5, tree="'tree ' || n / 100", split="'billet ' || n / 8")
    check_proposals()

    refill_attic(80_000, 5)
    query("update piece set sawn_length = length, sawn_from = id / 7")
    check_proposals()

    refill_attic(80_000, 5)
    reserve_most()
    check_proposals()

    # These give the most pairs, and each is a near miss for both halves, so they cost the most.
    refill_attic(80_000, 5, tree="'tree ' || n / 80", split="'billet ' || n / 8")
    query("update piece set length = 430 + id % 50, width = 130, thickness = 20 where id % 100 > 0")
    assert len(call("/patterns/1/proposals")["sets"]) == 3
