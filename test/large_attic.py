#!/usr/bin/env python3
"""Runs the built server on 20,000 flat pieces and wedges, and on the largest piece and pattern."""
import json
import math
import time
from concurrent.futures import ThreadPoolExecutor
from fractions import Fraction

from harness import PARTS, call, piece_ids, query, serving

# Half of the pieces are in split pairs. One in ten is large, and some aren't seasoned.
FILL_ATTIC = """
select setseed(0.5);
insert into piece
  (shelf, species, tree, split, cut_on, length, width, thickness, angle, lines_per_cm, flame)
select 'shelf ' || n / 50, (array['spruce', 'maple'])[1 + n / 100 % 2], 'tree ' || n / 100,
  case when n % 4 < 2 then 'billet ' || n / 2 end, current_date - (n / 100 * 100),
  (260 + random() * 260) * size, (50 + random() * 110) * size, (12 + random() * 48) * size,
  random() * 6 - 3, 4 + random() * 10, random() * 5
from generate_series(0, 19999) n, lateral (select 1 + (n % 10 = 0)::int as size) sizes;
insert into flaw (piece_id, shape)
select id, jsonb_build_object('kind', 'knot', 'radius', 4, 'center',
  jsonb_build_object('x', (random() * length)::int, 'y', (random() * width)::int))
from piece;
insert into flaw (piece_id, shape)
select id, jsonb_build_object('kind', 'crack',
  'from', jsonb_build_object('x', 0, 'y', width / 2),
  'to', jsonb_build_object('x', (random() * 60)::int, 'y', width / 2))
from piece;
"""


def side(a, b, point):
    return (b[0] - a[0]) * (point[1] - a[1]) - (b[1] - a[1]) * (point[0] - a[0])


def distance(point, a, b):
    run, rise = b[0] - a[0], b[1] - a[1]
    along = ((point[0] - a[0]) * run + (point[1] - a[1]) * rise) / (run * run + rise * rise or 1)
    along = min(max(along, 0), 1)
    return math.dist(point, (a[0] + along * run, a[1] + along * rise))


def gap(outline, a, b):
    """Returns how far the line from a to b is from the outline, which is 0 if it enters it."""
    least, is_inside = math.inf, False
    for c, d in zip(outline, outline[1:] + outline[:1]):
        if side(a, b, c) * side(a, b, d) < 0 and side(c, d, a) * side(c, d, b) < 0:
            return 0
        if (c[1] > a[1]) != (d[1] > a[1]) and (side(c, d, a) > 0) == (d[1] > c[1]):
            is_inside = not is_inside
        least = min(least, distance(a, c, d), distance(b, c, d), distance(c, a, b))
    return 0 if is_inside else least


def xy(shown):
    return shown["x"], shown["y"]


def check_thickness(sizes, part, placements):
    width, thick, thin = map(int, sizes.split("|"))
    drawn = [corner["y"] for corner in part["outline"]]
    joint, edge = part["thickness"], part.get("edge_thickness", part["thickness"])
    low, high = min(drawn), max(drawn)
    for placement in placements:
        for y, corner in zip(drawn, placement["outline"]):
            blank = joint - (joint - edge) * Fraction(y - low, high - low)
            wood = thick - (thick - thin) * Fraction(corner["y"], width)
            assert placement["layers"] * (blank + 2) - 2 <= wood, (sizes, corner)


def check_offer(offer, part):
    """Reads the database itself, so that a row which the server didn't load is noticed."""
    piece = offer["piece_id"]
    is_seasoned, sizes, *flaws = query(f"""
        select cut_on + interval '5 years' <= now() from piece where id = {piece};
        select width, thickness, coalesce(thin_edge, thickness) from piece where id = {piece};
        select shape from flaw where piece_id = {piece};
    """).splitlines()
    assert is_seasoned == "t", piece
    assert flaws and offer["placements"], piece
    check_thickness(sizes, part, offer["placements"])
    for placement in offer["placements"]:
        outline = [xy(corner) for corner in placement["outline"]]
        for flaw in map(json.loads, flaws):
            ends = [xy(flaw.get(end) or flaw["center"]) for end in ["from", "to"]]
            assert gap(outline, *ends) >= flaw.get("radius", 0) + 3, (piece, flaw)


def reserve_best(pattern_id, count):
    path = f"/patterns/{pattern_id}/proposals?limit=10"
    sets = call(path)["sets"]
    assert len(sets) == count, len(sets)
    offers = [offer for found in sets for part in PARTS for offer in found[part]]
    assert len({offer["piece_id"] for offer in offers}) == len(offers)
    for name, part in call(f"/patterns/{pattern_id}")["parts"].items():
        for found in sets:
            for offer in found[name]:
                check_offer(offer, part)

    chosen = piece_ids(sets[0])
    added = call("/reservations", {"name": "next", "pattern_id": pattern_id, **chosen})
    assert all(part["fits"] for part in call(f"/reservations/{added['id']}")["parts"])
    offered = {id for found in call(path)["sets"] for ids in piece_ids(found).values() for id in ids}
    assert offered.isdisjoint(id for ids in chosen.values() for id in ids)


def add_oval_pattern(name, half_length, half_width, thickness=500):
    turns = [i * math.tau / 200 for i in range(200)]
    oval = [
        {"x": round(half_length * (1 + math.cos(t))), "y": round(half_width * (1 + math.sin(t)))}
        for t in turns
    ]
    parts = {part: {"outline": oval, "thickness": thickness, "count": 12} for part in PARTS}
    parts["top"]["count"] = 2
    return call("/patterns", {"name": name, "parts": parts})["id"]


def add_cracked_plank(part, count, spacing, thin_edge=None):
    """Long cracks fill it but for a band at its far side, so every place gets tried."""
    cracks = [
        {"kind": "crack", "from": {"x": 0, "y": y}, "to": {"x": 3000, "y": y + 5}}
        for y in range(0, count * spacing, spacing)
    ]
    wood = {
        "shelf": "floor", "species": "spruce" if part == "top" else "maple", "tree": "giant",
        "cut_on": "1990-01-01", "length": 3000, "width": 1000, "thickness": 500,
        "thin_edge": thin_edge,
        "grain": {"angle": 0, "lines_per_cm": 40, "flame": 5},
    }
    return call("/pieces", {"wood": wood, "flaws": cracks})["id"]


def try_largest_piece_and_pattern():
    pattern_id = add_oval_pattern("largest", 700, 30)
    for part in PARTS:
        add_cracked_plank(part, 100, 5)
        add_cracked_plank(part, 100, 10)  # It has no clear band, so both grids are tried in full.
    reserve_best(pattern_id, 1)


def try_sawing_largest_piece():
    """Every cut goes through all of its hundred cracks, which rise by 5 mm along it."""
    lengths = [add_cracked_plank("back", 100, 10)]
    for _ in range(6):
        lengths.append(call(f"/pieces/{lengths[-1]}/saw", {"at": 420})["id"])
    for i, piece in enumerate(lengths):
        shown = call(f"/pieces/{piece}")
        start, length = 422 * i, 420 if i < 6 else 468
        assert shown["wood"]["length"] == length, shown["wood"]
        assert [(xy(found["flaw"]["from"]), xy(found["flaw"]["to"])) for found in shown["flaws"]] == [
            ((0, y + round(start / 600)), (length, y + round((start + length) / 600)))
            for y in range(0, 1000, 10)
        ], piece


def seconds_for(path):
    started = time.monotonic()
    call(path)
    return time.monotonic() - started


def try_wedges():
    """The same attic takes no more than twice as long once all of its pieces taper."""
    path = "/patterns/1/proposals"
    flat = min(seconds_for(path) for _ in range(3))
    query("update piece set thin_edge = thickness * (20 + id % 60) / 100")
    tapered = min(seconds_for(path) for _ in range(3))
    assert tapered < 2 * flat, (tapered, flat)
    reserve_best(1, 10)


def try_largest_wedge():
    """It gives from 12 layers down to none, so every way to share them out gets tried."""
    query("delete from piece where id not in (select piece_id from reserved_piece)")
    pattern_id = add_oval_pattern("layered", 700, 30, thickness=36)
    for part in PARTS:
        add_cracked_plank(part, 100, 5, thin_edge=0)
        add_cracked_plank(part, 100, 10, thin_edge=0)
    reserve_best(pattern_id, 1)


def try_slow_reservation():
    """A late knot leaves room for all but the last outlines, so every layout gets tried."""
    pattern_id = add_oval_pattern("slow", 800, 10)
    chosen = {part: [add_cracked_plank(part, 30, 24)] for part in PARTS}
    added = call("/reservations", {"name": "slow", "pattern_id": pattern_id, **chosen})
    knot = {"kind": "knot", "center": {"x": 1500, "y": 950}, "radius": 110}
    for [piece] in chosen.values():
        call(f"/pieces/{piece}/flaws", knot)

    # Other callers don't wait for it, even if it's asked for on every core.
    path = f"/reservations/{added['id']}"
    alone = seconds_for(path)
    with ThreadPoolExecutor(8) as pool:
        reads = []
        for _ in range(8):
            reads.append(pool.submit(call, path))
            time.sleep(alone / 20)
        waited = max(seconds_for("/pieces/1") for _ in range(8))
        assert not any(read.result()["parts"][1]["fits"] for read in reads)
    assert waited < alone / 3, (waited, alone)


with serving():
    query(FILL_ATTIC)
    reserve_best(1, 10)
    with ThreadPoolExecutor() as pool:
        replies = list(pool.map(call, ["/patterns/1/proposals"] * 4))
    assert all(reply == replies[0] for reply in replies)
    assert len(call("/pieces?limit=100")["items"]) == 100
    try_wedges()
    try_largest_piece_and_pattern()
    try_sawing_largest_piece()
    try_slow_reservation()
    try_largest_wedge()
