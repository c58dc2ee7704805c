"""Starts the built server for a script, and talks to it and to its database."""
import json
import os
import subprocess
import time
import urllib.request
from contextlib import contextmanager

TOKEN = "the maker's token for this script"
PARTS = ["top", "back", "sides", "neck"]


def call(path, body=None):
    request = urllib.request.Request(
        os.environ["URL"] + path,
        data=None if body is None else json.dumps(body).encode(),
        headers={"authorization": "Bearer " + TOKEN, "content-type": "application/json"},
    )
    started = time.monotonic()
    with urllib.request.urlopen(request, timeout=90) as reply:
        content = reply.read()
    print(f"{time.monotonic() - started:.2f} s  {path}")
    return json.loads(content) if content.startswith(b"{") else None


def wait_for_server():
    for _ in range(300):
        try:
            return call("/healthz")
        except OSError:
            time.sleep(0.1)
    raise SystemExit("the server didn't start")


def piece_ids(wood_set):
    return {part: [offer["piece_id"] for offer in wood_set[part]] for part in PARTS}


def query(sql):
    psql = ["psql", "-qAt", "-v", "ON_ERROR_STOP=1", os.environ["DATABASE_URL"]]
    return subprocess.run(psql, input=sql, text=True, check=True, stdout=subprocess.PIPE).stdout


@contextmanager
def serving():
    server = subprocess.Popen([os.environ["PROGRAM"]], env={**os.environ, "ADMIN_TOKEN": TOKEN})
    try:
        wait_for_server()
        yield
    finally:
        server.terminate()
        server.wait()


def refill_attic(pieces, knots, tree="'Bosnia 2'", split="null"):
    """Half is spruce and half maple, and it all looks alike. `tree` and `split` are SQL, of n.

    The rules' triggers are off meanwhile, since they'd take a minute to pass these rows.
    """
    query(f"""
        begin;
        alter table piece disable trigger user;
        alter table flaw disable trigger user;
        truncate piece, reservation restart identity cascade;
        select setseed(0.5);
        insert into piece
          (shelf, species, tree, split, cut_on, length, width, thickness, angle, lines_per_cm, flame)
        select 'shelf ' || n / 50, (array['spruce', 'maple'])[1 + n / 8 % 2], {tree}, {split},
          '2000-01-01', 260 + random() * 260, 50 + random() * 110, 12 + random() * 48, 0, 8, 2
        from generate_series(0, {pieces - 1}) n;
        insert into flaw (piece_id, shape)
        select id, jsonb_build_object('kind', 'knot', 'radius', 2,
          'center', jsonb_build_object('x', 10 + n % 5 * 10, 'y', 5))
        from piece, generate_series(0, {knots - 1}) n;
        alter table piece enable trigger user;
        alter table flaw enable trigger user;
        commit;
    """)
