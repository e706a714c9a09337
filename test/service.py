"""Starts the built program for a script, calls it, times it, and fills its database."""
import contextlib
import decimal
import json
import os
import secrets
import subprocess
import threading
import time
import urllib.error
import urllib.request
from concurrent.futures import ThreadPoolExecutor

MANAGER = secrets.token_hex(16)

# Each day has three stints of three hours, and everyone changes crew between them. In each, a crew
# of 15 fills 30 bins, which pays each picker 2 * 4,000 pesos against a minimum of 9,000. It's
# written straight to the database, since the routes would take minutes.
HARVEST = """
    insert into account (name, role) select 'foreman ' || n, 'foreman' from generate_series(1, 40) n;
    insert into account (name, role) select 'picker ' || n, 'picker' from generate_series(1, 600) n;
    insert into crew (name, foreman_id) select n, n + 1 from generate_series(1, 40) n;
    insert into block (name, grape, slope) select n, 'merlot', 'flat' from generate_series(1, 100) n;
    insert into rate values ('merlot', 'flat', '2026-01-01', 4000, 0);
    insert into minimum values ('2026-01-01', 3000);
    create temporary view shift as
      select crew, part, date '2026-02-01' + d as day, (crew + 3 * d + part) % 100 + 1 as block,
        timestamptz '2026-02-01 08:00-03' + d * interval '24h' + part * interval '3h' as start
      from generate_series(0, {days} - 1) d, generate_series(0, 2) part, generate_series(1, 40) crew;
    insert into stint (picker_id, crew_id, block_id, day, started_at, ended_at)
      select 42 + (crew + part) % 40 * 15 + seat, crew, block, day, start, start + interval '3h'
      from shift, generate_series(0, 14) seat;
    analyze stint;
    insert into bin (crew_id, block_id, day, filled_at, kilos)
      select crew, block, day, start + n * interval '6m', 400 from shift, generate_series(1, 30) n;
    analyze bin;
"""
CREWS = range(1, 41)
PICKERS = range(42, 642)


def call(token, method, path, body=None):
    """Returns the reply's status and its JSON."""
    request = urllib.request.Request(
        os.environ["URL"] + path,
        method=method,
        data=None if body is None else json.dumps(body).encode(),
        headers={"authorization": f"Bearer {token}", "content-type": "application/json"},
    )
    try:
        reply = urllib.request.urlopen(request, timeout=120)
    except urllib.error.HTTPError as refusal:
        reply = refusal
    with reply:
        return reply.status, json.loads(reply.read() or "null", parse_float=decimal.Decimal)


def must(token, method, path, body=None):
    status, reply = call(token, method, path, body)
    assert status < 300, (method, path, status, reply)
    return reply


def add(path, **body):
    """Has the manager add a row, and returns its id."""
    return must(MANAGER, "POST", path, body)["id"]


def new_token(account_id):
    return must(MANAGER, "POST", f"/accounts/{account_id}/token")["token"]


def measure(work):
    """Returns the work's result, and the seconds that it took."""
    began = time.monotonic()
    result = work()
    return result, time.monotonic() - began


def timed(label, work):
    result, seconds = measure(work)
    print(f"{label}: {seconds:.2f} s", flush=True)
    return result


def close(through, load=(), head_start=0, **options):
    """Closes a payroll, and returns it with the seconds that it took. `load` has pairs of a pause and
    a function. Each function is called over and over, from `head_start` seconds before the closing
    until its reply."""
    closed = threading.Event()

    def repeat(pause, work):
        work()
        while not closed.wait(pause):
            work()

    with ThreadPoolExecutor(len(load) or 1) as pool:
        workers = [pool.submit(repeat, pause, work) for pause, work in load]
        try:
            time.sleep(head_start)
            return measure(lambda: must(MANAGER, "POST", "/payrolls", {"through": through, **options}))
        finally:
            closed.set()
            for worker in workers:
                worker.result()


def run_sql(statements):
    psql = ["psql", "-qX", "-v", "ON_ERROR_STOP=1", os.environ["DATABASE_URL"]]
    subprocess.run(psql, input=statements, text=True, check=True)


def load_seasons(count):
    """In each, 600 pickers in 40 crews fill 144,000 bins in 40 days."""
    run_sql(HARVEST.format(days=40 * count))


def foremen_tokens():
    """Returns a token for the foreman of each of those seasons' crews."""
    return {crew: new_token(crew + 1) for crew in CREWS}


@contextlib.contextmanager
def running():
    with open("server.log", "w") as log:
        env = {**os.environ, "ADMIN_TOKEN": MANAGER}
        server = subprocess.Popen([os.environ["PROGRAM"]], env=env, stderr=log)
    try:
        deadline = time.monotonic() + 60
        while not is_up():
            assert server.poll() is None and time.monotonic() < deadline, open("server.log").read()
            time.sleep(0.1)
        yield
    finally:
        server.terminate()
        server.wait()


def is_up():
    try:
        return urllib.request.urlopen(os.environ["URL"] + "/healthz", timeout=5).status == 200
    except OSError:
        return False
