#!/usr/bin/env python3
"""A large vineyard's whole season: 600 pickers in 40 crews fill 144,000 bins in 40 days. Each read
has to answer with the right total, and the foremen have to be able to log all at once, even while
a payroll is being closed and pickers are being enrolled."""
import sys
import threading
import time
from concurrent.futures import ThreadPoolExecutor

sys.dont_write_bytecode = True
from service import MANAGER, PICKERS, call, load_seasons, must, new_token, run_sql, running

# A closing of over two seconds, as a longer history would have, gets no help from the server library
# when it conflicts with other writes.
SLOW_CLOSING = """
    create function dawdle() returns trigger language plpgsql as $$
      begin perform pg_sleep(2); return new; end $$;
    create trigger dawdle before insert on payroll for each row execute function dawdle();
"""
WHOLE_SEASON = "from=0001-01-01&to=9999-12-31"


def timed(label, work):
    began = time.monotonic()
    result = work()
    print(f"{label}: {time.monotonic() - began:.2f} s", flush=True)
    return result


def log_a_morning(crew, token):
    pickers = list(PICKERS[(crew - 1) * 15:crew * 15])
    joining = {"picker_ids": pickers, "block_id": crew, "started_at": "2026-05-01T08:00:00-04:00"}
    must(token, "POST", f"/crews/{crew}/check-ins", joining)
    for minute in range(10, 40):
        bin = {"block_id": crew, "kilos": 400, "filled_at": f"2026-05-01T09:{minute}:00-04:00"}
        must(token, "POST", f"/crews/{crew}/bins", bin)
    must(token, "POST", f"/crews/{crew}/check-outs", {"ended_at": "2026-05-01T10:00:00-04:00"})


def close(through, **options):
    began = time.monotonic()
    payroll = must(MANAGER, "POST", "/payrolls", {"through": through, **options})
    assert time.monotonic() - began < 10
    return payroll


def close_while_logging(through, pool, crews, tokens):
    closed = threading.Event()

    def log_bins(crew, token):
        bin = {"block_id": crew, "kilos": 400, "filled_at": "2026-05-01T09:00:00-04:00"}
        while not closed.wait(crew / 100):
            status, reply = call(token, "POST", f"/crews/{crew}/bins", bin)
            is_too_late = through >= "2026-05-01" and reply.get("code") == "day_closed"
            assert status == 201 or is_too_late, (status, reply)

    def enrol():
        while not closed.wait(1):
            new_token(must(MANAGER, "POST", "/accounts", {"name": "new", "role": "picker"})["id"])

    foremen = pool.map(log_bins, crews, tokens)
    manager = pool.submit(enrol)
    try:
        time.sleep(0.5)
        return close(through)
    finally:
        closed.set()
        list(foremen)
        manager.result()


with running(), ThreadPoolExecutor(41) as pool:
    timed("loading", lambda: load_seasons(1))

    report = timed("costs", lambda: must(MANAGER, "GET", f"/block-costs?{WHOLE_SEASON}"))
    assert report["total"] == 600 * 40 * 27_000
    assert sum(block["bins"] for block in report["blocks"]) == 144_000
    assert all(block["is_flagged"] and block["cost_per_kilo"] == 11.25 for block in report["blocks"])

    day = timed("a day's sheets", lambda: must(MANAGER, "GET", "/pay-sheets?day=2026-03-01"))
    assert [sheet["top_up"] for sheet in day["sheets"]] == [3000] * 600

    def own_total(token):
        return must(token, "GET", f"/my-pay?{WHOLE_SEASON}")["total"]

    tokens = [new_token(id) for id in PICKERS[:40]]
    totals = timed("40 pickers' seasons", lambda: list(pool.map(own_total, tokens)))
    assert totals == [40 * 27_000] * 40

    crews = range(1, 41)
    tokens = [new_token(crew + 1) for crew in crews]
    timed("40 foremen's 1,200 bins", lambda: list(pool.map(log_a_morning, crews, tokens)))
    assert must(MANAGER, "GET", "/pay-sheets?day=2026-05-01")["total"] == 1200 * 4000

    everyone = {"picker_ids": list(PICKERS), "block_id": 1, "started_at": "2026-05-02T12:00:00Z"}
    added = timed("one crew of 600", lambda: must(MANAGER, "POST", "/crews/1/check-ins", everyone))
    assert len(added["items"]) == 600

    seen = timed("preview", lambda: must(MANAGER, "GET", "/payroll-preview?through=2026-03-31"))
    first = timed("closing", lambda: close("2026-03-31"))
    assert first["total"] == report["total"] and first["slips"] == seen["slips"]

    # At 5,000 a bin, each day pays 30,000. The foremen go on logging a later day meanwhile.
    rate = {"from_day": "2026-01-01", "per_bin": 5000, "bonus": 0}
    must(MANAGER, "PUT", "/rates", {"grape": "merlot", "slope": "flat", **rate})
    run_sql(SLOW_CLOSING)
    second = timed("every day changed", lambda: close_while_logging("2026-04-01", pool, crews, tokens))
    amounts = [[each["amount"] for each in slip["adjustments"]] for slip in second["slips"]]
    assert amounts == [[3000] * 40] * 600 and second["total"] == 600 * 40 * 3000
    assert timed("a payroll", lambda: must(MANAGER, "GET", f"/payrolls/{first['id']}")) == first

    # A peso more a bin, on all but the first day, is 39 * 6 = 234 pesos for each picker.
    raised = {**rate, "from_day": "2026-02-02", "per_bin": 5001}
    must(MANAGER, "PUT", "/rates", {"grape": "merlot", "slope": "flat", **raised})
    path = "/payroll-preview?through=2026-04-02&cash=true"
    seen = timed("preview in cash", lambda: must(MANAGER, "GET", path))
    third = timed("closing in cash", lambda: close("2026-04-02", cash=True))
    assert [(slip["paid"], slip["owed_after"]) for slip in third["slips"]] == [(230, -4)] * 600
    assert third["total"] == 600 * 230 and third["slips"] == seen["slips"]

    # Each bin that races its own day's closing is counted or refused, so none is left to adjust for.
    timed("closing a busy day", lambda: close_while_logging("2026-05-01", pool, crews, tokens))
    later = must(MANAGER, "GET", "/payroll-preview?through=2026-05-02")
    assert [slip["adjustments"] for slip in later["slips"]] == [[]] * 600
