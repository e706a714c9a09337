#!/usr/bin/env python3
"""A large vineyard's whole season: 600 pickers in 40 crews fill 144,000 bins in 40 days. Each read
has to answer with the right total, and the foremen have to be able to log all at once, even while
a payroll is being closed and pickers are being enrolled."""
import sys
from concurrent.futures import ThreadPoolExecutor
from functools import partial

sys.dont_write_bytecode = True
from service import (
    CREWS, MANAGER, PICKERS, add, call, close, foremen_tokens, load_seasons, must, new_token, run_sql,
    running, timed,
)

# A closing of over two seconds, as a longer history would have, gets no help from the server library
# when it conflicts with other writes.
SLOW_CLOSING = """
    create function dawdle() returns trigger language plpgsql as $$
      begin perform pg_sleep(2); return new; end $$;
    create trigger dawdle before insert on payroll for each row execute function dawdle();
"""
WHOLE_SEASON = "from=0001-01-01&to=9999-12-31"
SEASONS_PAY = 600 * 40 * 27_000


def set_rate(from_day, per_bin):
    rate = {"grape": "merlot", "slope": "flat", "from_day": from_day, "per_bin": per_bin, "bonus": 0}
    must(MANAGER, "PUT", "/rates", rate)


def close_in_time(label, through, **options):
    payroll, seconds = close(through, **options)
    print(f"{label}: {seconds:.2f} s", flush=True)
    assert seconds < 10
    return payroll


def close_while_logging(label, through, tokens):
    """The foremen go on logging 1 May meanwhile, and the manager enrols a picker each second."""
    def log_a_bin(crew):
        bin = {"block_id": crew, "kilos": 400, "filled_at": "2026-05-01T09:00:00-04:00"}
        status, reply = call(tokens[crew], "POST", f"/crews/{crew}/bins", bin)
        is_too_late = through >= "2026-05-01" and reply.get("code") == "day_closed"
        assert status == 201 or is_too_late, (status, reply)

    load = [(crew / 100, partial(log_a_bin, crew)) for crew in CREWS]
    load.append((1, lambda: new_token(add("/accounts", name="new", role="picker"))))
    return close_in_time(label, through, load=load, head_start=0.5)


def check_costs():
    report = timed("costs", lambda: must(MANAGER, "GET", f"/block-costs?{WHOLE_SEASON}"))
    assert report["total"] == SEASONS_PAY
    assert sum(block["bins"] for block in report["blocks"]) == 144_000
    assert all(block["is_flagged"] and block["cost_per_kilo"] == 11.25 for block in report["blocks"])


def check_sheets(pool):
    day = timed("a day's sheets", lambda: must(MANAGER, "GET", "/pay-sheets?day=2026-03-01"))
    assert [sheet["top_up"] for sheet in day["sheets"]] == [3000] * 600

    def own_total(token):
        return must(token, "GET", f"/my-pay?{WHOLE_SEASON}")["total"]

    tokens = [new_token(id) for id in PICKERS[:40]]
    totals = timed("40 pickers' seasons", lambda: list(pool.map(own_total, tokens)))
    assert totals == [40 * 27_000] * 40


def check_foremen_logging_at_once(pool, tokens):
    def log_a_morning(crew):
        token, pickers = tokens[crew], list(PICKERS[(crew - 1) * 15:crew * 15])
        joining = {"picker_ids": pickers, "block_id": crew, "started_at": "2026-05-01T08:00:00-04:00"}
        must(token, "POST", f"/crews/{crew}/check-ins", joining)
        for minute in range(10, 40):
            bin = {"block_id": crew, "kilos": 400, "filled_at": f"2026-05-01T09:{minute}:00-04:00"}
            must(token, "POST", f"/crews/{crew}/bins", bin)
        must(token, "POST", f"/crews/{crew}/check-outs", {"ended_at": "2026-05-01T10:00:00-04:00"})

    timed("40 foremen's 1,200 bins", lambda: list(pool.map(log_a_morning, CREWS)))
    assert must(MANAGER, "GET", "/pay-sheets?day=2026-05-01")["total"] == 1200 * 4000


def check_one_crew_of_everyone():
    everyone = {"picker_ids": list(PICKERS), "block_id": 1, "started_at": "2026-05-02T12:00:00Z"}
    added = timed("one crew of 600", lambda: must(MANAGER, "POST", "/crews/1/check-ins", everyone))
    assert len(added["items"]) == 600


def check_first_closing():
    seen = timed("preview", lambda: must(MANAGER, "GET", "/payroll-preview?through=2026-03-31"))
    payroll = close_in_time("closing", "2026-03-31")
    assert payroll["total"] == SEASONS_PAY and payroll["slips"] == seen["slips"]
    return payroll


def check_closing_with_every_day_changed(first, tokens):
    set_rate("2026-01-01", 5000)  # Each day now pays 30,000.
    payroll = close_while_logging("every day changed", "2026-04-01", tokens)
    amounts = [[each["amount"] for each in slip["adjustments"]] for slip in payroll["slips"]]
    assert amounts == [[3000] * 40] * 600 and payroll["total"] == 600 * 40 * 3000
    assert timed("a payroll", lambda: must(MANAGER, "GET", f"/payrolls/{first['id']}")) == first


def check_closing_in_cash():
    # A peso more a bin, on all but the first day, is 39 * 6 = 234 pesos for each picker.
    set_rate("2026-02-02", 5001)
    path = "/payroll-preview?through=2026-04-02&cash=true"
    seen = timed("preview in cash", lambda: must(MANAGER, "GET", path))
    payroll = close_in_time("closing in cash", "2026-04-02", cash=True)
    assert [(slip["paid"], slip["owed_after"]) for slip in payroll["slips"]] == [(230, -4)] * 600
    assert payroll["total"] == 600 * 230 and payroll["slips"] == seen["slips"]


def check_closing_a_busy_day(tokens):
    # Each bin that races its own day's closing is counted or refused, so none is left to adjust for.
    close_while_logging("closing a busy day", "2026-05-01", tokens)
    later = must(MANAGER, "GET", "/payroll-preview?through=2026-05-02")
    assert [slip["adjustments"] for slip in later["slips"]] == [[]] * 600


# Each check goes on from the database that the last one left.
with running(), ThreadPoolExecutor(40) as pool:
    timed("loading", lambda: load_seasons(1))
    check_costs()
    check_sheets(pool)

    tokens = foremen_tokens()
    check_foremen_logging_at_once(pool, tokens)
    check_one_crew_of_everyone()

    first = check_first_closing()
    run_sql(SLOW_CLOSING)
    check_closing_with_every_day_changed(first, tokens)
    check_closing_in_cash()
    check_closing_a_busy_day(tokens)
