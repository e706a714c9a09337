#!/usr/bin/env python3
"""Closes payrolls with four seasons saved, while foremen log today's work and pickers are enrolled.
Run it from the project's top after `stet build`, and not just before midnight in Chile:

    DATA=$(mktemp -d) kit/bin/with-database slow/four_seasons.py
"""
import itertools
import os
import sys
import time
from concurrent.futures import ThreadPoolExecutor
from datetime import datetime

os.environ.setdefault("PROGRAM", "tmp/main")
os.environ.setdefault("URL", "http://127.0.0.1:" + os.environ.setdefault("PORT", "8080"))
sys.dont_write_bytecode = True
sys.path.append("test")
from service import (
    CREWS, MANAGER, PICKERS, add, close, foremen_tokens, load_seasons, must, new_token, running,
)

THROUGH = (f"2026-08-{day:02}" for day in range(1, 32))


def next_payroll():
    """Returns what to close the next payroll with, at its preview's total."""
    through = next(THROUGH)
    total = must(MANAGER, "GET", f"/payroll-preview?through={through}")["total"]
    return {"through": through, "expected_total": total}


def log(crew, path, time_field, **body):
    sent = time.time()
    reply = must(tokens[crew], "POST", f"/crews/{crew}/{path}", body)
    saved = datetime.fromisoformat(reply.get("items", [reply])[0][time_field].replace("Z", "+00:00"))
    assert abs(saved.timestamp() - sent) < 1, (sent, reply)


def check_in(crew, picker):
    log(crew, "check-ins", "started_at", picker_ids=[picker], block_id=crew)


def check_out(crew, picker):
    log(crew, "check-outs", "ended_at", picker_ids=[picker])


def fill(crew):
    log(crew, "bins", "filled_at", block_id=crew, kilos=400)


def ana(crew):
    return PICKERS[100 + crew]


def send_two_seconds_apart(first, second):
    closing = pool.submit(close, **next_payroll())
    time.sleep(0.2)
    entries = [pool.submit(first, crew) for crew in CREWS]
    time.sleep(2)
    entries += [pool.submit(second, crew) for crew in CREWS]
    for each in [closing, *entries]:
        each.result()


def bin_pay_today(picker):
    pay = must(MANAGER, "GET", f"/pickers/{picker}/pay?from=2026-09-01&to=9999-12-31")
    return pay["days"][0]["bin_pay"]


def close_while(write):
    """Each second, four of the foremen log a bin, and the manager makes this write. None of them
    waits for an earlier reply. Returns the seconds that the closing took."""
    crews, writes = itertools.cycle(CREWS), []
    load = [
        (0.25, lambda: writes.append(pool.submit(fill, next(crews)))),
        (1, lambda: writes.append(pool.submit(write))),
    ]
    _, seconds = close(load=load, **next_payroll())
    for each in writes:
        each.result()
    return seconds


with running(), ThreadPoolExecutor(200) as pool:
    load_seasons(4)
    tokens = foremen_tokens()
    for crew in CREWS:
        check_in(crew, PICKERS[crew])

    # A bin pays 4,000, and Ana shares each with one other picker.
    send_two_seconds_apart(lambda crew: check_in(crew, ana(crew)), fill)
    assert [bin_pay_today(ana(crew)) for crew in CREWS] == [2000] * 40
    send_two_seconds_apart(fill, lambda crew: check_out(crew, ana(crew)))
    assert [bin_pay_today(ana(crew)) for crew in CREWS] == [4000] * 40

    _, alone = close(**next_payroll())
    enrolling = close_while(lambda: add("/accounts", name="new", role="picker"))
    with_tokens = close_while(lambda: new_token(PICKERS[0]))
    print(f"alone: {alone:.1f} s, with accounts: {enrolling:.1f} s, with tokens: {with_tokens:.1f} s")
    assert max(enrolling, with_tokens) < 1.5 * alone
