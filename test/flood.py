#!/usr/bin/env python3
"""One foreman takes all 600 pickers, and logs bins and check-ins for as long as he's let. Whatever
log the service accepts from him, it has to be able to pay."""
import sys
from concurrent.futures import ThreadPoolExecutor

sys.dont_write_bytecode = True
from service import MANAGER, add, call, must, new_token, running, timed

DAY = "2026-03-16"
PER_BIN = 24_000


def at(minute):
    return f"{DAY}T{minute // 60:02}:{minute % 60:02}:00-03:00"


def read(token, path):
    return timed(path, lambda: must(token, "GET", path))


with running(), ThreadPoolExecutor(8) as pool:
    block = add("/blocks", name="North", grape="merlot", slope="flat")
    rate = {"from_day": DAY, "per_bin": PER_BIN, "bonus": 0}
    must(MANAGER, "PUT", "/rates", {"grape": "merlot", "slope": "flat", **rate})
    must(MANAGER, "PUT", "/minimums", {"from_day": DAY, "per_hour": 3000})
    pickers = [add("/accounts", name=f"picker {n}", role="picker") for n in range(600)]
    foreman = add("/accounts", name="Tito", role="foreman")
    crew, token = add("/crews", name="Red", foreman_id=foreman), new_token(foreman)

    def is_accepted(kind, **body):
        status, reply = call(token, "POST", f"/crews/{crew}/{kind}", {"block_id": block, **body})
        assert status == 201 or (status, reply.get("code")) == (409, "too_many"), (status, reply)
        return status == 201

    def check_in(minute):
        return is_accepted("check-ins", picker_ids=pickers, started_at=at(minute))

    assert check_in(0)
    bins = sum(pool.map(lambda _: is_accepted("bins", kilos=400, filled_at=at(1)), range(3600)))
    check_ins = 1
    while check_ins < 400 and check_in(check_ins):
        check_ins += 1
    print(f"{check_ins} check-ins and {bins} bins were accepted", flush=True)

    share, period = bins * PER_BIN // 600, f"from={DAY}&to={DAY}"
    sheets = read(MANAGER, f"/pay-sheets?day={DAY}")["sheets"]
    assert [sheet["bin_pay"] for sheet in sheets] == [share] * 600
    assert read(MANAGER, f"/block-costs?{period}")["blocks"][0]["bin_pay"] == bins * PER_BIN
    assert read(new_token(pickers[0]), f"/my-pay?{period}")["days"][0]["bin_pay"] == share

    must(token, "POST", f"/crews/{crew}/check-outs", {"ended_at": at(480)})
    slips = must(MANAGER, "POST", "/payrolls", {"through": DAY})["slips"]
    assert [slip["paid"] for slip in slips] == [share] * 600
