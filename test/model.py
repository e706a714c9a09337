#!/usr/bin/env python3
"""Three foremen log a disorderly harvest at the same time, corrections and all. Whatever log comes
of that, the pay sheets and the costs have to agree with a plain model of the rules in NOTES.md. So
do the payrolls, in cash or not, while the manager goes on changing the log and the rates between
closings."""
import collections
import math
import random
import sys
from concurrent.futures import ThreadPoolExecutor
from datetime import datetime, timedelta
from fractions import Fraction

sys.dont_write_bytecode = True
from service import MANAGER, add, call, must, new_token, running

# Each day's start, its hours and its minimum. Chile's clocks went back at the end of the second.
DAYS = {
    "2026-04-03": ("2026-04-03T03:00:00+00:00", 24, 2950),
    "2026-04-04": ("2026-04-04T03:00:00+00:00", 25, 2950),
    "2026-04-05": ("2026-04-05T04:00:00+00:00", 24, 3101),
}
RATES = {"flat": (3001, 777), "gentle": (6007, 1000), "steep": (16_001, 0)}


def set_up():
    for day, (_, _, minimum) in DAYS.items():
        must(MANAGER, "PUT", "/minimums", {"from_day": day, "per_hour": minimum})
    blocks = {}
    for slope, (per_bin, bonus) in RATES.items():
        blocks[add("/blocks", name=slope, grape="País", slope=slope)] = RATES[slope]
        rate = {"from_day": "2026-04-01", "per_bin": per_bin, "bonus": bonus}
        must(MANAGER, "PUT", "/rates", {"grape": "país", "slope": slope, **rate})
    crews = {}
    for name in "ABC":
        foreman = add("/accounts", name=name, role="foreman")
        crews[add("/crews", name=name, foreman_id=foreman)] = new_token(foreman)
    pickers = [add("/accounts", name=f"picker {n}", role="picker") for n in range(12)]
    return blocks, crews, pickers


def keep_log(crew, token, blocks, pickers):
    rng = random.Random(crew)

    def send(method, path, body=None):
        status, reply = call(token, method, f"/crews/{crew}/{path}", body)
        assert status in (200, 201, 204, 409), (method, path, body, status, reply)
        return reply if status != 409 else None

    for start, hours, _ in DAYS.values():
        def at(half_hours):
            return (datetime.fromisoformat(start) + timedelta(minutes=30 * half_hours)).isoformat()

        # Times are on the half hour, so that bins and moves often coincide.
        for now in range(hours * 2):
            block = rng.choice(list(blocks))
            if rng.random() < 0.3:
                joining = {"picker_ids": rng.sample(pickers, 3), "block_id": block}
                added = send("POST", "check-ins", {**joining, "started_at": at(now)})
                if added and rng.random() < 0.2:
                    send("DELETE", f"stints/{added['items'][0]['id']}")
                if added and rng.random() < 0.3:
                    send("PATCH", f"stints/{added['items'][1]['id']}", {"ended_at": at(now + 1)})
            if rng.random() < 0.05:
                send("POST", "check-outs", {"ended_at": at(now + 1)})
            kilos = rng.randrange(3000, 5000) / 10
            bin = send("POST", "bins", {"block_id": block, "kilos": kilos, "filled_at": at(now + 1)})
            if bin and rng.random() < 0.6:
                send("PUT", f"bins/{bin['id']}/quality", {"quality": rng.choice(["passed", "failed"])})
            if bin and rng.random() < 0.1:
                send("DELETE", f"bins/{bin['id']}")


def read_log(kind, day, crews):
    pages = {crew: must(MANAGER, "GET", f"/crews/{crew}/{kind}?day={day}") for crew in crews}
    assert not any(page.get("next") for page in pages.values())
    return [{**item, "crew": crew} for crew, page in pages.items() for item in page["items"]]


def seconds(text):
    return int(datetime.fromisoformat(text.replace("Z", "+00:00")).timestamp())


def check_day(day, blocks, crews, pickers, costs):
    start, hours, minimum = DAYS[day]
    stints, bins = read_log("stints", day, crews), read_log("bins", day, crews)
    assert stints and bins
    for stint in stints:
        end = seconds(stint["ended_at"]) if stint["ended_at"] else seconds(start) + hours * 3600
        stint["seconds"] = range(seconds(stint["started_at"]), end)

    query = f"from={day}&to={day}"
    pay = {id: must(new_token(id), "GET", f"/my-pay?{query}")["days"] for id in pickers}
    pay = {id: days[0] for id, days in pay.items() if days}
    assert set(pay) == {stint["picker_id"] for stint in stints}

    earned = collections.Counter()  # by picker and block
    for bin in bins:
        block, last_second = bin["block_id"], seconds(bin["filled_at"]) - 1
        present = [
            stint["picker_id"] for stint in stints
            if (stint["crew"], stint["block_id"]) == (bin["crew"], block)
            and last_second in stint["seconds"]
        ]
        shares = [(id, s) for id in pay for s in pay[id]["shares"] if s["bin_id"] == bin["id"]]
        assert present and sorted(id for id, _ in shares) == sorted(present), bin
        per_bin, bonus = blocks[block]
        for part, whole in [("pay", per_bin), ("bonus", bonus if bin["quality"] == "passed" else 0)]:
            amounts = [share[part] for _, share in shares]
            assert sum(amounts) == whole and max(amounts) - min(amounts) <= 1, (bin, shares)
        for id, share in shares:
            earned[id, block] += share["pay"] + share["bonus"]
        costs[block]["kilos"] += Fraction(bin["kilos"])

    for id, sheet in pay.items():
        own = sorted((s for s in stints if s["picker_id"] == id), key=lambda s: s["seconds"].start)
        assert all(a["seconds"].stop <= b["seconds"].start for a, b in zip(own, own[1:])), own
        hours_on = {
            block: Fraction(sum(len(s["seconds"]) for s in own if s["block_id"] == block), 3600)
            for block in blocks
        }
        from_bins = sum(earned[id, block] for block in blocks)
        top_up = max(math.ceil(minimum * sum(hours_on.values())) - from_bins, 0)
        assert (sheet["top_up"], sheet["total"]) == (top_up, from_bins + top_up), sheet

        short = {block: max(minimum * hours_on[block] - earned[id, block], 0) for block in blocks}
        for line in sheet["blocks"]:
            block = line["block_id"]
            exact = top_up * short[block] / sum(short.values()) if top_up else 0
            assert abs(line["top_up"] - exact) < 1, sheet
            costs[block]["total"] += earned[id, block] + line["top_up"]
            costs[block]["hours"] += hours_on[block]
            costs[block]["topped_up_hours"] += hours_on[block] if exact else 0

    # The manager sees the same sheets as the pickers do.
    whole_day = must(MANAGER, "GET", f"/pay-sheets?day={day}")
    assert {s["picker_id"]: s["blocks"] for s in whole_day["sheets"]} == {
        id: sheet["blocks"] for id, sheet in pay.items()
    }
    assert whole_day["total"] == sum(sheet["total"] for sheet in pay.values())
    return whole_day["total"]


def amend(rng, blocks, crews, pickers):
    day, crew = rng.choice(list(DAYS)), rng.choice(list(crews))
    start = datetime.fromisoformat(DAYS[day][0]) + timedelta(seconds=rng.randrange(70_000))
    end = start + timedelta(seconds=rng.randrange(1, 9000))
    times = {"started_at": start.isoformat(), "ended_at": end.isoformat()}
    joining = {"picker_ids": [rng.choice(pickers)], "block_id": rng.choice(list(blocks)), **times}
    rate = {"grape": "país", "slope": rng.choice(list(RATES)), "from_day": day, "bonus": 500}
    stint, bin = (rng.choice(read_log(kind, day, crews)) for kind in ("stints", "bins"))
    status, reply = call(MANAGER, *rng.choice([
        ("POST", f"/crews/{crew}/check-ins", joining),
        ("DELETE", f"/crews/{stint['crew']}/stints/{stint['id']}"),
        ("PUT", f"/crews/{bin['crew']}/bins/{bin['id']}/quality", {"quality": "passed"}),
        ("PUT", "/rates", {**rate, "per_bin": rng.randrange(60_000)}),
        ("PUT", "/minimums", {"from_day": day, "per_hour": rng.randrange(2000, 3500)}),
    ]))
    assert status in (200, 201, 204, 409), reply


def model_slips(after, through, pickers, earlier, cash):
    sheets = {
        (sheet["picker_id"], day): {"day": day, **sheet}
        for day in DAYS for sheet in must(MANAGER, "GET", f"/pay-sheets?day={day}")["sheets"]
    }
    for n, id in enumerate(pickers):
        own = [slip for slip in earlier if slip["picker_id"] == id]
        days = [sheets[id, day] for day in DAYS if after < day <= through and (id, day) in sheets]
        adjustments = []
        for day in DAYS:
            amount = sheets[id, day]["total"] if (id, day) in sheets else 0
            amount -= sum(d["total"] for slip in own for d in slip["days"] if d["day"] == day)
            amount -= sum(a["amount"] for slip in own for a in slip["adjustments"] if a["day"] == day)
            if day <= after and amount:
                adjustments.append({"day": day, "amount": amount})
        earned = sum(d["total"] for d in days)
        minimums = [math.ceil(Fraction(d["hourly_minimum"] * d["seconds_worked"], 3600)) for d in days]
        owed = own[-1]["owed_after"] if own else 0
        due = earned + sum(a["amount"] for a in adjustments) - owed
        paid = max(due, sum(minimums))
        if cash:
            nearby = range(paid - 9, paid + 10)
            paid = min(pesos for pesos in nearby if pesos % 10 == 0 and pesos >= sum(minimums))

        # Each peso is paid once.
        on_sheets = sum(s["total"] for (who, day), s in sheets.items() if who == id and day <= through)
        assert sum(slip["paid"] for slip in own) + due == on_sheets

        is_small_change = cash and -10 < owed < 10
        if days or adjustments or (owed and not is_small_change):
            fields = ["day", "seconds_worked", "bin_pay", "bonus", "top_up", "total"]
            yield {
                "picker_id": id, "name": f"picker {n}",
                "days": [{field: d[field] for field in fields} for d in days],
                "earned": earned, "guaranteed": sum(minimums), "adjustments": adjustments,
                "owed_before": owed, "paid": paid, "owed_after": paid - due,
            }


def check_payrolls(blocks, crews, pickers):
    rng, after, closed = random.Random(0), "", []
    for day in range(2, 14):
        through, cash = f"2026-04-{day:02}", day in (3, 4, 7, 10, 11, 12)
        earlier = [slip for payroll in closed for slip in payroll["slips"]]

        # Both previews are compared, ending with the one that's closed.
        for in_cash in (not cash, cash):
            slips = list(model_slips(after, through, pickers, earlier, in_cash))
            seen = must(MANAGER, "GET", f"/payroll-preview?through={through}&cash={str(in_cash).lower()}")
            assert seen["slips"] == slips, (seen, slips)

        # An open stint already counts until midnight, so ending it then changes no pay.
        for stint in seen["open_stints"]:
            start, hours, _ = DAYS[stint["day"]]
            end = (datetime.fromisoformat(start) + timedelta(hours=hours)).isoformat()
            must(MANAGER, "PATCH", f"/crews/{stint['crew_id']}/stints/{stint['id']}", {"ended_at": end})
        closing = {"through": through, "expected_total": seen["total"], "cash": cash}
        payroll = must(MANAGER, "POST", "/payrolls", closing)
        assert payroll["slips"] == slips and payroll["total"] == sum(slip["paid"] for slip in slips)

        closed.append(payroll)
        after = through
        for _ in range(10):
            amend(rng, blocks, crews, pickers)

    assert [must(MANAGER, "GET", f"/payrolls/{payroll['id']}") for payroll in closed] == closed
    owed = [slip["owed_after"] for payroll in closed for slip in payroll["slips"]]
    assert min(owed) < 0 and max(owed) >= 10


with running():
    blocks, crews, pickers = set_up()
    with ThreadPoolExecutor() as pool:
        list(pool.map(lambda crew: keep_log(crew, crews[crew], blocks, pickers), crews))

    costs = {block: collections.Counter() for block in blocks}
    paid = sum(check_day(day, blocks, crews, pickers, costs) for day in DAYS)
    report = must(MANAGER, "GET", f"/block-costs?from={min(DAYS)}&to={max(DAYS)}")
    assert report["total"] == paid and len(report["blocks"]) == len(blocks)
    for row in report["blocks"]:
        cost = costs[row["block_id"]]
        assert all(Fraction(row[name]) == cost[name] for name in cost), (row, cost)
        assert abs(Fraction(row["cost_per_kilo"]) - cost["total"] / cost["kilos"]) <= Fraction(1, 200)
        assert row["is_flagged"] == (cost["topped_up_hours"] > cost["hours"] / 4), row

    # The rates are chosen so that both kinds of day come up.
    topped_up, hours = (sum(c[name] for c in costs.values()) for name in ("topped_up_hours", "hours"))
    assert 0 < topped_up < hours
    print(*report["blocks"], sep="\n")

    check_payrolls(blocks, crews, pickers)
