# Grape picking pay sheets

This is an HTTP service on Postgres that works out the pay of a Chilean vineyard's grape pickers. The
vineyard pays by the bin, and pickers change crews during the day, so each bin has to be shared among
the people who were there when it was filled.

Foremen log who is working, the bins that they fill, and each bin's quality check. The manager sets the
rates and an hourly minimum. Each picker can then see her pay for every day. The manager can see what
each block of vines cost per kilo, and which blocks' rates are too low.

These words are used throughout:
- A **day** runs from midnight to midnight in mainland Chile (America/Santiago).
- A **stint** is a stretch of one day that a picker spends with one crew on one block. A check-in starts
  it, and it's **open** until it has an end, which a check-out usually gives.
- A **move** is a check-in of a picker who already has an open stint, in any crew. It ends that stint at
  the moment when the new one starts.
- A **sheet** is one picker's pay for one day. It has her shares of the bins, and of the bonus for each
  bin that passed its check. If those together come to less than the minimum for her hours, a **top-up**
  makes up the difference.
- A sheet or a cost is **provisional** if a missing check-out may still change it. An open stint counts
  until now, or at most until midnight.
- A **payroll** records what was paid for a period, with a **slip** for each picker. The manager
  **closes** it, and after that it never changes.

## Trying it
You need Stet, Postgres 14 or later, and curl. From the project's top, these commands build the service
and start it at http://127.0.0.1:8080, on a development database. `ADMIN_TOKEN` signs in the first manager.

    export ADMIN_TOKEN=$(openssl rand -hex 16)
    stet build
    kit/bin/with-database tmp/main &

Once it prints `ready 8080`, the commands below log a slow morning, in which Ana and Beto fill one bin in
three hours. They suppose that the database is empty. The manager may keep any crew's log, so one token
does for all but the last call.

    api() { curl -s -X "$1" "127.0.0.1:8080$2" -H "Authorization: Bearer ${TOKEN:-$ADMIN_TOKEN}" ${3:+--json} ${3:+"$3"}; echo; }
    api POST /accounts '{"name": "Rosa", "role": "foreman"}'
    api POST /accounts '{"name": "Ana", "role": "picker"}'
    api POST /accounts '{"name": "Beto", "role": "picker"}'
    api POST /crews '{"name": "Red", "foreman_id": 2}'
    api POST /blocks '{"name": "North", "grape": "Carménère", "slope": "steep"}'
    api PUT /rates '{"grape": "Carménère", "slope": "steep", "from_day": "2026-03-01", "per_bin": 12001, "bonus": 1000}'
    api PUT /minimums '{"from_day": "2026-03-01", "per_hour": 3000}'
    api POST /crews/1/check-ins '{"picker_ids": [3, 4], "block_id": 1, "started_at": "2026-03-16T08:00:00-03:00"}'
    api POST /crews/1/bins '{"block_id": 1, "kilos": 412.5, "filled_at": "2026-03-16T10:30:00-03:00"}'
    api PUT /crews/1/bins/1/quality '{"quality": "passed"}'
    api POST /crews/1/check-outs '{"ended_at": "2026-03-16T11:00:00-03:00"}'
    api GET '/block-costs?from=2026-03-01&to=2026-03-31'
    ANA=$(api POST /accounts/3/token | cut -d '"' -f 4)
    TOKEN=$ANA api GET '/my-pay?from=2026-03-16&to=2026-03-16'

The last reply shows that Ana gets 6,001 pesos of the bin, 500 of its bonus and a top-up of 2,499, which
makes 9,000 for her three hours. The cost report before it shows that North cost 43.64 pesos a kilo. North
is flagged, because too many of its hours needed a top-up.

To pay them both, look at what a payroll would come to, and then close it at that total:

    api GET '/payroll-preview?through=2026-03-16'
    api POST /payrolls '{"through": "2026-03-16", "expected_total": 18000}'

## What's proved, and what's only tested
The arithmetic of pay is proved, which means that the compiler has checked it for every input:
- Each bin is shared equally, to within a peso, among the pickers who were there, and no peso is lost.
- Each day's pay reaches the minimum, whatever the picker earned on other days.
- A block's cost is the sum of what was paid for work there, and it's flagged just when it should be.
- A picker's slips pay each peso once, and never less than the minimum for their days, even in cash.

The proofs start from the rows that the database returns. Finding the right rows, saving the results and
writing the JSON are only tested. So are signing in, who may call each route, moves and corrections, and
requests that race each other. [The last section](#the-checks-in-detail) says exactly where each check stops.

`stet prove --thorough` checks the proofs, and `stet test --thorough --scripts` runs the tests. NOTES.md
lists the rules that must always hold, and the smaller rules that this page leaves out.

## Routes
Send `Authorization: Bearer TOKEN` with each request. Money is in whole pesos, and times are RFC 3339. A
field marked `?` may be left out. A time that's left out is when the entry reached the service, however
long it then waits.

A write that's repeated under the same `Idempotency-Key` header is done once, so send one with each bin.
A list comes in pages, and you get the following one by passing its `next` as `?after=`. An error is
`{"error": …}`, often with a `code` or a `field`.

| Who | Route | Body, or what it shows |
|-|-|-|
| Manager | `POST /accounts` | `name`, and `role`: picker, foreman or manager |
| | `POST`, `DELETE /accounts/:id/token` | Replaces or revokes the account's token |
| | `POST /crews` | `name`, `foreman_id` |
| | `PUT /crews/:id/foreman` | `foreman_id` |
| | `POST /blocks` | `name`, `grape`, and `slope`: flat, gentle or steep |
| | `DELETE /blocks/:id` | Only if nobody has worked on it |
| | `PUT /rates` | `grape`, `slope`, `from_day`, `per_bin`, `bonus`. Some block has to have that grape, on any slope |
| | `PUT /minimums` | `from_day`, `per_hour` |
| | `GET /pay-sheets?day=` | Every picker's sheet |
| | `GET /pickers/:id/pay?from=&to=` | What that picker sees |
| | `GET /block-costs?from=&to=` | Costs and flags. `flag_above_percent` is 25 unless you pass it |
| | `GET /payroll-preview?through=` | The `total` and `slips` that closing would give, and the `open_stints` that prevent it. Add `&cash=true` for a cash payroll |
| | `POST /payrolls` | `through`, `expected_total?`, `cash?`. It closes a payroll, which can't be undone |
| | `GET /payrolls`, `/payrolls/:id` | The payrolls without their slips, or one with them |
| Foreman or manager | `GET /accounts`, `/crews` | For a foreman, the pickers and their own crews |
| The crew's foreman, or a manager | `POST /crews/:id/check-ins` | `picker_ids`, `block_id`, `started_at?`. It moves them from wherever they were. With `ended_at`, it logs a stint that's over |
| | `POST /crews/:id/check-outs` | `ended_at?`, and `picker_ids?` if it isn't the whole crew. It only ends stints that are still open |
| | `PATCH`, `DELETE /crews/:id/stints/:id` | Corrects `started_at` or `ended_at`, or removes the stint |
| | `POST /crews/:id/bins` | `block_id`, `kilos`, `filled_at?` |
| | `PUT /crews/:id/bins/:id/quality` | `quality`: passed, failed or unchecked |
| | `DELETE /crews/:id/bins/:id` | Removes a bin that was logged wrongly |
| | `GET /crews/:id/stints?day=`, `/crews/:id/bins?day=` | The day's log |
| Picker | `GET /my-pay?from=&to=` | Each day's sheet, by block, with their share of each bin |
| | `GET /my-payslips` | Their own slips, each with its `payroll_id` and `through` |
| Anyone signed in | `GET /blocks`, `/rates`, `/minimums` | |

`GET /healthz` needs no token. Only reads take a query. A write with any name in its query gets 400,
with one of them as `field`, and changes nothing.

## Setting rates
A rate or a minimum holds from its day until the next one's. Work can't be logged until its day has a
minimum, nor a bin until its block has a rate.

**A rate or a minimum can be replaced, but never removed.** So one that's set for the wrong day can undo
a later raise. If you set 26,000 from the 20th by mistake, and later 30,000 from the 15th, a bin on the
21st pays 26,000. Replace the mistaken one too.

## Keeping the log
**A move can't take a picker off another crew's bins.** If it would cost her a share of one that's
already logged, it gets 409 `takes_bins`, and her crew's foreman must check her out first. The manager,
or a foreman of both crews, may still make it.

**That can't protect a bin that's logged after the move.** If she's wrongly moved as of 08:01, and Red
then logs its bin of 09:00, she gets none of it. The only sign is that Red's check-out doesn't list her.
Only her foreman knows that she was there, and has to have the move corrected or removed.

**To undo a mistaken move, remove its stint.** The stint that it ended opens again, in whichever crew.
If the picker has a later stint that day, it runs until the first of those starts, and counts as ended
by that one. An end that has been corrected stays.

**To change a move's time, correct its stint's start.** The end that a removal would undo follows it,
earlier or later. It gets 409 `overlap` if that would leave the earlier stint with no time, or run it
over another of hers. It gets `takes_bins` as a move would, and her old crew's foreman must then correct
that end first. Correcting only an end changes no other stint.

**Removing or correcting a move can stretch a stint past its crew's check-out.** If Red left at 12:00,
and her move is corrected from 10:00 to 16:00, she's paid with Red until 16:00. So she is if it's removed
and her next stint starts then. Nothing warns of that, so her foreman has to correct the end.

**Look at `stayed_later` after a whole crew's check-out.** The reply's `items` are the stints that it
ended. `stayed_later` lists, in the same form, the crew's stints that began before its time and already
had an end after it. Those are paid as logged, so correct any that's wrong. With `picker_ids` it's empty.

**A night crew must be checked out and in again at midnight,** because a stint stays within its day. If
that's forgotten, their time stops at midnight, and later bins are refused, or go wholly to anyone who
was checked in after it.

**A day has room for 50 stints of a picker's, over all crews, and 2,000 bins of a crew's.** One more
gets 409 `too_many`. Removed entries don't count, and a log that's already over a limit can still be
listed, corrected and cut down.

**One foreman can use up a picker's 50 stints,** and so keep her out of every other crew for that day.
Any check-in that names her is then refused. Only he or the manager can remove those stints.

## Closing a payroll
A payroll runs from the day after the last one's `through`, or from the beginning. Look at the preview,
give each of its `open_stints` an end, and look again. Then close it with that total as `expected_total`.
The refusals, in order, are 400 if the day isn't over, and 409 `already_closed`, `open_stints` and
`total_changed`.

A picker has a slip if she worked in the period, has an adjustment, or still owes or is owed. Besides
her `picker_id` and `name`, it has:

| Field | What it is |
|-|-|
| `days`, `earned` | Her sheets in the period, and their total |
| `guaranteed` | The minimum for those days' hours, with each day's rounded up |
| `adjustments` | For each earlier day whose pay has changed, its total now less what payrolls have counted for it |
| `owed_before` | Her last slip's `owed_after`, or 0 |
| `paid` | What's due, or `guaranteed` if that's more, and rounded if it's in cash. What's due is `earned` plus the adjustments, less `owed_before` |
| `owed_after` | `paid` less what's due. If it's negative, we owe her |

**Only the manager can change a closed day.** Every day up to the last payroll's `through` is closed,
whether or not anyone worked, and a foreman's entry for it gets 409 `day_closed`. An entry that races a
closing is either counted in it, or treated as coming after it. Sheets and costs go on following the log,
and the difference is an adjustment on the next payroll.

**A slip's minimum doesn't cover adjustments.** Hours that are logged after their day was closed are an
adjustment, and so is a minimum that's backdated later. If she owes 12,000, a late day at a minimum of
12,000 pays her nothing, though it would have been paid in full if it had been logged on time.

**An overpayment is taken back only from what a slip would pay above its minimum.** The rest stays owed,
and is never forgiven, or repaid outside a payroll. So a picker who leaves while she owes has a slip of 0
on every later payroll, except on a cash one if she owes less than 10 pesos.

**With `cash` true, each `paid` is a multiple of 10.** Odd pesos are held over for her next slip, so
24,007 pays 24,000, with an `owed_after` of -7. If that would be less than `guaranteed`, it's rounded up
instead, and she owes the difference. Less than 10 pesos outstanding, whoever owes it, isn't enough by
itself for a cash slip, and stays outstanding. `total` is the sum of `paid`, so preview with the same
`cash` as you close with. Left out, or null in the body, it's false. Anything else but `true` or `false`
gets 400.

**Cash leaves a picker who stays on the minimum with a growing debt,** of up to 9 pesos a payroll. Three
cash slips with a minimum of 12,001 each pay 12,010, and she then owes 27.

**Every other write waits for a closing,** even one that revokes a token. A closing may take two minutes,
and a write that waits for it two and a half.

**Entries that wait together keep their times, but may be carried out in either order.** The result is
then as if the earlier one had been logged late:
- A bin is refused if it overtakes the check-in of the only pickers there. So is a check-out that
  overtakes its pickers' check-in, and a whole crew's may instead succeed and leave them checked in.
- A move gets `takes_bins` if a later bin of the old crew's overtakes it, and `overlap` if a later move
  or check-out does. A check-out is refused if a later bin overtakes it, and would be left with nobody.
- If a later move or check-out overtakes a picker's check-out, she's paid until that later time. The
  earlier one gets `not_checked_in`, or lists her in `stayed_later`.

To keep the order, wait for each reply. Give a refused entry its time when you send it again, or it's
logged as of then.

## How much it can handle
**Each preview and closing works out every day from the beginning.** That takes one to two seconds for
each season of 40 days, 600 pickers and 144,000 bins. A larger vineyard is slower than its size suggests.
One season took 4 seconds with 1,500 pickers and 17 seconds with 3,000, and its cost report took as long.
Fifteen days of one crew of 600 at both of the log's limits took 12 seconds.

**A day within the log's limits can still be too large to read.** Its sheets then get 507, and every later
closing fails until its log is cut down. With 600 pickers at 50 stints each, a day's pay was read with
four crews at 2,000 bins. It failed with five whose bins everyone shared, and with ten crews of 15. It
also failed with one crew of 3,000 at 2,000 bins, which one foreman can log if there are that many pickers.

## Running it on your own database
Set `DATABASE_URL` and `ADMIN_TOKEN`, and run the program by itself. `HOST`, `PORT` and `HOSTS` (the names
that it answers to) are optional.

**When you upgrade, stop the older copies first.** One from before moves could be undone doesn't record
them, or that an end was corrected. One from before payrolls lets foremen change closed days.

**An upgrade doesn't repair what older builds logged.** An end that was saved before moves were recorded
is never undone by a removal, and doesn't follow a correction. A gap that an older build left before a
corrected move stays until that start is changed again, or the end is corrected.

**The program and Postgres each have a copy of Chile's clock changes.** If the law changes those, rebuild
the one and update the other. While they disagree about a midnight, an entry within an hour of it may
get a 500. Nobody has tried that.

## The checks in detail
The numbers in brackets are those of the rules in NOTES.md. A proof is about the calls that return an
answer, and nothing is proved about time, memory or panics. The ranges of inputs, and that no sum
overflows, are checked as the program runs.

### Proved of a day's pay
**Bins (1, 2).** A bin is worth its block's rate, plus the bonus if it passed its check. The sheets' bin
pay and bonuses add up to exactly that.
- A picker gets one share of each bin that she was present for, and of no other.
- The shares of a bin's pay are equal to within a peso, and so are those of its bonus. The odd pesos go
  round in turn while the crew stays together.
- The shares on a sheet are that picker's own, and add up to its bin pay and bonus.

**The minimum (3).** Everyone who worked has one sheet, whose total reaches the minimum for each whole
second of her stints. A top-up is the least that does so. A day's sheets come only from the log, rates and
minimum that were found for that day, so a good day never cancels a top-up.

**Hours (4).** A picker never gets two shares of a bin, or more time than passed from her first start to
her last end. That supposes the database keeps her stints apart, and returns them in order.

**Provisional sheets (8).** A sheet is marked exactly when its picker, or someone who shared one of her
bins, isn't checked out.

**What each reader sees (2, 7).** A picker's sheet is worked out from her own crews' log, and the manager's
copy from the whole day's. Given all of those crews' log, in the same order, the two agree in every figure.
- `GET /my-pay` has her own sheet for each day that it finds, with that day's minimum, her total, and
  nothing else. It never refuses because of what's on a sheet.
- The manager's two routes show the sheets' figures unchanged too.

### Proved of a block's cost
**Lines (5, 6).** A sheet has one line for each block that the picker worked on, with her time, bin pay
and bonus there. Its top-up is charged in full to the lines that paid less than the minimum. Each is
charged in proportion to how far it fell short, to within a peso.

**The report (5, 6).** It adds each day that it finds once.
- A block's bin pay, bonus, top-up, hours and topped-up hours are the sums of its own lines.
- A block is flagged exactly when its topped-up time is more than the given percentage of its time.
- Its cost per kilo is its total over the kilos shown beside it. That and its hours are rounded to the
  nearest hundredth.
- The report's total is the sheets' total, if it lists each block once. That it does is only tested.

**Provisional costs (8).** A block's cost is marked in just two cases. One is that someone who worked there,
or who shared one of its bins, isn't checked out of it. The other is that the block paid less than the
minimum on a provisional sheet.

### Proved of one picker's slip
These proofs are given the period, her sheets and her earlier slips.

**Each peso is paid once (12).** After a closing, all she's been paid, less what she owes, is the total of
her sheets through the period's end. That supposes her earlier slips balance, as each closing is proved to
leave them. An earlier day has an adjustment exactly when its pay now differs from what her slips counted
for it, and the adjustment is that difference.

**A slip's minimum (14).** A slip pays at least the minimum for her hours in the period, in cash or not.
Without cash, it leaves nothing owed to her, and she's left owing only if it pays exactly that minimum.

**Cash (15, 16).** A closing works a slip out in cash exactly when `cash` is true.
- The slip then pays a multiple of 10, less than 10 pesos from what it would without cash. It's rounded up
  only to reach its minimum.
- If her earlier slips balance, a closing never leaves 10 pesos or more owed to her, even when it gives
  her no slip.

### Kept by the database
These hold whichever route writes, and src/database.tests tries them with plain SQL.
- A stint's and a bin's times lie in its day, and a picker's stints on a day never overlap (4).
- Every bin has a picker present. A test checks that the database means the same by "present" as the
  sheets do, on each side of a stint's start and end.
- No stint is left recorded as ended by one that has been removed.
- A stint is only added with a minimum, and a bin with a rate. No update or delete can take it away.
- A payroll and its slips can't be updated or deleted, and no slip can be added to it later (13).

### Only tested
**Reading.** Tests check that each query finds the right days, log, rates, minimum, blocks, bins and kilos,
and that the names and the JSON in a reply are right. They check that an open stint counts until the
current time. On generated days, only what's marked provisional changes when the missing check-outs are
given (8).

**The log.** Tests check which day a time falls on, and that a valid entry is saved as it was sent. They
also cover retries, foremen who write at once, and that every write refuses a query. On generated logs:
- No check-in or correction takes a picker off another foreman's bin (9).
- A refused entry changes nothing (10).
- Removing a move undoes it, and a corrected move is as if it had been logged at that time (11).
- A check-out lists the right pickers as staying later.

**Payrolls.** Tests check that a period has the right first and last days, that a closing goes through
every picker once, and that its slips are shown, saved and read back unchanged. They also cover its total,
its refusals, the order of its slips and adjustments, that a preview follows its `cash`, closed days, and
entries and closings that race each other.

**Waiting (17).** Generated entries keep the time at which they arrived during a closing, and package.stet
keeps the log's handlers from reading the clock. On every route that writes, a test checks that the write
neither makes a closing do its work again, nor fails for having waited.

**Access (7).** Tests check signing in, who may call each route, and that a picker is shown only her own
slips. One compares two worlds, to check that no route tells her a crewmate's hours, bonus, top-up or
total. NOTES.md says what she can still work out from her own shares.

**The built program.** Four scripts run it:
- test/model.py compares it with a plain model, including payrolls with and without cash.
- test/season.py runs a whole season, and closes it in under ten seconds. It does that in cash too, and
  with every day changed, the foremen still logging and pickers being enrolled.
- test/flood.py pays a day on which one crew of 600 reaches both of the log's limits.
- slow/four_seasons.py sends writes during closings of four seasons. Run it by hand, as its first lines say.
