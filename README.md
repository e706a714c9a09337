# Grape picking pay sheets

An HTTP service on Postgres for a Chilean vineyard that pays by the bin. Foremen log attendance,
bins and quality checks. The service shares each bin among the pickers who were there, adds bonuses,
and tops each day up to an hourly minimum. Pickers see their daily pay, and the manager sees each
block's cost per kilo, and which blocks' rates are too low. Closing a payroll records what was paid,
and later corrections go on the next one. NOTES.md has the rules, and the choices made where SPEC.md is
silent.

## Running it
It needs Postgres 14 or later. `ADMIN_TOKEN` signs in the first manager.

    export ADMIN_TOKEN=$(openssl rand -hex 16)
    stet build
    kit/bin/with-database tmp/main &

That serves http://127.0.0.1:8080 on a development database. To use your own, set `DATABASE_URL` and
run the program by itself. `HOST`, `PORT` and `HOSTS` (the names that it answers to) are optional.

When you upgrade, stop the older copies first. One from before moves could be undone doesn't record
them, or that an end was corrected. One from before payrolls lets foremen change closed days.

The program and Postgres each have a copy of Chile's clock changes. If the law changes those, rebuild
the one and update the other. While they disagree about a midnight, an entry within an hour of it
may get a 500.

Once it's listening, this logs a slow morning on an empty database. The manager may keep any crew's
log, so one token does for all but the last call.

    api() { curl -s -X "$1" "127.0.0.1:8080$2" -H "Authorization: Bearer ${TOKEN:-$ADMIN_TOKEN}" ${3:+--json} ${3:+"$3"}; echo; }
    api POST /accounts '{"name": "Rosa", "role": "foreman"}'
    api POST /accounts '{"name": "Ana", "role": "picker"}'
    api POST /accounts '{"name": "Beto", "role": "picker"}'
    api POST /crews '{"name": "Red", "foreman_id": 2}'
    api POST /blocks '{"name": "North", "grape": "Carménère", "slope": "steep"}'
    api PUT /rates '{"grape": "Carménère", "slope": "steep", "from_day": "2026-03-01", "per_bin": 12001, "bonus": 1000}'
    api PUT /minimums '{"from_day": "2026-03-01", "per_hour": 3000}'
    api POST /crews/1/check-ins '{"picker_ids": [3, 4], "block_id": 1, "started_at": "2026-03-16T08:00:00-03:00"}'
    api POST /crews/1/bins '{"block_id": 1, "kilos": 412.5, "filled_at": "2026-03-16T10:30:00-03:00"}'
    api PUT /crews/1/bins/1/quality '{"quality": "passed"}'
    api POST /crews/1/check-outs '{"ended_at": "2026-03-16T11:00:00-03:00"}'
    api GET '/block-costs?from=2026-03-01&to=2026-03-31'
    ANA=$(api POST /accounts/3/token | cut -d '"' -f 4)
    TOKEN=$ANA api GET '/my-pay?from=2026-03-16&to=2026-03-16'

Ana gets 6,001 pesos of the bin, 500 of its bonus and a top-up of 2,499, which makes 9,000 for her
three hours. North costs 43.64 pesos a kilo, and is flagged.

## Routes
Send `Authorization: Bearer TOKEN`. Money is in whole pesos, and times are RFC 3339. A field marked
`?` may be left out. A time that's left out is when the entry reached the service, however long it then
waits. A write that's repeated under the same `Idempotency-Key` header is done once, so send one with
each bin. A list comes in pages: pass its `next` as `?after=`. An error is `{"error": …}`,
often with a `code` or a `field`.

| Who | Route | Body, or what it shows |
|-|-|-|
| Manager | `POST /accounts` | `name`, and `role`: picker, foreman or manager |
| | `POST`, `DELETE /accounts/:id/token` | Replaces or revokes the account's token |
| | `POST /crews` | `name`, `foreman_id` |
| | `PUT /crews/:id/foreman` | `foreman_id` |
| | `POST /blocks` | `name`, `grape`, and `slope`: flat, gentle or steep |
| | `DELETE /blocks/:id` | Only if nobody has worked on it |
| | `PUT /rates` | `grape`, `slope`, `from_day`, `per_bin`, `bonus`. Some block has to have that grape, on any slope |
| | `PUT /minimums` | `from_day`, `per_hour` |
| | `GET /pay-sheets?day=` | Every picker's sheet |
| | `GET /pickers/:id/pay?from=&to=` | What that picker sees |
| | `GET /block-costs?from=&to=` | Costs and flags. `flag_above_percent` is 25 unless you pass it |
| | `GET /payroll-preview?through=` | The `total` and `slips` that closing would give, and the `open_stints` that prevent it. Add `&cash=true` for a cash payroll |
| | `POST /payrolls` | `through`, `expected_total?`, `cash?`. It closes a payroll, which can't be undone |
| | `GET /payrolls`, `/payrolls/:id` | The payrolls without their slips, or one with them |
| Foreman or manager | `GET /accounts`, `/crews` | For a foreman, the pickers and their own crews |
| The crew's foreman, or a manager | `POST /crews/:id/check-ins` | `picker_ids`, `block_id`, `started_at?`. It moves them from wherever they were. With `ended_at`, it logs a stint that's over |
| | `POST /crews/:id/check-outs` | `ended_at?`, and `picker_ids?` if it isn't the whole crew. It only ends stints that are still open |
| | `PATCH`, `DELETE /crews/:id/stints/:id` | Corrects `started_at` or `ended_at`, or removes the stint |
| | `POST /crews/:id/bins` | `block_id`, `kilos`, `filled_at?` |
| | `PUT /crews/:id/bins/:id/quality` | `quality`: passed, failed or unchecked |
| | `DELETE /crews/:id/bins/:id` | Removes a bin that was logged wrongly |
| | `GET /crews/:id/stints?day=`, `/crews/:id/bins?day=` | The day's log |
| Picker | `GET /my-pay?from=&to=` | Each day's sheet, by block, with their share of each bin |
| | `GET /my-payslips` | Their own slips, each with its `payroll_id` and `through` |
| Anyone signed in | `GET /blocks`, `/rates`, `/minimums` | |

`GET /healthz` needs no token. Only reads take a query. A write with any name in its query gets 400,
with one of them as `field`, and changes nothing.

## Keeping the log
**A move can't take a picker off another crew's bins.** If it would cost her a share of one that's
already logged, it gets 409 `takes_bins`, and her crew's foreman must check her out first. The manager,
or a foreman of both crews, may still make it. **That can't protect a bin that's logged after the move.**
If she's wrongly moved as of 08:01, and Red then logs its bin of 09:00, she gets none of it, and nothing
warns of that. Only her foreman knows that she was there, and has to have the move corrected or removed.

**To undo a mistaken move, remove its stint.** The stint that it ended opens again, in whichever crew.
If the picker has a later stint that day, it runs until the first of those starts, and counts as ended
by that one. An end that has been corrected stays.

**To change a move's time, correct its stint's start.** The end that a removal would undo follows it,
earlier or later. It gets 409 `overlap` if that would leave the earlier stint with no time, or run it
over another of hers. It gets `takes_bins` as a move would, and her old crew's foreman must then correct
that end first. Correcting only an end changes no other stint.

**Removing or correcting a move can stretch a stint past its crew's check-out.** If Red left at 12:00,
and her move is corrected from 10:00 to 16:00, she's paid with Red until 16:00. So she is if it's removed
and her next stint starts then. Nothing warns of that, so her foreman has to correct the end.

**Look at `stayed_later` after a whole crew's check-out.** The reply's `items` are the stints that it
ended. `stayed_later` lists, in the same form, the crew's stints that began before its time and already
had an end after it. Those are paid as logged, so correct any that's wrong. With `picker_ids` it's empty.

**A day has room for 50 stints of a picker's, over all crews, and 2,000 bins of a crew's.** One more
gets 409 `too_many`. Removed entries don't count, and a log that's already over a limit can still be
listed, corrected and cut down. A day within the limits can still be too large to read. With 600
pickers at 50 stints each, a day's pay was read with four crews at 2,000 bins. It failed with five whose
bins everyone shared, and with ten crews of 15. It also failed with one crew of 3,000 at 2,000 bins.

**A night crew must be checked in again at midnight,** because the day ends then. If that's forgotten,
their time stops at midnight, and later bins are refused, or go wholly to anyone who was checked in
after it.

## Closing a payroll
A payroll runs from the day after the last one's `through`, or from the beginning. Look at the preview,
give each of its `open_stints` an end, and look again. Then close it with that total as `expected_total`.
The refusals, in order, are 400 if the day isn't over, and 409 `already_closed`, `open_stints` and
`total_changed`.

A picker has a slip if she worked in the period, has an adjustment, or still owes or is owed. Besides
her `picker_id` and `name`, it has:

| Field | What it is |
|-|-|
| `days`, `earned` | Her sheets in the period, and their total |
| `guaranteed` | The minimum for those days' hours, with each day's rounded up |
| `adjustments` | For each earlier day whose pay has changed, its total now less what payrolls have counted for it |
| `owed_before` | Her last slip's `owed_after`, or 0 |
| `paid` | What's due, or `guaranteed` if that's more, and rounded if it's in cash. What's due is `earned` plus the adjustments, less `owed_before` |
| `owed_after` | `paid` less what's due. If it's negative, we owe her |

**With `cash` true, each `paid` is a multiple of 10.** Odd pesos are held over for her next slip, so
24,007 pays 24,000, with an `owed_after` of -7. If that would be less than `guaranteed`, it's rounded up
instead, and she owes the difference. Less than 10 pesos outstanding, whoever owes it, isn't enough by
itself for a cash slip, and stays outstanding. `total` is the sum of `paid`, so preview with the same
`cash` as you close with. Left out, or null in the body, it's false. Anything else but `true` or `false`
gets 400.

**Only the manager can change a closed day.** A foreman gets 409 `day_closed`. Sheets and costs go on
following the log, and the difference is an adjustment on the next payroll.

**Each preview and closing works out every day from the beginning.** That takes one to two seconds for
each season of 600 pickers and 144,000 bins. Every other write waits while a closing does it, even one
that revokes a token. A closing may take two minutes, and a write that waits for it two and a half. A day
whose log is too large to read (see above) stops every later payroll until it's cut down.

**Entries that wait together keep their times, but may be carried out in either order.** The result is
then as if the earlier one had been logged late:
- A bin is refused if it overtakes the check-in of the only pickers there. So is a check-out that
  overtakes its pickers' check-in, and a whole crew's may instead succeed and leave them checked in.
- A move gets `takes_bins` if a later bin of the old crew's overtakes it, and `overlap` if a later move
  or check-out does. A check-out is refused if a later bin overtakes it, and would be left with nobody.
- If a later move or check-out overtakes a picker's check-out, she's paid until that later time. The
  earlier one gets `not_checked_in`, or lists her in `stayed_later`.

To keep the order, wait for each reply. Give a refused entry its time when you send it again, or it's
logged as of then.

## What's proved, and what's tested
The numbers are those of the rules in NOTES.md. The proofs cover what's worked out from the rows that
the database returns, in calls that return an answer. Finding the right rows, saving the results and
writing the JSON are only tested. Nothing is proved about time, memory or panics.

**Proved**
- **Bins (1, 2).** A bin is worth its block's rate, plus the bonus if it passed its check. The sheets'
  bin pay and bonuses add up to exactly that. A picker gets one share of each bin that they were
  present for, and of no other. Shares of a bin's pay are equal to within a peso, as are shares of
  its bonus, and the odd pesos go round in turn while the crew stays together. The shares on a sheet
  are that picker's own, and add up to its bin pay and bonus.
- **The minimum (3).** Everyone who worked has one sheet, whose total reaches the minimum for each
  whole second of their stints. A top-up is the least that does so. A day's sheets come only from the
  log, rates and minimum that were found for that day, so a good day never cancels a top-up.
- **Hours (4).** If the database keeps a picker's stints apart and returns them in order, they never
  get two shares of a bin, or more time than passed from their first start to their last end.
- **Lines (5, 6).** A sheet has one line for each block that the picker worked on, with the time, bin
  pay and bonus of their stints there. Its top-up is charged in full, to the lines that paid less
  than the minimum, in proportion to how far each fell short, to within a peso.
- **Costs (5, 6).** The report adds each day that it finds once. A block's bin pay, bonus, top-up,
  hours and topped-up hours are the sums of its own lines. It's flagged exactly when its topped-up time
  is more than the given percentage of its time. Its cost per kilo is its total over the kilos shown
  beside it, and that and its hours are rounded to the nearest hundredth. The report's total is the
  sheets' total, if it lists each block once. That it does, and shows the right kilos and number of
  bins, is only tested.
- **What's marked provisional (8).** A sheet is marked exactly when its picker, or someone who shared
  one of their bins, isn't checked out. A block's cost is marked exactly when that's so of someone's
  work there, or the block paid less than the minimum on a provisional sheet.
- **One sheet for both readers (2, 7).** A picker's sheet is worked out from their own crews' log, and
  the manager's copy from the whole day's. Given all of those crews' log, in the same order, the two
  agree in every figure, line and share.
- **What a picker is shown (7).** `GET /my-pay` has the signed-in picker's own sheet for each day that
  it finds, with that day's minimum, their total, and nothing else. It never refuses because of what's
  on a sheet. The manager's two routes show the sheets' figures unchanged too. NOTES.md says what
  someone can still work out from their own shares.

**Proved of one picker's slip,** given the period, her sheets and her earlier slips. The rest of a
payroll is only tested: that its period has the right first and last days, that it goes through every
picker once, and that the slips are shown, saved and read back unchanged.
- **Each peso is paid once (12).** After a closing, all she's been paid, less what she owes, is the
  total of her sheets through the period's end. That supposes her earlier slips balance, as each closing
  is proved to leave them. An earlier day has an adjustment exactly when its pay now differs from what
  her slips counted for it, and the adjustment is that difference.
- **A slip's minimum (14).** A slip pays at least the minimum for her hours in the period, in cash or
  not. Hours added later to a closed day are paid as an adjustment, which that minimum doesn't cover.
  Without cash, it leaves nothing owed to her, and she's left owing only if it pays exactly that minimum.
- **Cash (15, 16).** A closing works a slip out in cash exactly when `cash` is true. The slip then pays
  a multiple of 10, less than 10 pesos from what it would without cash, and is rounded up only to reach
  its minimum. If her earlier slips balance, a closing never leaves 10 pesos or more owed to her, even
  when it gives her no slip. That the preview follows its `cash` is only tested.

**Kept by the database,** whichever route writes. src/database.tests tries these with plain SQL.
- A stint's and a bin's times lie in its day, and a picker's stints on a day never overlap.
- Every bin has a picker present. That the database means the same by "present" as the sheets do is
  tested, on each side of a stint's start and end.
- No stint is left recorded as ended by one that has been removed.
- A stint is only added with a minimum, and a bin with a rate. No update or delete can take it away.
- A payroll and its slips can't be updated or deleted, and no slip can be added to it later (13).

**Only tested**
- Which rows each query finds: the days of a period, a day's log, rates and minimum, the blocks and
  their kilos.
- That nothing but what's marked provisional changes when the missing check-outs are given (8), on
  generated days.
- That no check-in or correction takes a picker off another foreman's bin (9, 19), that a refused entry
  changes nothing (10), that removing a move undoes it (11), and that a corrected move is as if it had
  been logged at that time (18), on generated logs. So is whom a check-out lists as staying later.
- A payroll's total, its refusals, the order of its slips and adjustments, and that a picker is shown
  only her own slips. So are closed days, and entries and closings that race each other.
- That an entry keeps the time at which it arrived (17), on generated entries during a closing.
  package.stet also keeps the log's handlers from reading the clock.
- That no write makes a closing do its work again, or fails for having waited, on every route that
  writes. slow/four_seasons.py tries that with four seasons saved. Run it by hand, as its first lines say.
- That the routes pass the current time on, for a stint with no end, and that the names on the
  manager's sheets and in the report are the right ones.
- Which day a time falls on, that a valid entry is accepted and saved as it was sent, the JSON,
  retries, foremen writing at once, and that every write refuses a query.
- Signing in, and who may call each route. No route tells a picker a crewmate's hours, bonus, top-up
  or total, in a test that compares two worlds where those differ.
- test/model.py compares the running service with a plain model, including payrolls with and without
  cash. test/season.py runs a season of 600 pickers and 144,000 bins, and closes it in under ten seconds,
  in cash too, and even with every day changed, the foremen still logging and pickers being enrolled.
- The limits on a day's log. test/flood.py pays a day on which one crew of 600 reaches both.

**Checked at run time:** the ranges of inputs, and that no sum overflows.
