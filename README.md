# Grape picking pay sheets

An HTTP service on Postgres for a Chilean vineyard that pays by the bin. Foremen log attendance,
bins and quality checks. The service shares each bin among the pickers who were there, adds bonuses,
and tops each day up to an hourly minimum. Pickers see their daily pay, and the manager sees each
block's cost per kilo, and which blocks' rates are too low. NOTES.md has the rules, and the choices
made where SPEC.md is silent.

## Running it
It needs Postgres 14 or later. `ADMIN_TOKEN` signs in the first manager.

    export ADMIN_TOKEN=$(openssl rand -hex 16)
    stet build
    kit/bin/with-database tmp/main &

That serves http://127.0.0.1:8080 on a development database. To use your own, set `DATABASE_URL` and
run the program by itself. `HOST`, `PORT` and `HOSTS` (the names that it answers to) are optional.

Once it's listening, this logs a slow morning on an empty database. The manager may keep any crew's
log, so one token does for all but the last call.

    api() { curl -s -X "$1" "127.0.0.1:8080$2" -H "Authorization: Bearer ${TOKEN:-$ADMIN_TOKEN}" ${3:+--json} ${3:+"$3"}; echo; }
    api POST /accounts '{"name": "Rosa", "role": "foreman"}'
    api POST /accounts '{"name": "Ana", "role": "picker"}'
    api POST /accounts '{"name": "Beto", "role": "picker"}'
    api POST /crews '{"name": "Red", "foreman_id": 2}'
    api POST /blocks '{"name": "North", "grape": "Carménère", "slope": "steep"}'
    api PUT /rates '{"grape": "Carménère", "slope": "steep", "from_day": "2026-03-01", "per_bin": 12001, "bonus": 1000}'
    api PUT /minimums '{"from_day": "2026-03-01", "per_hour": 3000}'
    api POST /crews/1/check-ins '{"picker_ids": [3, 4], "block_id": 1, "started_at": "2026-03-16T08:00:00-03:00"}'
    api POST /crews/1/bins '{"block_id": 1, "kilos": 412.5, "filled_at": "2026-03-16T10:30:00-03:00"}'
    api PUT /crews/1/bins/1/quality '{"quality": "passed"}'
    api POST /crews/1/check-outs '{"ended_at": "2026-03-16T11:00:00-03:00"}'
    api GET '/block-costs?from=2026-03-01&to=2026-03-31'
    ANA=$(api POST /accounts/3/token | cut -d '"' -f 4)
    TOKEN=$ANA api GET '/my-pay?from=2026-03-16&to=2026-03-16'

Ana gets 6,001 pesos of the bin, 500 of its bonus and a top-up of 2,499, which makes 9,000 for her
three hours. North costs 43.64 pesos a kilo, and is flagged.

## Routes
Send `Authorization: Bearer TOKEN`. Money is in whole pesos, and times are RFC 3339. A field marked
`?` may be left out, and a time that's left out is now. A write that's repeated under the same
`Idempotency-Key` header is done once, so send one with each bin. A list comes in pages: pass its
`next` as `?after=`. An error is `{"error": …}`, often with a `code` or a `field`.

| Who | Route | Body, or what it shows |
|-|-|-|
| Manager | `POST /accounts` | `name`, and `role`: picker, foreman or manager |
| | `POST`, `DELETE /accounts/:id/token` | Replaces or revokes the account's token |
| | `POST /crews` | `name`, `foreman_id` |
| | `PUT /crews/:id/foreman` | `foreman_id` |
| | `POST /blocks` | `name`, `grape`, and `slope`: flat, gentle or steep |
| | `DELETE /blocks/:id` | Only if nobody has worked on it |
| | `PUT /rates` | `grape`, `slope`, `from_day`, `per_bin`, `bonus` |
| | `PUT /minimums` | `from_day`, `per_hour` |
| | `GET /pay-sheets?day=` | Every picker's sheet |
| | `GET /pickers/:id/pay?from=&to=` | What that picker sees |
| | `GET /block-costs?from=&to=` | Costs and flags. `flag_above_percent` is 25 unless you pass it |
| Foreman or manager | `GET /accounts`, `/crews` | For a foreman, the pickers and their own crews |
| The crew's foreman, or a manager | `POST /crews/:id/check-ins` | `picker_ids`, `block_id`, `started_at?`. It moves them from wherever they were. With `ended_at`, it logs a stint that's over |
| | `POST /crews/:id/check-outs` | `ended_at?`, and `picker_ids?` if it isn't the whole crew |
| | `PATCH`, `DELETE /crews/:id/stints/:id` | Corrects `started_at` or `ended_at`, or removes the stint |
| | `POST /crews/:id/bins` | `block_id`, `kilos`, `filled_at?` |
| | `PUT /crews/:id/bins/:id/quality` | `quality`: passed, failed or unchecked |
| | `DELETE /crews/:id/bins/:id` | Removes a bin that was logged wrongly |
| | `GET /crews/:id/stints?day=`, `/crews/:id/bins?day=` | The day's log |
| Picker | `GET /my-pay?from=&to=` | Each day's sheet, by block, with their share of each bin |
| Anyone signed in | `GET /blocks`, `/rates`, `/minimums` | |

`GET /healthz` needs no token.

## What's proved, and what's tested
**Proved,** of the arithmetic on one day's priced bins and stints, whenever it returns an answer:
- The sheets' bin pay and bonuses add up to exactly what the bins were worth.
- A picker gets one share of each bin that they were present for, and of no other. Shares of a bin's
  pay are equal to within a peso, and so are shares of its bonus. A sheet's bin pay and bonus are the
  sums of that picker's own shares.
- Everyone who worked has one sheet, whose total reaches the minimum for all of their time that day.
  A top-up is the least that does so. Measuring a stint's length is only tested.
- A top-up is charged in full, and only to lines of the sheet that paid less than the minimum. The
  blocks' costs grow by exactly what the sheets pay. That each line names the right block, and has
  its proportion of the top-up, is only tested.
- A block is flagged just when its topped-up time is more than the given percentage of its time.
  Adding those times up over a period is only tested.

**Kept by the database, on every write:** a picker's stints on a day never overlap, and every bin has
a picker present.

**Only tested:** which day a time falls on, finding a day's log, rates and minimum (and so that each
day is checked separately), which bins earn a bonus, cost per kilo, the JSON replies, who may see and
do what, retries, and foremen writing at once. test/model.py compares the running service with a
plain model, and test/season.py runs a season of 600 pickers and 144,000 bins, whose cost report
takes a few seconds.

**Checked at run time:** the ranges of inputs, and that no sum overflows.
