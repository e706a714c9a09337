# Reviews

## 2027-01-08, a second review, at 3661062
**Two bugs found.** Both need a closing to be under way. A "season" is the one in test/season.py, of
600 pickers and 144,000 bins. Elsewhere a bin pays 24,000, and the minimum is 3,000.

### Bugs, worst first
1. **A picker loses her share of a bin if entries with no time are sent during a closing.**
   - Input: four seasons are saved, and Beto is checked in with Red today. The manager closes a payroll
     through an earlier day, which takes about 4 s. After 0.1 s, Red's foreman checks Ana in with no
     `started_at`. Three seconds later, with that reply still to come, he logs a bin with no `filled_at`.
   - Right answer: 12,000 each, as without the closing. A time that's left out is now (README.md), so she
     was there before the bin was filled (rule 2).
   - What it did: both got 201, but Ana's bin pay was 0 and Beto's 24,000. The entries were sent at
     05:31:24.7 and 05:31:27.7, and both were saved as 05:31:28. That happened in 5 tries of 5. With one
     season and a second between them, it happened in 10 of 10, and in none of 5 without a closing.
   - Their order can also be reversed. A bin sent at 05:32:13.7 was saved as 05:32:18, and Ana's check-out,
     sent at 05:32:15.8, as 05:32:17. She got none of the bin, on a sheet that isn't provisional. With
     four seasons and 20 crews doing that, 3 closings of 25 each did it to 9 or more crews. With 5 crews,
     none of 20 did.
2. **A payroll can't be closed while accounts are being added and foremen are logging.**
   - Input: one season is saved. Each of 40 foremen logs a bin for today about every 10 s, and new
     pickers are enrolled by one `POST /accounts` a second. The manager closes a payroll through an
     earlier day.
   - Right answer: 201 in under ten seconds, as the payroll ticket asked and README.md says. None of
     those writes changes what the payroll pays.
   - What it did: 11 closings of 15 got 503, "it can't be done now", after 8 to 15 s, and saved no payroll.
   - With three seasons, an account every 2 s and a bin a minute from each foreman, 5 of 5 got 503, after
     13 to 33 s. With an account every 10 s, all closed.
   - With three seasons and bins every 10 s, making a token every 2 s also failed 5 of 5. So did an
     account every 2 s, and then bins waited up to 21 s, and one got 503. The accounts alone, the bins
     alone, or the bins and a rate every 2 s let each closing through in 3 to 8 s.

### What else I tried, with no fault
- Cutting the database's connections every 0.7 s during closings, backdated rates and minimums, rival
  moves of one picker and their removals, and 11,171 bins, with retries under the same keys. Each bin
  was saved once, and the payrolls matched the cost report.
- Upgrading from three older builds, retrying their keys, and running each beside the new one. Restoring
  a `pg_dump`, and carrying on.
- The 336 days around Chile's clock changes since 1970. I didn't try mismatched time zone data.
- Unknown, repeated and null fields, odd corrections, a key used again by another caller or for another
  body, ids in the query that differ from the path's, and six of the lists in pages of one.
- 600 pickers reading their seasons at once while foremen logged (4 s).

### More gaps, for the owner to decide
Each follows the rules as they're written, and I saw each happen.

1. **Removing a move can pay for hours after the crew has left.** Ana joins Red at 08:00, and is moved to
   Blue at 10:00 by mistake. Red checks out at 12:00, and she works with Blue from 16:00 to 18:00. Once
   the mistake is removed, her Red stint runs until 16:00, so she gets 30,000 instead of 18,000. Nothing
   is provisional or open, and the reply is empty. Should it show the stint that it changed?
2. **A closing ignores options in its query.** `POST /payrolls?cash=true`, written as for the preview,
   closed a payroll that paid 12,004, and that's final. A wrong `?expected_total=` is ignored too. Should
   unknown names in a query be refused, as they are in a body?
3. **One season of a larger vineyard is as slow as a long history.** In crews of 15, 40 days closed in 1 s
   with 600 pickers, 4 s with 1,500 and 17 s with 3,000 (720,000 bins). The cost report took as long.

## 2027-01-08, at 6b4834a
**No bug found.**

### What I tried, on the running service
- About 3,200 random entries over 70 days, with backdated rates and minimums, and 49 payrolls, 36 of
  them in cash. Each slip matched its preview and a model that I wrote, and the pay matched the cost
  report. Refusals changed nothing, and removing a move undid it.
- Midnight, both of Chile's clock changes, and odd names, dates, weights, cursors and values of `cash`.
- A stranger, each role, another crew's foreman, a replaced foreman and a revoked token.
- Repeats under one `Idempotency-Key`, of a bin, a check-in of 600 and a closing.
- Six closings at once on two copies, while 40 foremen logged. Killing a copy during a closing, and
  retrying on the other. Nothing was lost or paid twice.
- A payroll of 3,000 pickers and 60 days (4 s), and 300 pickers reading their seasons at once (12 s).

### Gaps, for the owner to decide
Each follows the rules as they're written, and I saw each happen. The worst are first. Unless it says
otherwise, a bin pays 24,000, the minimum is 3,000, and Ana and Beto check in with Red at 08:00.

1. **Correcting a move's time leaves the hours between unpaid.** Blue's foreman checks Ana in as of
   09:00, and corrects that to 12:00. Red fills bins at 10:00 and 11:00, and both crews check out at
   13:00. Her Red stint still ends at 09:00, so she gets 6,000 and Beto 48,000, instead of 24,000 each.
   Nothing warns of it. You ruled that correcting a stint never changes another. Should the reply at
   least show the gap? Today the foreman has to know to remove the move and log it again.
2. **Rule 9 doesn't protect bins that are logged late.** Blue's foreman checks Ana in as of 08:01, and
   out at 08:02. Red then logs its bins of 09:00 and 11:00, and checks out at 12:00. She gets 100 and
   Beto 48,000. The only sign is that the check-out doesn't list her. Should it list who was moved away?
3. **A rate set for the wrong day can't be removed, and later undoes a raise.** The manager sets 26,000
   from the 20th by mistake, and then from the 10th as intended. After a raise to 30,000 from the 15th,
   a bin on the 21st pays 26,000. Should a rate be removable?
4. **One foreman can keep a picker out of every other crew for a day.** Blue's logs 50 one-second stints
   for Ana. Red's check-in of Ana and Beto then gets 409 `too_many`, and Red's foreman can't remove them.
5. **Cash leaves a picker on the minimum with a growing debt.** Three cash payrolls with a minimum of
   12,001 each pay 12,010, and she owes 27. Once she leaves, every cash payroll has an empty envelope
   for her. This is the open question in NOTES.md.
6. **A day that's logged after it was closed doesn't count towards a slip's minimum.** It's an
   adjustment, so a late day at a minimum of 12,004 pays 12,000 in cash, with 4 held over. If she owes
   12,000, a late day at a minimum of 12,000 pays 0, though it would pay in full if logged on time.

You've accepted these, but the first two go further than was reported:
- **One crew can make a day too large, if there are enough pickers' accounts.** A foreman checked in
  3,000 and logged 2,000 bins, within both limits. That day's sheets got 507, and the next closing 500.
- **After enough seasons, an entry fails while it waits for a closing.** Each season of 600 pickers
  added 3 to 5 s here. With three, a closing took 13 s. With eight it took 32 s, and a foreman's bin got
  503 after 30 s. Fifteen days of one crew of 600 at both limits took 12 s.
- A night crew that isn't checked in again is paid only until midnight, and a latecomer gets its next
  bin whole.
- A picker in `stayed_later` is paid as logged (21,000 for 15,000) until someone corrects her stint.
- In a crew that's split between blocks, one picker got the odd peso of all ten of her bins.
